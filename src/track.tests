import ./score { Color, Note, Part, Score, voices_of }

// Its loudest note takes 80 ms to spin up and 30 ms to brake, so beats have to be 150 ms apart.
const slow = Pad {
  strength: 100,
  comfort_limit: 100,
  response_ms: 50,
  heat_limit_ms: 0,
  cooling_percent: 100,
}

// Each note is a part, a start and a length. A tick is a millisecond, a beat is 500 of them, and
// part 0 is the more important.
fn voices_from(written: [(Size, u32, u32)]) -> List<Voice> {
  voices_of(Score {
    beats_per_minute: 120,
    ticks_per_beat: 500,
    parts: List.filled(2, Part { importance: 1, color: Color {} }),
    notes: written.map(((part, start, length)) => Note { part, start, length }),
  })
}

// Returns the beat and release of each note that's played, and the notes that aren't.
fn fit(onto: Pad, written: [(Size, u32, u32)]) -> (List<(Int, Int)>, List<Omitted>) {
  var track = Track(onto), omitted = List<Omitted>()
  for voice in voices_from(written) {
    losses = track.add(voice) else panic("it gives up only at a limit")
    omitted.append(losses.omitted)
  }

  (track.pulses.map(pulse => (pulse.beat, pulse.release)), omitted)
}

test "joined notes are cut short, to leave time to brake and start again" {
  (held, omitted) = fit(slow, [(0, 0, 500), (0, 500, 500)])
  expect held == [(0, 370), (500, 1000)] and omitted.is_empty()
}

test "a note that only just fits is played, and one a millisecond closer isn't" {
  expect fit(slow, [(0, 0, 0), (0, 150, 0)]).0 == [(0, 20), (150, 170)]
  expect fit(slow, [(0, 0, 0), (0, 149, 0)]).1 == [Omitted { note: 1, reason: :blurred(0) }]
  expect fit(slow, [(0, 350, 0), (0, 500, 0)]).0 == [(350, 370), (500, 520)]
  expect fit(slow, [(0, 351, 0), (0, 500, 0)]).1 == [Omitted { note: 0, reason: :blurred(1) }]
}

test "a run of sixteenths becomes eighths on the beat, even if it starts off the beat" {
  (held, omitted) = fit(slow, [(0, 125, 125), (0, 250, 125), (0, 375, 125), (0, 500, 125)])
  expect held == [(250, 370), (500, 625)]
  expect omitted.map(each => each.note) == [0, 2]
}

test "a lesser part plays in the rests, and never shortens the greater" {
  (held, omitted) = fit(slow, [(1, 500, 100), (0, 125, 500), (1, 1000, 900), (0, 1500, 100)])
  expect held == [(125, 625), (1000, 1370), (1500, 1600)]
  expect omitted == [Omitted { note: 0, reason: :outranked(1) }]
}

test "late in a tune, a note that's crowded out names the neighbor that's in its way" {
  beats = List.filled_by(8, beat => (Size(0), u32(500 * beat), u32(0)))
  for part, reason in [Reason.blurred(6), :outranked(6)] {
    (_, omitted) = fit(slow, beats + [(Size(part), u32(each(2900, 3100)), u32(0))])
    expect omitted == [Omitted { note: 8, reason }]
  }
}

// It never cools. A note costs 108.9 to start and stop, and 0.64 for each millisecond that it's
// held.
const fragile = Pad { ..slow, heat_limit_ms: 300, cooling_percent: 0 }

test "a note that's too long for the motor is shortened, and not dropped" {
  (held, omitted) = fit(fragile, [(0, 0, 9000)])
  expect held == [(0, 298)] and omitted.is_empty()
}

test "a long note leaves enough heat for the next to be played" {
  (held, omitted) = fit(fragile, [(0, 0, 900), (0, 1000, 900), (0, 2000, 900)])
  expect held == [(0, 108), (1000, 1020)]
  expect omitted == [Omitted { note: 2, reason: :too_hot }]
}

test "a lesser part can't use up heat that the greater will need much later" {
  written: List<(Size, u32, u32)> = [(1, 0, 0), (0, 60_000, 0), (0, 61_000, 0)]
  expect fit(fragile, written).1 == [Omitted { note: 0, reason: :too_hot }]
  expect fit(Pad { ..fragile, cooling_percent: 1 }, written).1.is_empty()
}

test "adding a part says what it loses, or gives up once that's too many notes" {
  voice = voices_from([(0, 0, 900), (0, 1000, 900), (0, 2000, 900)])[0]
  var track = Track(fragile), spoiled = Track(fragile)
  omitted = [Omitted { note: 2, reason: :too_hot }]

  // With no heat limit, the two notes that are played would be held for 870 ms and 900.
  expect track.add(voice, too_many: 2) == Losses { omitted, cut_ms: (870 - 108) + (900 - 20) }
  expect spoiled.add(voice, too_many: 1) is none
}
