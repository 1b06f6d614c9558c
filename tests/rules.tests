// Tries the rules of NOTES.md on random tunes and lessons, judging only by what a caller can see.
import feel { Arrangement, Color, Frame, Note, Pad, Played, Player, Score, arrange }
import random
import ./helpers { Recording, after_rest, finished, record }
import ./samples { Kind, Lesson, random_case, score_of, usual }

// The frames on both sides of some time, as far as the pad keeps vibrating.
fn Recording.burst_at(self, time_ms: Int) -> List<Frame> {
  var first = time_ms, last = time_ms
  while @at(first).vibration > 0 { first -= 1 }
  while @at(last).vibration > 0 { last += 1 }
  @frames[first - @start_ms..last - @start_ms + 1]
}

fn beat_ms(score: Score, note: Note) -> Int {
  Int(note.start) * 60_000 / score.beats_per_minute / score.ticks_per_beat
}

fn written_gap(score: Score, note: Note, other: Note) -> Int {
  (Int(note.start) - other.start).abs() * 60_000 / score.beats_per_minute / score.ticks_per_beat
}

// Heat is in milliseconds of full drive.
fn heat_after(pad: Pad, heat: F64, frame: Frame) -> F64 {
  drive = F64(frame.drive) / 32767.0
  max(heat + drive * drive - F64(pad.cooling_percent) / 100.0, 0.0)
}

// The heat after each of some frames, from cold. This is in whole numbers, of which a millisecond
// of full drive makes 32,767, and rounds as the model does.
fn exact_heats(pad: Pad, frames: [Frame]) -> List<Int> {
  var heat = 0, heats = List<Int>()
  for frame in frames {
    heat = max(heat + (frame.drive * frame.drive).ceil_div(32_767) - exact_cooling(pad), 0)
    heats.push(heat)
  }

  heats
}

fn exact_cooling(pad: Pad) -> Int { pad.cooling_percent * 32_767 / 100 }

fn scaled(color: Color, percent: Int) -> Color {
  Color {
    red: u8(color.red * percent / 100),
    green: u8(color.green * percent / 100),
    blue: u8(color.blue * percent / 100),
  }
}

fn color_of(score: Score, note: Note) -> Color {
  scaled(score.parts[note.part].color, note.loudness)
}

fn outranks(score: Score, part: Size, other: Size) -> Bool {
  (score.parts[part].importance, other) > (score.parts[other].importance, part)
}

// The next four are the limits on a pad's frames, which are the same for a tune and for a lesson.

fn expect_comfort(pad: Pad, frame: Frame) {
  expect frame.drive.abs() * pad.strength <= pad.comfort_limit * 32_767
  expect frame.vibration <= pad.comfort_limit
}

// `heat` is the motor's before the first frame.
fn expect_no_overheating(pad: Pad, frames: [Frame], take heat: F64 = 0.0) {
  for frame in frames {
    heat = heat_after(pad, heat, frame)
    expect heat <= F64(pad.heat_limit_ms)
  }
}

fn expect_slow_flashing(frames: [Frame]) {
  var last_flash = -334
  for at in 1..frames.size {
    (before, lamp) = (frames[at - 1].lamp, frames[at].lamp)
    if lamp.red > before.red or lamp.green > before.green or lamp.blue > before.blue {
      expect at - last_flash >= 334
      last_flash = at
    }
  }
}

// Returns how many bursts there are.
fn expect_stillness_between_bursts(frames: [Frame]) -> Int {
  var bursts = 0, still_ms = 20
  for frame in frames {
    if frame.vibration > 0 and still_ms > 0 {
      expect still_ms >= 20
      bursts += 1
    }

    // A motor that's moving and has no drive would mean that its heat cutout had tripped.
    expect frame.vibration == 0 or frame.drive != 0
    still_ms = if frame.vibration == 0 { still_ms + 1 } else { 0 }
  }

  bursts
}

test "the drives keep a motor comfortable and cool, and leave it off" (seed: u64) {
  (score, pads) = random_case(each(Kind.all), seed)
  for index, recording in record(Player(arrange(score, pads))) {
    for frame in recording.frames { expect_comfort(pads[index], frame) }
    expect_no_overheating(pads[index], recording.frames)
    expect recording.frames.last() == Frame {}
  }
}

test "no lamp gets brighter twice in less than 334 ms" (seed: u64) {
  (score, pads) = random_case(each(Kind.all), seed)
  for recording in record(Player(arrange(score, pads))) { expect_slow_flashing(recording.frames) }
}

// Whether the lamp is taken, near a played note, by one that's seen and is at least as important.
fn is_outshone(
  score: Score,
  arrangement: Arrangement,
  recording: Recording,
  played: Played,
) -> Bool {
  note = score.notes[played.note]
  arrangement.played.any(each => {
    other = score.notes[each.note]
    each.pad == played.pad
      and each.note != played.note
      and not outranks(score, note.part, other.part)
      and written_gap(score, note, other) < 334
      and color_of(score, other) != Color {}
      and recording.at(beat_ms(score, other)).lamp == color_of(score, other)
  })
}

test "a played note is at its level on its beat, and lights the lamp if that's free" (seed: u64) {
  (score, pads) = random_case(each(Kind.all), seed)
  arrangement = arrange(score, pads)
  recordings = record(Player(arrangement))
  for played in arrangement.played {
    (note, pad) = (score.notes[played.note], pads[played.pad])
    level = 0.008 * F64(min(pad.strength, pad.comfort_limit) * note.loudness)
    beat = beat_ms(score, note)
    expect recordings[played.pad].at(beat - 1).lamp == Color {}

    is_lit = recordings[played.pad].at(beat).lamp == color_of(score, note)
    expect is_lit or is_outshone(score, arrangement, recordings[played.pad], played)
    for time_ms in beat..beat + 20 {
      frame = recordings[played.pad].at(time_ms)
      expect frame.vibration > 0 and -0.3 < F64(frame.vibration) - level < 1.2
      expect frame.lamp == if is_lit { color_of(score, note) } else { Color {} }
    }
  }
}

test "a pad has one burst for each played note, with stillness between" (seed: u64) {
  (score, pads) = random_case(each(Kind.all), seed)
  arrangement = arrange(score, pads)
  for pad, recording in record(Player(arrangement)) {
    bursts = expect_stillness_between_bursts(recording.frames)
    expect bursts == arrangement.note_counts[pad]
    if arrangement.part_pads.has(pad) {
      expect bursts == arrangement.played.count(played => played.pad == pad)
    }
  }
}

test "taking away the lesser parts changes nothing that's felt of the others" (seed: u64) {
  (score, pads) = random_case(each(Kind.all), seed)
  least = Int(seed % u64(score.parts.size))
  kept = List
    .filled_by(score.notes.size, note => note)
    .filter(note => not outranks(score, least, score.notes[note].part))
  whole = arrange(score, pads)
  reduced = arrange(Score { ..score, notes: kept.map(note => score.notes[note]) }, pads)

  played = whole.played.filter(each => kept.has(each.note))
  expect played.map(each => (Int(each.note), each.pad))
    == reduced.played.map(each => (kept[each.note], each.pad))

  (with_lesser, without) = (record(Player(whole)), record(Player(reduced)))
  for each in played {
    beat = beat_ms(score, score.notes[each.note])
    expect with_lesser[each.pad].burst_at(beat) == without[each.pad].burst_at(beat)
  }
}

test "the order in which notes are listed changes nothing that's felt or seen" (seed: u64) {
  (score, pads) = random_case(each(Kind.crowded, :sustained), seed)
  reversed = Score { ..score, notes: score.notes.reversed() }
  expect record(Player(arrange(score, pads))) == record(Player(arrange(reversed, pads)))
}

test "a note only gives way to a played note that's at least as important" (seed: u64) {
  (score, pads) = random_case(each(Kind.all), seed)
  arrangement = arrange(score, pads)
  played = arrangement.played.map(each => each.note)
  for omitted in arrangement.omitted {
    part = score.notes[omitted.note].part
    match omitted.reason {
      :blurred(winner) => expect played.has(winner) and score.notes[winner].part == part
      :outranked(winner) =>
        expect played.has(winner) and outranks(score, score.notes[winner].part, part)
      :too_hot => expect pads.any(pad => pad.comfort_limit > 0)
      :no_pad => expect pads.all(pad => pad.comfort_limit == 0)
    }
  }
}

// The least heat limit under which a pad's drives would stay.
fn needed_limit_ms(pad: Pad, recording: Recording) -> u32 {
  peak = exact_heats(pad, recording.frames).max() else panic("a recording has a frame")
  u32(peak.ceil_div(32_767))
}

// The notes have no length here, since whether one fits is judged at its shortest.
test "heat costs a note only if the drives would really pass the limit" (seed: u64) {
  (written, pads) = random_case(each(Kind.all), seed)
  score = Score { ..written, notes: written.notes.map(note => Note { ..note, length: 0 }) }
  for pad in pads {
    unlimited = arrange(score, [Pad { ..pad, heat_limit_ms: u32.max_value() }])
    needed = needed_limit_ms(pad, record(Player(unlimited))[0])
    expect arrange(score, [Pad { ..pad, heat_limit_ms: needed }]).omitted == unlimited.omitted
    if needed > 0 {
      too_low = arrange(score, [Pad { ..pad, heat_limit_ms: needed - 1 }])
      expect too_low.omitted.any(omitted => omitted.reason == :too_hot)
    }
  }
}

// How long a motor that cools would take to be cold after its drives.
fn cool_down_ms(pad: Pad, recording: Recording) -> Int {
  heat = exact_heats(pad, recording.frames).last() else panic("a recording has a frame")
  heat.ceil_div(exact_cooling(pad))
}

test "a later tune waits for its motors and lamps, and then plays as if it were the first" (
  seed: u64,
) {
  (score, cooling_or_not) = random_case(:crowded, seed)
  (next_score, others) = random_case(:crowded, seed +% 1)

  // Other tests cover the motor that never cools, which would be refused here.
  pads = cooling_or_not.map(pad => Pad { ..pad, cooling_percent: max(pad.cooling_percent, 5) })
  next = arrange(next_score, List.filled_by(pads.size, at => Pad {
    ..pads[at],
    comfort_limit: others[at % others.size].comfort_limit,
  }))

  var player = Player(arrange(score, pads))
  first = record(player)
  player = finished(player)
  cool_downs = List.filled_by(pads.size, at => cool_down_ms(pads[at], first[at]))
  expect player.cool_down_ms() == cool_downs.max()

  var rest_ms = 334
  for at, ms in cool_downs {
    if next.note_counts[at] > 0 { rest_ms = max(rest_ms, ms) }
  }

  player.hand_over(next)
  second = record(player)
  expect second == after_rest(rest_ms, next)
  for at in 0..pads.size {
    // A recording begins with the frame that was there before its first step.
    frames = first[at].frames + second[at].frames[1..]
    expect_slow_flashing(frames)
    expect_no_overheating(pads[at], frames)
  }
}

fn expect_slowing(before: Frame, frame: Frame) {
  expect frame.drive <= 0 and frame.vibration <= before.vibration and frame.lamp == Color {}
}

// Returns each pad, with all of its frames. Its comfort limit changes from tune to tune, so that's
// checked here.
fn tap_along(seed: u64, has_stops: Bool) -> List<(Pad, List<Frame>)> {
  var lesson = Lesson(seed, has_stops)
  first = lesson.take_tune() else panic("a lesson has a tune")
  var player = Player(first), untapped = Player(first)
  var felt = player.pads.map(pad => (pad, List.filled(1, Frame {})))
  while lesson.next_call(player) is some(call) {
    match call {
      :tap(tap) => {
        _ = player.tap(tap) catch _ {}
      }
      :move_end_to(end_ms) => player.move_end_to(end_ms)
      :stop => player.stop()
      :play(next) => {
        expect player.frames.all(frame => frame == Frame {})
        player.hand_over(next) catch :never_cools { continue }
        untapped = Player(next)
      }
      :step => {
        before = player.frames
        expect player.step()
        while untapped.time_ms < player.time_ms and untapped.step() {}
        for pad, frame in player.frames {
          if player.is_stopped {
            expect_slowing(before[pad], frame)
          } else {
            expect untapped.frames[pad] == Frame {} or untapped.frames[pad] == frame
          }

          expect_comfort(player.pads[pad], frame)
          felt[pad].1.push(frame)
        }
      }
    }
  }

  felt
}

test "whatever is tapped, the tunes are unchanged until a stop, and every limit holds" (seed: u64) {
  for (pad, frames) in tap_along(seed, has_stops: each(false, true)) {
    expect_no_overheating(pad, frames)
    expect_slow_flashing(frames)
    _ = expect_stillness_between_bursts(frames)
  }
}

// Stops a tune at some of its steps, and returns how often heat made a motor brake more gently.
fn stop_all_along(score: Score, pads: [Pad]) -> Int {
  var playing = Player(arrange(score, pads)), heats = List.filled(pads.size, 0.0), gentler = 0
  while playing.step() {
    for at, frame in playing.frames { heats[at] = heat_after(pads[at], heats[at], frame) }
    if playing.time_ms % 23 != 0 { continue }

    var player = copy playing
    player.stop()
    expect player.end_ms <= playing.end_ms
    for at, recording in record(player) {
      (pad, frames) = (pads[at], recording.frames)
      for ms in 1..frames.size { expect_slowing(frames[ms - 1], frames[ms]) }
      expect_no_overheating(pad, frames[1..], heats[at])

      braking = frames[1..].filter(frame => frame != Frame {})
      is_gentler = braking.any(frame => frame.vibration > 0 and frame.drive != -ceiling_of(pad))
      expect braking.size <= (pad.response_ms * if is_gentler { 70 } else { 61 }).ceil_div(100)
      expect frames.last() == Frame {}
      if is_gentler { gentler += 1 }
    }
  }

  gentler
}

fn ceiling_of(pad: Pad) -> Int { 32_767 * min(pad.comfort_limit, pad.strength) / pad.strength }

// A loud note and then a soft one, on a motor whose limit is just what they need. Holding the soft
// one may cool the motor, and then there's too little heat to brake it early.
fn tight_case(seed: u64) -> (Score, List<Pad>) {
  var rng = random.new(seed)
  score = score_of(
    [1, 2],
    [
      Note { part: 0, start: 0, length: 4 },
      Note { part: 1, start: 4, length: 8, loudness: u8(rng.between(10, 80)) },
    ],
  )

  pad = Pad {
    ..usual,
    comfort_limit: rng.between(180, 220),
    response_ms: rng.between(2, 250),
    heat_limit_ms: u32.max_value(),
    cooling_percent: rng.between(5, 50),
  }

  (
    score,
    [Pad { ..pad, heat_limit_ms: needed_limit_ms(pad, record(Player(arrange(score, [pad])))[0]) }],
  )
}

test "a stop takes 0.61 response times at most, or 0.7 if heat is short" (seed: u64) {
  for (score, pads) in [random_case(:crowded, seed), random_case(:varied, seed), tight_case(seed)] {
    _ = stop_all_along(score, pads)
  }
}

test "many of the tight tunes leave a stop short of heat" {
  cases = List.filled_by(30, seed => tight_case(u64(seed)))
  expect cases.count(((score, pads)) => stop_all_along(score, pads) > 0) >= 10
}

// Some don't, because the heat is being saved for an important part's later notes.
test "most long tunes keep a motor near its heat limit for over a minute" {
  var hot_tunes = 0
  for seed in 0..10 {
    (score, pads) = random_case(:long, u64(seed))
    arrangement = arrange(score, pads)
    expect arrangement.omitted.any(omitted => omitted.reason == :too_hot)

    var heat = 0.0, hot_ms = 0
    for frame in record(Player(arrangement))[0].frames {
      heat = heat_after(pads[0], heat, frame)
      if heat > 0.75 * F64(pads[0].heat_limit_ms) { hot_ms += 1 }
    }

    if hot_ms > 60_000 { hot_tunes += 1 }
  }

  expect hot_tunes > 5
}
