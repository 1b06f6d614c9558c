import feel { Arrangement, Note, Omitted, Pad, Played, Player, Score, UnknownPart, arrange }
import ./helpers { flashes, frames_of, record }
import ./samples { Kind, held, hits, off, quick, random_case, red, score_of, slow, usual }

test "the quick pad goes to the part that needs it, whichever is more important" {
  score = score_of([each(0, 2), 1], hits(0, [0, 4]) + hits(1, [0, 1, 2, 3]))
  arrangement = arrange(score, [quick, slow])
  expect arrangement.part_pads == [1, 0] and arrangement.omitted.is_empty()
}

test "the most important part gets the pad that's felt most strongly" {
  score = score_of([1, 2], hits(0, [0]) + hits(1, [4]))
  held_back = Pad { ..quick, strength: 900, comfort_limit: 50 }
  weak = Pad { ..quick, strength: 50, comfort_limit: 900 }
  expect arrange(score, [each(held_back, weak), quick]).part_pads == [0, 1]
}

test "a part avoids a pad that it would overheat" {
  fragile = Pad { ..slow, heat_limit_ms: 40, cooling_percent: 0 }
  expect arrange(score_of([1], hits(0, [0])), [fragile, quick]).part_pads == [0]
  expect arrange(score_of([1], hits(0, [0, 4])), [fragile, quick]).part_pads == [1]
}

// For how many milliseconds a pad holds each of its notes. That's the last steady drive before it
// brakes, so this suits only loud notes on motors that take a while to start.
fn holds(arrangement: Arrangement, pad: Size) -> List<Int> {
  var found = List<Int>(), last_drive = 0, steady_ms = 0
  for frame in frames_of(Player(arrangement), pad) {
    if frame.drive < 0 and last_drive > 0 { found.push(steady_ms) }
    steady_ms = if frame.drive == last_drive { steady_ms + 1 } else { 1 }
    last_drive = frame.drive
  }

  found
}

test "the more important part gets the pad that can hold its long notes" {
  starts: List<u32> = [0, 16, 32, 48]
  score = Score { ..score_of([2, 1], held(0, starts, 8) + hits(1, starts)), beats_per_minute: 60 }
  fragile = Pad {
    ..usual,
    comfort_limit: 200,
    response_ms: 40,
    heat_limit_ms: 100,
    cooling_percent: 10,
  }

  arrangement = arrange(score, [fragile, usual])
  expect arrangement.part_pads == [1, 0] and arrangement.played.size == 8
  expect holds(arrangement, 1) == [2000, 2000, 2000, 2000]
}

test "on a shared pad the more important part is kept, even off the beat" {
  arrangement = arrange(score_of([1, 2], hits(0, [0, 4]) + hits(1, [1])), [slow])
  expect arrangement.played == [Played { note: 1, pad: 0 }, Played { note: 2, pad: 0 }]
  expect arrangement.omitted == [Omitted { note: 0, reason: :outranked(2) }]
}

test "a part that has to share joins the part that leaves it room" {
  score = score_of([3, 2, 1], hits(0, [0]) + hits(1, [2, 6]) + hits(2, [0, 4]))
  arrangement = arrange(score, [slow, slow])
  expect arrangement.part_pads == [0, 1, 1] and arrangement.omitted.is_empty()
}

test "steady sixteenths that only just blur are felt as steady eighths" {
  score = Score { ..score_of([1], hits(0, [0, 1, 2, 3, 4, 5, 6, 7, 8])), beats_per_minute: 142 }
  arrangement = arrange(score, [usual, usual])
  expect arrangement.played.map(played => played.note) == [0, 2, 4, 6, 8]
  expect arrangement.omitted.all(omitted => omitted.reason == :blurred(omitted.note - 1))
  expect arrangement.note_counts == [5, 5]
  expect flashes(arrangement, each(0, 1)) == [0, 422, 845].map(ms => (ms, red))

  expect arrange(Score { ..score, beats_per_minute: 141 }, [usual]).played.size == 9
}

test "the gap after a held note goes by the rounded times, so a lesser part can be uneven" {
  (beats_per_minute, ticks) = each<(u16, List<u32>)>(
    (174, List.filled_by(16, beat => u32(4 * beat + 2))),
    (176, [14, 18, 22, 58, 62]),
    (177, []),
  )

  beats = List.filled_by(16, beat => u32(4 * beat))
  notes = held(0, beats, 1) + hits(1, beats.map(tick => tick + 2))
  arrangement = arrange(Score { ..score_of([2, 1], notes), beats_per_minute }, [usual])
  expect arrangement.played.map(played => notes[played.note].start) == beats + ticks

  // Note n of the lesser part is two ticks after note n - 16.
  expect arrangement.omitted.all(omitted => omitted.reason == :outranked(omitted.note - 16))
}

test "notes of two parts go by their written gap, even if their beats are far enough apart" {
  score = Score { ..score_of([2, 1], hits(0, [6]) + hits(1, [7])), beats_per_minute: 141 }
  arrangement = arrange(score, [usual])
  expect arrangement.played.size == 2

  // The first frame at a note's level is on its beat.
  recording = record(Player(arrangement))[0]
  for beat_ms in [638, 744] {
    expect recording.at(beat_ms - 1).drive != 13_107 and recording.at(beat_ms).drive == 13_107
  }

  // These beats would be 106 ms apart too, at 633 and 739, but their written gap is 105.
  expect arrange(Score { ..score, beats_per_minute: 142 }, [usual]).omitted
    == [Omitted { note: 1, reason: :outranked(0) }]
}

// The second pad is too hot for any note, and the last is off.
const mixed_bench = [
  usual,
  Pad { ..usual, comfort_limit: 200, heat_limit_ms: 0, cooling_percent: 10 },
  usual,
  Pad { ..usual, comfort_limit: 0 },
]

fn tap_and_held_note() -> Score { score_of([1], hits(0, [0]) + held(0, [0], 16)) }

test "a chord keeps its held note, and loses its tap" {
  arrangement = arrange(tap_and_held_note(), mixed_bench)
  expect arrangement.played == [Played { note: 1, pad: 0 }] and holds(arrangement, 0) == [2000]
  expect arrangement.omitted == [Omitted { note: 0, reason: :blurred(1) }]
}

test "each pad's notes are counted, including those that it doubles" {
  expect arrange(tap_and_held_note(), mixed_bench).note_counts == [1, 0, 1, 0]
}

test "with no pad on, every note is omitted" {
  arrangement = arrange(score_of([1], hits(0, [0])), List.filled(each(0, 2), off))
  expect arrangement.omitted == [Omitted { note: 0, reason: :no_pad }]
  expect arrangement.played.is_empty() and arrangement.part_pads[0] is none
}

test "a part with no notes takes no pad" {
  expect arrange(score_of([2, 1], hits(1, [0])), [slow, quick]).part_pads == [none, 0]
}

test "a note in no part is refused" {
  expect arrange(score_of([], hits(0, [0])), [quick]) fails UnknownPart { note: 0, part: 0 }
}

test "a soft note is judged at its shortest, even if holding it would let the motor cool" {
  score = score_of([1], [Note { part: 0, start: 0, length: 8, loudness: 20 }])

  // Starting and braking cost 7.6 and 6.3, and the shortest hold sheds only 1.5 between them.
  pad = Pad { ..slow, comfort_limit: 200, heat_limit_ms: 12, cooling_percent: 10 }
  expect arrange(score, [pad]).omitted == [Omitted { note: 0, reason: :too_hot }]
  expect arrange(score, [Pad { ..pad, heat_limit_ms: 13 }]).omitted.is_empty()
}

test "three minutes of a soft shaker, which barely warm the motor, are played in full" {
  notes = List.filled_by(1440, tick => Note { part: 0, start: u32(tick), length: 0, loudness: 5 })

  // A note makes about 0.1 ms of heat, and the motor sheds 1.25 before the next.
  pad = Pad { ..quick, comfort_limit: 200, response_ms: 5, heat_limit_ms: 100, cooling_percent: 1 }
  expect arrange(score_of([1], notes), [pad]).omitted.size == 0
}

const kept = Pad { ..usual, is_kept_for_taps: true }

test "a pad that's kept for taps gets no part, and doubles none" {
  quarters = score_of([1], held(0, [0, 4, 8, 12], 4))
  expect arrange(quarters, [kept, usual, Pad { ..usual, comfort_limit: 0 }]).note_counts
    == [0, 4, 0]
  expect arrange(quarters, [kept]).omitted
    == List.filled_by(4, note => Omitted { note, reason: :no_pad })
}

test "pads that are kept for taps are arranged as if they were off" (seed: u64, marks: u8) {
  (score, pads) = random_case(each(Kind.crowded, :varied), seed)
  var marked = copy pads, turned_off = copy pads
  for at in 0..pads.size {
    if (marks >> at) % 2 == 0 { continue }
    marked[at].is_kept_for_taps = true
    turned_off[at].comfort_limit = 0
  }

  (found, wanted) = (arrange(score, marked), arrange(score, turned_off))
  expect found.played == wanted.played and found.omitted == wanted.omitted
  expect found.part_pads == wanted.part_pads and found.note_counts == wanted.note_counts
}
