import feel { Color, Loudness, Note, Omitted, Pad, Part, Player, Score, arrange }
import ./helpers { flashes }
import ./samples { held, hits, quick, red, score_of, sixteenths, usual }

const blue = Color { blue: 200 }

test "sixteenths light the lamp only on the beats, on their own pad and on a spare one" {
  arrangement = arrange(sixteenths(), [usual, quick])
  expect arrangement.played.size == 17
  expect flashes(arrangement, each(0, 1)) == [0, 500, 1000, 1500, 2000].map(ms => (ms, red))
}

test "a sixteenth has the same drives whether it's lit or not" {
  var player = Player(arrange(sixteenths(), [usual]))
  while player.step() and player.time_ms < 2000 {
    expect player.frames[0].drive == match player.time_ms.floor_mod(125) {
      0..=38 => 13_107
      39..=55 => -16_383
      56 => -5486
      57..=76 => 0
      77..=123 => 16_383
      else => 14_663
    }
  }
}

test "a note is lit 334 ms after a lit one, but not 333 ms after" {
  notes = held(0, [0, 334, 667], 20)
  score = Score { ..score_of([1], notes), beats_per_minute: 60, ticks_per_beat: 1000 }
  arrangement = arrange(score, [usual])
  expect arrangement.played.size == 3
  expect flashes(arrangement, 0) == [(0, red), (334, red)]
}

test "steady beats light the lamp steadily, on their own pad and on a spare one" {
  (beats_per_minute, times) = each<(u16, List<Int>)>(
    (179, [0, 335, 670, 1005, 1340, 1675, 2011]),
    (180, [0, 666, 1333, 2000]),
  )

  score = Score { ..score_of([1], hits(0, [0, 4, 8, 12, 16, 20, 24])), beats_per_minute }
  arrangement = arrange(score, [usual, usual])
  expect arrangement.played.size == 7
  expect flashes(arrangement, each(0, 1)) == times.map(ms => (ms, red))
}

test "the more important part keeps its light, even off the beat" {
  score = Score {
    ..score_of([], held(0, [0, 4, 12], 1) + held(1, [2], 1)),
    parts: [Part { importance: 1, color: blue }, Part { importance: 2, color: red }],
  }

  arrangement = arrange(score, [usual])
  expect arrangement.played.size == 4
  expect flashes(arrangement, 0) == [(250, red), (1500, blue)]
}

// A part with notes on the beats, and a lesser red one between them.
fn with_red_between(color: Color, loudness: Loudness) -> Score {
  notes = hits(0, [0, 4]).map(note => Note { ..note, loudness }) + hits(1, [2, 6])
  Score {
    ..score_of([], notes),
    parts: [Part { importance: 2, color }, Part { importance: 1, color: red }],
  }
}

test "a note that comes out black is felt, and leaves the lamp to a lesser part" {
  faint = Color { blue: 1 }
  black = arrange(each(with_red_between(Color {}, 100), with_red_between(faint, 99)), [usual])
  expect black.played.size == 4 and flashes(black, 0) == [(250, red), (750, red)]

  lit = arrange(with_red_between(faint, 100), [usual])
  expect lit.played.size == 4 and flashes(lit, 0) == [(0, faint), (500, faint)]
}

test "a note that a black one crowds out isn't seen" {
  score = Score {
    ..score_of([], held(0, [0], 4) + hits(1, [2, 6])),
    parts: [Part { importance: 2, color: Color {} }, Part { importance: 1, color: red }],
  }

  arrangement = arrange(score, [usual])
  expect arrangement.omitted == [Omitted { note: 1, reason: :outranked(0) }]
  expect flashes(arrangement, 0) == [(750, red)]
}

test "a spare pad chooses which notes to light from those that it plays itself" {
  arrangement =
    arrange(score_of([1], hits(0, [0, 3, 5])), [usual, Pad { ..usual, response_ms: 200 }])
  expect arrangement.part_pads == [0] and arrangement.note_counts == [3, 2]
  expect flashes(arrangement, 0) == [(0, red), (375, red)]
  expect flashes(arrangement, 1) == [(0, red), (625, red)]
}
