import feel { Color, Frame, Note, Pad, Player, Score, Tap, arrange }
import ./helpers { at }
import ./samples { hits, score_of }

fn each_extreme_pad() -> Pad {
  Pad {
    strength: 5000,
    comfort_limit: each(1, 5000),
    response_ms: each(1, 1000),
    heat_limit_ms: u32.max_value(),
    cooling_percent: each(0, 1, 100),
  }
}

test "the latest and longest notes can be arranged, at the slowest tempo" {
  last = u32.max_value()
  notes = [
    Note { part: 0, start: last, length: last },
    Note { part: 1, start: 0, length: each(0, last) },
  ]
  score = Score { ..score_of([each(0, 2), 1], notes), beats_per_minute: 1, ticks_per_beat: 1 }
  pad = each_extreme_pad()
  arrangement = arrange(score, [pad])
  greater: Size = if score.parts[0].importance == 2 { 0 } else { 1 }
  expect arrangement.played.any(played => played.note == greater)

  var player = Player(arrangement)
  expect player.step()
}

test "notes that fall in the same millisecond are played as one, at the fastest tempo" {
  score = Score {
    ..score_of([1], hits(0, [2, 0, 1])),
    beats_per_minute: 65_535,
    ticks_per_beat: 65_535,
  }

  arrangement = arrange(score, [each_extreme_pad()])
  expect arrangement.played.map(played => played.note) == [1]

  var player = Player(arrangement)
  while player.step() {
    expect (player.frames[0].vibration > 0) or player.time_ms >= 20
  }

  expect player.frames[0].vibration == 0
}

test "the longest tap is held in full, however far off the next note or the end is" {
  notes = hits(0, List.filled(each(0, 1), u32.max_value()))
  score = Score { ..score_of([1], notes), beats_per_minute: 1, ticks_per_beat: 1 }
  pads = [each_extreme_pad()]

  // In the rest, time is below 0, so an Int can't hold the time until the end.
  var player = Player(arrange(score_of([], []), pads))
  expect player.step()
  player.hand_over(arrange(score, pads))
  player.move_end_to(Int.max_value())

  (color, is_lit) = each((Color { green: 255 }, true), (Color {}, false))
  tapped = player.tap(Tap { pad: 0, loudness: each(1, 100), color, length_ms: 60_000 })
  expect tapped.held_ms == 60_000 and tapped.is_lit == is_lit
  player = at(player, tapped.beat_ms + 59_999)
  expect player.frames[0].drive > 0
  expect at(player, player.time_ms + 600).frames[0] == Frame {}
}
