import feel { Color, Frame, Note, Pad, Part, Player, Score, arrange }
import ./helpers { at, finished }
import ./samples { hits, off, quick, score_of, slow }

test "a motor starts early, holds its level and brakes" {
  var player = Player(arrange(score_of([1], [Note { part: 0, start: 0, length: 4 }]), [slow]))
  expect player.step() and player.time_ms == -80
  expect player.frames[0].drive == 16_383 and player.frames[0].vibration == 2

  for time_ms in [0, 499] {
    player = at(player, time_ms)
    expect player.frames[0].drive == 13_107 and player.frames[0].vibration == 81
  }

  player = at(player, 500)
  expect player.frames[0].drive == -16_383
  player = at(player, 530)
  expect not player.step() and player.frames == [Frame {}]
}

test "a quick and a slow motor arrive together" {
  var player = Player(arrange(score_of([2, 1], hits(0, [4]) + hits(1, [4])), [slow, quick]))
  player = at(player, 480)
  expect player.frames.map(frame => frame.vibration) == [71, 0]
  player = at(player, 499)
  expect player.frames.map(frame => frame.vibration) == [81, 81]
}

test "the slowest motor starts early enough for the first beat" {
  var player = Player(arrange(score_of([1], hits(0, [0])), [Pad { ..slow, response_ms: 1000 }]))
  expect player.step() and player.time_ms == -1609
  player = at(player, -1)
  expect player.frames[0].vibration == 81
}

test "a pad that's off is never driven" {
  var player = Player(arrange(score_of([2, 1], hits(0, [0]) + hits(1, [0])), [off, quick]))
  while player.step() { expect player.frames[0] == Frame {} }
}

test "an empty tune turns everything off, and ends" {
  pads = List<Pad>.filled(each(0, 2), quick)
  var player = Player(arrange(score_of([], []), pads))
  expect player.step() and player.frames == List.filled(pads.size, Frame {})
  expect not player.step()
}

test "a lamp lights on the beat in its part's color, and fades as the motor brakes" {
  notes = hits(0, [0]) + [Note { part: 1, start: 4, length: 1, loudness: 50 }]
  var player = Player(arrange(score_of([2, 1], notes), [slow]))
  for (time_ms, lamp) in [
    (-1, Color {}),
    (0, Color { red: 200 }),
    (20, Color { red: 200 }),
    (35, Color { red: 100 }),
    (50, Color {}),
    (499, Color {}),
    (500, Color { red: 100, green: 25 }),
  ] {
    player = at(player, time_ms)
    expect player.frames[0].lamp == lamp
  }
}

test "a quick pad's lamp fades from its full color, in all three channels" {
  color = Color { red: 60, green: 120, blue: 240 }
  score = Score { ..score_of([], hits(0, [0])), parts: [Part { importance: 1, color }] }
  var player = Player(arrange(score, [quick]))

  // The motor is released at 20 ms, and brakes for 6.
  for sixths in reverse 0..=6 {
    player = at(player, 26 - sixths)
    expect player.frames[0].lamp
      == Color { red: u8(10 * sixths), green: u8(20 * sixths), blue: u8(40 * sixths) }
  }
}

test "a spare pad holds a note for as long as the part's own pad does" {
  notes = List.filled_by(4, part => Note { part, start: 0, length: u32(part + 1) })
  var player = Player(arrange(score_of([4, 3, 2, 1], notes), List.filled(8, quick)))
  while player.step() { expect player.frames[4..] == player.frames[..4] }
  expect player.end_ms == 506
}

test "spare pads double the parts in turn, the most important first" {
  arrangement = arrange(score_of([1, 2], hits(0, [0]) + hits(1, [0])), List.filled(5, quick))
  expect arrangement.played.map(note => note.pad) == [1, 0]

  var player = Player(arrangement)
  player = at(player, 0)
  expect player.frames.map(frame => frame.lamp.green) == [50, 0, 50, 0, 50]
  expect player.frames.all(frame => frame.vibration == 81)
}

test "a slow spare pad doubles as much as it can, and nothing counts as omitted" {
  arrangement = arrange(score_of([1], hits(0, [0, 1, 2])), [slow, quick])
  expect arrangement.part_pads == [1] and arrangement.omitted.is_empty()

  var player = Player(arrangement)
  for (time_ms, is_doubled) in [(0, true), (125, false), (250, true)] {
    player = at(player, time_ms)
    expect player.frames.map(frame => frame.vibration == 81) == [is_doubled, true]
  }
}

fn cool_down_after_a_note(pads: [Pad]) -> Int? {
  tune = arrange(score_of([1], [Note { part: 0, start: 0, length: 4 }]), pads)
  finished(Player(tune)).cool_down_ms()
}

test "the bench has to rest for as long as its slowest motor takes to cool" {
  // The note leaves this with 288.9 ms of heat, which takes ten times as long to shed.
  warm = Pad { ..quick, comfort_limit: 200, heat_limit_ms: 300, cooling_percent: 10 }
  expect cool_down_after_a_note([quick, warm, Pad { ..warm, cooling_percent: 20 }]) == 2889
  expect cool_down_after_a_note([quick]) == 0
  expect cool_down_after_a_note([quick, Pad { ..warm, cooling_percent: 0 }]) is none
}
