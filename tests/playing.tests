import feel { Color, Frame, Note, Pad, Player, arrange }
import ./samples { hits, off, quick, score_of, slow }

fn play_until(edit player: Player, time_ms: Int) {
  while player.time_ms < time_ms { expect player.step() }
}

test "a motor starts early, holds its level and brakes" {
  var player = Player(arrange(score_of([1], [Note { part: 0, start: 0, length: 4 }]), [slow]))
  expect player.step() and player.time_ms == -80
  expect player.frames[0].drive == 16_383 and player.frames[0].vibration == 2

  for time_ms in [0, 499] {
    play_until(edit player, time_ms)
    expect player.frames[0].drive == 13_107 and player.frames[0].vibration == 81
  }

  play_until(edit player, 500)
  expect player.frames[0].drive == -16_383
  play_until(edit player, 530)
  expect not player.step() and player.frames == [Frame {}]
}

test "a quick and a slow motor arrive together" {
  var player = Player(arrange(score_of([2, 1], hits(0, [4]) + hits(1, [4])), [slow, quick]))
  play_until(edit player, 480)
  expect player.frames.map(frame => frame.vibration) == [71, 0]
  play_until(edit player, 499)
  expect player.frames.map(frame => frame.vibration) == [81, 81]
}

test "a pad that's off is never driven" {
  var player = Player(arrange(score_of([2, 1], hits(0, [0]) + hits(1, [0])), [off, quick]))
  while player.step() { expect player.frames[0] == Frame {} }
}

test "an empty tune turns everything off, and ends" {
  pads = List<Pad>.filled(each(0, 2), quick)
  var player = Player(arrange(score_of([], []), pads))
  expect player.step() and player.frames == List.filled(pads.size, Frame {})
  expect not player.step()
}

test "a lamp lights on the beat in its part's color, and fades as the motor brakes" {
  notes = hits(0, [0]) + [Note { part: 1, start: 4, length: 1, loudness: 50 }]
  var player = Player(arrange(score_of([2, 1], notes), [slow]))
  for (time_ms, lamp) in [
    (-1, Color {}),
    (0, Color { red: 200 }),
    (20, Color { red: 200 }),
    (35, Color { red: 100 }),
    (50, Color {}),
    (499, Color {}),
    (500, Color { red: 100, green: 25 }),
  ] {
    play_until(edit player, time_ms)
    expect player.frames[0].lamp == lamp
  }
}
