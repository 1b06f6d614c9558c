import feel { Frame, Player, Tapped, arrange }
import ./helpers { Recording, after_rest, at, expect_refusal, finished, frames_of, handed, record }
import ./samples { hot, joined_beats, score_of, sixteenths, tap_of, usual }

test "a moved end adds frames that are off, and the motor cools in them" {
  arrangement = arrange(joined_beats(), [hot])
  var player = Player(arrangement)
  player.move_end_to(8555)
  unmoved = record(Player(arrangement))[0]
  expect unmoved.end_ms() == 7555
  expect record(player)
    == [Recording { ..unmoved, frames: unmoved.frames + List.filled(1000, Frame {}) }]
  expect finished(player).cool_down_ms() == 8999
}

test "moving the end to a time that isn't later changes nothing" {
  arrangement = arrange(joined_beats(), [hot])
  var player = Player(arrangement)
  player.move_end_to(each(Int.min_value(), 0, 7555))
  expect record(player) == record(Player(arrangement))
}

test "handing over waits for a moved end, and the next tune has its own" {
  arrangement = arrange(sixteenths(), [usual])
  var player = finished(Player(arrangement))
  expect player.end_ms == 2143
  player.move_end_to(3000)
  expect_refusal(player, arrangement, :still_playing)
  expect player.time_ms == 2143 and frames_of(player) == List.filled(857, Frame {})

  player = handed(player, arrangement)
  expect player.time_ms == -383 and record(player) == after_rest(334, arrangement)
}

test "moving the end doesn't lengthen a tap that has been answered" {
  var player = Player(arrange(score_of([], []), [usual]))
  player.move_end_to(1000)
  player = at(player, 799)
  expect player.tap(tap_of(500)) == Tapped { beat_ms: 848, held_ms: 134, is_lit: true }

  player.move_end_to(3000)
  recording = record(player)[0]
  expect recording.at(848 + 133).drive > 0 and recording.at(848 + 134).drive < 0

  player = at(player, 1018)
  expect player.tap(tap_of()) fails :blurred
  player = at(player, 1019)
  expect player.tap(tap_of()) == Tapped { beat_ms: 1068, held_ms: 20, is_lit: false }
}
