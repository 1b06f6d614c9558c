import feel { Frame, Player, arrange }
import ./helpers { Recording, after_rest, expect_refusal, finished, frames_of, handed, record }
import ./samples { hot, joined_beats, sixteenths, usual }

test "a moved end adds frames that are off, and the motor cools in them" {
  arrangement = arrange(joined_beats(), [hot])
  var player = Player(arrangement)
  player.move_end_to(8555)
  unmoved = record(Player(arrangement))[0]
  expect unmoved.end_ms() == 7555
  expect record(player)
    == [Recording { ..unmoved, frames: unmoved.frames + List.filled(1000, Frame {}) }]
  expect finished(player).cool_down_ms() == 8999
}

test "moving the end to a time that isn't later changes nothing" {
  arrangement = arrange(joined_beats(), [hot])
  var player = Player(arrangement)
  player.move_end_to(each(Int.min_value(), 0, 7555))
  expect record(player) == record(Player(arrangement))
}

test "handing over waits for a moved end, and the next tune has its own" {
  arrangement = arrange(sixteenths(), [usual])
  var player = finished(Player(arrangement))
  expect player.end_ms == 2143
  player.move_end_to(3000)
  expect_refusal(player, arrangement, :still_playing)
  expect player.time_ms == 2143 and frames_of(player) == List.filled(857, Frame {})

  player = handed(player, arrangement)
  expect player.time_ms == -383 and record(player) == after_rest(334, arrangement)
}
