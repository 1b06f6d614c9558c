// Gives a player its next tune, after a rest for the motors and the lamps.
part of player

import ./pad { differ_only_in_settings, have_same_motors }

// Why a player won't take its next tune. The first that applies is given.
pub type Refusal =
  // The last frames of the present tune haven't been given.
  | still_playing
  // The new arrangement's pads differ in number, or in anything but their comfort limits and
  // which are kept for taps.
  | different_pads
  // A motor that the new tune uses is warm, and sheds no heat.
  | never_cools

pub Refusal is Shown {
  fn text(self) -> Text {
    match self {
      :still_playing => "the present tune hasn't finished"
      :different_pads => "the new tune is arranged for different pads"
      :never_cools => "a motor is warm, and never cools"
    }
  }
}

// Gives a player that has finished its next tune, which may be the same one. Its steps then keep
// everything but taps off until the motors that the tune uses are cold, and for at least 334 ms,
// and go on as a new player's would. A refusal changes nothing. This ends a stop, so after one,
// wait for the teacher.
pub fn Player.hand_over(edit self, arrangement: Arrangement) fails Refusal {
  claim if old @time_ms < old @end_ms {
    fails :still_playing
  } else if not have_same_motors(old @pads, arrangement.pads) {
    fails :different_pads
  } else if (old self).any_used_motor_stays_warm(arrangement) {
    fails :never_cools
  } else {
    succeeds
  }

  claim if fails { identical(self, old self) }
  claim if succeeds {
    @is_playing(arrangement)
      and @frames == old @frames
      and @rests_for(334)
      and @carries_on_from(old self)
  }

  claim every index in 0..@pads.size { @heat_of(index) == (old self).heat_of(index) }

  // Nobody waits for longer than the lamps and this tune's motors need.
  claim if succeeds {
    every ms: Int {
      if ms >= 334 and (old self).used_motors_cool_within(ms, arrangement) { @begins_after(ms) }
    }
  }

  if @time_ms < @end_ms { fail :still_playing }
  if not differ_only_in_settings(@pads, arrangement.pads) { fail :different_pads }
  rest_ms = @rest_before(arrangement) else fail :never_cools
  motors = List.filled_by(@pads.size, index => {
    @channels[index].motor.with_settings(arrangement.pads[index])
  })

  pasts = @channels.map(channel => {
    channel.past_if_dropped(@time_ms, off_ms: @time_ms).moved_by(-@time_ms)
  })

  self = player_of(arrangement, motors, pasts, rest_ms)
}

// Returns none if a motor that the tune uses will never be cold. The others aren't waited for. They
// keep their heat, which any tap or later tune has to allow for.
fn Player.rest_before(self, tune: Arrangement) -> Int? {
  proved require tune.pads.size == @pads.size
  claim (result is none) == @any_used_motor_stays_warm(tune)
  claim if result is some(ms) {
    334 <= ms <= longest_rest_ms
      and @used_motors_cool_within(ms, tune)
      and (ms == 334 or not @used_motors_cool_within(ms - 1, tune))
  }

  var longest = flash_gap_ms
  for index, channel in @channels {
    if tune.note_counts[index] > 0 { longest = max(longest, try channel.motor.cool_down_ms()) }
  }

  longest
}
