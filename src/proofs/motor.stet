// Why a motor gets to its level, stays there and stops, in spite of the model's rounding.
part of motor

spec fn moves_like(motor: Motor, pad: Pad) -> Bool {
  motor.pad == Pad { ..pad, cooling_percent: 100 } and motor.heat == 0
}

proof fn closes_at_most(gap: Int, push: Int, response: Int, gain: Int) {
  require gap >= 0, response >= 1, gain == (1 << gain_bits) / response, push <= gap * response
  claim (push * gain) >> gain_bits <= gap

  // The gain is rounded down, so a push that would just close the gap never passes it.
  prove response * gain <= 1 << gain_bits
  prove push * gain <= gap * response * gain
}

proof fn closes_nearly(gap: Int, push: Int, response: Int, gain: Int) {
  require gap >= 0, response >= 2, gain == (1 << gain_bits) / response
  require gap * response < push + speed_scale, push <= full_speed
  claim (push * gain) >> gain_bits > gap - speed_scale

  // Rounding the drive down costs under half a level, and rounding the gain costs far less.
  prove 0 <= gain <= 1 << 29 and response * gain >= (1 << gain_bits) - response
  prove (push + speed_scale) * gain >= gap * response * gain
}

// Steering never overshoots, and it arrives as soon as it needs less than the ceiling.
proof fn steering_up(pad: Pad, speed: Int, level: Int) {
  require 0 <= speed <= level * speed_scale, level < ceiling_of(pad)

  spec drive = steering(pad, speed, level)
  claim speed_after(pad, speed, drive) <= level * speed_scale
  claim if drive < ceiling_of(pad) { is_at(speed_after(pad, speed, drive), level) }

  spec gap = level * speed_scale - speed
  spec push = drive * speed_scale - speed
  closes_at_most(gap, push, pad.response_ms, gain_of(pad))
  if drive < ceiling_of(pad) and pad.response_ms > 1 {
    closes_nearly(gap, push, pad.response_ms, gain_of(pad))
  }
}

pub proof fn holding_stays_at(pad: Pad, speed: Int, level: Int) {
  require level > 0, is_at(speed, level)
  claim is_at(speed_after(pad, speed, level), level)
}

// Braking is at the ceiling until the millisecond in which the motor stops.
proof fn braking(pad: Pad, speed: Int) {
  require 0 <= speed <= full_speed

  spec drive = steering(pad, speed, 0)
  claim drive <= 0 and (drive == -ceiling_of(pad) or speed_after(pad, speed, drive) == 0)

  spec push = drive * speed_scale - speed
  if drive > -ceiling_of(pad) {
    // This push would stop the motor exactly, and what rounding leaves is below the stalling speed.
    prove push <= -speed * pad.response_ms and speed * pad.response_ms <= 2 * full_speed
    prove push * gain_of(pad) <= -speed * pad.response_ms * gain_of(pad)
  }
}

// Braking is planned from the level itself, so it also stops a motor that's just short of it.
pub proof fn slower_stays_slower(pad: Pad, slower: Int, faster: Int) {
  require 0 <= slower <= faster <= full_speed

  spec drive = steering(pad, faster, 0)
  claim 0 <= speed_after(pad, slower, drive) <= speed_after(pad, faster, drive) <= faster
}
