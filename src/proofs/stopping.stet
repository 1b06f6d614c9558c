// Why a stopped bench comes to rest just when its end says, and keeps the rules on light and
// stillness.
part of player

import ../motor { braking_drive, braking_time }

spec fn Channel.braking_ms(self) -> Int { braking_time(@motor.pad, @motor.speed, @motor.heat) }

// Whether a pad has nothing left to play, and will be off by the end. If it isn't off yet, its past
// lasts until it is.
spec fn Channel.is_stopping(self, time_ms: Int, end_ms: Int, frame: Frame) -> Bool {
  off_ms = time_ms + 1 + @braking_ms()
  @pulses.is_empty()
    and @tap is none
    and (frame == Frame {} or (off_ms <= end_ms and is_at_least(@past.finish, off_ms)))
}

// Whether the end is the next step, or the first in which some pad is off.
spec fn ends_promptly(channels: [Channel], time_ms: Int, end_ms: Int) -> Bool {
  end_ms <= time_ms + 1 or any channel in channels { channel.braking_ms() == end_ms - time_ms - 1 }
}

// Whether a frame is dark, and only slows the motor of the frame before it.
pub spec fn is_slowing(before: Frame, frame: Frame) -> Bool {
  frame.lamp == Color {}
    and frame.drive <= 0
    and frame.vibration <= before.vibration
    and if before.vibration == 0 { frame.drive == 0 }
}

spec fn has_braked(before: Channel, after: Channel, frame: Frame) -> Bool {
  (pad, speed, heat) = (before.motor.pad, before.motor.speed, before.motor.heat)
  frame.drive == braking_drive(pad, speed, heat)
    and frame.lamp == Color {}
    and frame.drive <= 0
    and frame.vibration <= vibration_at(pad, speed)
    and after.motor.speed <= speed
    and (if speed == 0 { frame.drive == 0 })
    and before.braking_ms() == if frame == Frame {} { 0 } else { after.braking_ms() + 1 }
}

// Whether a channel has dropped its notes and its tap, but none of the waits that they began.
spec fn has_stopped(before: Channel, after: Channel, time_ms: Int) -> Bool {
  identical(after.motor, before.motor)
    and after.pulses.is_empty()
    and after.tap is none
    and (if before.is_busy(time_ms) {
      is_at_least(after.past.finish, time_ms + 1 + after.braking_ms())
    })
    and after.past.remembers(before, time_ms, 0)
}

spec fn Channel.is_busy(self, now: Int) -> Bool {
  @pulses.any(pulse => pulse.start() <= now < pulse.finish())
    or (@tap is some(tap) and is_due(tap, now))
}

// Whether a player is another that has just been stopped.
pub spec fn Player.has_stopped(self, before: Player) -> Bool {
  (@pads, @frames, @time_ms) == (before.pads, before.frames, before.time_ms)
    and every index, channel in @channels { has_stopped(before.channels[index], channel, @time_ms) }
}

pub proof fn stopping_keeps_waits(before: Player, after: Player, index: Int, ms: Int) {
  require after.has_stopped(before)
  claim if before.has_no_flash_for(index, ms) { after.has_no_flash_for(index, ms) }
  claim if before.is_still_for(index, ms) { after.is_still_for(index, ms) }
}
