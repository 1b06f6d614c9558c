// What's promised of a player and its frames. Only claims use these definitions.
part of player

import ./lamp { shows }
import ./motor { cooling_of, is_comfortable }

// Whether both the drive and the vibration are within the pad's comfort limit.
pub spec fn suits(pad: Pad, frame: Frame) -> Bool {
  is_comfortable(pad, frame.drive) and frame.vibration <= pad.comfort_limit
}

// Whether a frame plays the note or the tap that's due, and is off if there is none.
spec fn follows(pad: Pad, pulses: [Pulse], tap: Burst?, now: Int, frame: Frame) -> Bool {
  (if tap is some(due) and is_due(due, now) {
    plays(pad, due, now, frame)
  } else {
    frame == Frame {} or pulses.any(pulse => pulse.start() <= now < pulse.finish())
  })
    and every pulse in pulses {
      if pulse.start() <= now < pulse.finish() { plays(pad, pulse.burst(), now, frame) }
    }
}

// This leaves a frame no choice, so a note is the same whatever was tapped before it.
pub spec fn plays(pad: Pad, burst: Burst, now: Int, frame: Frame) -> Bool {
  is_held =
    frame.drive == burst.shape.level and is_as_loud(pad, burst.shape.loudness, frame.vibration)
  shows(frame.lamp, burst, now)
    and frame.drive == planned_drive(pad, burst, now)
    and frame.vibration == vibration_at(pad, planned_speed(pad, burst, now + 1))
    and (frame != Frame {} or now == burst.finish() - 1)
    and (is_held or not (burst.beat <= now < burst.release))
}

// Loudness 100 is 80% of the comfort limit or the strength. This allows 0.012 g for rounding.
pub spec fn is_as_loud(pad: Pad, loudness: Int, vibration: Int) -> Bool {
  wanted = 8 * min(pad.comfort_limit, pad.strength) * loudness
  vibration > 0 and (1000 * vibration - wanted).abs() < 1200
}

internal spec fn Player.pulses_of(self, index: Int) -> [Pulse] {
  if 0 <= index < @channels.size { @channels[index].pulses } else { [] }
}

pub spec fn Player.is_playing(self, arrangement: Arrangement) -> Bool {
  @pads == arrangement.pads
    and not @is_stopped
    and every index in 0..@pads.size { @pulses_of(index) == arrangement.pulses[index] }
}

// Whether two players have the same notes and taps on each pad.
pub spec fn Player.has_plan_of(self, other: Player) -> Bool {
  @pads == other.pads
    and @is_stopped == other.is_stopped
    and every index, channel in @channels { has_same_plan(channel, other.channels[index]) }
}

// Whether a player is one step on from another.
pub spec fn Player.is_step_after(self, before: Player) -> Bool {
  @has_plan_of(before)
    and @time_ms == before.time_ms + 1
    and if @is_stopped {
      every index, frame in @frames { is_slowing(before.frames[index], frame) }
    }
}

pub spec fn Player.heat_of(self, index: Int) -> Int { @channels.get(index)?.motor.heat else 0 }

spec fn cools_within(pad: Pad, heat: Int, rest_ms: Int) -> Bool {
  heat <= rest_ms * cooling_of(pad)
}

spec fn stays_warm(pad: Pad, heat: Int) -> Bool { pad.cooling_percent == 0 and heat > 0 }

// `cool_down_ms` is about all the motors.
pub spec fn Player.all_motors_cool_within(self, rest_ms: Int) -> Bool {
  every index, pad in @pads { cools_within(pad, @heat_of(index), rest_ms) }
}

pub spec fn Player.any_motor_stays_warm(self) -> Bool {
  any index, pad in @pads { stays_warm(pad, @heat_of(index)) }
}

// `hand_over` is about just the motors that a tune uses, which are those where it plays a note.
pub spec fn Player.used_motors_cool_within(self, rest_ms: Int, tune: Arrangement) -> Bool {
  every index, pad in @pads {
    if tune.uses(index) { cools_within(pad, @heat_of(index), rest_ms) }
  }
}

pub spec fn Player.any_used_motor_stays_warm(self, tune: Arrangement) -> Bool {
  any index, pad in @pads { tune.uses(index) and stays_warm(pad, @heat_of(index)) }
}

// Whether the step after a rest this long is at tick 0 or a motor's start, or is past one.
pub spec fn Player.begins_after(self, rest_ms: Int) -> Bool {
  now = @time_ms + rest_ms + 1
  now >= 0 or any index in 0..@pads.size { @pulses_of(index).any(pulse => pulse.start() <= now) }
}

// Whether every pad is off now, and stays off for this many more steps unless it's tapped.
pub spec fn Player.rests_for(self, ms: Int) -> Bool {
  @frames.all(frame => frame == Frame {}) and every index in 0..@pads.size {
    @channels[index].tap is none and @pulses_of(index).all(pulse => @time_ms + ms < pulse.start())
  }
}
