// Plays an arrangement on models of the motors, a millisecond at a time.
import ./arrangement { Arrangement }
import ./motor { Drive, Motor, earliest_start_ms, heat_after, most_heat }
import ./pad { Pad, Vibration }
import ./score { Color }

part channel, past, tapping, stopping, handing_over, player_terms
part proofs/player, proofs/tapping, proofs/stopping, proofs/limits

// What one pad does during one millisecond.
pub data Frame {
  // What to send to the motor, out of full_drive. A negative drive brakes.
  drive: Drive = 0,
  // What the child feels by the end of the millisecond, in hundredths of g, rounded up.
  vibration: Vibration = 0,
  lamp: Color = Color {},
}

// A motor that cools at all sheds at least a unit of heat in each millisecond.
const longest_rest_ms = most_heat

// A player's clock begins one step before the rest that leads up to its first motor's start.
const earliest_ms = earliest_start_ms - longest_rest_ms - 1

pub type Player {
  pub readonly pads: List<Pad>,
  // One for each pad. Every step overwrites them.
  pub readonly frames: List<Frame>,
  // The frames' time. The score's tick 0 is at 0, so this is negative while the first motors start,
  // and during the rest before a tune that was handed over.
  pub readonly time_ms: Int,
  // The time of the last frames, in which everything is off.
  pub readonly end_ms: Int,
  // This is true from a stop until the next handing over.
  pub readonly is_stopped: Bool = false,
  channels: List<Channel>,
}
  claim @frames.size == @pads.size and @channels.size == @pads.size
  claim every index, channel in @channels { channel.motor.pad == @pads[index] }
  claim every index, frame in @frames { suits(@pads[index], frame) }
  claim every index, frame in @frames {
    frame.vibration == vibration_at(@pads[index], @channels[index].motor.speed)
  }
  claim every index, frame in @frames {
    if @is_stopped {
      @channels[index].is_stopping(@time_ms, @end_ms, frame)
    } else {
      follows(@pads[index], @pulses_of(index), @channels[index].tap, @time_ms, frame)
    }
  }
  claim every channel in @channels { @is_stopped or channel.is_on_course(@time_ms + 1) }
  claim every channel in @channels { channel.pulses.all(pulse => pulse.finish() <= @end_ms) }
  claim every channel in @channels {
    if channel.tap is some(tap) { tap.finish() <= @end_ms }
  }
  claim earliest_ms <= @time_ms <= @end_ms
  claim if @is_stopped { ends_promptly(@channels, @time_ms, @end_ms) } else { @end_ms >= 0 }

// Makes a player whose motors are still and cold. Its first step is at tick 0, or earlier if a
// motor has to start before then.
pub fn Player.new(arrangement: Arrangement) -> Player {
  claim result.is_playing(arrangement)
  claim every index in 0..result.pads.size {
    result.heat_of(index) == 0 and not result.is_tapped(index)
  }

  claim result.time_ms < 0 <= result.end_ms
  claim every pulses in arrangement.pulses { pulses.all(pulse => result.time_ms < pulse.start()) }

  motors = arrangement.pads.map(pad => Motor(pad))
  player_of(arrangement, motors, List.filled(motors.size, Past {}), 0)
}

// Every tune is planned for cold motors, so the rest has to be long enough to cool those that it
// uses. The pasts are on a clock whose 0 is now.
fn player_of(arrangement: Arrangement, motors: [Motor], pasts: [Past], rest_ms: Int) -> Player {
  proved require motors.size == pasts.size == arrangement.pads.size
    and 0 <= rest_ms <= longest_rest_ms
  proved require every index, motor in motors {
    motor.pad == arrangement.pads[index]
      and motor.speed == 0
      and if arrangement.uses(index) { motor.heat <= rest_ms * motor.cooling }
  }

  claim result.is_playing(arrangement) and result.rests_for(rest_ms)
  claim result.begins_after(rest_ms)
  claim every index, motor in motors { result.heat_of(index) == motor.heat }
  claim every index, past in pasts { result.channels[index].past == past.moved_by(result.time_ms) }
  claim result.time_ms < 0 <= result.end_ms

  var start_ms = 0, end_ms = 0
  for index, pulses in arrangement.pulses {
    invariant earliest_start_ms <= start_ms <= 0 <= end_ms
    invariant every done in 0..index { are_within(arrangement.pulses[done], start_ms, end_ms) }
    invariant start_ms == 0 or any done in 0..index {
      arrangement.pulses[done].any(pulse => pulse.start() == start_ms)
    }

    proof first_and_last_bound_all(arrangement.pads[index], pulses)
    if pulses.first() is some(first) { start_ms = min(start_ms, first.start()) }
    if pulses.last() is some(last) { end_ms = max(end_ms, last.finish()) }
  }

  pads = arrangement.pads
  time_ms = start_ms - rest_ms - 1
  Player {
    pads,
    frames: List.filled(pads.size, Frame {}),
    time_ms,
    end_ms,
    channels: List.filled_by(pads.size, index => {
      Channel(motors[index], arrangement.pulses[index], pasts[index].moved_by(time_ms), time_ms + 1)
    }),
  }
}

// Works out the next millisecond's frames. Returns false, and changes nothing, once the tune is
// over.
pub fn Player.step(edit self) -> Bool {
  claim never allocates
  claim never frees
  claim never panics
  claim terminates
  claim result == (old @time_ms < @end_ms)
  claim if result { @is_step_after(old self) } else { identical(self, old self) }
  claim @pads == old @pads and @end_ms == old @end_ms
  claim @has_plan_of(old self)

  // The last frames turn everything off.
  claim if @time_ms == @end_ms { @frames.all(frame => frame == Frame {}) }
  claim if result {
    every index, frame in @frames {
      @heat_of(index) == heat_after(@pads[index], (old self).heat_of(index), frame.drive)
    }
  }

  // A stopped player's motors brake as hard as they can, until the first frames that are all off.
  claim if result and @is_stopped {
    (@time_ms == @end_ms) == @frames.all(frame => frame == Frame {})
      and every index, frame in @frames {
        has_braked((old @channels)[index], @channels[index], frame)
      }
  }

  if @time_ms >= @end_ms { return false }
  @time_ms += 1
  for index in 0..@channels.size {
    invariant @channels.size == @pads.size and @frames.size == @pads.size

    invariant every done in 0..index {
      has_run((old @channels)[done], @channels[done], @frames[done])
        and if @is_stopped {
          has_braked((old @channels)[done], @channels[done], @frames[done])
        } else {
          @channels[done].has_played(@time_ms, @frames[done])
        }
    }

    edit channel = @channels[index]
    @frames[index] = if @is_stopped { channel.brake() } else { channel.step(@time_ms) }
  }

  true
}

// Moves the present tune's end later, for free play, even if the player has finished. The added
// frames are off except for taps. Nothing changes if the time isn't later, or the player is
// stopped.
pub fn Player.move_end_to(edit self, end_ms: Int) {
  claim never allocates
  claim never frees
  claim never panics
  claim terminates
  claim @end_ms == if @is_stopped { old @end_ms } else { max(old @end_ms, end_ms) }
  claim identical(self, Player { ..old self, end_ms: @end_ms })

  if not @is_stopped { @end_ms = max(@end_ms, end_ms) }
}

// Returns how long the bench has to rest from now until every motor is cold, or none if one never
// cools. `hand_over` does its own waiting, for just the motors that the next tune uses.
pub fn Player.cool_down_ms(self) -> Int? {
  claim if result is some(ms) {
    @all_motors_cool_within(ms) and (ms == 0 or not @all_motors_cool_within(ms - 1))
  }

  claim (result is none) == @any_motor_stays_warm()

  var longest = 0
  for channel in @channels { longest = max(longest, try channel.motor.cool_down_ms()) }
  longest
}
