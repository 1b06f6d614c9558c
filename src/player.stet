// Plays an arrangement on models of the motors, a millisecond at a time.
import ./arrangement { Arrangement }
import ./lamp { lamp_at }
import ./motor { Drive, Motor, heat_after, is_comfortable }
import ./pad { Pad, Vibration }
import ./pulse { Pulse }
import ./score { Color }

// What one pad does during one millisecond.
pub data Frame {
  // What to send to the motor, out of full_drive. A negative drive brakes.
  drive: Drive = 0,
  // What the child feels by the end of the millisecond, in hundredths of g, rounded up.
  vibration: Vibration = 0,
  lamp: Color = Color {},
}

// `next` is the first pulse that hasn't finished.
type Channel { motor: Motor, pulses: List<Pulse>, next: Size = 0 }

pub type Player {
  pub readonly pads: List<Pad>,
  // One for each pad. Every step overwrites them.
  pub readonly frames: List<Frame>,
  // The frames' time. The score's tick 0 is at 0, so this is negative while the first motors start.
  pub readonly time_ms: Int,
  // The time of the last frames, in which everything is off.
  pub readonly end_ms: Int,
  channels: List<Channel>,
}
  claim @frames.size == @pads.size and @channels.size == @pads.size
  claim every index, channel in @channels { channel.motor.pad == @pads[index] }
  claim every index, frame in @frames { suits(@pads[index], frame) }

// Whether both the drive and the vibration are within the pad's comfort limit.
pub spec fn suits(pad: Pad, frame: Frame) -> Bool {
  is_comfortable(pad, frame.drive) and frame.vibration <= pad.comfort_limit
}

pub spec fn Player.heat_of(self, index: Int) -> Int { @channels.get(index)?.motor.heat else 0 }

// Makes a player whose motors are still and cold. Its first step is at tick 0, or earlier if a
// motor has to start before then.
pub fn Player.new(arrangement: Arrangement) -> Player {
  claim result.pads == arrangement.pads
  claim every index in 0..result.pads.size { result.heat_of(index) == 0 }

  var start_ms = 0, end_ms = 0
  for pulses in arrangement.pulses {
    if pulses.first() is some(first) { start_ms = min(start_ms, first.start()) }
    if pulses.last() is some(last) { end_ms = max(end_ms, last.stop()) }
  }

  pads = arrangement.pads
  Player {
    pads,
    frames: List.filled(pads.size, Frame {}),
    time_ms: start_ms - 1,
    end_ms,
    channels: List.filled_by(pads.size, index => Channel {
      motor: Motor(pads[index]),
      pulses: arrangement.pulses[index],
    }),
  }
}

// Works out the next millisecond's frames. Returns false, and changes nothing, once the tune is
// over.
pub fn Player.step(edit self) -> Bool {
  claim never allocates
  claim never frees
  claim never panics
  claim terminates
  claim result == (old @time_ms < @end_ms)
  claim if result { @time_ms == old @time_ms + 1 } else { identical(self, old self) }
  claim @pads == old @pads and @end_ms == old @end_ms
  claim if result {
    every index, frame in @frames {
      @heat_of(index) == heat_after(@pads[index], (old self).heat_of(index), frame.drive)
    }
  }

  if @time_ms >= @end_ms { return false }
  @time_ms += 1
  for index in 0..@channels.size { @frames[index] = @channels[index].step(@time_ms) }
  true
}

// Returns how long the bench has to rest from now until every motor is cold, or none if one never
// cools. Each tune is planned for cold motors, so wait this long before playing another.
pub fn Player.cool_down_ms(self) -> Int? {
  var longest = 0
  for channel in @channels { longest = max(longest, try channel.motor.cool_down_ms()) }
  longest
}

fn Channel.step(edit self, now: Int) -> Frame {
  if @pulses.get(@next) is some(pulse) and now >= pulse.stop() { @next += 1 }
  var wanted: Drive = 0, color = Color {}
  if @pulses.get(@next) is some(pulse) and now >= pulse.start() {
    wanted = drive_during(pulse, @motor, now)
    color = lamp_at(pulse, now)
  }

  drive = @motor.step(wanted)
  Frame { drive, vibration: @motor.vibration(), lamp: color }
}

fn drive_during(pulse: Pulse, motor: Motor, now: Int) -> Drive {
  if now < pulse.beat { return motor.drive_toward(pulse.shape.level) }
  if now < pulse.release { pulse.shape.level } else { motor.drive_toward(0) }
}
