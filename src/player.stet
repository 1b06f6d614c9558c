// Plays an arrangement on models of the motors, a millisecond at a time.
import ./arrangement { Arrangement }
import ./heat { Allowance, Forecast }
import ./lamp { flash_gap_ms, is_well_lit, lamp_at, shows }
import ./motor { Drive, Level, Motor, cooling_of, heat_after, is_comfortable }
import ./pad { Pad, Vibration, differ_only_in_settings, have_same_motors }
import ./plan { is_playable }
import ./pulse { Pulse, Shape, shapes_of }
import ./score { Color }

part tapping, proofs/player

// What one pad does during one millisecond.
pub data Frame {
  // What to send to the motor, out of full_drive. A negative drive brakes.
  drive: Drive = 0,
  // What the child feels by the end of the millisecond, in hundredths of g, rounded up.
  vibration: Vibration = 0,
  lamp: Color = Color {},
}

// Why a player won't take its next tune. The first that applies is given.
pub type Refusal =
  // The last frames of the present tune haven't been given.
  | still_playing
  // The new arrangement's pads differ in number, or in anything but their comfort limits and
  // which are kept for taps.
  | different_pads
  // A motor is warm, and sheds no heat.
  | never_cools

pub Refusal is Shown {
  fn text(self) -> Text {
    match self {
      :still_playing => "the present tune hasn't finished"
      :different_pads => "the new tune is arranged for different pads"
      :never_cools => "a motor is warm, and never cools"
    }
  }
}

type Channel {
  motor: Motor,
  pulses: List<Pulse>,
  // The first pulse that hasn't finished.
  next: Size = 0,
  // These two are worked out beforehand, so that a tap is answered at once. There's a shape for
  // each loudness if the pad is on, and an allowance for each pulse.
  shapes: List<Shape>,
  allowances: List<Allowance>,
  // The latest tap, which may be over.
  tap: TapPulse? = none,
  past: Past = Past {},
}
  claim is_playable(@motor.pad, @pulses) and is_well_lit(@pulses)

pub type Player {
  pub readonly pads: List<Pad>,
  // One for each pad. Every step overwrites them.
  pub readonly frames: List<Frame>,
  // The frames' time. The score's tick 0 is at 0, so this is negative while the first motors start,
  // and during the rest before a tune that was handed over.
  pub readonly time_ms: Int,
  // The time of the last frames, in which everything is off.
  pub readonly end_ms: Int,
  channels: List<Channel>,
}
  claim @frames.size == @pads.size and @channels.size == @pads.size
  claim every index, channel in @channels { channel.motor.pad == @pads[index] }
  claim every index, frame in @frames { suits(@pads[index], frame) }
  claim every index, frame in @frames { follows(@pads[index], @pulses_of(index), @time_ms, frame) }
  claim every channel in @channels { channel.is_on_course(@time_ms + 1) }
  claim every channel in @channels { channel.pulses.all(pulse => pulse.stop() <= @end_ms) }
  claim @time_ms <= @end_ms

// Whether both the drive and the vibration are within the pad's comfort limit.
pub spec fn suits(pad: Pad, frame: Frame) -> Bool {
  is_comfortable(pad, frame.drive) and frame.vibration <= pad.comfort_limit
}

// Whether a frame plays the pulse that's due, and is off if there is none.
pub spec fn follows(pad: Pad, pulses: [Pulse], now: Int, frame: Frame) -> Bool {
  (frame == Frame {} or pulses.any(pulse => pulse.start() <= now < pulse.stop()))
    and every pulse in pulses {
      if pulse.start() <= now < pulse.stop() { plays(pad, pulse, now, frame) }
    }
}

pub spec fn plays(pad: Pad, pulse: Pulse, now: Int, frame: Frame) -> Bool {
  is_held =
    frame.drive == pulse.shape.level and is_as_loud(pad, pulse.shape.loudness, frame.vibration)
  shows(frame.lamp, pulse, now) and (is_held or not (pulse.beat <= now < pulse.release))
}

// Loudness 100 is 80% of the comfort limit or the strength. This allows 0.012 g for rounding.
pub spec fn is_as_loud(pad: Pad, loudness: Int, vibration: Int) -> Bool {
  wanted = 8 * min(pad.comfort_limit, pad.strength) * loudness
  vibration > 0 and (1000 * vibration - wanted).abs() < 1200
}

internal spec fn Player.pulses_of(self, index: Int) -> [Pulse] {
  if 0 <= index < @channels.size { @channels[index].pulses } else { [] }
}

pub spec fn Player.is_playing(self, arrangement: Arrangement) -> Bool {
  @pads == arrangement.pads
    and every index in 0..@pads.size { @pulses_of(index) == arrangement.pulses[index] }
}

pub spec fn Player.heat_of(self, index: Int) -> Int { @channels.get(index)?.motor.heat else 0 }

pub spec fn Player.is_cold_after(self, rest_ms: Int) -> Bool {
  every index, pad in @pads { @heat_of(index) <= rest_ms * cooling_of(pad) }
}

pub spec fn Player.has_lasting_heat(self) -> Bool {
  any index, pad in @pads { pad.cooling_percent == 0 and @heat_of(index) > 0 }
}

// Whether every pad is off now, and stays off for this many more steps.
pub spec fn Player.rests_for(self, ms: Int) -> Bool {
  @frames.all(frame => frame == Frame {}) and every index in 0..@pads.size {
    @pulses_of(index).all(pulse => @time_ms + ms < pulse.start())
  }
}

// Makes a player whose motors are still and cold. Its first step is at tick 0, or earlier if a
// motor has to start before then.
pub fn Player.new(arrangement: Arrangement) -> Player {
  claim result.is_playing(arrangement)
  claim every index in 0..result.pads.size { result.heat_of(index) == 0 }
  claim result.time_ms < 0 <= result.end_ms
  claim every pulses in arrangement.pulses { pulses.all(pulse => result.time_ms < pulse.start()) }

  motors = arrangement.pads.map(pad => Motor(pad))
  player_of(arrangement, motors, List.filled(motors.size, Past {}), 0)
}

// Gives a player that has finished its next tune, which may be the same one. Its steps then keep
// everything but taps off for `cool_down_ms` or 334 ms, whichever is longer, and go on as a new
// player's would. A refusal changes nothing.
pub fn Player.hand_over(edit self, arrangement: Arrangement) fails Refusal {
  claim if old @time_ms < old @end_ms {
    fails :still_playing
  } else if not have_same_motors(old @pads, arrangement.pads) {
    fails :different_pads
  } else if (old self).has_lasting_heat() {
    fails :never_cools
  } else {
    succeeds
  }

  claim if fails { identical(self, old self) }
  claim if succeeds {
    @is_playing(arrangement) and @frames == old @frames and @rests_for(334)
  }

  claim every index in 0..@pads.size { @heat_of(index) == (old self).heat_of(index) }

  if @time_ms < @end_ms { fail :still_playing }
  if not differ_only_in_settings(@pads, arrangement.pads) { fail :different_pads }
  cool_down_ms = @cool_down_ms() else fail :never_cools
  motors = List.filled_by(@pads.size, index => {
    @channels[index].motor.with_settings(arrangement.pads[index])
  })

  pasts = @channels.map(channel => channel.past_with_notes().moved_by(-@time_ms))
  self = player_of(arrangement, motors, pasts, max(cool_down_ms, flash_gap_ms))
}

// Moves the present tune's end later, for free play, even if the player has finished. The added
// frames are off except for taps. A time that isn't later changes nothing.
pub fn Player.move_end_to(edit self, end_ms: Int) {
  claim never allocates
  claim never frees
  claim never panics
  claim terminates
  claim @end_ms == max(old @end_ms, end_ms)
  claim identical(self, Player { ..old self, end_ms: @end_ms })

  @end_ms = max(@end_ms, end_ms)
}

// Every tune is planned for cold motors, so the rest has to be long enough to cool these. The
// pasts are on a clock whose 0 is now.
fn player_of(arrangement: Arrangement, motors: [Motor], pasts: [Past], rest_ms: Int) -> Player {
  proved require motors.size == pasts.size == arrangement.pads.size and rest_ms >= 0
  proved require every index, motor in motors {
    motor.pad == arrangement.pads[index]
      and motor.speed == 0
      and motor.heat <= rest_ms * motor.cooling
  }

  claim result.is_playing(arrangement) and result.rests_for(rest_ms)
  claim every index, motor in motors { result.heat_of(index) == motor.heat }
  claim result.time_ms < 0 <= result.end_ms

  var start_ms = 0, end_ms = 0
  for index, pulses in arrangement.pulses {
    invariant -65_535 <= start_ms <= 0 <= end_ms
    invariant every done in 0..index { are_within(arrangement.pulses[done], start_ms, end_ms) }

    proof first_and_last_bound_all(arrangement.pads[index], pulses)
    if pulses.first() is some(first) { start_ms = min(start_ms, first.start()) }
    if pulses.last() is some(last) { end_ms = max(end_ms, last.stop()) }
  }

  pads = arrangement.pads
  time_ms = start_ms - rest_ms - 1
  Player {
    pads,
    frames: List.filled(pads.size, Frame {}),
    time_ms,
    end_ms,
    channels: List.filled_by(pads.size, index => Channel {
      motor: motors[index],
      pulses: arrangement.pulses[index],
      shapes: if pads[index].is_on() { shapes_of(motors[index]) } else { [] },
      allowances: Forecast(motors[index]).allowances(arrangement.pulses[index]),
      past: pasts[index].moved_by(time_ms),
    }),
  }
}

// Works out the next millisecond's frames. Returns false, and changes nothing, once the tune is
// over.
pub fn Player.step(edit self) -> Bool {
  claim never allocates
  claim never frees
  claim never panics
  claim terminates
  claim result == (old @time_ms < @end_ms)
  claim if result { @time_ms == old @time_ms + 1 } else { identical(self, old self) }
  claim @pads == old @pads and @end_ms == old @end_ms
  claim every index in 0..@pads.size { @pulses_of(index) == (old self).pulses_of(index) }

  // The last frames turn everything off.
  claim if @time_ms == @end_ms { @frames.all(frame => frame == Frame {}) }
  claim if result {
    every index, frame in @frames {
      @heat_of(index) == heat_after(@pads[index], (old self).heat_of(index), frame.drive)
    }
  }

  if @time_ms >= @end_ms { return false }
  @time_ms += 1
  for index in 0..@channels.size {
    invariant @channels.size == @pads.size and @frames.size == @pads.size

    invariant every done in 0..index {
      has_stepped((old @channels)[done], @channels[done], @time_ms, @frames[done])
    }

    @frames[index] = @channels[index].step(@time_ms)
  }

  true
}

// Returns how long the bench has to rest from now until every motor is cold, or none if one never
// cools. `hand_over` does this waiting itself.
pub fn Player.cool_down_ms(self) -> Int? {
  claim if result is some(ms) {
    @is_cold_after(ms) and (ms == 0 or not @is_cold_after(ms - 1))
  }

  claim (result is none) == @has_lasting_heat()

  var longest = 0
  for channel in @channels { longest = max(longest, try channel.motor.cool_down_ms()) }
  longest
}

fn Channel.step(edit self, now: Int) -> Frame {
  proved require @is_on_course(now)
  claim has_stepped(old self, self, now, result)

  // The motor's cutout never trips, whether it's starting, holding or braking.
  claim every pulse in @pulses {
    if pulse.start() <= now < pulse.stop() { result.drive == planned_drive(@motor.pad, pulse, now) }
  }

  proof finishing_keeps_course(@motor.pad, @pulses, @next, now, @motor.speed, @motor.heat)
  if @pulses.get(@next) is some(pulse) and now >= pulse.stop() { @next += 1 }
  var wanted: Drive = 0, color = Color {}
  if @pulses.get(@next) is some(pulse) and now >= pulse.start() {
    wanted = drive_during(pulse, @motor.ceiling, now)
    color = lamp_at(pulse, now)
  } else if @tap is some(tap) and now < tap.stop() {
    wanted = drive_during(tap.pulse, @motor.ceiling, now - tap.start)
    color = lamp_at(tap.pulse, now - tap.start)
  }

  proof stepping_keeps_course(@motor.pad, @pulses, @next, now, @motor.speed, @motor.heat, wanted)
  drive = @motor.step(wanted)
  frame = Frame { drive, vibration: @motor.vibration(), lamp: color }
  proof only_the_next_is_due(@motor.pad, @pulses, @next, now, frame)
  frame
}

// These are the very drives whose heat was forecast.
fn drive_during(pulse: Pulse, ceiling: Level, now: Int) -> Drive {
  if now < pulse.beat - 1 { return ceiling }
  if now < pulse.beat { return pulse.shape.spin_up.last_drive }
  if now < pulse.release { return pulse.shape.level }
  if now < pulse.stop() - 1 { -ceiling } else { pulse.shape.brake.last_drive }
}
