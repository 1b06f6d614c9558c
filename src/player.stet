// Plays an arrangement on models of the motors, a millisecond at a time.
import ./arrangement { Arrangement }
import ./heat { Allowance, Forecast, is_allowance_for }
import ./lamp { flash_gap_ms, is_well_lit, lamp_at, shows }
import ./motor { Drive, Level, Motor, cooling_of, heat_after, is_comfortable }
import ./pad { Pad, Vibration, differ_only_in_settings, have_same_motors }
import ./plan { is_playable }
import ./pulse { Pulse, Shape, are_shapes_for, shapes_of }
import ./score { Color }

part tapping, stopping, proofs/player, proofs/tapping, proofs/stopping, proofs/limits

// What one pad does during one millisecond.
pub data Frame {
  // What to send to the motor, out of full_drive. A negative drive brakes.
  drive: Drive = 0,
  // What the child feels by the end of the millisecond, in hundredths of g, rounded up.
  vibration: Vibration = 0,
  lamp: Color = Color {},
}

// Why a player won't take its next tune. The first that applies is given.
pub type Refusal =
  // The last frames of the present tune haven't been given.
  | still_playing
  // The new arrangement's pads differ in number, or in anything but their comfort limits and
  // which are kept for taps.
  | different_pads
  // A motor that the new tune uses is warm, and sheds no heat.
  | never_cools

pub Refusal is Shown {
  fn text(self) -> Text {
    match self {
      :still_playing => "the present tune hasn't finished"
      :different_pads => "the new tune is arranged for different pads"
      :never_cools => "a motor is warm, and never cools"
    }
  }
}

type Channel {
  motor: Motor,
  pulses: List<Pulse>,
  // The first pulse that hasn't finished.
  next: Size = 0,
  // These two are worked out beforehand, so that a tap is answered at once. There's a shape for
  // each loudness if the pad is on, and an allowance for each pulse.
  shapes: List<Shape>,
  allowances: List<Allowance>,
  // The latest tap, which may be over.
  tap: TapPulse? = none,
  past: Past,
  // The motor's warmth at the end of whatever comes before the next pulse.
  before: ProofOnly<Warmth>,
}
  claim is_playable(@motor.pad, @pulses) and is_well_lit(@pulses)
  claim if @motor.pad.is_on() { are_shapes_for(@motor.pad, @shapes) }
  claim every at in 0..=@pulses.size {
    is_allowance_for(@motor.pad, @allowances.get(at), @pulses[at..])
  }

  claim if @tap is some(tap) { fits_in(@motor.pad, @pulses, @past, tap) }

// No rest is long enough to begin before this.
const earliest_ms = -(1 << 48)

pub type Player {
  pub readonly pads: List<Pad>,
  // One for each pad. Every step overwrites them.
  pub readonly frames: List<Frame>,
  // The frames' time. The score's tick 0 is at 0, so this is negative while the first motors start,
  // and during the rest before a tune that was handed over.
  pub readonly time_ms: Int,
  // The time of the last frames, in which everything is off.
  pub readonly end_ms: Int,
  // This is true from a stop until the next handing over.
  pub readonly is_stopped: Bool = false,
  channels: List<Channel>,
}
  claim @frames.size == @pads.size and @channels.size == @pads.size
  claim every index, channel in @channels { channel.motor.pad == @pads[index] }
  claim every index, frame in @frames { suits(@pads[index], frame) }
  claim every index, frame in @frames {
    frame.vibration == vibration_at(@pads[index], @channels[index].motor.speed)
  }
  claim every index, frame in @frames {
    if @is_stopped {
      @channels[index].is_stopping(@time_ms, @end_ms, frame)
    } else {
      follows(@pads[index], @pulses_of(index), @channels[index].tap, @time_ms, frame)
    }
  }
  claim every channel in @channels { @is_stopped or channel.is_on_course(@time_ms + 1) }
  claim every channel in @channels { channel.pulses.all(pulse => pulse.finish() <= @end_ms) }
  claim every channel in @channels {
    if channel.tap is some(tap) { tap.finish() <= @end_ms }
  }
  claim earliest_ms <= @time_ms <= @end_ms
  claim if @is_stopped { ends_promptly(@channels, @time_ms, @end_ms) } else { @end_ms >= 0 }

// Whether both the drive and the vibration are within the pad's comfort limit.
pub spec fn suits(pad: Pad, frame: Frame) -> Bool {
  is_comfortable(pad, frame.drive) and frame.vibration <= pad.comfort_limit
}

// Whether a frame plays the note or the tap that's due, and is off if there is none.
spec fn follows(pad: Pad, pulses: [Pulse], tap: TapPulse?, now: Int, frame: Frame) -> Bool {
  (if tap is some(due) and due.is_due(now) {
    plays(pad, due.pulse, now - due.start, frame)
  } else {
    frame == Frame {} or pulses.any(pulse => pulse.start() <= now < pulse.finish())
  })
    and every pulse in pulses {
      if pulse.start() <= now < pulse.finish() { plays(pad, pulse, now, frame) }
    }
}

// This leaves a frame no choice, so a note is the same whatever was tapped before it.
pub spec fn plays(pad: Pad, pulse: Pulse, now: Int, frame: Frame) -> Bool {
  is_held =
    frame.drive == pulse.shape.level and is_as_loud(pad, pulse.shape.loudness, frame.vibration)
  shows(frame.lamp, pulse, now)
    and frame.drive == planned_drive(pad, pulse, now)
    and frame.vibration == vibration_at(pad, planned_speed(pad, pulse, now + 1))
    and (frame != Frame {} or now == pulse.finish() - 1)
    and (is_held or not (pulse.beat <= now < pulse.release))
}

// Loudness 100 is 80% of the comfort limit or the strength. This allows 0.012 g for rounding.
pub spec fn is_as_loud(pad: Pad, loudness: Int, vibration: Int) -> Bool {
  wanted = 8 * min(pad.comfort_limit, pad.strength) * loudness
  vibration > 0 and (1000 * vibration - wanted).abs() < 1200
}

internal spec fn Player.pulses_of(self, index: Int) -> [Pulse] {
  if 0 <= index < @channels.size { @channels[index].pulses } else { [] }
}

pub spec fn Player.is_playing(self, arrangement: Arrangement) -> Bool {
  @pads == arrangement.pads
    and not @is_stopped
    and every index in 0..@pads.size { @pulses_of(index) == arrangement.pulses[index] }
}

// Whether two players have the same notes and taps on each pad.
pub spec fn Player.has_plan_of(self, other: Player) -> Bool {
  @pads == other.pads
    and @is_stopped == other.is_stopped
    and every index, channel in @channels { has_same_plan(channel, other.channels[index]) }
}

// Whether a player is one step on from another.
pub spec fn Player.is_step_after(self, before: Player) -> Bool {
  @has_plan_of(before)
    and @time_ms == before.time_ms + 1
    and if @is_stopped {
      every index, frame in @frames { is_slowing(before.frames[index], frame) }
    }
}

pub spec fn Player.heat_of(self, index: Int) -> Int { @channels.get(index)?.motor.heat else 0 }

pub spec fn Player.is_cold_after(self, rest_ms: Int) -> Bool {
  every index, pad in @pads { @heat_of(index) <= rest_ms * cooling_of(pad) }
}

pub spec fn Player.has_lasting_heat(self) -> Bool {
  any index, pad in @pads { pad.cooling_percent == 0 and @heat_of(index) > 0 }
}

// Whether a rest would leave every motor on which a tune plays a note cold.
pub spec fn Player.is_ready_after(self, rest_ms: Int, tune: Arrangement) -> Bool {
  every index, pad in @pads {
    if tune.uses(index) { @heat_of(index) <= rest_ms * cooling_of(pad) }
  }
}

pub spec fn Player.is_never_ready(self, tune: Arrangement) -> Bool {
  any index, pad in @pads {
    tune.uses(index) and pad.cooling_percent == 0 and @heat_of(index) > 0
  }
}

// Whether the step after a rest this long is at tick 0 or a motor's start, or is past one.
pub spec fn Player.begins_after(self, rest_ms: Int) -> Bool {
  now = @time_ms + rest_ms + 1
  now >= 0 or any index in 0..@pads.size { @pulses_of(index).any(pulse => pulse.start() <= now) }
}

// Whether every pad is off now, and stays off for this many more steps unless it's tapped.
pub spec fn Player.rests_for(self, ms: Int) -> Bool {
  @frames.all(frame => frame == Frame {}) and every index in 0..@pads.size {
    @channels[index].tap is none and @pulses_of(index).all(pulse => @time_ms + ms < pulse.start())
  }
}

// Makes a player whose motors are still and cold. Its first step is at tick 0, or earlier if a
// motor has to start before then.
pub fn Player.new(arrangement: Arrangement) -> Player {
  claim result.is_playing(arrangement)
  claim every index in 0..result.pads.size {
    result.heat_of(index) == 0 and not result.is_tapped(index)
  }

  claim result.time_ms < 0 <= result.end_ms
  claim every pulses in arrangement.pulses { pulses.all(pulse => result.time_ms < pulse.start()) }

  motors = arrangement.pads.map(pad => Motor(pad))
  player_of(arrangement, motors, List.filled(motors.size, Past {}), 0)
}

// Gives a player that has finished its next tune, which may be the same one. Its steps then keep
// everything but taps off until the motors that the tune uses are cold, and for at least 334 ms,
// and go on as a new player's would. A refusal changes nothing. This ends a stop, so after one,
// wait for the teacher.
pub fn Player.hand_over(edit self, arrangement: Arrangement) fails Refusal {
  claim if old @time_ms < old @end_ms {
    fails :still_playing
  } else if not have_same_motors(old @pads, arrangement.pads) {
    fails :different_pads
  } else if (old self).is_never_ready(arrangement) {
    fails :never_cools
  } else {
    succeeds
  }

  claim if fails { identical(self, old self) }
  claim if succeeds {
    @is_playing(arrangement)
      and @frames == old @frames
      and @rests_for(334)
      and @carries_on_from(old self)
  }

  claim every index in 0..@pads.size { @heat_of(index) == (old self).heat_of(index) }

  // Nobody waits for longer than the lamps and this tune's motors need.
  claim if succeeds {
    every ms: Int {
      if ms >= 334 and (old self).is_ready_after(ms, arrangement) { @begins_after(ms) }
    }
  }

  if @time_ms < @end_ms { fail :still_playing }
  if not differ_only_in_settings(@pads, arrangement.pads) { fail :different_pads }
  rest_ms = @rest_before(arrangement) else fail :never_cools
  motors = List.filled_by(@pads.size, index => {
    @channels[index].motor.with_settings(arrangement.pads[index])
  })

  pasts = @channels.map(channel => {
    channel.past.with_notes(channel.pulses, @time_ms).moved_by(-@time_ms)
  })

  self = player_of(arrangement, motors, pasts, rest_ms)
}

// Returns none if a motor that the tune uses will never be cold. The others aren't waited for. They
// keep their heat, which any tap or later tune has to allow for.
fn Player.rest_before(self, tune: Arrangement) -> Int? {
  proved require tune.pads.size == @pads.size
  claim (result is none) == @is_never_ready(tune)
  claim if result is some(ms) {
    334 <= ms <= 1 << 47
      and @is_ready_after(ms, tune)
      and (ms == 334 or not @is_ready_after(ms - 1, tune))
  }

  var longest = flash_gap_ms
  for index, channel in @channels {
    if tune.note_counts[index] > 0 { longest = max(longest, try channel.motor.cool_down_ms()) }
  }

  longest
}

// Moves the present tune's end later, for free play, even if the player has finished. The added
// frames are off except for taps. Nothing changes if the time isn't later, or the player is
// stopped.
pub fn Player.move_end_to(edit self, end_ms: Int) {
  claim never allocates
  claim never frees
  claim never panics
  claim terminates
  claim @end_ms == if @is_stopped { old @end_ms } else { max(old @end_ms, end_ms) }
  claim identical(self, Player { ..old self, end_ms: @end_ms })

  if not @is_stopped { @end_ms = max(@end_ms, end_ms) }
}

// Every tune is planned for cold motors, so the rest has to be long enough to cool those that it
// uses. The pasts are on a clock whose 0 is now.
fn player_of(arrangement: Arrangement, motors: [Motor], pasts: [Past], rest_ms: Int) -> Player {
  proved require motors.size == pasts.size == arrangement.pads.size and 0 <= rest_ms <= 1 << 47
  proved require every index, motor in motors {
    motor.pad == arrangement.pads[index]
      and motor.speed == 0
      and if arrangement.uses(index) { motor.heat <= rest_ms * motor.cooling }
  }

  claim result.is_playing(arrangement) and result.rests_for(rest_ms)
  claim result.begins_after(rest_ms)
  claim every index, motor in motors { result.heat_of(index) == motor.heat }
  claim every index, past in pasts { result.channels[index].past == past.moved_by(result.time_ms) }
  claim result.time_ms < 0 <= result.end_ms

  var start_ms = 0, end_ms = 0
  for index, pulses in arrangement.pulses {
    invariant -65_535 <= start_ms <= 0 <= end_ms
    invariant every done in 0..index { are_within(arrangement.pulses[done], start_ms, end_ms) }
    invariant start_ms == 0 or any done in 0..index {
      arrangement.pulses[done].any(pulse => pulse.start() == start_ms)
    }

    proof first_and_last_bound_all(arrangement.pads[index], pulses)
    if pulses.first() is some(first) { start_ms = min(start_ms, first.start()) }
    if pulses.last() is some(last) { end_ms = max(end_ms, last.finish()) }
  }

  pads = arrangement.pads
  time_ms = start_ms - rest_ms - 1
  Player {
    pads,
    frames: List.filled(pads.size, Frame {}),
    time_ms,
    end_ms,
    channels: List.filled_by(pads.size, index => {
      Channel(motors[index], arrangement.pulses[index], pasts[index].moved_by(time_ms), time_ms + 1)
    }),
  }
}

// Works out the next millisecond's frames. Returns false, and changes nothing, once the tune is
// over.
pub fn Player.step(edit self) -> Bool {
  claim never allocates
  claim never frees
  claim never panics
  claim terminates
  claim result == (old @time_ms < @end_ms)
  claim if result { @is_step_after(old self) } else { identical(self, old self) }
  claim @pads == old @pads and @end_ms == old @end_ms
  claim @has_plan_of(old self)

  // The last frames turn everything off.
  claim if @time_ms == @end_ms { @frames.all(frame => frame == Frame {}) }
  claim if result {
    every index, frame in @frames {
      @heat_of(index) == heat_after(@pads[index], (old self).heat_of(index), frame.drive)
    }
  }

  // A stopped player's motors brake as hard as they can, until the first frames that are all off.
  claim if result and @is_stopped {
    (@time_ms == @end_ms) == @frames.all(frame => frame == Frame {})
      and every index, frame in @frames {
        has_braked((old @channels)[index], @channels[index], frame)
      }
  }

  if @time_ms >= @end_ms { return false }
  @time_ms += 1
  for index in 0..@channels.size {
    invariant @channels.size == @pads.size and @frames.size == @pads.size

    invariant every done in 0..index {
      has_run((old @channels)[done], @channels[done], @frames[done])
        and if @is_stopped {
          has_braked((old @channels)[done], @channels[done], @frames[done])
        } else {
          @channels[done].has_played(@time_ms, @frames[done])
        }
    }

    edit channel = @channels[index]
    @frames[index] = if @is_stopped { channel.brake() } else { channel.step(@time_ms) }
  }

  true
}

// Returns how long the bench has to rest from now until every motor is cold, or none if one never
// cools. `hand_over` does its own waiting, for just the motors that the next tune uses.
pub fn Player.cool_down_ms(self) -> Int? {
  claim if result is some(ms) {
    @is_cold_after(ms) and (ms == 0 or not @is_cold_after(ms - 1))
  }

  claim (result is none) == @has_lasting_heat()

  var longest = 0
  for channel in @channels { longest = max(longest, try channel.motor.cool_down_ms()) }
  longest
}

// The motor has to be cold by the first pulse, counting from the first step at `now`.
fn Channel.new(motor: Motor, pulses: [Pulse], past: Past, now: Int) -> Channel {
  proved require is_playable(motor.pad, pulses) and is_well_lit(pulses) and motor.speed == 0
  proved require if pulses.first() is some(first) {
    now <= first.start() and motor.heat <= (first.start() - now) * motor.cooling
  }

  claim identical(result.motor, motor) and result.pulses == pulses and result.past == past
  claim result.tap is none and result.is_on_course(now)

  Channel {
    motor,
    pulses,
    shapes: if motor.pad.is_on() { shapes_of(motor) } else { [] },
    allowances: Forecast(motor).allowances(pulses),
    past,
    before: proof_only(Warmth { heat: motor.heat, time: now }),
  }
}

fn Channel.step(edit self, now: Int) -> Frame {
  proved require @is_on_course(now)
  claim has_run(old self, self, result) and @has_played(now, result)

  if @pulses.get(@next) is some(pulse) and now >= pulse.finish() {
    proof finishing_keeps_course(
      @motor.pad, @pulses, @next, @before, now, @motor.speed, @motor.heat,
    )
    @before = proof_only(warmth_after(@motor.pad, @before, pulse))
    @next += 1
  }

  var wanted: Drive = 0, color = Color {}
  if @pulses.get(@next) is some(pulse) and now >= pulse.start() {
    wanted = drive_during(pulse, @motor.ceiling, now)
    color = lamp_at(pulse, now)
  } else if @tap is some(tap) and now < tap.finish() {
    wanted = drive_during(tap.pulse, @motor.ceiling, now - tap.start)
    color = lamp_at(tap.pulse, now - tap.start)
  }

  proof stepping_keeps_course(self, now, wanted)
  drive = @motor.step(wanted)
  frame = Frame { drive, vibration: @motor.vibration(), lamp: color }
  proof only_one_is_due(self, now, frame)
  frame
}

// These are the very drives whose heat was forecast.
fn drive_during(pulse: Pulse, ceiling: Level, now: Int) -> Drive {
  if now < pulse.beat - 1 { return ceiling }
  if now < pulse.beat { return pulse.shape.spin_up.last_drive }
  if now < pulse.release { return pulse.shape.level }
  if now < pulse.finish() - 1 { -ceiling } else { pulse.shape.brake.last_drive }
}
