// One pad's share of a player: its motor, and the notes and taps that drive it.
part of player

import ./heat { Allowance, Forecast, is_allowance_for }
import ./lamp { is_well_lit, lamp_at }
import ./motor { Level }
import ./plan { is_playable }
import ./pulse { Burst, Pulse, Shape, are_shapes_for, shapes_of }

type Channel {
  motor: Motor,
  pulses: List<Pulse>,
  // The first pulse that hasn't finished.
  next: Size = 0,
  // These two are worked out beforehand, so that a tap is answered at once. There's a shape for
  // each loudness if the pad is on, and an allowance for each pulse.
  shapes: List<Shape>,
  allowances: List<Allowance>,
  // The latest tap, which may be over.
  tap: Burst? = none,
  past: Past,
  // The motor's warmth at the end of whatever comes before the next pulse, and at the tap's start.
  before: ProofOnly<Warmth>,
  before_tap: ProofOnly<Warmth>,
}
  claim @next <= @pulses.size
  claim is_playable(@motor.pad, @pulses) and is_well_lit(@pulses)
  claim if @motor.pad.is_on() { are_shapes_for(@motor.pad, @shapes) }
  claim every at in 0..=@pulses.size {
    is_allowance_for(@motor.pad, @allowances.get(at), @pulses[at..])
  }

  claim if @tap is some(tap) { fits_in(@motor.pad, @pulses, @past, tap) }

// The motor has to be cold by the first pulse, counting from the first step at `now`.
fn Channel.new(motor: Motor, pulses: [Pulse], past: Past, now: Int) -> Channel {
  proved require is_playable(motor.pad, pulses) and is_well_lit(pulses) and motor.speed == 0
  proved require if pulses.first() is some(first) {
    now <= first.start() and motor.heat <= (first.start() - now) * motor.cooling
  }

  claim identical(result.motor, motor) and result.pulses == pulses and result.past == past
  claim result.tap is none and result.is_on_course(now)

  spec warmth = Warmth { heat: motor.heat, time: now }
  Channel {
    motor,
    pulses,
    shapes: if motor.pad.is_on() { shapes_of(motor) } else { [] },
    allowances: Forecast(motor).allowances(pulses),
    past,
    before: proof_only(warmth),
    before_tap: proof_only(warmth),
  }
}

fn Channel.step(edit self, now: Int) -> Frame {
  proved require @is_on_course(now)
  claim has_run(old self, self, result) and @has_played(now, result)

  if @pulses.get(@next) is some(pulse) and now >= pulse.finish() {
    proof finishing_keeps_course(
      @motor.pad, @pulses, @next, @before, now, @motor.speed, @motor.heat,
    )
    @before = proof_only(warmth_after(@motor.pad, @before, pulse.burst()))
    @next += 1
  }

  var wanted: Drive = 0, color = Color {}
  if @pulses.get(@next) is some(pulse) and now >= pulse.start() {
    wanted = drive_during(pulse.burst(), @motor.ceiling, now)
    color = lamp_at(pulse.burst(), now)
  } else if @tap is some(tap) and now < tap.finish() {
    wanted = drive_during(tap, @motor.ceiling, now)
    color = lamp_at(tap, now)
  }

  proof stepping_keeps_course(self, now, wanted)
  drive = @motor.step(wanted)
  frame = Frame { drive, vibration: @motor.vibration(), lamp: color }
  proof only_one_is_due(self, now, frame)
  frame
}

// These are the very drives whose heat was forecast.
fn drive_during(burst: Burst, ceiling: Level, now: Int) -> Drive {
  if now < burst.beat - 1 { return ceiling }
  if now < burst.beat { return burst.shape.spin_up.last_drive }
  if now < burst.release { return burst.shape.level }
  if now < burst.finish() - 1 { -ceiling } else { burst.shape.brake.last_drive }
}
