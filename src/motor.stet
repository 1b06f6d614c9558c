// A fixed-point model of one pad's motor, which advances a millisecond at a time.
//
// Speed follows the drive with a first-order lag, and vibration is in proportion to speed. Heat
// follows the I²t rule: it grows with the square of the drive, and drains at a steady rate.
import ./pad { Pad, Vibration, has_same_motor }

part proofs/motor

pub const full_drive = 32_767

// A share of the motor's supply, out of full_drive. A negative drive brakes.
pub type Drive = Int where -full_drive <= it <= full_drive

// A forward drive, or the speed at which that drive would leave the motor.
pub type Level = Int where 0 <= it <= full_drive

// A Speed is a Level with 16 more bits of fraction.
pub const speed_scale = 1 << 16
const full_speed = full_drive * speed_scale
pub type Speed = Int where 0 <= it <= full_speed

// Below this speed, friction stops a motor that isn't driven forward.
const stall_speed = speed_scale / 2

// The share of the gap between drive and speed that closes in a millisecond.
const gain_bits = 30
type Gain = Int where 0 <= it <= 1 << gain_bits

// The highest heat limit is under 2^32 ms, and each of those is under 2^15 units.
pub const most_heat = (1 << 47) - 1

// A millisecond of full drive makes full_drive units of heat.
pub type Heat = Int where 0 <= it <= most_heat
pub type HeatPerMs = Int where 0 <= it <= full_drive

// A change of speed. Every millisecond but the last takes the strongest comfortable drive, and the
// last takes only what's still needed.
pub data Ramp { ms: RampMs, last_drive: SmallDrive }

// These are small because each of a tune's notes holds two ramps.
type RampMs = u16 where it >= 1
type SmallDrive = i16 where it >= -full_drive

// A note's beat is at 0 or later, and its motor starts one ramp before that.
pub const earliest_start_ms = -Int(u16.max_value())

pub type Motor {
  pub readonly pad: Pad,
  // The strongest drive, in either direction, that's within the comfort limit.
  pub readonly ceiling: Level,
  pub readonly heat_limit: Heat,
  pub readonly cooling: HeatPerMs,
  gain: Gain,
  pub readonly speed: Speed = 0,
  pub readonly heat: Heat = 0,
}
  claim is_comfortable(@pad, @ceiling) and @speed <= @ceiling * speed_scale
  claim @heat_limit == heat_limit_of(@pad) and @heat <= @heat_limit
  claim @cooling == cooling_of(@pad)
  claim @ceiling == ceiling_of(@pad) and @gain == gain_of(@pad)

// Whether a drive would stay within the pad's comfort limit, however long it were kept up.
pub spec fn is_comfortable(pad: Pad, drive: Int) -> Bool {
  drive.abs() * pad.strength <= pad.comfort_limit * full_drive
}

pub spec fn heat_limit_of(pad: Pad) -> Int { pad.heat_limit_ms * full_drive }
pub spec fn cooling_of(pad: Pad) -> Int { pad.cooling_percent * full_drive / 100 }

// The heat that a millisecond at some drive makes, less what the motor sheds.
pub spec fn net_heating(pad: Pad, drive: Int) -> Int {
  (drive * drive).ceil_div(full_drive) - cooling_of(pad)
}

// A pad's heat after a millisecond at some drive.
pub spec fn heat_after(pad: Pad, heat: Int, drive: Int) -> Int {
  max(heat + net_heating(pad, drive), 0)
}

// The strongest drive that's comfortable.
pub spec fn ceiling_of(pad: Pad) -> Int {
  min(pad.comfort_limit * full_drive / pad.strength, full_drive)
}

spec fn gain_of(pad: Pad) -> Int { (1 << gain_bits) / pad.response_ms }

// A motor's speed after a millisecond at some drive.
pub spec fn speed_after(pad: Pad, speed: Int, drive: Int) -> Int {
  lagged = speed + (((drive * speed_scale - speed) * gain_of(pad)) >> gain_bits)
  if drive <= 0 and lagged < stall_speed { 0 } else { lagged }
}

// The drive that steers a motor from some speed to a level.
pub spec fn steering(pad: Pad, speed: Int, level: Int) -> Int {
  needed = (speed + (level * speed_scale - speed) * pad.response_ms).floor_div(speed_scale)
  max(-ceiling_of(pad), min(needed, ceiling_of(pad)))
}

// A motor's speed after it has been steered from one level to another for some milliseconds.
pub spec fn steered(pad: Pad, from: Int, to: Int, ms: Int) -> Int {
  if ms <= 0 { return from * speed_scale }
  speed = steered(pad, from, to, ms - 1)
  speed_after(pad, speed, steering(pad, speed, to))
}

// Whether a motor that's being steered still needs the ceiling after some milliseconds.
spec fn is_flat_out(pad: Pad, from: Int, to: Int, ms: Int) -> Bool {
  steering(pad, steered(pad, from, to, ms), to)
    == if from < to { ceiling_of(pad) } else { -ceiling_of(pad) }
}

// Whether a ramp has the drives that steer a motor from one level toward another.
pub spec fn Ramp.steers(self, pad: Pad, from: Int, to: Int) -> Bool {
  @last_drive == steering(pad, steered(pad, from, to, @ms - 1), to)
    and every ms in 0..@ms - 1 { is_flat_out(pad, from, to, ms) }
}

// Whether a speed is a level, once it's rounded up.
pub spec fn is_at(speed: Int, level: Int) -> Bool {
  (level - 1) * speed_scale < speed <= level * speed_scale
}

// The drive that brakes a motor as hard as comfort and heat allow.
pub spec fn braking_drive(pad: Pad, speed: Int, heat: Int) -> Int {
  spare_heat = max(heat_limit_of(pad) - max(heat, 0) + cooling_of(pad), 0)
  max(steering(pad, speed, 0), -(spare_heat * full_drive).isqrt())
}

// For how many milliseconds that drives a motor or leaves it moving.
pub spec fn braking_time(pad: Pad, speed: Int, heat: Int) -> Int {
  claim 0 <= result <= max(speed, 0)
  decreases max(speed, 0)

  drive = braking_drive(pad, speed, heat)
  slower = speed_after(pad, speed, drive)
  if speed <= 0 or (drive == 0 and slower == 0) { return 0 }
  braking_time(pad, slower, heat_after(pad, heat, drive)) + 1
}

pub spec fn vibration_at(pad: Pad, speed: Int) -> Int {
  (speed * pad.strength).ceil_div(full_speed)
}

// Makes a motor that is still and cold.
pub fn Motor.new(pad: Pad) -> Motor {
  claim result.pad == pad and result.heat == 0 and result.speed == 0

  Motor {
    pad,
    ceiling: min(pad.comfort_limit * full_drive / pad.strength, full_drive),
    heat_limit: Int(pad.heat_limit_ms) * full_drive,
    cooling: pad.cooling_percent * full_drive / 100,
    gain: (1 << gain_bits) / pad.response_ms,
  }
}

// Returns a still motor that's as warm as this one, with its pad's new settings.
pub fn Motor.with_settings(self, pad: Pad) -> Motor {
  proved require has_same_motor(@pad, pad)
  claim result.pad == pad and result.heat == @heat and result.speed == 0

  Motor { ..Motor(pad), heat: @heat }
}

// Runs the motor for a millisecond, and returns the drive that it was really given. Every drive
// passes through here, so the comfort and heat limits hold even if a plan is wrong.
pub fn Motor.step(edit self, wanted: Drive) -> Drive {
  claim is_comfortable(@pad, result) and @pad == old @pad
  claim @heat == heat_after(@pad, old @heat, result)
  claim @speed == speed_after(@pad, old @speed, result)

  // A drive that's within both limits is never cut.
  claim if wanted.abs() <= @ceiling and heat_after(@pad, old @heat, wanted) <= @heat_limit {
    result == wanted
  }

  // Between notes, there's nothing to do but cool.
  if wanted == 0 and @is_still() {
    @heat = max(@heat - @cooling, 0)
    return 0
  }

  comfortable: Drive = wanted.clamp(-@ceiling, @ceiling)
  would_overheat = @heat + heating(comfortable) - @cooling > @heat_limit
  drive: Drive = if would_overheat { 0 } else { comfortable }
  speed = @speed + (((drive * speed_scale - @speed) * @gain) >> gain_bits)
  @speed = if drive <= 0 and speed < stall_speed { 0 } else { speed }
  @heat = max(@heat + heating(drive) - @cooling, 0)
  drive
}

// Returns the comfortable drive that gets the motor to a level soonest, without passing it.
pub fn Motor.drive_toward(self, level: Level) -> Drive {
  claim result == steering(@pad, @speed, level)

  needed = @speed + (level * speed_scale - @speed) * @pad.response_ms
  needed.floor_div(speed_scale).clamp(-@ceiling, @ceiling)
}

// Returns the strongest brake that the comfort and heat limits allow. A planned brake always has
// the heat that it needs, but one that comes early may not, and would lose far more to the cutout.
pub fn Motor.hardest_brake(self) -> Drive {
  claim result == braking_drive(@pad, @speed, @heat)
  claim -@ceiling <= result <= 0 and heat_after(@pad, @heat, result) <= @heat_limit

  // No other drive within the limits would leave the motor slower.
  claim every drive in -@ceiling..=@ceiling {
    if heat_after(@pad, @heat, drive) <= @heat_limit {
      speed_after(@pad, @speed, result) <= speed_after(@pad, @speed, drive)
    }
  }

  proof braking(@pad, @speed)
  spare_heat = @heat_limit - @heat + @cooling
  max(@drive_toward(0), -(spare_heat * full_drive).isqrt())
}

// Returns for how many milliseconds hardest_brake drives this motor or leaves it moving. That's 0
// for one with no lag, which stops with no drive at all.
pub fn Motor.braking_ms(self) -> Int {
  claim result == braking_time(@pad, @speed, @heat)

  var motor = copy self, ms = 0
  loop {
    invariant ms + braking_time(@pad, motor.speed, motor.heat) == braking_time(@pad, @speed, @heat)
    decreases motor.speed

    drive = motor.step(motor.hardest_brake())
    if drive == 0 and motor.is_still() { return ms }
    ms += 1
  }
}

// Returns how drive_toward brings this motor from rest to a level. It runs the model, so the answer
// is exact.
pub fn Motor.spin_up(self, level: Level) -> Ramp {
  require 0 < level < @ceiling  // The ceiling itself is only ever approached.
  claim result.steers(@pad, 0, level) and is_at(steered(@pad, 0, level, result.ms), level)

  var motor = @without_heat(), ms = 0
  loop {
    invariant motor.speed == steered(@pad, 0, level, ms) and motor.speed <= level * speed_scale

    proof steering_up(@pad, motor.speed, level)
    ms += 1
    drive = motor.step(motor.drive_toward(level))
    if drive < @ceiling { return Ramp { ms: u16(ms), last_drive: i16(drive) } }
  }
}

// Returns how drive_toward brings this motor from a level to rest.
pub fn Motor.brake(self, level: Level) -> Ramp {
  require 0 < level <= @ceiling
  claim result.steers(@pad, level, 0)
  claim steered(@pad, level, 0, result.ms) == 0 and steered(@pad, level, 0, result.ms - 1) > 0

  var motor = @without_heat(), ms = 0
  motor.speed = level * speed_scale
  loop {
    invariant moves_like(motor, @pad) and ms >= 0
    invariant motor.speed == steered(@pad, level, 0, ms) and motor.speed > 0
    invariant every earlier in 0..ms { is_flat_out(@pad, level, 0, earlier) }

    proof braking(@pad, motor.speed)
    ms += 1
    drive = motor.step(motor.drive_toward(0))
    if motor.is_still() { return Ramp { ms: u16(ms), last_drive: i16(drive) } }
  }
}

// Returns a still motor that moves as this one does, but never gets warm.
fn Motor.without_heat(self) -> Motor { Motor(Pad { ..@pad, cooling_percent: 100 }) }

pub fn Motor.is_still(self) -> Bool { @speed == 0 }

// Returns how long the motor has to rest to be cold, or none if it never will be.
pub fn Motor.cool_down_ms(self) -> Int? {
  if @heat == 0 { 0 } else if @cooling == 0 { none } else { @heat.ceil_div(@cooling) }
}

// This is rounded up, so it's 0 only when the motor is still.
pub fn Motor.vibration(self) -> Vibration {
  claim result <= @pad.comfort_limit
  claim result == vibration_at(@pad, @speed)

  (@speed * @pad.strength).ceil_div(full_speed)
}

pub fn heating(drive: Drive) -> HeatPerMs { (u32(drive * drive) + full_drive - 1) / full_drive }
