import ./pad { Pad }

test "the loudest note starts 1.6 response times early, and brakes in 0.6" {
  pad = Pad {
    strength: 400,
    comfort_limit: 100,
    response_ms: 100,
    heat_limit_ms: 0,
    cooling_percent: 0,
  }

  shape = Shape(Motor(pad), 100)
  expect shape.loudness == 100 and shape.level == 6553
  expect shape.spin_up == Ramp { ms: 161, last_drive: 6797 }
  expect shape.brake == Ramp { ms: 59, last_drive: -3968 }

  pulse = Pulse {
    note: 0,
    part: 0,
    color: Color {},
    is_lit: true,
    shape,
    beat: 0,
    beat_fraction: 0,
    release: 500,
    written_end: 500,
  }

  expect pulse.start() == -161 and pulse.finish() == 559
}

test "any motor reaches any level in time, and stops in time" (
  any_pad: Pad,
  loudness: Loudness,
  hold_ms: u8,
) {
  if not any_pad.is_on() { return }
  var motor = Motor(Pad { ..any_pad, cooling_percent: 100 })
  shape = Shape(motor, loudness)
  for _ in 0..shape.spin_up.ms { _ = motor.step(motor.drive_toward(shape.level)) }

  wanted = 0.008 * F64(min(any_pad.comfort_limit, any_pad.strength) * loudness)
  expect motor.vibration() > 0 and -0.3 < F64(motor.vibration()) - wanted < 1.2

  for _ in 0..hold_ms { _ = motor.step(shape.level) }
  for _ in 0..shape.brake.ms { _ = motor.step(motor.drive_toward(0)) }
  expect motor.is_still()
}

// How long a first-order lag takes to shrink a gap to some size.
fn lag_ms(pad: Pad, gap: Int, size: F64) -> Int {
  var left = F64(gap), ms = 0
  while left > size {
    left -= left / F64(pad.response_ms)
    ms += 1
  }

  ms
}

// Rounding moves the model's speed by under 0.05 of a level, so there's nearly always one answer.
fn is_lag(pad: Pad, gap: Int, size: F64, ms: Int) -> Bool {
  lag_ms(pad, gap, size + 0.05) <= ms <= lag_ms(pad, gap, size - 0.05)
}

test "starting and braking take as long as a floating-point lag would" (
  pad: Pad,
  loudness: Loudness,
) {
  if not pad.is_on() { return }
  motor = Motor(pad)
  shape = Shape(motor, loudness)
  expect is_lag(pad, motor.ceiling, F64(motor.ceiling - shape.level), shape.spin_up.ms)

  // Friction takes off the last half of a level.
  expect is_lag(pad, motor.ceiling + shape.level, F64(motor.ceiling) + 0.5, shape.brake.ms)
}
