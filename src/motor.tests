const sturdy = Pad {
  strength: 1000,
  comfort_limit: 1000,
  response_ms: 50,
  heat_limit_ms: 0,
  cooling_percent: 100,
}

fn Motor.run(edit self, drive: Drive, ms: Int) {
  for _ in 0..ms { _ = @step(drive) }
}

test "a motor gets 63% of the way in its response time" {
  var motor = Motor(sturdy)
  motor.run(full_drive, 50)
  expect motor.vibration() == 636
}

test "braking stops a motor that would still be coasting" {
  var braked = Motor(sturdy)
  braked.run(full_drive, 1000)
  var coasting = copy braked
  for _ in 0..35 { _ = braked.step(braked.drive_toward(0)) }
  coasting.run(0, 35)
  expect braked.is_still() and coasting.vibration() == 494
}

test "a drive beyond the comfort limit is cut down, in either direction" {
  var motor = Motor(Pad { ..sturdy, comfort_limit: 250 })
  expect motor.step(full_drive) == 8191
  expect motor.step(-full_drive) == -8191
}

test "a motor at its heat limit gets no drive until it has cooled" {
  var motor = Motor(Pad { ..sturdy, heat_limit_ms: 2, cooling_percent: 20 })
  var driven_at = List<Int>()
  for ms in 0..7 {
    if motor.step(full_drive) != 0 { driven_at.push(ms) }
  }

  expect driven_at == [0, 1, 5]
}

test "fixed point agrees with floating point" (pad: Pad, stretches: List<(Drive, u8)>) {
  var motor = Motor(pad), exact = 0.0
  for index, (wanted, ms) in stretches {
    for _ in 0..ms {
      steady = F64(motor.step(wanted) * pad.strength) / 32767.0
      exact = max(exact + (steady - exact) / F64(pad.response_ms), 0.0)

      // Rounding up adds under 1, and each stretch can stall once, which takes off under 0.08.
      expect -0.08 * F64(index + 1) < F64(motor.vibration()) - exact < 1.001
    }
  }
}
