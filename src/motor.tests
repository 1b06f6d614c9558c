const sturdy = Pad {
  strength: 1000,
  comfort_limit: 1000,
  response_ms: 50,
  heat_limit_ms: 0,
  cooling_percent: 100,
}

fn Motor.run(edit self, drive: Drive, ms: Int) {
  for _ in 0..ms { _ = @step(drive) }
}

test "a motor gets 63% of the way in its response time" {
  var motor = Motor(sturdy)
  motor.run(full_drive, 50)
  expect motor.vibration() == 636
}

test "braking stops a motor that would still be coasting" {
  var braked = Motor(sturdy)
  braked.run(full_drive, 1000)
  var coasting = copy braked
  for _ in 0..35 { _ = braked.step(braked.drive_toward(0)) }
  coasting.run(0, 35)
  expect braked.is_still() and coasting.vibration() == 494
}

test "a drive beyond the comfort limit is cut down, in either direction" {
  var motor = Motor(Pad { ..sturdy, comfort_limit: 250 })
  expect motor.step(full_drive) == 8191
  expect motor.step(-full_drive) == -8191
}

test "a motor at its heat limit gets no drive until it has cooled" {
  var motor = Motor(Pad { ..sturdy, heat_limit_ms: 2, cooling_percent: 20 })
  var driven_at = List<Int>()
  for ms in 0..7 {
    if motor.step(full_drive) != 0 { driven_at.push(ms) }
  }

  expect driven_at == [0, 1, 5]
}

// The drives with which hardest_brake stops a motor. None of them may be cut.
fn hardest_drives(take motor: Motor) -> List<Int> {
  var drives = List<Int>()
  for _ in 0..motor.braking_ms() {
    expect not motor.is_still()
    drives.push(motor.hardest_brake())
    expect motor.step(motor.hardest_brake()) == drives.last()
  }

  expect motor.step(motor.hardest_brake()) == 0 and motor.is_still()
  drives
}

test "the hardest brake is at the comfort limit, until the motor needs less" {
  var motor = Motor(Pad { ..sturdy, comfort_limit: 250 })
  expect motor.braking_ms() == 0
  motor.run(8191, 3)
  expect hardest_drives(motor) == [-8191, -8191, -6775]
}

test "the hardest brake spends the heat that's left, and then only what the motor sheds" {
  var motor = Motor(Pad { ..sturdy, heat_limit_ms: 6, cooling_percent: 25 })
  motor.run(full_drive, 6)
  expect hardest_drives(motor)[..5] == [-32_767, -32_763, -16_383, -16_382, -16_382]
}

test "a motor with no heat to spare and no cooling coasts to rest" {
  var motor = Motor(Pad { ..sturdy, heat_limit_ms: 6, cooling_percent: 0 })
  motor.run(full_drive, 6)
  expect hardest_drives(motor) == List.filled(441, 0)
}

test "a motor with no lag needs no brake" {
  var motor = Motor(Pad { ..sturdy, response_ms: 1 })
  motor.run(full_drive, 1)
  expect not motor.is_still() and hardest_drives(motor).is_empty()
}

test "the hardest brake stops any motor, and never drives it forward" (
  pad: Pad,
  stretches: List<(Drive, u8)>,
) {
  var motor = Motor(pad)
  for (wanted, ms) in stretches { motor.run(wanted, ms) }
  expect hardest_drives(motor).all(drive => drive <= 0)
}

test "fixed point agrees with floating point" (pad: Pad, stretches: List<(Drive, u8)>) {
  var motor = Motor(pad), exact = 0.0
  for index, (wanted, ms) in stretches {
    for _ in 0..ms {
      steady = F64(motor.step(wanted) * pad.strength) / 32767.0
      exact = max(exact + (steady - exact) / F64(pad.response_ms), 0.0)

      // Rounding up adds under 1, and each stretch can stall once, which takes off under 0.08.
      expect -0.08 * F64(index + 1) < F64(motor.vibration()) - exact < 1.001
    }
  }
}
