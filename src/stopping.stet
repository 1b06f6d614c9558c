// Lets the teacher stop the bench at once.
part of player

// Drops what's left of the tune and its taps. From the next frame every lamp is dark and every
// moving motor brakes, and the end becomes the first frames in which everything is off. Until the
// next handing over, a tap is too late, and neither moving the end nor stopping changes anything.
pub fn Player.stop(edit self) {
  if @is_stopped { return }
  var braking_ms = 0
  for edit channel in @channels { braking_ms = max(braking_ms, channel.stop()) }
  if @time_ms < @end_ms { @end_ms = @time_ms + 1 + braking_ms }
  @is_stopped = true
}

// Returns for how long the pad will brake.
fn Channel.stop(edit self) -> Int {
  @pulses.clear()
  @allowances.clear()
  @next = 0
  @tap = none
  @motor.braking_ms()
}

fn Channel.brake(edit self) -> Frame {
  drive = @motor.step(@motor.hardest_brake())
  Frame { drive, vibration: @motor.vibration() }
}
