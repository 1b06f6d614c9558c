// Lets the teacher stop the bench at once.
part of player

// Drops what's left of the tune and its taps. From the next frame every lamp is dark and every
// moving motor brakes, and the end becomes the first frames in which everything is off. Until the
// next handing over, a tap is too late, and neither moving the end nor stopping changes anything.
pub fn Player.stop(edit self) {
  if @is_stopped { return }
  var braking_ms = 0
  for edit channel in @channels { braking_ms = max(braking_ms, channel.stop(@time_ms)) }
  if @time_ms < @end_ms { @end_ms = @time_ms + 1 + braking_ms }
  @is_stopped = true
}

// Returns for how long the pad will brake.
fn Channel.stop(edit self, time_ms: Int) -> Int {
  braking_ms = @motor.braking_ms()
  @past = @past_if_stopped(time_ms, time_ms + 1 + braking_ms)
  @pulses.clear()
  @allowances.clear()
  @next = 0
  @tap = none
  braking_ms
}

// What a stop leaves for the next tune to inherit. A note or a tap counts only if it has begun, and
// its flash only if its beat has come. One that's under way is over at `off_ms`.
fn Channel.past_if_stopped(self, time_ms: Int, off_ms: Int) -> Past {
  var past = @past
  if @tap is some(tap) and time_ms < tap.stop() {
    past.stop = if time_ms < tap.start { tap.earlier.stop } else { off_ms }
    if time_ms < tap.beat() { past.flash = tap.earlier.flash }
  }

  past = past.with_notes(@pulses[..@next])
  if @pulses.get(@next) is some(pulse) and time_ms >= pulse.start() {
    past.stop = off_ms
    if pulse.is_lit and time_ms >= pulse.beat { past.flash = Int(pulse.beat) }
  }

  past
}

fn Channel.brake(edit self) -> Frame {
  drive = @motor.step(@motor.hardest_brake())
  Frame { drive, vibration: @motor.vibration() }
}
