// Lets the teacher stop the bench at once.
part of player

// Drops what's left of the tune and its taps. From the next frame every lamp is dark and every
// moving motor brakes, and the end becomes the first frames in which everything is off. Until the
// next handing over, a tap is too late, and neither moving the end nor stopping changes anything.
pub fn Player.stop(edit self) {
  claim never allocates
  claim never frees
  claim never panics except [clock_is_full]
  claim terminates
  claim @is_stopped
  claim if old @is_stopped { identical(self, old self) } else { @has_stopped(old self) }
  claim (@time_ms == @end_ms) == (old @time_ms == old @end_ms)

  if @is_stopped { return }
  var braking_ms = 0
  for index in 0..@channels.size {
    invariant @channels.size == @pads.size
    invariant every done in 0..index {
      has_stopped((old @channels)[done], @channels[done], @time_ms)
        and @channels[done].braking_ms() <= braking_ms
    }

    invariant braking_ms == 0 or any done in 0..index { @channels[done].braking_ms() == braking_ms }

    braking_ms = max(braking_ms, @channels[index].stop(@time_ms))
  }

  if @time_ms < @end_ms { @end_ms = first_off_ms(@time_ms, braking_ms) }
  @is_stopped = true
}

// Returns for how long the pad will brake. The lists keep their memory, so clearing them takes no
// longer in a long tune.
fn Channel.stop(edit self, time_ms: Int) -> Int {
  proved require @is_on_course(time_ms + 1)
  claim has_stopped(old self, self, time_ms) and result == @braking_ms()

  braking_ms = @motor.braking_ms()
  @past = @past_if_dropped(time_ms, first_off_ms(time_ms, braking_ms))
  @pulses.clear()
  @allowances.clear()
  @next = 0
  @tap = none
  braking_ms
}

// Braking slows a motor in every millisecond, so it takes fewer of them than the 2^31 speeds.
fn first_off_ms(time_ms: Int, braking_ms: Int) -> Int {
  proved require 0 <= braking_ms < 1 << 31

  time_ms.checked_add(braking_ms + 1) else clock_is_full(time_ms)
}

// Only a player that has been stepped through 292 million years could get here.
fn clock_is_full(time_ms: Int) -> never {
  proved require time_ms > Int.max_value() - (1 << 32)

  panic("the player's clock is full")
}

fn Channel.brake(edit self) -> Frame {
  claim has_run(old self, self, result) and has_braked(old self, self, result)

  drive = @motor.step(@motor.hardest_brake())
  Frame { drive, vibration: @motor.vibration() }
}
