// Forecasts a motor's heat over whole bursts, without running its model. A burst is five stretches
// of steady drive, so the forecast is exact.
import ./motor {
  Drive, Heat, HeatPerMs, Motor, ceiling_of, cooling_of, earliest_start_ms, full_drive,
  heat_limit_of, heating, net_heating,
}
import ./pad { Pad }
import ./pulse { Burst, Pulse }

part proofs/heat

// A motor's heat at some time.
pub spec data Warmth { heat: Int, time: Int }

// The earliest time that a pulse could start, since a ramp's length is a u16.
pub spec fn cold_start() -> Warmth { Warmth { heat: 0, time: -65_535 } }

// The heat at each corner of a burst. `near_beat` and `near_finish` are a millisecond before those.
pub spec data Course {
  at_start: Int,
  near_beat: Int,
  at_beat: Int,
  at_release: Int,
  near_finish: Int,
  at_finish: Int,
}

pub spec fn warmed(pad: Pad, heat: Int, drive: Int, ms: Int) -> Int {
  max(heat + ms * net_heating(pad, drive), 0)
}

pub spec fn course_of(pad: Pad, before: Warmth, burst: Burst) -> Course {
  at_start = max(before.heat - (burst.start() - before.time) * cooling_of(pad), 0)
  near_beat = warmed(pad, at_start, ceiling_of(pad), burst.shape.spin_up.ms - 1)
  at_beat = warmed(pad, near_beat, burst.shape.spin_up.last_drive, 1)
  at_release = warmed(pad, at_beat, burst.shape.level, burst.release - burst.beat)
  near_finish = warmed(pad, at_release, ceiling_of(pad), burst.shape.brake.ms - 1)
  at_finish = warmed(pad, near_finish, burst.shape.brake.last_drive, 1)
  Course { at_start, near_beat, at_beat, at_release, near_finish, at_finish }
}

pub spec fn Course.peak(self) -> Int {
  max(max(max(@at_start, @near_beat), @at_beat), max(max(@at_release, @near_finish), @at_finish))
}

pub spec fn warmth_after(pad: Pad, before: Warmth, burst: Burst) -> Warmth {
  Warmth { heat: course_of(pad, before, burst).at_finish, time: burst.finish() }
}

// Whether a motor could play these pulses in turn, and never be forecast to pass its heat limit.
pub spec fn stays_cool(pad: Pad, before: Warmth, pulses: [Pulse]) -> Bool {
  first = pulses.first() else return true
  course_of(pad, before, first.burst()).peak() <= heat_limit_of(pad)
    and stays_cool(pad, warmth_after(pad, before, first.burst()), pulses[1..])
}

// The heat that a millisecond adds. It's net of cooling, so it may be negative.
type NetRate = Int where -full_drive <= it <= full_drive

pub type Forecast {
  pub readonly pad: ProofOnly<Pad>,
  limit: Heat,
  cooling: HeatPerMs,
  ceiling_rate: NetRate,
  heat: Int = 0,
  time: Int,
}
  claim @limit == heat_limit_of(@pad) and @cooling == cooling_of(@pad)
  claim @ceiling_rate == net_heating(@pad, ceiling_of(@pad))

pub spec fn Forecast.warmth(self) -> Warmth { Warmth { heat: @heat, time: @time } }

// A pulse that's already planned can be played only if the motor is this cool when it starts.
pub type Allowance { heat: Int, time: Int }

// Starts cold, before the earliest time that a pulse could start.
pub fn Forecast.new(motor: Motor) -> Forecast {
  claim result.pad == motor.pad and result.warmth() == cold_start()

  Forecast {
    pad: proof_only(motor.pad),
    limit: motor.heat_limit,
    cooling: motor.cooling,
    ceiling_rate: heating(motor.ceiling) - motor.cooling,
    time: earliest_start_ms,
  }
}

// Starts at some time, as warm as the motor is.
pub fn Forecast.starting_at(motor: Motor, time: Int) -> Forecast {
  claim result.pad == motor.pad and result.warmth() == Warmth { heat: motor.heat, time }

  Forecast { ..Forecast(motor), heat: motor.heat, time }
}

// Moves on to the end of a burst, and returns the most heat on the way.
pub inline fn Forecast.play(edit self, burst: Burst) -> Int {
  claim @pad == old @pad and @warmth() == warmth_after(@pad, (old self).warmth(), burst)
  claim result == course_of(@pad, (old self).warmth(), burst).peak()

  var heat = max(@heat - (burst.start() - @time) * @cooling, 0), peak = heat
  stretches = @heat_by_stretch(burst)

  // A tap starts now and is held for a minute at most, so its forecast can't overflow.
  prove if burst.start() == @time { heat == max(@heat, 0) }
  prove if 0 <= burst.release - burst.beat <= 60_000 {
    stretches.all(added => added.abs() <= u16.max_value() * full_drive)
  }

  for added in stretches {
    heat = max(heat + added, 0)
    peak = max(peak, heat)
  }

  @heat = heat
  @time = burst.finish()
  peak
}

// Whether a burst could come next, and leave the motor cool enough for those planned after it.
pub inline fn Forecast.can_play(self, burst: Burst, next: Allowance?) -> Bool {
  claim result == allows(@pad, @warmth(), burst, next)

  var ahead = copy self
  if ahead.play(burst) > @limit { return false }
  allowance = next else return true
  ahead.heat - i128(allowance.time - ahead.time) * @cooling <= allowance.heat
}

// Returns, for each pulse, the most heat at its start with which it and all later ones can be
// played. That lets can_play answer for the whole rest of the tune in constant time.
pub fn Forecast.allowances(self, pulses: [Pulse]) -> List<Allowance> {
  claim result.size == pulses.size
  claim every at in 0..=pulses.size { is_allowance_for(@pad, result.get(at), pulses[at..]) }

  var allowances = List.filled(pulses.size, Allowance { heat: 0, time: 0 })
  for at, pulse in reverse pulses {
    invariant every later in at..pulses.size {
      allowances[later].heat == allowance_for(@pad, pulses[later..])
        and allowances[later].time == pulses[later].start()
    }

    var heat = if allowances.get(at + 1) is some(next) {
      min(next.heat + (next.time - pulse.finish()) * @cooling, @limit)
    } else {
      @limit
    }

    for added in reverse @heat_by_stretch(pulse.burst()) { heat = min(heat - added, @limit) }
    allowances[at] = Allowance { heat, time: pulse.start() }
  }

  allowances
}

// The heat that each of a burst's stretches adds, in order.
inline fn Forecast.heat_by_stretch(self, burst: Burst) -> [Int; 5] {
  shape = burst.shape
  [
    (shape.spin_up.ms - 1) * @ceiling_rate,
    @rate(shape.spin_up.last_drive),
    (burst.release - burst.beat) * @rate(shape.level),
    (shape.brake.ms - 1) * @ceiling_rate,
    @rate(shape.brake.last_drive),
  ]
}

fn Forecast.rate(self, drive: Drive) -> NetRate {
  claim result == net_heating(@pad, drive)

  heating(drive) - @cooling
}
