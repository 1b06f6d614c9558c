// Forecasts a motor's heat over whole pulses, without running its model. A pulse is five stretches
// of steady drive, so the forecast is exact.
import ./motor { Drive, Motor, ceiling_of, cooling_of, heat_limit_of, heating, net_heating }
import ./pad { Pad }
import ./pulse { Pulse }

part proofs/heat

// A motor's heat at some time.
pub spec data Warmth { heat: Int, time: Int }

// Before the earliest time that a pulse could start.
pub spec fn cold_start() -> Warmth { Warmth { heat: 0, time: -65_535 } }

// The heat at each corner of a pulse. `near_beat` and `near_finish` are a millisecond before those.
pub spec data Course {
  at_start: Int,
  near_beat: Int,
  at_beat: Int,
  at_release: Int,
  near_finish: Int,
  at_finish: Int,
}

pub spec fn warmed(pad: Pad, heat: Int, drive: Int, ms: Int) -> Int {
  max(heat + ms * net_heating(pad, drive), 0)
}

pub spec fn course_of(pad: Pad, before: Warmth, pulse: Pulse) -> Course {
  at_start = max(before.heat - (pulse.start() - before.time) * cooling_of(pad), 0)
  near_beat = warmed(pad, at_start, ceiling_of(pad), pulse.shape.spin_up.ms - 1)
  at_beat = warmed(pad, near_beat, pulse.shape.spin_up.last_drive, 1)
  at_release = warmed(pad, at_beat, pulse.shape.level, pulse.release - pulse.beat)
  near_finish = warmed(pad, at_release, ceiling_of(pad), pulse.shape.brake.ms - 1)
  at_finish = warmed(pad, near_finish, pulse.shape.brake.last_drive, 1)
  Course { at_start, near_beat, at_beat, at_release, near_finish, at_finish }
}

pub spec fn Course.peak(self) -> Int {
  max(max(max(@at_start, @near_beat), @at_beat), max(max(@at_release, @near_finish), @at_finish))
}

pub spec fn warmth_after(pad: Pad, before: Warmth, pulse: Pulse) -> Warmth {
  Warmth { heat: course_of(pad, before, pulse).at_finish, time: pulse.finish() }
}

// Whether a motor could play these pulses in turn, and never be forecast to pass its heat limit.
pub spec fn stays_cool(pad: Pad, before: Warmth, pulses: [Pulse]) -> Bool {
  first = pulses.first() else return true
  course_of(pad, before, first).peak() <= heat_limit_of(pad)
    and stays_cool(pad, warmth_after(pad, before, first), pulses[1..])
}

// The rates are net of cooling, so they may be negative.
pub type Forecast {
  pub readonly pad: ProofOnly<Pad>,
  limit: Int,
  cooling: Int,
  ceiling_rate: Int,
  heat: Int = 0,
  time: Int,
}
  claim @limit == heat_limit_of(@pad) and @cooling == cooling_of(@pad)
  claim @ceiling_rate == net_heating(@pad, ceiling_of(@pad))

pub spec fn Forecast.warmth(self) -> Warmth { Warmth { heat: @heat, time: @time } }

// A pulse that's already planned can be played only if the motor is this cool when it starts.
pub type Allowance { heat: Int, time: Int }

// The same allowance, on a clock that starts at some time.
pub fn Allowance.counted_from(self, start: Int) -> Allowance {
  Allowance { heat: @heat, time: @time - start }
}

// Starts cold, before the earliest time that a pulse could start.
pub fn Forecast.new(motor: Motor) -> Forecast {
  claim result.pad == motor.pad and result.warmth() == cold_start()

  Forecast {
    pad: proof_only(motor.pad),
    limit: motor.heat_limit,
    cooling: motor.cooling,
    ceiling_rate: heating(motor.ceiling) - motor.cooling,
    time: -Int(u16.max_value()),
  }
}

// Starts as warm as the motor is, on a clock whose 0 is now.
pub fn Forecast.from_now(motor: Motor) -> Forecast {
  claim result.pad == motor.pad and result.warmth() == Warmth { heat: motor.heat, time: 0 }

  Forecast { ..Forecast(motor), heat: motor.heat, time: 0 }
}

// Moves on to the end of a pulse, and returns the most heat on the way.
pub inline fn Forecast.play(edit self, pulse: Pulse) -> Int {
  claim @pad == old @pad and @warmth() == warmth_after(@pad, (old self).warmth(), pulse)
  claim result == course_of(@pad, (old self).warmth(), pulse).peak()

  var heat = max(@heat - (pulse.start() - @time) * @cooling, 0), peak = heat
  for added in @heat_by_stretch(pulse) {
    heat = max(heat + added, 0)
    peak = max(peak, heat)
  }

  @heat = heat
  @time = pulse.finish()
  peak
}

// Whether a pulse could come next, and leave the motor cool enough for those planned after it.
pub inline fn Forecast.can_play(self, pulse: Pulse, next: Allowance?) -> Bool {
  claim result == allows(@pad, @warmth(), pulse, next)

  var ahead = copy self
  if ahead.play(pulse) > @limit { return false }
  allowance = next else return true
  ahead.heat - i128(allowance.time - ahead.time) * @cooling <= allowance.heat
}

// Returns, for each pulse, the most heat at its start with which it and all later ones can be
// played. That lets can_play answer for the whole rest of the tune in constant time.
pub fn Forecast.allowances(self, pulses: [Pulse]) -> List<Allowance> {
  claim result.size == pulses.size
  claim every at in 0..=pulses.size { is_allowance_for(@pad, result.get(at), pulses[at..]) }

  var allowances = List.filled(pulses.size, Allowance { heat: 0, time: 0 })
  for at, pulse in reverse pulses {
    invariant every later in at..pulses.size {
      allowances[later].heat == allowance_for(@pad, pulses[later..])
        and allowances[later].time == pulses[later].start()
    }

    var heat = if allowances.get(at + 1) is some(next) {
      min(next.heat + (next.time - pulse.finish()) * @cooling, @limit)
    } else {
      @limit
    }

    for added in reverse @heat_by_stretch(pulse) { heat = min(heat - added, @limit) }
    allowances[at] = Allowance { heat, time: pulse.start() }
  }

  allowances
}

// The heat that each of a pulse's stretches adds, in order.
inline fn Forecast.heat_by_stretch(self, pulse: Pulse) -> [Int; 5] {
  shape = pulse.shape
  [
    (shape.spin_up.ms - 1) * @ceiling_rate,
    @rate(shape.spin_up.last_drive),
    (pulse.release - pulse.beat) * @rate(shape.level),
    (shape.brake.ms - 1) * @ceiling_rate,
    @rate(shape.brake.last_drive),
  ]
}

fn Forecast.rate(self, drive: Drive) -> Int {
  claim result == net_heating(@pad, drive)

  heating(drive) - @cooling
}
