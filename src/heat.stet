// Forecasts a motor's heat over whole pulses, without running its model. Spinning up and braking
// are counted as if they used the ceiling throughout, so a forecast is never too low.
import ./motor { Motor, ceiling_of, cooling_of, heat_limit_of, heating, net_heating }
import ./pad { Pad }
import ./pulse { Pulse }

part proofs/heat

// A motor's heat at some time.
pub spec data Warmth { heat: Int, time: Int }

// Before the earliest time that a pulse could start.
pub spec fn cold_start() -> Warmth { Warmth { heat: 0, time: -65_535 } }

// The heat at each corner of a pulse.
pub spec data Course { at_start: Int, at_beat: Int, at_release: Int, at_stop: Int }

pub spec fn warmed(pad: Pad, heat: Int, drive: Int, ms: Int) -> Int {
  max(heat + ms * net_heating(pad, drive), 0)
}

pub spec fn course_of(pad: Pad, before: Warmth, pulse: Pulse) -> Course {
  at_start = max(before.heat - (pulse.start() - before.time) * cooling_of(pad), 0)
  at_beat = warmed(pad, at_start, ceiling_of(pad), pulse.shape.spin_up_ms)
  at_release = warmed(pad, at_beat, pulse.shape.level, pulse.release - pulse.beat)
  at_stop = warmed(pad, at_release, ceiling_of(pad), pulse.shape.brake_ms)
  Course { at_start, at_beat, at_release, at_stop }
}

pub spec fn Course.peak(self) -> Int { max(max(@at_start, @at_beat), max(@at_release, @at_stop)) }

pub spec fn warmth_after(pad: Pad, before: Warmth, pulse: Pulse) -> Warmth {
  Warmth { heat: course_of(pad, before, pulse).at_stop, time: pulse.stop() }
}

// Whether a motor could play these pulses in turn, and never be forecast to pass its heat limit.
pub spec fn stays_cool(pad: Pad, before: Warmth, pulses: [Pulse]) -> Bool {
  first = pulses.first() else return true
  course_of(pad, before, first).peak() <= heat_limit_of(pad)
    and stays_cool(pad, warmth_after(pad, before, first), pulses[1..])
}

// The rates are net of cooling, so they may be negative.
pub type Forecast {
  pub readonly pad: ProofOnly<Pad>,
  limit: Int,
  cooling: Int,
  ceiling_rate: Int,
  heat: Int = 0,
  time: Int,
}
  claim @limit == heat_limit_of(@pad) and @cooling == cooling_of(@pad)
  claim @ceiling_rate == net_heating(@pad, ceiling_of(@pad))

pub spec fn Forecast.warmth(self) -> Warmth { Warmth { heat: @heat, time: @time } }

// A pulse that's already planned can be played only if the motor is this cool when it starts.
pub type Allowance { heat: Int, time: Int }

// Starts cold, before the earliest time that a pulse could start.
pub fn Forecast.new(motor: Motor) -> Forecast {
  claim result.pad == motor.pad and result.warmth() == cold_start()

  Forecast {
    pad: proof_only(motor.pad),
    limit: motor.heat_limit,
    cooling: motor.cooling,
    ceiling_rate: heating(motor.ceiling) - motor.cooling,
    time: -Int(u16.max_value()),
  }
}

// Moves on to the end of a pulse, and returns the most heat on the way.
pub fn Forecast.play(edit self, pulse: Pulse) -> Int {
  spec course = course_of(old @pad, (old self).warmth(), pulse)
  claim @pad == old @pad and @warmth() == warmth_after(@pad, (old self).warmth(), pulse)
  claim result == max(course.at_beat, course.at_stop)

  at_start = max(@heat - (pulse.start() - @time) * @cooling, 0)
  at_beat = max(at_start + pulse.shape.spin_up_ms * @ceiling_rate, 0)
  at_release = max(at_beat + @hold_heat(pulse), 0)
  @heat = max(at_release + pulse.shape.brake_ms * @ceiling_rate, 0)
  @time = pulse.stop()

  // If holding warms the motor then so does braking, so the release is never the peak.
  max(at_beat, @heat)
}

// Whether a pulse could come next, and leave the motor cool enough for those planned after it.
pub fn Forecast.can_play(self, pulse: Pulse, next: Allowance?) -> Bool {
  claim result == allows(@pad, @warmth(), pulse, next)

  var ahead = copy self
  if ahead.play(pulse) > @limit { return false }
  allowance = next else return true
  ahead.heat - (allowance.time - ahead.time) * @cooling <= allowance.heat
}

// Returns, for each pulse, the most heat at its start with which it and all later ones can be
// played. That lets can_play answer for the whole rest of the tune in constant time.
pub fn Forecast.allowances(self, pulses: [Pulse]) -> List<Allowance> {
  claim result.size == pulses.size
  claim every at in 0..=pulses.size { is_allowance_for(@pad, result.get(at), pulses[at..]) }

  var allowances = List.filled(pulses.size, Allowance { heat: 0, time: 0 })
  for at, pulse in reverse pulses {
    invariant every later in at..pulses.size {
      allowances[later].heat == allowance_for(@pad, pulses[later..])
        and allowances[later].time == pulses[later].start()
    }

    at_stop = if allowances.get(at + 1) is some(next) {
      min(next.heat + (next.time - pulse.stop()) * @cooling, @limit)
    } else {
      @limit
    }

    at_release = min(at_stop - pulse.shape.brake_ms * @ceiling_rate, @limit)
    at_beat = min(at_release - @hold_heat(pulse), @limit)
    at_start = min(at_beat - pulse.shape.spin_up_ms * @ceiling_rate, @limit)
    allowances[at] = Allowance { heat: at_start, time: pulse.start() }
  }

  allowances
}

fn Forecast.hold_heat(self, pulse: Pulse) -> Int {
  claim result == (pulse.release - pulse.beat) * net_heating(@pad, pulse.shape.level)

  (pulse.release - pulse.beat) * (heating(pulse.shape.level) - @cooling)
}
