// Forecasts a motor's heat over whole pulses, without running its model. Spinning up and braking
// are counted as if they used the ceiling throughout, so a forecast is never too low.
import ./motor { Motor, heating }
import ./pulse { Pulse }

// The rates are net of cooling, so they may be negative.
pub type Forecast { limit: Int, cooling: Int, ceiling_rate: Int, heat: Int = 0, time: Int }

// A pulse that's already planned can be played only if the motor is this cool when it starts.
pub type Allowance { heat: Int, time: Int }

// Starts cold, before the earliest time that a pulse could start.
pub fn Forecast.new(motor: Motor) -> Forecast {
  Forecast {
    limit: motor.heat_limit,
    cooling: motor.cooling,
    ceiling_rate: heating(motor.ceiling) - motor.cooling,
    time: -Int(u16.max_value()),
  }
}

// Moves on to the end of a pulse, and returns the most heat on the way.
pub fn Forecast.play(edit self, pulse: Pulse) -> Int {
  at_start = max(@heat - (pulse.start() - @time) * @cooling, 0)
  at_beat = max(at_start + pulse.shape.spin_up_ms * @ceiling_rate, 0)
  at_release = max(at_beat + @hold_heat(pulse), 0)
  @heat = max(at_release + pulse.shape.brake_ms * @ceiling_rate, 0)
  @time = pulse.stop()

  // If holding warms the motor then so does braking, so the release is never the peak.
  max(at_beat, @heat)
}

// Whether a pulse could come next, and leave the motor cool enough for those planned after it.
pub fn Forecast.can_play(self, pulse: Pulse, next: Allowance?) -> Bool {
  var ahead = copy self
  if ahead.play(pulse) > @limit { return false }
  allowance = next else return true
  ahead.heat - (allowance.time - ahead.time) * @cooling <= allowance.heat
}

// Returns, for each pulse, the most heat at its start with which it and all later ones can be
// played. That lets can_play answer for the whole rest of the tune in constant time.
pub fn Forecast.allowances(self, pulses: [Pulse]) -> List<Allowance> {
  var allowances = List.filled(pulses.size, Allowance { heat: 0, time: 0 })
  for at, pulse in reverse pulses {
    at_stop = if allowances.get(at + 1) is some(next) {
      min(next.heat + (next.time - pulse.stop()) * @cooling, @limit)
    } else {
      @limit
    }

    at_release = min(at_stop - pulse.shape.brake_ms * @ceiling_rate, @limit)
    at_beat = min(at_release - @hold_heat(pulse), @limit)
    at_start = min(at_beat - pulse.shape.spin_up_ms * @ceiling_rate, @limit)
    allowances[at] = Allowance { heat: at_start, time: pulse.start() }
  }

  allowances
}

fn Forecast.hold_heat(self, pulse: Pulse) -> Int {
  (pulse.release - pulse.beat) * (heating(pulse.shape.level) - @cooling)
}
