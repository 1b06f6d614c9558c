// What's promised of the pulses that one pad plays. Only claims use these definitions, and they
// spell out their own numbers, so that a slip in the arranger's can't change them too.
import ./heat { cold_start, stays_cool }
import ./pad { Pad }
import ./pulse { Pulse }

// Each pulse is timed for this motor and held for long enough, none blurs into another, and the
// motor is never too hot.
pub spec fn is_playable(pad: Pad, pulses: [Pulse]) -> Bool {
  pulses.all(pulse => is_felt_on(pad, pulse))
    and is_spaced(pulses)
    and stays_cool(pad, cold_start(), pulses)
}

pub spec fn is_felt_on(pad: Pad, pulse: Pulse) -> Bool {
  pulse.shape.is_for(pad) and pulse.release >= pulse.beat + 20
}

pub spec fn is_spaced(pulses: [Pulse]) -> Bool {
  every i, first in pulses {
    every j, second in pulses {
      if i < j { is_clear_before(first, second) }
    }
  }
}

// Whether the pad is still for 20 ms between two pulses.
pub spec fn is_clear_before(first: Pulse, second: Pulse) -> Bool {
  first.stop() + 20 <= second.start()
}
