// What the package is told about each pad of the bench. The upper limits are those of the motor
// model's fixed-point numbers.

// A strength of vibration, in hundredths of g.
pub type Vibration = Int where 0 <= it <= 5000

pub type Strength = Int where 1 <= it <= 5000
pub type ResponseMs = Int where 1 <= it <= 1000
pub type Percent = Int where 0 <= it <= 100

pub data Pad {
  // The vibration at full drive, in hundredths of g.
  strength: Strength,
  // The most vibration that this pad's child may feel, in the same unit. 0 turns the pad off.
  comfort_limit: Vibration,
  // The motor's time constant: how long it takes to get 63% of the way to a new speed.
  response_ms: ResponseMs,
  // The most heat that the motor may hold, counted in milliseconds of full drive.
  heat_limit_ms: u32,
  // How fast the motor sheds heat, as a share of what full drive makes. This is the duty cycle that
  // it could keep up forever.
  cooling_percent: Percent,
  // Whether arranging leaves the pad alone, so that its child has it for taps.
  is_kept_for_taps: Bool = false,
}

pub fn Pad.is_on(self) -> Bool { @comfort_limit > 0 }

// Whether no pad may be given a note.
pub spec fn are_all_off_or_kept(pads: [Pad]) -> Bool {
  pads.all(pad => pad.comfort_limit == 0 or pad.is_kept_for_taps)
}

pub spec fn have_same_motors(pads: [Pad], others: [Pad]) -> Bool {
  pads.size == others.size and every index, pad in pads { has_same_motor(pad, others[index]) }
}

pub spec fn has_same_motor(pad: Pad, other: Pad) -> Bool {
  other
    == Pad { ..pad, comfort_limit: other.comfort_limit, is_kept_for_taps: other.is_kept_for_taps }
}

pub fn differ_only_in_settings(pads: [Pad], others: [Pad]) -> Bool {
  claim result == have_same_motors(pads, others)

  pads.map(pad => Pad { ..pad, comfort_limit: 0, is_kept_for_taps: false })
    == others.map(pad => Pad { ..pad, comfort_limit: 0, is_kept_for_taps: false })
}
