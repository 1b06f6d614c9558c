// What the package is told about each pad of the bench. The upper limits are those of the motor
// model's fixed-point numbers.

// A strength of vibration, in hundredths of g.
pub type Vibration = Int where 0 <= it <= 5000

pub type Strength = Int where 1 <= it <= 5000
pub type ResponseMs = Int where 1 <= it <= 1000
pub type Percent = Int where 0 <= it <= 100

pub data Pad {
  // The vibration at full drive, in hundredths of g.
  strength: Strength,
  // The most vibration that this pad's child may feel, in the same unit. 0 turns the pad off.
  comfort_limit: Vibration,
  // The motor's time constant: how long it takes to get 63% of the way to a new speed.
  response_ms: ResponseMs,
  // The most heat that the motor may hold, counted in milliseconds of full drive.
  heat_limit_ms: u32,
  // How fast the motor sheds heat, as a share of what full drive makes. This is the duty cycle that
  // it could keep up forever.
  cooling_percent: Percent,
}

pub fn Pad.is_on(self) -> Bool { @comfort_limit > 0 }

pub spec fn have_same_motors(pads: [Pad], others: [Pad]) -> Bool {
  pads.size == others.size and every index, pad in pads {
    others[index] == Pad { ..pad, comfort_limit: others[index].comfort_limit }
  }
}

pub fn differ_only_in_comfort(pads: [Pad], others: [Pad]) -> Bool {
  claim result == have_same_motors(pads, others)

  pads.map(pad => Pad { ..pad, comfort_limit: 0 })
    == others.map(pad => Pad { ..pad, comfort_limit: 0 })
}
