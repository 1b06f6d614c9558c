// How a motor plays one note: it's started early, held at the note's level, and then braked.
//
//   level           ____________
//                .-'            \
//   still  _____/                \_____
//             start  beat  release stop
import ./motor { Level, Motor, ceiling_of, is_at, is_flat_out, steered }
import ./pad { Pad }
import ./score { Color, Loudness, Ms }

// The loudest note uses this share of a motor's comfortable drive. The rest is what lets the motor
// get there quickly, without ever passing the comfort limit.
const loudest_percent = 80

// How one motor plays the notes of one loudness.
pub data Shape { loudness: Loudness, level: Level, spin_up_ms: u16, brake_ms: u16 }

// Whether a pad's motor gets from rest to the shape's level in time, and back to rest in time.
pub spec fn Shape.is_for(self, pad: Pad) -> Bool {
  @level == (ceiling_of(pad) * 80 * @loudness).ceil_div(100 * 100)
    and 0 < @level < ceiling_of(pad)
    and @spin_up_ms > 0
    and @brake_ms > 0
    and is_at(steered(pad, 0, @level, @spin_up_ms), @level)
    and steered(pad, @level, 0, @brake_ms) == 0
}

// Whether the shape allows no more time for starting and braking than the motor needs.
pub spec fn Shape.is_quickest(self, pad: Pad) -> Bool {
  steered(pad, @level, 0, @brake_ms - 1) > 0
    and every ms in 0..@spin_up_ms - 1 { is_flat_out(pad, @level, ms) }
}

pub fn Shape.new(motor: Motor, loudness: Loudness) -> Shape {
  require motor.pad.is_on()
  claim result.loudness == loudness and result.is_for(motor.pad) and result.is_quickest(motor.pad)

  level = (motor.ceiling * loudest_percent * loudness).ceil_div(100 * 100)
  Shape {
    loudness,
    level,
    spin_up_ms: u16(motor.spin_up_ms(level)),
    brake_ms: u16(motor.brake_ms(level)),
  }
}

// `note` and `part` are indexes into the score.
pub data Pulse {
  note: Size,
  part: Size,
  color: Color,
  shape: Shape,
  beat: Ms,
  release: Ms,
  // Where the score would have the release.
  written_end: Ms,
}

pub fn Pulse.start(self) -> Int { @beat - @shape.spin_up_ms }
pub fn Pulse.stop(self) -> Int { @release + @shape.brake_ms }
