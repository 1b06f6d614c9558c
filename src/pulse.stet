// How a motor plays one note or tap: it's started early, held at its level, and then braked.
//
//   level           ____________
//                .-'            \
//   still  _____/                \_____
//             start  beat  release finish
//
// The finish is the first millisecond in which the motor is off again. A "stop" is the teacher's.
import ./motor { Level, Motor, Ramp, ceiling_of, is_at, steered }
import ./pad { Pad }
import ./score { Color, Fraction, Loudness, Ms }

// The loudest note uses this share of a motor's comfortable drive. The rest is what lets the motor
// get there quickly, without ever passing the comfort limit.
const loudest_percent = 80

// How one motor plays the notes and taps of one loudness.
pub data Shape { loudness: Loudness, level: Level, spin_up: Ramp, brake: Ramp }

// Whether a pad's motor gets from rest to the shape's level, and back to rest, in just the time and
// with just the drives that the shape has.
pub spec fn Shape.is_for(self, pad: Pad) -> Bool {
  @level == (ceiling_of(pad) * 80 * @loudness).ceil_div(100 * 100)
    and 0 < @level < ceiling_of(pad)
    and @spin_up.steers(pad, 0, @level)
    and is_at(steered(pad, 0, @level, @spin_up.ms), @level)
    and @brake.steers(pad, @level, 0)
    and steered(pad, @level, 0, @brake.ms) == 0
    and steered(pad, @level, 0, @brake.ms - 1) > 0
}

pub fn Shape.new(motor: Motor, loudness: Loudness) -> Shape {
  require motor.pad.is_on()
  claim result.loudness == loudness and result.is_for(motor.pad)

  level = (motor.ceiling * loudest_percent * loudness).ceil_div(100 * 100)
  Shape { loudness, level, spin_up: motor.spin_up(level), brake: motor.brake(level) }
}

// Returns a shape for each loudness, in order.
pub fn shapes_of(motor: Motor) -> List<Shape> {
  require motor.pad.is_on()
  claim are_shapes_for(motor.pad, result)

  List.filled_by(100, index => Shape(motor, u8(index + 1)))
}

pub spec fn are_shapes_for(pad: Pad, shapes: [Shape]) -> Bool {
  shapes.size == 100
    and every index, shape in shapes { shape.loudness == index + 1 and shape.is_for(pad) }
}

// All that a motor and a lamp need in order to play a note or a tap. Its times are on the player's
// clock, where a tap can come before tick 0, or later than any note could.
pub data Burst {
  shape: Shape,
  color: Color,
  // If not, the lamp stays dark, and the burst is only felt.
  is_lit: Bool,
  beat: Int,
  release: Int,
} where Int.min_value() + shape.spin_up.ms <= beat and release <= Int.max_value() - shape.brake.ms

pub fn Burst.start(self) -> Int { @beat - @shape.spin_up.ms }
pub fn Burst.finish(self) -> Int { @release + @shape.brake.ms }

// A note of the score, as one pad plays it. `note` and `part` are indexes into the score.
pub data Pulse {
  note: Size,
  part: Size,
  color: Color,
  is_lit: Bool,
  shape: Shape,
  beat: Ms,
  beat_fraction: Fraction,
  release: Ms,
  // Where the score would have the release.
  written_end: Ms,
}

pub inline fn Pulse.burst(self) -> Burst {
  Burst { shape: @shape, color: @color, is_lit: @is_lit, beat: @beat, release: @release }
}

pub fn Pulse.start(self) -> Int { @beat - @shape.spin_up.ms }
pub fn Pulse.finish(self) -> Int { @release + @shape.brake.ms }
