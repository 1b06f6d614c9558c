// The lamp beside each pad. Light has no lag, so it comes on at the beat and not with the motor. It
// fades while the motor brakes, so that both are off together.
import ./pulse { Pulse }
import ./score { Color }

// Whether a lamp shows a pulse as it should at some time.
pub spec fn shows(lamp: Color, pulse: Pulse, now: Int) -> Bool {
  lamp.red == brightness(pulse.color.red, pulse, now)
    and lamp.green == brightness(pulse.color.green, pulse, now)
    and lamp.blue == brightness(pulse.color.blue, pulse, now)
}

spec fn brightness(full: Int, pulse: Pulse, now: Int) -> Int {
  lit = full * pulse.shape.loudness / 100
  if pulse.beat <= now < pulse.release { return lit }
  is_fading = pulse.beat <= now and pulse.release <= now < pulse.stop()
  if is_fading { lit * (pulse.stop() - now) / (pulse.stop() - pulse.release) } else { 0 }
}

pub fn lamp_at(pulse: Pulse, now: Int) -> Color {
  claim shows(result, pulse, now)

  if now < pulse.beat or now >= pulse.stop() { return Color {} }
  lit = dimmed(pulse.color, pulse.shape.loudness, 100)
  if now < pulse.release { lit } else { dimmed(lit, u16(pulse.stop() - now), pulse.shape.brake.ms) }
}

fn dimmed(color: Color, share: u16, whole: u16) -> Color {
  require 0 < whole and share <= whole

  Color {
    red: u8(u32(color.red) * share / whole),
    green: u8(u32(color.green) * share / whole),
    blue: u8(u32(color.blue) * share / whole),
  }
}
