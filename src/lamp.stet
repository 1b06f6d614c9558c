// The lamp beside each pad. Light has no lag, so it comes on at the beat and not with the motor. It
// fades while the motor brakes, so that both are off together.
import ./plan { is_spaced }
import ./pulse { Pulse }
import ./score { Color }

// The least time between the beats of two notes that light one lamp. This keeps it under 3 flashes
// a second, which is the usual limit for people with photosensitive epilepsy.
pub const flash_gap_ms = 334

// Whether the lamp lights for another beat that's less than 334 ms from this one.
pub spec fn has_flash_near(pulses: [Pulse], beat: Int) -> Bool {
  any pulse in pulses { pulse.is_lit and 0 < (pulse.beat - beat).abs() < 334 }
}

// Whether each pulse is lit unless it's too near a lit one, and dark if it is.
pub spec fn is_well_lit(pulses: [Pulse]) -> Bool {
  every pulse in pulses { pulse.is_lit != has_flash_near(pulses, pulse.beat) }
}

// Whether a lamp shows a pulse as it should at some time.
pub spec fn shows(lamp: Color, pulse: Pulse, now: Int) -> Bool {
  lamp.red == brightness(pulse.color.red, pulse, now)
    and lamp.green == brightness(pulse.color.green, pulse, now)
    and lamp.blue == brightness(pulse.color.blue, pulse, now)
}

spec fn brightness(full: Int, pulse: Pulse, now: Int) -> Int {
  if not pulse.is_lit { return 0 }
  lit = full * pulse.shape.loudness / 100
  if pulse.beat <= now < pulse.release { return lit }
  is_fading = pulse.beat <= now and pulse.release <= now < pulse.stop()
  if is_fading { lit * (pulse.stop() - now) / (pulse.stop() - pulse.release) } else { 0 }
}

// Whether a beat is far enough from every lit pulse. The pulses are in order of time, and `early`
// and `late` are those on either side of it.
pub fn can_light(early: [Pulse], beat: Int, late: [Pulse]) -> Bool {
  proved require is_spaced(early)
    and early.all(pulse => pulse.beat <= pulse.release and pulse.beat < beat)
  proved require is_spaced(late) and late.all(pulse => beat < pulse.beat <= pulse.release)
  claim result == not (has_flash_near(early, beat) or has_flash_near(late, beat))

  for pulse in reverse early {
    if beat - pulse.beat >= flash_gap_ms { break }
    if pulse.is_lit { return false }
  }

  for pulse in late {
    if pulse.beat - beat >= flash_gap_ms { break }
    if pulse.is_lit { return false }
  }

  true
}

pub fn lamp_at(pulse: Pulse, now: Int) -> Color {
  claim shows(result, pulse, now)

  if not pulse.is_lit or now < pulse.beat or now >= pulse.stop() { return Color {} }
  lit = dimmed(pulse.color, pulse.shape.loudness, 100)
  if now < pulse.release { lit } else { dimmed(lit, u16(pulse.stop() - now), pulse.shape.brake.ms) }
}

fn dimmed(color: Color, share: u16, whole: u16) -> Color {
  require 0 < whole and share <= whole

  Color {
    red: u8(u32(color.red) * share / whole),
    green: u8(u32(color.green) * share / whole),
    blue: u8(u32(color.blue) * share / whole),
  }
}
