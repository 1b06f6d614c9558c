// The lamp beside each pad. Light has no lag, so it comes on at the beat and not with the motor. It
// fades while the motor brakes, so that both are off together.
//
// A note or a tap is outshone if the lamp lights for another that's less than 334 ms away. What
// runs is `can_light_note` and `can_light_tap`. The terms with "outshone" in their names are for
// claims, and each says whether it's about a note or a tap.
import ./plan { is_spaced }
import ./pulse { Burst, Pulse }
import ./score { Color }
import ./written_gap { written_gap_in_pulses, written_gap_ms }

// The least time between the beats of two notes that light one lamp. This keeps it under 3 flashes
// a second, which is the usual limit for people with photosensitive epilepsy.
pub const flash_gap_ms = 334

// Whether the lamp lights for another note whose written gap from this one is less than 334 ms.
// `Arrangement.is_note_outshone_in_score` says the same from the score.
pub spec fn is_note_outshone_in_pulses(pulses: [Pulse], note: Pulse) -> Bool {
  any pulse in pulses {
    pulse.is_lit
      and pulse.beat != note.beat
      and (if pulse.beat < note.beat {
        written_gap_in_pulses(pulse, note)
      } else {
        written_gap_in_pulses(note, pulse)
      }) < 334
  }
}

// Whether the lamp lights for a note whose beat is less than 334 ms from a tap's.
// `Channel.is_tap_outshone` adds the earlier taps and tunes.
pub spec fn is_tap_outshone_by_notes(pulses: [Pulse], tap: Burst) -> Bool {
  any pulse in pulses { pulse.is_lit and 0 < (pulse.beat - tap.beat).abs() < 334 }
}

// Whether any color is left once a burst's is scaled by its loudness.
pub spec fn has_color(burst: Burst) -> Bool {
  burst.color.red * burst.shape.loudness >= 100
    or burst.color.green * burst.shape.loudness >= 100
    or burst.color.blue * burst.shape.loudness >= 100
}

// Whether each pulse is lit just if it has some color, and isn't too near a lit one.
pub spec fn is_well_lit(pulses: [Pulse]) -> Bool {
  every pulse in pulses {
    pulse.is_lit == (has_color(pulse.burst()) and not is_note_outshone_in_pulses(pulses, pulse))
  }
}

// Whether a lamp shows a burst as it should at some time.
pub spec fn shows(lamp: Color, burst: Burst, now: Int) -> Bool {
  lamp.red == brightness(burst.color.red, burst, now)
    and lamp.green == brightness(burst.color.green, burst, now)
    and lamp.blue == brightness(burst.color.blue, burst, now)
}

spec fn brightness(full: Int, burst: Burst, now: Int) -> Int {
  if not burst.is_lit { return 0 }
  lit = full * burst.shape.loudness / 100
  if burst.beat <= now < burst.release { return lit }
  is_fading = burst.beat <= now and burst.release <= now < burst.finish()
  if is_fading {
    lit * (burst.finish() - now) / (burst.finish() - burst.release)
  } else {
    0
  }
}

// A note goes by its written gap from the lit notes. The pulses are in order of time, and `early`
// and `late` are those on either side of it.
pub fn can_light_note(early: [Pulse], note: Pulse, late: [Pulse]) -> Bool {
  proved require are_around(early, note.beat, late)
  claim result
    == (has_color(note.burst())
      and not (is_note_outshone_in_pulses(early, note) or is_note_outshone_in_pulses(late, note)))

  can_light(early, note.burst(), late, lit => {
    if lit.beat < note.beat { written_gap_ms(lit, note) } else { written_gap_ms(note, lit) }
  })
}

// A tap isn't written anywhere, and so goes by the time between its beat and theirs.
pub fn can_light_tap(early: [Pulse], tap: Burst, late: [Pulse]) -> Bool {
  proved require are_around(early, tap.beat, late)
  claim result
    == (has_color(tap)
      and not (is_tap_outshone_by_notes(early, tap) or is_tap_outshone_by_notes(late, tap)))

  can_light(early, tap, late, lit => (lit.beat - tap.beat).abs())
}

// Whether a burst would be seen, and is far enough from the nearest lit note on each side.
inline fn can_light(early: [Pulse], burst: Burst, late: [Pulse], gap_to: fn(Pulse) -> Int) -> Bool {
  if is_black(burst) { return false }
  if flash_before(early, burst.beat) is some(lit) and gap_to(lit) < flash_gap_ms { return false }
  not (flash_after(late, burst.beat) is some(lit) and gap_to(lit) < flash_gap_ms)
}

spec fn are_around(early: [Pulse], beat: Int, late: [Pulse]) -> Bool {
  is_spaced(early)
    and early.all(pulse => pulse.beat <= pulse.release and pulse.beat < beat)
    and is_spaced(late)
    and late.all(pulse => beat < pulse.beat <= pulse.release)
}

// Returns the last lit pulse, unless its beat is over 334 ms before some time. That limit keeps
// the search short, even in a tune that's all black.
pub fn flash_before(early: [Pulse], time: Int) -> read Pulse? {
  for pulse in reverse early {
    if time > pulse.beat + flash_gap_ms { break }
    if pulse.is_lit { return pulse }
  }

  none
}

// Returns the first lit pulse, unless its beat is over 334 ms after some time.
fn flash_after(late: [Pulse], time: Int) -> read Pulse? {
  for pulse in late {
    if time < pulse.beat - flash_gap_ms { break }
    if pulse.is_lit { return pulse }
  }

  none
}

fn is_black(burst: Burst) -> Bool { full_color(burst) == Color {} }
fn full_color(burst: Burst) -> Color { dimmed(burst.color, burst.shape.loudness, 100) }

pub fn lamp_at(burst: Burst, now: Int) -> Color {
  claim shows(result, burst, now)

  if not burst.is_lit or now < burst.beat or now >= burst.finish() { return Color {} }
  lit = full_color(burst)
  if now < burst.release {
    lit
  } else {
    dimmed(lit, u16(burst.finish() - now), burst.shape.brake.ms)
  }
}

fn dimmed(color: Color, share: u16, whole: u16) -> Color {
  require 0 < whole and share <= whole

  Color {
    red: u8(u32(color.red) * share / whole),
    green: u8(u32(color.green) * share / whole),
    blue: u8(u32(color.blue) * share / whole),
  }
}
