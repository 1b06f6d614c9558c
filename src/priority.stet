// What a note may give way to. Only claims use these definitions.
import ./heat { cold_start, stays_cool }
import ./pad { Pad }
import ./plan { can_precede, is_clear_before, is_note_of }
import ./pulse { Pulse }
import ./score { Score, outranks }
import ./track { Reason }

part proofs/priority

// Whether a note wouldn't fit among a pad's pulses, for the reason given, even if every less
// important part were taken off the pad and its own part's notes were as short as they can be.
pub spec fn gives_way(score: Score, pad: Pad, pulses: [Pulse], note: Int, reason: Reason) -> Bool {
  opaque
  any pulse: Pulse {
    pulse.note == note
      and is_note_of(score, pulse)
      and is_shortest(pad, pulse)
      and is_kept_out(pad, rivals_of(score, pulse.part, pulses), pulse, reason)
  }
}

// Whether a pulse takes as little of a pad's time as a note can.
pub spec fn is_shortest(pad: Pad, pulse: Pulse) -> Bool {
  pulse.shape.is_for(pad) and pulse.release == pulse.beat + 20
}

// The pulses that have a right to stand in the way of a part's note.
pub spec fn rivals_of(score: Score, part: Int, pulses: [Pulse]) -> [Pulse] {
  shortened(part, pulses.filter(pulse => pulse.part == part or outranks(score, pulse.part, part)))
}

pub spec fn shortened(part: Int, pulses: [Pulse]) -> [Pulse] {
  pulses.map(pulse => shortened_if_of(part, pulse))
}

spec fn shortened_if_of(part: Int, pulse: Pulse) -> Pulse {
  if pulse.part == part {
    Pulse { ..pulse, release: min(pulse.release, pulse.beat + 20) }
  } else {
    pulse
  }
}

pub spec fn is_kept_out(pad: Pad, rivals: [Pulse], pulse: Pulse, reason: Reason) -> Bool {
  match reason {
    :blurred(note) =>
      rivals.any(rival => rival.note == note and rival.part == pulse.part and blurs(rival, pulse))
    :outranked(note) =>
      rivals.any(rival => rival.note == note and rival.part != pulse.part and blurs(rival, pulse))
    :too_hot =>
      not stays_cool(pad, cold_start(), ahead_of(pulse, rivals) + [pulse] + behind(pulse, rivals))
    :no_pad => false
  }
}

spec fn blurs(pulse: Pulse, other: Pulse) -> Bool {
  not can_precede(pulse, other) and not can_precede(other, pulse)
}

spec fn ahead_of(pulse: Pulse, rivals: [Pulse]) -> [Pulse] {
  rivals.filter(rival => is_clear_before(rival, pulse))
}

spec fn behind(pulse: Pulse, rivals: [Pulse]) -> [Pulse] {
  rivals.filter(rival => is_clear_before(pulse, rival))
}
