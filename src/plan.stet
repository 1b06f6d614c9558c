// What's promised of the pulses that one pad plays. Only claims use these definitions, and they
// spell out their own numbers, so that a slip in the arranger's can't change them too.
import ./heat { cold_start, stays_cool }
import ./pad { Pad }
import ./pulse { Burst, Pulse }
import ./score { Score, TimedNote, Voice, is_timed_from, written_gap }

part proofs/plan

// Each pulse is timed for this motor and held for long enough, none blurs into another, and the
// motor is never too hot.
pub spec fn is_playable(pad: Pad, pulses: [Pulse]) -> Bool {
  pulses.all(pulse => is_felt_on(pad, pulse.burst()))
    and is_spaced(pulses)
    and stays_cool(pad, cold_start(), pulses)
}

pub spec fn is_felt_on(pad: Pad, burst: Burst) -> Bool {
  burst.shape.is_for(pad) and burst.release >= burst.beat + 20
}

pub spec fn is_spaced(pulses: [Pulse]) -> Bool {
  every i, first in pulses {
    every j, second in pulses {
      if i < j { is_clear_before(first, second) }
    }
  }
}

// Whether the pad is still for 20 ms between two pulses.
pub spec fn is_clear_before(first: Pulse, second: Pulse) -> Bool {
  first.finish() + 20 <= second.start()
}

// The written gap between two notes' pulses, of which the first is the earlier.
pub spec fn gap_between(first: Pulse, second: Pulse) -> Int {
  apart = second.beat - first.beat
  if first.beat_fraction <= second.beat_fraction { apart } else { apart - 1 }
}

pub spec fn is_spaced_as_written(pulses: [Pulse]) -> Bool {
  every i, first in pulses {
    every j, second in pulses {
      if i < j { is_clear_as_written(first, second) }
    }
  }
}

// Whether the pad would be still for 20 ms between two notes, if the first were held for 20 ms and
// their beats were their written gap apart.
pub spec fn is_clear_as_written(first: Pulse, second: Pulse) -> Bool {
  20 + first.shape.brake.ms + 20 + second.shape.spin_up.ms <= gap_between(first, second)
}

// Whether one note can be played before another.
pub spec fn can_precede(first: Pulse, second: Pulse) -> Bool {
  is_clear_before(first, second) and is_clear_as_written(first, second)
}

// Whether any two pulses would keep the limits on stillness and on flashing with their beats just
// their written gap apart, so that neither is there only because of how its beat was rounded.
pub spec fn keeps_written_gaps(score: Score, pulses: [Pulse]) -> Bool {
  opaque
  every i, first in pulses {
    every j, second in pulses {
      gap = written_gap(score, first.note, second.note)
      if i < j {
        20 + first.shape.brake.ms + 20 + second.shape.spin_up.ms <= gap
          and if first.is_lit and second.is_lit { gap >= 334 }
      }
    }
  }
}

// Whether a pulse has the time, loudness and color of the note that it names, and is held for no
// longer than was written.
pub spec fn is_note_of(score: Score, pulse: Pulse) -> Bool {
  part = score.parts.get(pulse.part) else return false
  note = score.notes.get(pulse.note) else return false
  pulse.color == part.color
    and is_timed_from(score, pulse.part, timed_note(pulse, note.length))
    and is_in_bounds(pulse)
}

// The same, for one voice of a score.
pub spec fn comes_from(voice: Voice, pulse: Pulse) -> Bool {
  pulse.part == voice.part
    and pulse.color == voice.color
    and (any layer in voice.layers { layer.any(note => note == timed_note(pulse, note.ticks)) })
    and is_in_bounds(pulse)
}

pub spec fn has_note(voice: Voice, note: TimedNote) -> Bool {
  any layer in voice.layers { layer.has(note) }
}

spec fn timed_note(pulse: Pulse, ticks: u32) -> TimedNote {
  TimedNote {
    index: pulse.note,
    start: pulse.beat,
    start_fraction: pulse.beat_fraction,
    end: pulse.written_end,
    ticks,
    loudness: pulse.shape.loudness,
  }
}

spec fn is_in_bounds(pulse: Pulse) -> Bool {
  pulse.release <= max(pulse.beat + 20, pulse.written_end)
}

// Whether some of a voice's notes were added to a pad's pulses, and those were left as they were.
pub spec fn is_added(voice: Voice, before: [Pulse], after: [Pulse]) -> Bool {
  after.filter(pulse => pulse.part != voice.part) == before
    and after.all(pulse => pulse.part != voice.part or comes_from(voice, pulse))
}

// Whether only one part's releases were moved, and none beyond its written end.
pub spec fn is_lengthened(part: Int, before: [Pulse], after: [Pulse]) -> Bool {
  after.size == before.size and every at, pulse in before {
    release = after[at].release
    after[at] == Pulse { ..pulse, release }
      and (release == pulse.release
        or (pulse.part == part and pulse.release < release <= pulse.written_end))
  }
}
