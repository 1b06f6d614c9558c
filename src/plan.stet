// What's promised of the pulses that one pad plays. Only claims use these definitions, and they
// spell out their own numbers, so that a slip in the arranger's can't change them too.
import ./heat { cold_start, stays_cool }
import ./pad { Pad }
import ./pulse { Burst, Pulse }
import ./score { Score, TimedNote, Voice, is_timed_from }
import ./written_gap { leaves_stillness, written_gap_in_pulses }

// Each pulse is timed for this motor and held for long enough, none blurs into another, and the
// motor is never too hot.
pub spec fn is_playable(pad: Pad, pulses: [Pulse]) -> Bool {
  pulses.all(pulse => is_felt_on(pad, pulse.burst()))
    and is_spaced(pulses)
    and stays_cool(pad, cold_start(), pulses)
}

pub spec fn is_felt_on(pad: Pad, burst: Burst) -> Bool {
  burst.shape.is_for(pad) and burst.release >= burst.beat + 20
}

pub spec fn is_spaced(pulses: [Pulse]) -> Bool {
  every i, first in pulses {
    every j, second in pulses {
      if i < j { is_clear_before(first, second) }
    }
  }
}

// Whether the pad is still for 20 ms between two pulses.
pub spec fn is_clear_before(first: Pulse, second: Pulse) -> Bool {
  first.finish() + 20 <= second.start()
}

// Whether one note can be played before another, both by their times and by their written gap.
pub spec fn can_precede(first: Pulse, second: Pulse) -> Bool {
  is_clear_before(first, second)
    and leaves_stillness(first, second, written_gap_in_pulses(first, second))
}

// Whether a pulse has the time, loudness and color of the note that it names, and is held for no
// longer than was written.
pub spec fn is_note_of(score: Score, pulse: Pulse) -> Bool {
  part = score.parts.get(pulse.part) else return false
  note = score.notes.get(pulse.note) else return false
  pulse.color == part.color
    and is_timed_from(score, pulse.part, timed_note(pulse, note.length))
    and is_in_bounds(pulse)
}

// The same, for one voice of a score.
pub spec fn comes_from(voice: Voice, pulse: Pulse) -> Bool {
  pulse.part == voice.part
    and pulse.color == voice.color
    and (any layer in voice.layers { layer.any(note => note == timed_note(pulse, note.ticks)) })
    and is_in_bounds(pulse)
}

pub spec fn has_note(voice: Voice, note: TimedNote) -> Bool {
  any layer in voice.layers { layer.has(note) }
}

spec fn timed_note(pulse: Pulse, ticks: u32) -> TimedNote {
  TimedNote {
    index: pulse.note,
    start: pulse.beat,
    start_fraction: pulse.beat_fraction,
    end: pulse.written_end,
    ticks,
    loudness: pulse.shape.loudness,
  }
}

spec fn is_in_bounds(pulse: Pulse) -> Bool {
  pulse.release <= max(pulse.beat + 20, pulse.written_end)
}

// Whether some of a voice's notes were added to a pad's pulses, and those were left as they were.
pub spec fn is_added(voice: Voice, before: [Pulse], after: [Pulse]) -> Bool {
  after.filter(pulse => pulse.part != voice.part) == before
    and after.all(pulse => pulse.part != voice.part or comes_from(voice, pulse))
}

// Whether only one part's releases were moved, and none beyond its written end.
pub spec fn is_lengthened(part: Int, before: [Pulse], after: [Pulse]) -> Bool {
  after.size == before.size and every at, pulse in before {
    release = after[at].release
    after[at] == Pulse { ..pulse, release }
      and (release == pulse.release
        or (pulse.part == part and pulse.release < release <= pulse.written_end))
  }
}
