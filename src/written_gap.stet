// Two notes' written gap is the ticks between their starts, in milliseconds and rounded down. Their
// beats are rounded one by one, so they can be a millisecond further apart, depending on where the
// notes are in the tune. Judging notes by their written gap keeps a steady run steady. A tap isn't
// written anywhere, so it has no such gap.
//
// Only `written_gap_ms` runs. The rest are terms for claims, which come in pairs. One that ends in
// `_in_score` looks the notes up in the score, as a caller would. One that ends in `_in_pulses` is
// for a track, which has no score. proofs/written_gap.stet shows that the two agree.
import ./pulse { Pulse }
import ./score { Score, time_of }

part proofs/written_gap

// `first` is the earlier.
pub fn written_gap_ms(first: Pulse, second: Pulse) -> Int {
  second.beat - first.beat - if second.beat_fraction < first.beat_fraction { 1 } else { 0 }
}

// The notes may be in either order.
pub spec fn written_gap_in_score(score: Score, note: Int, other: Int) -> Int {
  one = score.notes.get(note) else return 0
  another = score.notes.get(other) else return 0
  time_of(score, (Int(one.start) - another.start).abs())
}

// `first` is the earlier.
pub spec fn written_gap_in_pulses(first: Pulse, second: Pulse) -> Int {
  apart = second.beat - first.beat
  if first.beat_fraction <= second.beat_fraction { apart } else { apart - 1 }
}

// Whether the pad would be still for 20 ms between two notes, if the first were held for 20 ms and
// their beats were some gap apart.
pub spec fn leaves_stillness(first: Pulse, second: Pulse, gap: Int) -> Bool {
  20 + first.shape.brake.ms + 20 + second.shape.spin_up.ms <= gap
}

// The rule: at their written gap, any two notes of a pad keep the limits on stillness and on
// flashing. So neither is played or lit only because of how its beat was rounded.
spec fn is_wide_enough(first: Pulse, second: Pulse, gap: Int) -> Bool {
  leaves_stillness(first, second, gap) and if first.is_lit and second.is_lit { gap >= 334 }
}

pub spec fn keeps_written_gaps_in_score(score: Score, pulses: [Pulse]) -> Bool {
  opaque
  every i, first in pulses {
    every j, second in pulses {
      if i < j {
        is_wide_enough(first, second, written_gap_in_score(score, first.note, second.note))
      }
    }
  }
}

pub spec fn keeps_written_gaps_in_pulses(pulses: [Pulse]) -> Bool {
  every i, first in pulses {
    every j, second in pulses {
      if i < j {
        is_wide_enough(first, second, written_gap_in_pulses(first, second))
      }
    }
  }
}
