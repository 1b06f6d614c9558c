// Why two pulses know their written gap without the score.
part of written_gap

import ../plan { is_note_of }

proof fn difference_rounds_down(first: Int, second: Int, unit: Int) {
  require unit > 0, 0 <= first, 0 <= second, first / unit < second / unit
  claim first < second
  claim (second - first) / unit
    == second / unit - first / unit - if first % unit <= second % unit { 0 } else { 1 }
}

proof fn gap_is_as_written(score: Score, first: Pulse, second: Pulse) {
  require is_note_of(score, first), is_note_of(score, second), first.beat < second.beat
  claim written_gap_in_pulses(first, second) == written_gap_in_score(score, first.note, second.note)
  claim written_gap_in_pulses(first, second) == written_gap_in_score(score, second.note, first.note)

  difference_rounds_down(
    score.notes[first.note].start * 60_000,
    score.notes[second.note].start * 60_000,
    score.beats_per_minute * score.ticks_per_beat,
  )
}

pub proof fn gaps_are_as_written(score: Score, pulses: [Pulse]) {
  require pulses.all(pulse => is_note_of(score, pulse))
  claim every first in pulses {
    every second in pulses {
      if first.beat < second.beat {
        written_gap_in_pulses(first, second) == written_gap_in_score(score, first.note, second.note)
          and written_gap_in_pulses(first, second)
            == written_gap_in_score(score, second.note, first.note)
      }
    }
  } by {
    gap_is_as_written(score, first, second)
  }
}
