fn score_of(importances: [Int], notes: [Note]) -> Score {
  parts = importances.map(importance => Part { importance, color: Color {} })
  Score { beats_per_minute: 90, ticks_per_beat: 12, parts, notes }
}

test stress_at {
  0, 12  => :beat
  24, 12 => :beat
  18, 12 => :half_beat
  3, 12  => :quarter_beat
  21, 12 => :quarter_beat
  4, 12  => :other
  1, 3   => :other
  7, 1   => :beat
}

test "a beat that isn't a whole number of milliseconds doesn't drift" {
  score = score_of([], [])
  expect ms_at(score, 12) == 666
  expect ms_at(score, 12 * 90 * 60) == 3_600_000
}

test "parts are taken by importance, and then as they're listed" {
  voices = voices_of(score_of([1, Int.min_value(), 5, 1, Int.max_value()], []))
  expect voices.map(voice => voice.part) == [4, 2, 0, 3, 1]
}

test "notes are taken by stress, then by time, and then by loudness" {
  voices = voices_of(
    score_of(
      [1],
      [
        Note { part: 0, start: 12, length: 1, loudness: 40 },
        Note { part: 0, start: 6, length: 1 },
        Note { part: 0, start: 12, length: 1, loudness: 90 },
        Note { part: 0, start: 0, length: 1, loudness: 1 },
        Note { part: 0, start: 1, length: 1 },
      ],
    )
  )

  expect "{voices[0].layers.map(layer => layer.map(note => note.index))}"
    == "[[3, 2, 0], [1], [], [4]]"
}

test "a chord's equally loud notes are taken longest first, and then as they're listed" {
  notes = [(1, 90), (3, 90), (9, 40), (3, 90), (2, 90)].map(((length, loudness)) => Note {
    part: 0,
    start: 0,
    length: u32(length),
    loudness: u8(loudness),
  })

  // With the finer ticks, all of these end in the same millisecond.
  voices = voices_of(Score { ..score_of([1], notes), ticks_per_beat: each(12, 65_535) })
  expect voices[0].layers[0].map(note => note.index) == [1, 3, 4, 0, 2]
}

test "a note has to be in one of the score's parts" {
  score =
    score_of([1], [Note { part: 0, start: 0, length: 1 }, Note { part: 1, start: 0, length: 1 }])
  expect voices_of(score) fails UnknownPart { note: 1, part: 1 }
  expect "{UnknownPart { note: 7, part: 2 }}" == "note 7 is in part 2, which the score doesn't have"
}
