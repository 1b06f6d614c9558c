// A tune as it's written, and the order in which its parts and notes get a chance to be played.

part proofs/score

pub type Loudness = u8 where 1 <= it <= 100
pub type Rate = u16 where it >= 1

// Milliseconds from tick 0. There's room for the end of any note, at the slowest tempo.
pub type Ms = Int where 0 <= it < 1 << 49

pub data Color { red: u8 = 0, green: u8 = 0, blue: u8 = 0 }

pub data Part {
  // A higher number is more important. Of two equal parts, the one that's listed first wins.
  importance: Int,
  // The color of the lamp during this part's loudest notes.
  color: Color,
}

pub data Note {
  // An index into the score's parts.
  part: Size,
  // These two are in ticks. A drum hit can have no length.
  start: u32,
  length: u32,
  // A percentage of the strongest note that suits the child who feels it.
  loudness: Loudness = 100,
}

// The notes can be in any order, and can overlap.
pub data Score {
  beats_per_minute: Rate,
  ticks_per_beat: Rate,
  parts: List<Part>,
  notes: List<Note>,
}

pub data UnknownPart { note: Size, part: Size }

pub UnknownPart is Shown {
  fn text(self) -> Text {
    "note {@note} is in part {@part}, which the score doesn't have"
  }
}

// Where a note falls in its beat. A passage is simplified by dropping the later cases first.
pub type Stress = beat | half_beat | quarter_beat | other

// The part of a millisecond that a time lost when it was rounded down. It's out of the number of
// ticks in a minute, so only those of one score can be compared.
pub type Fraction = u32

// A note whose times are in milliseconds. `index` is its place in the score's notes. `ticks` is its
// written length, which can tell two notes apart even if they end in the same millisecond.
pub data TimedNote {
  index: Size,
  start: Ms,
  start_fraction: Fraction,
  end: Ms,
  ticks: u32,
  loudness: Loudness,
}

// One part's notes, in a layer for each Stress. Each layer is in order of time, and notes that
// start together are loudest first, and then longest first.
pub data Voice { part: Size, color: Color, layers: List<List<TimedNote>> }

// Whether one part is more important than another.
pub spec fn outranks(score: Score, part: Int, other: Int) -> Bool {
  mine = score.parts.get(part) else return false
  theirs = score.parts.get(other) else return false
  mine.importance > theirs.importance or (mine.importance == theirs.importance and part < other)
}

pub spec fn time_of(score: Score, tick: Int) -> Int {
  tick * 60_000 / (score.beats_per_minute * score.ticks_per_beat)
}

spec fn fraction_of(score: Score, tick: Int) -> Int {
  tick * 60_000 % (score.beats_per_minute * score.ticks_per_beat)
}

pub spec fn is_timed_from(score: Score, part: Int, timed: TimedNote) -> Bool {
  note = score.notes.get(timed.index) else return false
  note.part == part
    and timed.loudness == note.loudness
    and timed.start == time_of(score, note.start)
    and timed.start_fraction == fraction_of(score, note.start)
    and timed.end == time_of(score, note.start + note.length)
}

// Whether a voice holds nothing but notes of its part, as the score has them.
pub spec fn is_voice_of(score: Score, voice: Voice) -> Bool {
  part = score.parts.get(voice.part) else return false
  voice.color == part.color and every layer in voice.layers {
    every timed in layer { is_timed_from(score, voice.part, timed) }
  }
}

pub spec fn is_in_time_order(notes: [TimedNote]) -> Bool {
  every j in 0..notes.size {
    every i in 0..j { notes[i].start <= notes[j].start }
  }
}

pub spec fn Voice.is_in_order(self) -> Bool { @layers.all(layer => is_in_time_order(layer)) }

// Whether there's a voice for each part, with all of its notes, in order of importance.
pub spec fn are_voices_of(score: Score, voices: [Voice]) -> Bool {
  voices.size == score.parts.size
    and voices.all(voice => is_finished(score, voice))
    and (every part in 0..score.parts.size { has_voice(voices, part) })
    and every j in 0..voices.size {
      every i in 0..j { outranks(score, voices[i].part, voices[j].part) }
    }
}

spec fn is_finished(score: Score, voice: Voice) -> Bool {
  is_voice_of(score, voice) and is_whole(score, voice) and voice.is_in_order()
}

// Whether two scores differ only in the notes of parts that are less important than this one.
pub spec fn differ_only_below(score: Score, other: Score, part: Int) -> Bool {
  other == Score { ..score, notes: other.notes }
    and every index in 0..max(score.notes.size, other.notes.size) {
      note_unless_below(score, index, part) == note_unless_below(other, index, part)
    }
}

spec fn note_unless_below(score: Score, index: Int, part: Int) -> Note? {
  note = try score.notes.get(index)
  if outranks(score, part, note.part) { none } else { note }
}

// Returns a voice for each part, the most important first.
pub fn voices_of(score: Score) -> List<Voice> {
  claim fails == score.notes.any(note => note.part >= score.parts.size)
  claim if succeeds { are_voices_of(score, result) }

  var voices = List.filled_by(score.parts.size, part => Voice {
    part,
    color: score.parts[part].color,
    layers: List.filled(Stress.all.size, List<TimedNote>()),
  })

  for index, note in score.notes {
    invariant voices.size == score.parts.size
    invariant every part, voice in voices { voice.part == part and is_voice_of(score, voice) }
    invariant every voice in voices { has_gathered(score, voice, index) }

    if note.part >= score.parts.size { fail UnknownPart { note: index, part: note.part } }
    voices[note.part].layers[Int(stress_at(note.start, score.ticks_per_beat))].push(TimedNote {
      index,
      start: ms_at(score, note.start),
      start_fraction: fraction_at(score, note.start),
      end: ms_at(score, Int(note.start) + note.length),
      ticks: note.length,
      loudness: note.loudness,
    })
  }

  for at in 0..voices.size {
    invariant every done in 0..at {
      voices[done].part == done and is_finished(score, voices[done])
    }

    voices[at].sort_layers()
  }

  spec unranked = voices

  // Unlike negating, flipping the bits reverses the order of every Int.
  voices.sort_by_int(voice => ~score.parts[voice.part].importance)
  prove every part in 0..score.parts.size { has_voice(voices, part) } by {
    prove voices.has(unranked[part])
  }

  voices
}

fn Voice.sort_layers(edit self) {
  claim is_sorted_from(old self, self)

  for edit layer in @layers { sort_layer(edit layer) }
}

fn sort_layer(edit layer: [TimedNote]) {
  layer.sort_by(note => (note.start, -Int(note.loudness), -Int(note.ticks)))
}

// Each time is worked out from the start of the tune, so rounding never adds up to a drift.
fn ms_at(score: Score, tick: Int) -> Ms {
  tick * 60_000 / (Int(score.beats_per_minute) * score.ticks_per_beat)
}

fn fraction_at(score: Score, tick: u32) -> Fraction {
  u32(Int(tick) * 60_000 % (Int(score.beats_per_minute) * score.ticks_per_beat))
}

fn stress_at(tick: u32, ticks_per_beat: Rate) -> Stress {
  quarters = Int(tick) * 4
  if quarters % ticks_per_beat != 0 { return :other }
  match quarters / ticks_per_beat % 4 {
    0 => :beat
    2 => :half_beat
    else => :quarter_beat
  }
}
