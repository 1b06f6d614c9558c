// A tune as it's written, and the order in which its parts and notes get a chance to be played.

pub type Loudness = u8 where 1 <= it <= 100
pub type Rate = u16 where it >= 1

// Milliseconds from tick 0. There's room for the end of any note, at the slowest tempo.
pub type Ms = Int where 0 <= it < 1 << 49

pub data Color { red: u8 = 0, green: u8 = 0, blue: u8 = 0 }

pub data Part {
  // A higher number is more important. Of two equal parts, the one that's listed first wins.
  importance: Int,
  // The color of the lamp during this part's loudest notes.
  color: Color,
}

pub data Note {
  // An index into the score's parts.
  part: Size,
  // These two are in ticks. A drum hit can have no length.
  start: u32,
  length: u32,
  // A percentage of the strongest note that suits the child who feels it.
  loudness: Loudness = 100,
}

// The notes can be in any order, and can overlap.
pub data Score {
  beats_per_minute: Rate,
  ticks_per_beat: Rate,
  parts: List<Part>,
  notes: List<Note>,
}

pub data UnknownPart { note: Size, part: Size }

pub UnknownPart is Shown {
  fn text(self) -> Text {
    "note {@note} is in part {@part}, which the score doesn't have"
  }
}

// Where a note falls in its beat. A passage is simplified by dropping the later cases first.
pub type Stress = beat | half_beat | quarter_beat | other

// A note whose times are in milliseconds. `index` is its place in the score's notes.
pub data TimedNote { index: Size, start: Ms, end: Ms, loudness: Loudness }

// One part's notes, in a layer for each Stress. Each layer is in order of time, and notes that
// start together are loudest first.
pub data Voice { part: Size, color: Color, layers: List<List<TimedNote>> }

// Whether one part is more important than another.
pub spec fn outranks(score: Score, part: Int, other: Int) -> Bool {
  mine = score.parts.get(part) else return false
  theirs = score.parts.get(other) else return false
  mine.importance > theirs.importance or (mine.importance == theirs.importance and part < other)
}

pub spec fn time_of(score: Score, tick: Int) -> Int {
  tick * 60_000 / (score.beats_per_minute * score.ticks_per_beat)
}

pub spec fn is_timed_from(score: Score, part: Int, timed: TimedNote) -> Bool {
  note = score.notes.get(timed.index) else return false
  note.part == part
    and timed.loudness == note.loudness
    and timed.start == time_of(score, note.start)
    and timed.end == time_of(score, note.start + note.length)
}

// Whether a voice holds nothing but notes of its part, as the score has them.
pub spec fn is_voice_of(score: Score, voice: Voice) -> Bool {
  part = score.parts.get(voice.part) else return false
  voice.color == part.color and every layer in voice.layers {
    every timed in layer { is_timed_from(score, voice.part, timed) }
  }
}

pub spec fn is_in_time_order(notes: [TimedNote]) -> Bool {
  every j in 0..notes.size {
    every i in 0..j { notes[i].start <= notes[j].start }
  }
}

pub spec fn Voice.is_in_order(self) -> Bool { @layers.all(layer => is_in_time_order(layer)) }

// Returns a voice for each part, the most important first.
pub fn voices_of(score: Score) -> List<Voice> {
  claim fails == score.notes.any(note => note.part >= score.parts.size)
  claim if succeeds { result.all(voice => is_voice_of(score, voice)) }
  claim if succeeds { result.all(voice => voice.is_in_order()) }

  claim if succeeds {
    every j in 0..result.size {
      every i in 0..j { outranks(score, result[i].part, result[j].part) }
    }
  }

  var voices = List.filled_by(score.parts.size, part => Voice {
    part,
    color: score.parts[part].color,
    layers: List.filled(Stress.all.size, List<TimedNote>()),
  })

  for index, note in score.notes {
    invariant voices.size == score.parts.size
    invariant every part, voice in voices { voice.part == part and is_voice_of(score, voice) }

    if note.part >= score.parts.size { fail UnknownPart { note: index, part: note.part } }
    voices[note.part].layers[Int(stress_at(note.start, score.ticks_per_beat))].push(TimedNote {
      index,
      start: ms_at(score, note.start),
      end: ms_at(score, Int(note.start) + note.length),
      loudness: note.loudness,
    })
  }

  for edit voice in voices { voice.sort_layers() }
  prove every part, voice in voices { voice.part == part and is_voice_of(score, voice) }

  // Unlike negating, flipping the bits reverses the order of every Int.
  voices.sort_by_int(voice => ~score.parts[voice.part].importance)
  voices
}

fn Voice.sort_layers(edit self) {
  claim @part == old @part and @color == old @color and @layers.size == (old @layers).size
  claim every at, layer in @layers {
    is_in_time_order(layer) and is_permutation(layer, (old @layers)[at])
  }

  // A loudness is under 128, so it only breaks ties.
  for edit layer in @layers { layer.sort_by_int(note => note.start * 128 - note.loudness) }
}

// Each time is worked out from the start of the tune, so rounding never adds up to a drift.
fn ms_at(score: Score, tick: Int) -> Ms {
  tick * 60_000 / (Int(score.beats_per_minute) * score.ticks_per_beat)
}

fn stress_at(tick: u32, ticks_per_beat: Rate) -> Stress {
  quarters = Int(tick) * 4
  if quarters % ticks_per_beat != 0 { return :other }
  match quarters / ticks_per_beat % 4 {
    0 => :beat
    2 => :half_beat
    else => :quarter_beat
  }
}
