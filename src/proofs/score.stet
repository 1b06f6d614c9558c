// Why a part's voice, and its place in the order, don't depend on the notes of other parts.
part of score

// The notes of one part and one stress, among the score's first `count`, in the score's order.
spec fn gathered(score: Score, part: Int, stress: Int, count: Int) -> [TimedNote] {
  if count <= 0 { return [] }
  earlier = gathered(score, part, stress, count - 1)
  note = score.notes.get(count - 1) else return earlier
  if note.part != part or Int(stress_at(note.start, score.ticks_per_beat)) != stress {
    return earlier
  }

  earlier + [
    TimedNote {
      index: count - 1,
      start: time_of(score, note.start),
      start_fraction: fraction_at(score, note.start),
      end: time_of(score, note.start + note.length),
      ticks: note.length,
      loudness: note.loudness,
    },
  ]
}

spec fn has_gathered(score: Score, voice: Voice, count: Int) -> Bool {
  voice.layers.size == 4
    and every stress, layer in voice.layers { layer == gathered(score, voice.part, stress, count) }
}

// Stet's code can't have a longer list than this, but a proof's lists have no limit. So a spec
// function has to rule out a longer one before it passes a list to code. That leaves out no real
// call.
pub const longest_list = 1 << 48

spec fn in_turn(notes: [TimedNote]) -> [TimedNote] {
  if notes.size > longest_list { [] } else { sorted_layer(notes) else [] }
}

// Only proofs call this. They know that it always gives the same answer for the same notes.
fn sorted_layer(notes: [TimedNote]) -> List<TimedNote>? {
  var layer = copy notes
  sort_layer(edit layer)
  layer
}

// Whether a voice has every note of its part.
pub spec fn is_whole(score: Score, voice: Voice) -> Bool {
  opaque
  voice.layers.size == 4 and every stress, layer in voice.layers {
    layer == in_turn(gathered(score, voice.part, stress, score.notes.size))
  }
}

spec fn is_sorted_from(before: Voice, after: Voice) -> Bool {
  after.part == before.part
    and after.color == before.color
    and after.layers.size == before.layers.size
    and every at, layer in after.layers {
      layer == in_turn(before.layers[at])
        and is_in_time_order(layer)
        and is_permutation(layer, before.layers[at])
    }
}

spec fn has_voice(voices: [Voice], part: Int) -> Bool {
  opaque
  voices.any(voice => voice.part == part)
}

proof fn gathers_alike(score: Score, other: Score, part: Int, kept: Int, stress: Int, count: Int) {
  require differ_only_below(score, other, part), not outranks(score, part, kept)
  claim gathered(score, kept, stress, count) == gathered(other, kept, stress, count)
  decreases max(count, 0)

  if count > 0 { gathers_alike(score, other, part, kept, stress, count - 1) }
}

proof fn gathers_no_more(score: Score, part: Int, stress: Int, count: Int) {
  require count >= score.notes.size
  claim gathered(score, part, stress, count) == gathered(score, part, stress, score.notes.size)
}

proof fn ranks_alike(score: Score, other: Score, voices: [Voice], others: [Voice], count: Int) {
  require score.parts == other.parts, are_voices_of(score, voices), are_voices_of(other, others)
  require 0 <= count <= voices.size
  claim every at in 0..count { voices[at].part == others[at].part }
  decreases count

  if count > 0 {
    ranks_alike(score, other, voices, others, count - 1)
    spec mine = voices[count - 1].part
    spec theirs = others[count - 1].part
    prove has_voice(others, mine) and has_voice(voices, theirs)
  }
}

pub proof fn voices_differ_only_below(
  score: Score,
  other: Score,
  part: Int,
  voices: [Voice],
  others: [Voice],
) {
  require differ_only_below(score, other, part),
    are_voices_of(score, voices),
    are_voices_of(other, others)
  claim every at, voice in voices {
    voice.part == others[at].part and (outranks(score, part, voice.part) or voice == others[at])
  }

  ranks_alike(score, other, voices, others, voices.size)
  prove every at, voice in voices {
    if not outranks(score, part, voice.part) { voice == others[at] }
  } by {
    prove every stress in 0..4 { voice.layers[stress] == others[at].layers[stress] } by {
      spec count = max(score.notes.size, other.notes.size)
      gathers_alike(score, other, part, voice.part, stress, count)
      gathers_no_more(score, voice.part, stress, count)

      // Either score may be the shorter.
      gathers_no_more(other, voice.part, stress, count)
    }
  }
}
