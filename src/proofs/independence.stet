// Why nothing that a less important part does can change what a more important one plays.
part of arrangement

import ../score { are_voices_of, differ_only_below, longest_list, voices_differ_only_below }

// Only proofs call this. They know that it always gives the same answer for the same arguments.
fn assigned(seats: [Seat], voice: Voice) -> List<Seat>? {
  proved require can_assign(seats, voice)
  claim if result is some(after) { is_extended(voice, seats, after) }

  var after = copy seats
  _ = assign(edit after, voice)
  after
}

spec fn can_assign(seats: [Seat], voice: Voice) -> Bool {
  voice.is_in_order()
    and every seat in seats { seat.track.pulses.all(pulse => pulse.part != voice.part) }
}

spec fn is_extended(voice: Voice, before: [Seat], after: [Seat]) -> Bool {
  are_same_seats(after, before) and every at, seat in after {
    seat.track.pulses.filter(pulse => pulse.part != voice.part) == before[at].track.pulses
  }
}

// The seats once some voices have been assigned in turn.
spec fn seated(empty: [Seat], voices: [Voice]) -> [Seat]? {
  last = voices.last() else return empty
  seats = try seated(empty, voices[..voices.size - 1])
  if seats.size <= longest_list and can_assign(seats, last) { assigned(seats, last) } else { none }
}

// Whether each part that a seat plays has that seat's pad, and no other part has a pad.
spec fn is_layout_of(seats: [Seat], part_pads: [Size?], pulses: [List<Pulse>]) -> Bool {
  opaque
  (every part, found in part_pads {
    if found is some(pad) { plays_part(seats, pad, part) }
  })
    and every seat in seats {
      every pulse in seat.track.pulses {
        pulse.part < part_pads.size
          and part_pads[pulse.part] == seat.pad
          and seat.pad < pulses.size
          and pulses[seat.pad] == seat.track.pulses
      }
    }
}

// Only proofs call these two, which to them are none if the call doesn't return.
fn found_voices(score: Score) -> List<Voice>? {
  claim if result is some(voices) { are_voices_of(score, voices) }

  voices_of(score) catch _ { none }
}

fn found_seats(pads: [Pad]) -> List<Seat>? { seats_of(pads) }

spec fn is_seated_as(score: Score, pads: [Pad], part_pads: [Size?], pulses: [List<Pulse>]) -> Bool {
  if pads.size > longest_list { return false }
  voices = found_voices(score) else return false
  empty = found_seats(pads) else return false
  part_pads.size == voices.size
    and seated(empty, voices) is some(seats)
    and is_layout_of(seats, part_pads, pulses)
}

spec fn are_alike(part: Int, seats: [Seat], others: [Seat]) -> Bool {
  seats.size == others.size and every at, seat in seats {
    seat.pad == others[at].pad
      and of_part(part, seat.track.pulses) == of_part(part, others[at].track.pulses)
  }
}

proof fn other_part_is_no_matter(part: Int, other: Int, pulses: [Pulse]) {
  require part != other
  claim of_part(part, pulses) == of_part(part, pulses.filter(pulse => pulse.part != other))
}

proof fn extending_leaves_alike(part: Int, voice: Voice, before: [Seat], after: [Seat]) {
  require is_extended(voice, before, after), voice.part != part
  claim are_alike(part, before, after)

  prove every at, seat in after {
    of_part(part, seat.track.pulses) == of_part(part, before[at].track.pulses)
  } by {
    other_part_is_no_matter(part, voice.part, seat.track.pulses)
  }
}

// The voices are the same as far as the part's own, and the later ones can't touch its pulses.
proof fn seated_alike(score: Score, part: Int, empty: [Seat], voices: [Voice], others: [Voice]) {
  require voices.size == others.size
  require every j in 0..voices.size {
    every i in 0..j { outranks(score, voices[i].part, voices[j].part) }
  }

  require every at, voice in voices {
    voice.part == others[at].part and (outranks(score, part, voice.part) or voice == others[at])
  }

  claim if seated(empty, voices) is some(mine) and seated(empty, others) is some(theirs) {
    are_alike(part, mine, theirs)
  }

  decreases voices.size

  spec last = voices.size - 1
  if last < 0 or not outranks(score, part, voices[last].part) {
    prove every at in 0..voices.size { voices[at] == others[at] }
  } else if seated(empty, voices) is some(mine) and seated(empty, others) is some(theirs) {
    seated_alike(score, part, empty, voices[..last], others[..last])
    if seated(empty, voices[..last]) is some(before) {
      extending_leaves_alike(part, voices[last], before, mine)
    }

    if seated(empty, others[..last]) is some(before) {
      extending_leaves_alike(part, others[last], before, theirs)
    }
  }
}

proof fn laid_out_alike(
  part: Int,
  seats: [Seat],
  others: [Seat],
  mine: Arrangement,
  theirs: Arrangement,
) {
  require are_alike(part, seats, others), 0 <= part < mine.part_pads.size == theirs.part_pads.size
  require is_layout_of(seats, mine.part_pads, mine.pulses),
    is_layout_of(others, theirs.part_pads, theirs.pulses)
  claim if mine.part_pads[part] is not none { mine.plays_alike(theirs, part) }

  prove every at, seat in seats {
    if seat.track.pulses.any(pulse => pulse.part == part) { mine.plays_alike(theirs, part) }
  } by {
    spec first = of_part(part, seat.track.pulses)[0]
    prove first.part == part and seat.track.pulses.has(first) and others[at].track.pulses.has(first)
  }
}

proof fn seatings_are_alike(
  score: Score,
  other: Score,
  pads: [Pad],
  part: Int,
  mine: Arrangement,
  theirs: Arrangement,
) {
  require differ_only_below(score, other, part), 0 <= part < score.parts.size
  require is_seated_as(score, pads, mine.part_pads, mine.pulses)
  require is_seated_as(other, pads, theirs.part_pads, theirs.pulses)
  claim mine.plays_alike(theirs, part)

  voices = found_voices(score) else return
  others = found_voices(other) else return
  empty = found_seats(pads) else return
  voices_differ_only_below(score, other, part, voices, others)
  seated_alike(score, part, empty, voices, others)
  my_seats = seated(empty, voices) else return
  their_seats = seated(empty, others) else return
  laid_out_alike(part, their_seats, my_seats, theirs, mine)
}

pub proof fn lesser_parts_change_nothing(score: Score, other: Score, pads: [Pad], part: Int) {
  require differ_only_below(score, other, part), 0 <= part < score.parts.size
  claim if arrange(score, pads) returns mine and arrange(other, pads) returns theirs {
    mine.plays_alike(theirs, part)
  }

  if arrange(score, pads) returns mine and arrange(other, pads) returns theirs {
    seatings_are_alike(score, other, pads, part, mine, theirs)
  }
}
