// Why an arrangement's lists tell the truth about what its pads play.
part of arrangement

import ../priority { gives_way_despite_lesser, gives_way_to_anything, latest_gives_way }
import ../track { accounts_for }
import ../written_gap { gaps_are_as_written }

spec fn are_seats_of(pads: [Pad], seats: [Seat]) -> Bool {
  seats.all(
    seat => seat.pad < pads.size
      and seat.track.pad == pads[seat.pad]
      and seat.track.pad.is_on()
      and not seat.track.pad.is_kept_for_taps
  ) and are_distinct(seats)
}

spec fn are_distinct(seats: [Seat]) -> Bool {
  every i, seat in seats {
    every j, other in seats { i == j or seat.pad != other.pad }
  }
}

// Whether only the seats' pulses differ.
spec fn are_same_seats(seats: [Seat], others: [Seat]) -> Bool {
  seats.size == others.size and every at, seat in seats {
    seat.pad == others[at].pad and seat.track.pad == others[at].track.pad
  }
}

// Whether a voice was added to one seat, and no other seat changed.
spec fn is_assigned(voice: Voice, before: [Seat], after: [Seat], at: Int) -> Bool {
  0 <= at < after.size == before.size
    and is_added(voice, before[at].track.pulses, after[at].track.pulses)
    and every other, seat in after {
      other == at or seat.track.pulses == before[other].track.pulses
    }
}

spec fn is_trial_of(seats: [Seat], voice: Voice, trial: Trial) -> Bool {
  seat = seats.get(trial.seat) else return false
  trial.track.pad == seat.track.pad
    and is_added(voice, seat.track.pulses, trial.track.pulses)
    and accounts_for(trial.track, voice, trial.losses.omitted)
}

// Whether a voice went to one seat, which has a true reason for each note that it omitted.
spec fn is_placed(voice: Voice, before: [Seat], after: [Seat], omitted: [Omitted]) -> Bool {
  if after.is_empty() { return omitted.all(each => each.reason is :no_pad) }
  any at in 0..after.size {
    is_assigned(voice, before, after, at) and accounts_for(after[at].track, voice, omitted)
  }
}

// The seats play notes of the score, of parts that outrank those still waiting, each on one seat.
spec fn are_seated(score: Score, seats: [Seat], waiting: [Voice]) -> Bool {
  are_parts_apart(seats) and every seat in seats {
    every pulse in seat.track.pulses {
      is_note_of(score, pulse) and waiting.all(voice => outranks(score, pulse.part, voice.part))
    }
  }
}

spec fn are_parts_apart(seats: [Seat]) -> Bool {
  every i, seat in seats {
    every j, other in seats {
      every mine in seat.track.pulses {
        every theirs in other.track.pulses { i == j or mine.part != theirs.part }
      }
    }
  }
}

proof fn assigning_seats_one_more(score: Score, before: [Seat], after: [Seat], waiting: [Voice]) {
  require waiting.size > 0, are_seated(score, before, waiting), is_voice_of(score, waiting[0])
  require waiting[1..].all(voice => outranks(score, waiting[0].part, voice.part))
  require after.is_empty() or any at in 0..after.size { is_assigned(waiting[0], before, after, at) }
  claim are_seated(score, after, waiting[1..])

  prove every at in 0..after.size {
    if is_assigned(waiting[0], before, after, at) { are_seated(score, after, waiting[1..]) }
  } by {
    prove every pulse in after[at].track.pulses {
      if pulse.part == waiting[0].part {
        is_note_of(score, pulse)
      } else {
        before[at].track.pulses.has(pulse)
      }
    }

    prove are_parts_apart(after)
  }
}

// Whether a note gives way on one seat, and no other seat plays its part.
spec fn is_excused_at(score: Score, seats: [Seat], at: Int, note: Int, reason: Reason) -> Bool {
  0 <= at < seats.size
    and 0 <= note < score.notes.size
    and gives_way(score, seats[at].track.pad, seats[at].track.pulses, note, reason)
    and every other, seat in seats {
      other == at or seat.track.pulses.all(pulse => pulse.part != score.notes[note].part)
    }
}

spec fn is_excused(
  score: Score,
  seats: [Seat],
  waiting: [Voice],
  note: Int,
  reason: Reason,
) -> Bool {
  opaque
  if seats.is_empty() { return reason is :no_pad }
  0 <= note < score.notes.size
    and score.notes[note].part < score.parts.size
    and waiting.all(voice => outranks(score, score.notes[note].part, voice.part))
    and any at in 0..seats.size { is_excused_at(score, seats, at, note, reason) }
}

// Whether every outcome so far is an omission, with a reason that's true.
spec fn are_excused(score: Score, seats: [Seat], waiting: [Voice], outcomes: [Outcome?]) -> Bool {
  every note, outcome in outcomes {
    outcome is none
      or (outcome is some(:omitted(reason)) and is_excused(score, seats, waiting, note, reason))
  }
}

proof fn still_excused(
  score: Score,
  before: [Seat],
  after: [Seat],
  waiting: [Voice],
  chosen: Int,
  note: Int,
  reason: Reason,
) {
  require waiting.size > 0,
    are_same_seats(after, before),
    is_assigned(waiting[0], before, after, chosen)
  require is_excused(score, before, waiting, note, reason)
  claim is_excused(score, after, waiting[1..], note, reason)

  prove every at in 0..before.size {
    if is_excused_at(score, before, at, note, reason) {
      is_excused_at(score, after, at, note, reason)
    }
  } by {
    if at == chosen {
      gives_way_despite_lesser(
        score,
        after[at].track.pad,
        before[at].track.pulses,
        after[at].track.pulses,
        waiting[0],
        note,
        reason,
      )
    }
  }
}

proof fn newly_excused(
  score: Score,
  before: [Seat],
  after: [Seat],
  waiting: [Voice],
  chosen: Int,
  omitted: Omitted,
) {
  require waiting.size > 0, are_seated(score, before, waiting), is_voice_of(score, waiting[0])
  require waiting[1..].all(voice => outranks(score, waiting[0].part, voice.part))
  require is_assigned(waiting[0], before, after, chosen),
    accounts_for(after[chosen].track, waiting[0], [omitted])
  claim is_excused(score, after, waiting[1..], omitted.note, omitted.reason)

  spec track = after[chosen].track

  latest_gives_way(score, track.pad, track.pulses, waiting[0], omitted)
  prove is_excused_at(score, after, chosen, omitted.note, omitted.reason)
}

proof fn assigning_excuses(
  score: Score,
  before: [Seat],
  after: [Seat],
  waiting: [Voice],
  outcomes: [Outcome?],
  omitted: [Omitted],
) {
  require waiting.size > 0, are_seated(score, before, waiting), is_voice_of(score, waiting[0])
  require waiting[1..].all(voice => outranks(score, waiting[0].part, voice.part))
  require are_same_seats(after, before), is_placed(waiting[0], before, after, omitted)
  require are_excused(score, before, waiting, outcomes)
  claim are_excused(score, after, waiting[1..], outcomes)
  claim omitted.all(each => is_excused(score, after, waiting[1..], each.note, each.reason))

  prove every chosen in 0..after.size {
    if is_assigned(waiting[0], before, after, chosen)
        and accounts_for(after[chosen].track, waiting[0], omitted) {
      are_excused(score, after, waiting[1..], outcomes)
        and omitted.all(each => is_excused(score, after, waiting[1..], each.note, each.reason))
    }
  } by {
    prove every note, outcome in outcomes {
      if outcome is some(:omitted(reason)) { is_excused(score, after, waiting[1..], note, reason) }
    } by {
      if outcome is some(:omitted(why)) {
        still_excused(score, before, after, waiting, chosen, note, why)
      }
    }

    prove every each in omitted {
      is_excused(score, after, waiting[1..], each.note, each.reason)
    } by {
      newly_excused(score, before, after, waiting, chosen, each)
    }
  }
}

spec fn is_played(outcomes: [Outcome?], note: Int) -> Bool {
  0 <= note < outcomes.size and outcomes[note] is some(:played(_))
}

// What `record_played` has done once it has been through some seats, and some pulses of the next.
spec fn is_recorded(
  seats: [Seat],
  seats_done: Int,
  pulses_done: Int,
  old_outcomes: [Outcome?],
  outcomes: [Outcome?],
  old_part_pads: [Size?],
  part_pads: [Size?],
) -> Bool {
  outcomes.size == old_outcomes.size
    and part_pads.size == old_part_pads.size
    and (every note, outcome in outcomes {
      outcome == old_outcomes[note]
        or (outcome is some(:played(pad)) and plays_note(seats, pad, note))
    })
    and (every part, found in part_pads {
      found == old_part_pads[part] or (found is some(pad) and plays_part(seats, pad, part))
    })
    and every at, seat in seats {
      every count, pulse in seat.track.pulses {
        if at < seats_done or (at == seats_done and count < pulses_done) {
          is_played(outcomes, pulse.note)
            and pulse.part < part_pads.size
            and part_pads[pulse.part] is not none
        }
      }
    }
}

spec fn plays_note(seats: [Seat], pad: Int, note: Int) -> Bool {
  any seat in seats {
    seat.pad == pad and seat.track.pulses.any(pulse => pulse.note == note)
  }
}

spec fn plays_part(seats: [Seat], pad: Int, part: Int) -> Bool {
  any seat in seats {
    seat.pad == pad and seat.track.pulses.any(pulse => pulse.part == part)
  }
}

// A track is changed only if it's empty, and then gets only played notes.
spec fn is_doubled(voices: [Voice], outcomes: [Outcome?], before: Track, after: Track) -> Bool {
  if before.pulses.size > 0 { return after.pulses == before.pulses }
  every pulse in after.pulses {
    is_played(outcomes, pulse.note) and voices.any(voice => comes_from(voice, pulse))
  }
}

// Whether each pad has its seat's pulses, and a pad with no seat has none.
spec fn are_laid_out(seats: [Seat], pulses: [List<Pulse>]) -> Bool {
  seats.all(seat => seat.pad < pulses.size and pulses[seat.pad] == seat.track.pulses)
    and every pad, found in pulses { found.is_empty() or seats.any(seat => seat.pad == pad) }
}

proof fn played_notes_have_pulses(
  score: Score,
  own: [Seat],
  doubled: [Seat],
  outcomes: [Outcome?],
  part_pads: [Size?],
  pulses: [List<Pulse>],
) {
  require are_seated(score, own, []), are_same_seats(doubled, own), are_laid_out(doubled, pulses)
  require every at, seat in own {
    seat.track.pulses.is_empty() or doubled[at].track.pulses == seat.track.pulses
  }

  require every note, outcome in outcomes {
    if outcome is some(:played(pad)) { plays_note(own, pad, note) }
  }

  require every part, found in part_pads {
    if found is some(pad) { plays_part(own, pad, part) }
  }

  require every seat in own {
    every pulse in seat.track.pulses {
      pulse.part < part_pads.size and part_pads[pulse.part] is not none
    }
  }

  claim is_layout_of(own, part_pads, pulses)
  claim every note: Size {
    if note < outcomes.size and outcomes[note] is some(:played(pad)) {
      has_pulse(score, part_pads, pulses, note, pad)
    }
  }
}

proof fn pulses_are_played_notes(
  score: Score,
  voices: [Voice],
  own: [Seat],
  doubled: [Seat],
  outcomes: [Outcome?],
  pulses: [List<Pulse>],
) {
  require are_seated(score, own, []), are_same_seats(doubled, own), are_laid_out(doubled, pulses)
  require voices.all(voice => is_voice_of(score, voice))
  require every at, seat in doubled { is_doubled(voices, outcomes, own[at].track, seat.track) }
  require every seat in own {
    every pulse in seat.track.pulses { is_played(outcomes, pulse.note) }
  }

  claim every found in pulses {
    every pulse in found { is_note_of(score, pulse) and is_played(outcomes, pulse.note) }
  }

  prove every seat in doubled {
    every pulse in seat.track.pulses {
      is_note_of(score, pulse) and is_played(outcomes, pulse.note)
    }
  }
}

proof fn track_keeps_written_gaps(score: Score, track: Track) {
  require track.pulses.all(pulse => is_note_of(score, pulse))
  claim keeps_written_gaps_in_score(score, track.pulses)

  gaps_are_as_written(score, track.pulses)
}

proof fn seats_keep_written_gaps(score: Score, seats: [Seat], pulses: [List<Pulse>]) {
  require are_laid_out(seats, pulses)
  require every found in pulses { found.all(pulse => is_note_of(score, pulse)) }
  claim every found in pulses { keeps_written_gaps_in_score(score, found) }

  prove every seat in seats { keeps_written_gaps_in_score(score, seat.track.pulses) } by {
    track_keeps_written_gaps(score, seat.track)
  }
}

proof fn omitted_notes_have_cause(
  score: Score,
  pads: [Pad],
  own: [Seat],
  doubled: [Seat],
  outcomes: [Outcome?],
  part_pads: [Size?],
  pulses: [List<Pulse>],
) {
  require are_seats_of(pads, own), are_same_seats(doubled, own), are_laid_out(doubled, pulses)
  require own.is_empty() == are_all_off_or_kept(pads), part_pads.size == score.parts.size
  require every at, seat in own {
    seat.track.pulses.is_empty() or doubled[at].track.pulses == seat.track.pulses
  }

  require every part, found in part_pads {
    if found is some(pad) { plays_part(own, pad, part) }
  }

  require every note, outcome in outcomes {
    if outcome is some(:omitted(reason)) { is_excused(score, own, [], note, reason) }
  }

  claim every note, outcome in outcomes {
    if outcome is some(:omitted(reason)) { has_cause(score, pads, part_pads, pulses, note, reason) }
  }

  prove every note, outcome in outcomes {
    if outcome is some(:omitted(reason)) { has_cause(score, pads, part_pads, pulses, note, reason) }
  } by {
    if outcome is some(:omitted(why)) and own.size > 0 {
      prove every at in 0..own.size {
        if is_excused_at(score, own, at, note, why) {
          has_cause(score, pads, part_pads, pulses, note, why)
        }
      } by {
        spec seat = doubled[at]
        if own[at].track.pulses.is_empty() {
          gives_way_to_anything(score, seat.track.pad, seat.track.pulses, note, why)
        }
      }
    }
  }
}
