// Assigns a score's parts to a bench's pads, and accounts for every note.
import ./lamp { is_well_lit }
import ./pad { Pad, are_all_off_or_kept }
import ./plan { comes_from, has_note, is_added, is_note_of, is_playable }
import ./priority { gives_way }
import ./pulse { Pulse }
import ./score { Score, Voice, is_voice_of, outranks, voices_of }
import ./track { Losses, Omitted, Reason, Track }
import ./written_gap { keeps_written_gaps_in_score, written_gap_in_score }

part proofs/arrangement, proofs/independence

// `pad` is the part's own pad. A spare pad may double the note.
pub data Played { note: Size, pad: Size }

pub type Arrangement {
  pub readonly pads: List<Pad>,
  // The pad that each part was given, or none if no note of the part is played.
  pub readonly part_pads: List<Size?>,
  // Each note of the score is in exactly one of these two, which are in the score's order.
  pub readonly played: List<Played>,
  pub readonly omitted: List<Omitted>,
  // How many notes each pad plays, counting those that it doubles. A 0 is a child with nothing.
  pub readonly note_counts: List<Size>,
  // What each pad plays, in order of time.
  internal readonly pulses: List<List<Pulse>>,
}
  claim @pulses.size == @pads.size
  claim every index, pad in @pads { is_playable(pad, @pulses[index]) }
  claim every each in @pulses { is_well_lit(each) }
  claim @note_counts.size == @pads.size
  claim every index, count in @note_counts { count == @pulses[index].size }
  claim every index, pad in @pads {
    if pad.is_kept_for_taps { @note_counts[index] == 0 }
  }

// A pad that's on and isn't kept for taps, and what it has been given so far.
data Seat { pad: Size, track: Track }

// A seat's track with one more part on it. `seat` is an index into the seats.
data Trial { seat: Size, track: Track, losses: Losses }

type Outcome = played(Size) | omitted(Reason)

pub fn arrange(score: Score, pads: [Pad]) -> Arrangement {
  claim fails == score.notes.any(note => note.part >= score.parts.size)
  claim if succeeds { result.pads == pads }
  claim if succeeds {
    lists_each_once(result.played, result.omitted, score.notes.size)
  }

  claim if succeeds { result.plays_what_it_lists(score) }
  claim if succeeds { result.omits_only_what_it_must(score) }
  claim if succeeds { result.keeps_written_gaps(score) }
  claim if succeeds { is_seated_as(score, pads, result.part_pads, result.pulses) }

  voices = voices_of(score)
  var seats = seats_of(pads)
  spec cold_seats = seats
  var outcomes = List<Outcome?>.filled(score.notes.size, none)
  for turn, voice in voices {
    invariant are_seats_of(pads, seats) and are_seated(score, seats, voices[turn..])
    invariant seated(cold_seats, voices[..turn]) is some(same) and identical(same, seats)

    spec before = seats
    omitted = assign(edit seats, voice)
    proof assigning_seats_one_more(score, before, seats, voices[turn..])
    proof assigning_excuses(score, before, seats, voices[turn..], outcomes, omitted)
    for each in omitted { outcomes[each.note] = :omitted(each.reason) }
  }

  var part_pads = List<Size?>.filled(score.parts.size, none)
  record_played(seats, edit outcomes, edit part_pads)
  spec own = seats
  double_parts(edit seats, voices, outcomes)

  var pulses = List.filled(pads.size, List<Pulse>())
  spec doubled = seats
  for at, seat in take seats {
    invariant pulses.size == pads.size and are_laid_out(doubled[..at], pulses)

    pulses[seat.pad] = seat.track.pulses
  }

  (played, omitted) = split_outcomes(outcomes)
  proof played_notes_have_pulses(score, own, doubled, outcomes, part_pads, pulses)
  proof pulses_are_played_notes(score, voices, own, doubled, outcomes, pulses)
  proof omitted_notes_have_cause(score, pads, own, doubled, outcomes, part_pads, pulses)
  proof seats_keep_written_gaps(score, doubled, pulses)
  note_counts = pulses.map(each => Size(each.size))
  Arrangement { pads, part_pads, played, omitted, note_counts, pulses }
}

pub spec fn lists_each_once(played: [Played], omitted: [Omitted], note_count: Int) -> Bool {
  every note: Int {
    played.count(each => each.note == note) + omitted.count(each => each.note == note)
      == if 0 <= note < note_count { 1 } else { 0 }
  }
}

// Each played note has a pulse on its part's pad, and every pulse on any pad is a played note.
pub spec fn Arrangement.plays_what_it_lists(self, score: Score) -> Bool {
  @played.all(each => has_pulse(score, @part_pads, @pulses, each.note, each.pad))
    and every pulses in @pulses {
      every pulse in pulses {
        is_note_of(score, pulse) and @played.any(each => each.note == pulse.note)
      }
    }
}

spec fn has_pulse(
  score: Score,
  part_pads: [Size?],
  pulses: [List<Pulse>],
  note: Size,
  pad: Size,
) -> Bool {
  written = score.notes.get(note) else return false
  is_its_pad = written.part < part_pads.size and part_pads[written.part] == pad
  is_its_pad and pad < pulses.size and pulses[pad].any(pulse => pulse.note == note)
}

// A note is omitted only if every pad is off or kept for taps, or if it gives way on its part's
// pad. A part with no played note has no pad, and each of its notes gives way on some pad that's
// neither.
pub spec fn Arrangement.omits_only_what_it_must(self, score: Score) -> Bool {
  @omitted.all(each => has_cause(score, @pads, @part_pads, @pulses, each.note, each.reason))
}

spec fn has_cause(
  score: Score,
  pads: [Pad],
  part_pads: [Size?],
  pulses: [List<Pulse>],
  note: Int,
  reason: Reason,
) -> Bool {
  if are_all_off_or_kept(pads) { return reason is :no_pad }
  written = score.notes.get(note) else return false
  its_pad = part_pads.get(written.part) else return false
  any index, pad in pads {
    pad.comfort_limit > 0
      and not pad.is_kept_for_taps
      and (its_pad is none or its_pad == index)
      and index < pulses.size
      and gives_way(score, pad, pulses[index], note, reason)
  }
}

pub spec fn Arrangement.keeps_written_gaps(self, score: Score) -> Bool {
  every pulses in @pulses { keeps_written_gaps_in_score(score, pulses) }
}

// Whether a pad plays any note, even one that it only doubles.
pub spec fn Arrangement.uses(self, pad: Int) -> Bool { (@note_counts.get(pad) else 0) > 0 }

// Whether a pad's lamp lights for another note whose written gap from this one is under 334 ms.
pub spec fn Arrangement.is_note_outshone_in_score(self, score: Score, pad: Int, note: Int) -> Bool {
  0 <= pad < @pulses.size and any pulse in @pulses[pad] {
    pulse.is_lit and pulse.note != note and written_gap_in_score(score, pulse.note, note) < 334
  }
}

// Whether a part has the same pad in two arrangements, and the very same pulses there.
pub spec fn Arrangement.plays_alike(self, other: Arrangement, part: Int) -> Bool {
  if @part_pads.get(part) != other.part_pads.get(part) { return false }
  pad = (@part_pads.get(part) else none) else return true
  pad < min(@pulses.size, other.pulses.size)
    and of_part(part, @pulses[pad]) == of_part(part, other.pulses[pad])
}

spec fn of_part(part: Int, pulses: [Pulse]) -> [Pulse] {
  pulses.filter(pulse => pulse.part == part)
}

// Returns the pads that may take a part, in the order that they're offered. The slowest is first,
// to leave the quick ones for parts that need them, and of those the one that's felt most strongly.
fn seats_of(pads: [Pad]) -> List<Seat> {
  claim are_seats_of(pads, result) and result.all(seat => seat.track.pulses.is_empty())
  claim result.is_empty() == are_all_off_or_kept(pads)

  var seats = List<Seat>()
  for index, pad in pads {
    invariant are_seats_of(pads, seats)
    invariant seats.all(seat => seat.pad < index and seat.track.pulses.is_empty())
    invariant seats.is_empty() == are_all_off_or_kept(pads[..index])

    if pad.is_on() and not pad.is_kept_for_taps {
      seats.push(Seat { pad: index, track: Track(pad) })
    }
  }

  seats.sort_by(seat => {
    pad = pads[seat.pad]
    (-pad.response_ms, -min(pad.strength, pad.comfort_limit))
  })

  seats
}

// Gives a part to the pad where it loses the fewest notes, and returns those that it loses. The
// least busy pad wins a tie, which spreads the parts among the children, and then the pad where
// heat takes the least time from the part's notes.
fn assign(edit seats: [Seat], voice: Voice) -> List<Omitted> {
  proved require every seat in seats { seat.track.pulses.all(pulse => pulse.part != voice.part) }
  proved require voice.is_in_order()
  claim are_same_seats(seats, old seats)
  claim is_placed(voice, old seats, seats, result)

  var order = List.filled_by(seats.size, index => index)
  order.sort_by_int(index => seats[index].track.pulses.size)

  var best: Trial? = none
  for tried, seat in order {
    // The best trial so far could take its seat's place.
    invariant if best is some(trial) { is_trial_of(seats, voice, trial) } else { tried == 0 }

    // No later pad is less busy, so once one has no way to win, nor have the rest.
    too_many = best.map(trial => too_many_to_beat(trial, seats, seat))
    if too_many == 0 { break }

    var track = copy seats[seat].track
    losses = track.add(voice, too_many) else continue
    if best is some(trial) and not is_less(losses, trial.losses) { continue }
    best = Trial { seat, track, losses }
  }

  Trial { seat, track, losses } = take best else return without_a_pad(voice)
  seats[seat].track = track
  losses.omitted
}

// The fewest lost notes with which a seat couldn't beat the best trial so far.
fn too_many_to_beat(best: Trial, seats: [Seat], seat: Size) -> Int {
  is_as_busy = seats[seat].track.pulses.size == seats[best.seat].track.pulses.size
  can_win_tie = is_as_busy and best.losses.cut_ms > 0
  best.losses.omitted.size + if can_win_tie { 1 } else { 0 }
}

fn is_less(losses: Losses, other: Losses) -> Bool {
  (losses.omitted.size, losses.cut_ms) < (other.omitted.size, other.cut_ms)
}

fn without_a_pad(voice: Voice) -> List<Omitted> {
  voice.layers.flat_map(layer => layer.map(note => Omitted { note: note.index, reason: :no_pad }))
}

// Marks each note that has a pulse as played, and records its part's pad.
fn record_played(seats: [Seat], edit outcomes: [Outcome?], edit part_pads: [Size?]) {
  claim is_recorded(seats, seats.size, 0, old outcomes, outcomes, old part_pads, part_pads)

  for at, seat in seats {
    for count, pulse in seat.track.pulses {
      invariant is_recorded(seats, at, count, old outcomes, outcomes, old part_pads, part_pads)

      outcomes[pulse.note] = :played(seat.pad)
      part_pads[pulse.part] = seat.pad
    }
  }
}

// Has each spare pad double a part, so that no child is left out. The parts take turns, the most
// important first, and a pad passes over any that it can't play at all.
fn double_parts(edit seats: [Seat], voices: [Voice], outcomes: [Outcome?]) {
  proved require voices.all(voice => voice.is_in_order())
  claim are_same_seats(seats, old seats)
  claim every at, seat in seats {
    is_doubled(voices, outcomes, (old seats)[at].track, seat.track)
  }

  var turn = 0
  for edit seat in seats {
    spec before = seat.track
    for _ in voices {
      invariant seat.track.pad == before.pad and is_doubled(voices, outcomes, before, seat.track)

      if not seat.track.pulses.is_empty() { break }

      // Whatever this pad has to leave out is still played on the part's own pad.
      _ = seat.track.add(only_played(voices[turn], outcomes))
      turn = (turn + 1) % voices.size
    }
  }
}

fn only_played(take voice: Voice, outcomes: [Outcome?]) -> Voice {
  claim result.part == (old voice).part and result.color == (old voice).color
  claim if (old voice).is_in_order() { result.is_in_order() }
  claim every layer in result.layers {
    every note in layer {
      has_note(old voice, note) and is_played(outcomes, note.index)
    }
  }

  for edit layer in voice.layers {
    layer.retain(note => outcomes[note.index] is some(:played(_)))
  }

  voice
}

fn split_outcomes(outcomes: [Outcome?]) -> (List<Played>, List<Omitted>) {
  claim lists_each_once(result.0, result.1, outcomes.size)
  claim result.0.all(each => each.note < outcomes.size and outcomes[each.note] == :played(each.pad))
  claim result.1.all(
    each => each.note < outcomes.size and outcomes[each.note] == :omitted(each.reason)
  )
  claim every note in 0..outcomes.size {
    if is_played(outcomes, note) { result.0.any(each => each.note == note) }
  }

  var played = List<Played>(), omitted = List<Omitted>()
  for note, outcome in outcomes {
    match outcome else panic("a track either plays a note or reports it") {
      :played(pad) => played.push(Played { note, pad })
      :omitted(reason) => omitted.push(Omitted { note, reason })
    }
  }

  (played, omitted)
}
