// Assigns a score's parts to a bench's pads, and accounts for every note.
import ./pad { Pad }
import ./plan { is_playable }
import ./pulse { Pulse }
import ./score { Score, Voice, voices_of }
import ./track { Omitted, Reason, Track }

// `pad` is the part's own pad. A spare pad may double the note.
pub data Played { note: Size, pad: Size }

pub type Arrangement {
  pub readonly pads: List<Pad>,
  // The pad that each part was given, or none if no note of the part is played.
  pub readonly part_pads: List<Size?>,
  // Each note of the score is in exactly one of these two, which are in the score's order.
  pub readonly played: List<Played>,
  pub readonly omitted: List<Omitted>,
  // What each pad plays, in order of time.
  internal readonly pulses: List<List<Pulse>>,
}
  claim @pulses.size == @pads.size
  claim every index, pad in @pads { is_playable(pad, @pulses[index]) }

// A pad that's on, and what it has been given so far.
data Seat { pad: Size, track: Track }

spec fn are_seats_of(pads: [Pad], seats: [Seat]) -> Bool {
  every seat in seats { seat.pad < pads.size and seat.track.pad == pads[seat.pad] }
}

// Whether only the seats' pulses differ.
spec fn are_same_seats(seats: [Seat], others: [Seat]) -> Bool {
  seats.size == others.size and every at, seat in seats {
    seat.pad == others[at].pad and seat.track.pad == others[at].track.pad
  }
}

type Outcome = played(Size) | omitted(Reason)

pub fn arrange(score: Score, pads: [Pad]) -> Arrangement {
  claim fails == score.notes.any(note => note.part >= score.parts.size)
  claim if succeeds { result.pads == pads }
  claim if succeeds {
    lists_each_once(result.played, result.omitted, score.notes.size)
  }

  voices = voices_of(score)
  var seats = seats_of(pads)
  var outcomes = List<Outcome?>.filled(score.notes.size, none)
  for voice in voices {
    invariant are_seats_of(pads, seats)

    for each in assign(edit seats, voice) { outcomes[each.note] = :omitted(each.reason) }
  }

  var part_pads = List<Size?>.filled(score.parts.size, none)
  for seat in seats {
    for pulse in seat.track.pulses {
      outcomes[pulse.note] = :played(seat.pad)
      part_pads[pulse.part] = seat.pad
    }
  }

  double_parts(edit seats, voices, outcomes)

  var pulses = List.filled(pads.size, List<Pulse>())
  for seat in take seats { pulses[seat.pad] = seat.track.pulses }

  (played, omitted) = split_outcomes(outcomes)
  Arrangement { pads, part_pads, played, omitted, pulses }
}

pub spec fn lists_each_once(played: [Played], omitted: [Omitted], note_count: Int) -> Bool {
  every note: Int {
    played.count(each => each.note == note) + omitted.count(each => each.note == note)
      == if 0 <= note < note_count { 1 } else { 0 }
  }
}

// Returns the pads that are on, in the order that they're offered to a part. The slowest is first,
// to leave the quick ones for parts that need them, and of those the one that's felt most strongly.
fn seats_of(pads: [Pad]) -> List<Seat> {
  claim are_seats_of(pads, result)

  var seats = List<Seat>()
  for index, pad in pads {
    if pad.is_on() { seats.push(Seat { pad: index, track: Track(pad) }) }
  }

  seats.sort_by(seat => {
    pad = pads[seat.pad]
    (-pad.response_ms, -min(pad.strength, pad.comfort_limit))
  })

  seats
}

// Gives a part to the pad where it loses the fewest notes, and returns those that it loses. The
// least busy pad wins a tie, which spreads the parts among the children.
fn assign(edit seats: [Seat], voice: Voice) -> List<Omitted> {
  claim are_same_seats(seats, old seats)

  var order = List.filled_by(seats.size, index => index)
  order.sort_by_int(index => seats[index].track.pulses.size)
  first = order.first() else return without_a_pad(voice)

  var best = first, best_track = copy seats[first].track
  var fewest = best_track.add_shortest(voice)
  for index in order[1..] {
    if fewest.is_empty() { break }
    var track = copy seats[index].track
    omitted = track.add_shortest(voice, too_many: fewest.size)
    if omitted.size < fewest.size { (best, best_track, fewest) = (index, track, omitted) }
  }

  best_track.lengthen(voice.part)
  seats[best].track = best_track
  fewest
}

fn without_a_pad(voice: Voice) -> List<Omitted> {
  voice.layers.flat_map(layer => layer.map(note => Omitted { note: note.index, reason: :no_pad }))
}

// Has each spare pad double a part, so that no child is left out. The parts take turns, the most
// important first, and a pad passes over any that it can't play at all.
fn double_parts(edit seats: [Seat], voices: [Voice], outcomes: [Outcome?]) {
  claim are_same_seats(seats, old seats)

  var turn = 0
  for edit seat in seats {
    for _ in voices {
      if not seat.track.pulses.is_empty() { break }

      // Whatever this pad has to leave out is still played on the part's own pad.
      _ = seat.track.add(only_played(voices[turn], outcomes))
      turn = (turn + 1) % voices.size
    }
  }
}

fn only_played(take voice: Voice, outcomes: [Outcome?]) -> Voice {
  for edit layer in voice.layers {
    layer.retain(note => outcomes[note.index] is some(:played(_)))
  }

  voice
}

fn split_outcomes(outcomes: [Outcome?]) -> (List<Played>, List<Omitted>) {
  claim lists_each_once(result.0, result.1, outcomes.size)

  var played = List<Played>(), omitted = List<Omitted>()
  for note, outcome in outcomes {
    match outcome else panic("a track either plays a note or reports it") {
      :played(pad) => played.push(Played { note, pad })
      :omitted(reason) => omitted.push(Omitted { note, reason })
    }
  }

  (played, omitted)
}
