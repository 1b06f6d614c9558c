// The pulses that one pad plays. Parts are added one at a time, the most important first, and each
// has to fit around the pulses that are already there.
import ./heat { Allowance, Forecast, allows, cold_start, is_allowance_for, warmth_after_all }
import ./lamp { can_light_note, is_well_lit }
import ./motor { Motor }
import ./pad { Pad }
import ./plan { comes_from, has_note, is_added, is_lengthened, is_playable }
import ./priority { are_short, are_explained, is_shortest, shortening_undoes_lengthening }
import ./pulse { Burst, Pulse, Shape, are_shapes_for, shapes_of }
import ./score { TimedNote, Voice, is_in_time_order }
import ./written_gap { keeps_written_gaps_in_pulses, written_gap_ms }

part proofs/track

// To be felt as a note of its own, a pulse is held for at least this long, with at least this much
// stillness on each side.
pub const shortest_hold_ms = 20
pub const stillness_ms = 20

// Why a note was left out. The first two hold the index of the played note that's in its way.
pub type Reason =
  // It's too close to another note of its own part.
  | blurred(Size)
  // It's too close to a note of a more important part.
  | outranked(Size)
  // It would overheat the motor, at once or during a later note that was chosen ahead of it.
  | too_hot
  // Every pad is off, or kept for taps.
  | no_pad

pub data Omitted { note: Size, reason: Reason }

// What a part loses on a track. `cut_ms` is the time that heat takes from the notes that it plays.
pub data Losses { omitted: List<Omitted>, cut_ms: Int }

pub type Track {
  pub readonly pad: Pad,
  // There's one for each loudness, in order.
  shapes: List<Shape>,
  cold: Forecast,
  // These are in order of time.
  pub readonly pulses: List<Pulse> = [],
}
  claim is_playable(@pad, @pulses)
    and keeps_written_gaps_in_pulses(@pulses)
    and is_well_lit(@pulses)
  claim @cold.pad == @pad and @cold.warmth() == cold_start()
  claim are_shapes_for(@pad, @shapes)

pub fn Track.new(pad: Pad) -> Track {
  require pad.is_on()
  claim result.pad == pad and result.pulses.is_empty()

  motor = Motor(pad)
  Track { pad, shapes: shapes_of(motor), cold: Forecast(motor) }
}

// Adds the notes that fit. Rhythm comes before length, so each note goes in as its shortest pulse,
// and is lengthened only when all have had their chance. A caller that's trying several pads can
// have this give up once `too_many` notes are lost. It then returns none, and the track is half
// done.
pub fn Track.add(edit self, voice: Voice, too_many: Int? = none) -> Losses? {
  proved require @pulses.all(pulse => pulse.part != voice.part) and voice.is_in_order()
  claim @pad == old @pad and is_added(voice, old @pulses, @pulses)
  claim if result is some(losses) {
    accounts_for(self, voice, losses.omitted)
  } else {
    too_many is not none
  }

  var omitted = List<Omitted>()
  for layer in voice.layers {
    invariant @pad == old @pad and is_added(voice, old @pulses, @pulses)

    // Each reason for omitting a note is judged while the part's notes are at their shortest.
    invariant are_short(voice.part, @pulses) and are_explained(@pad, @pulses, voice, omitted)

    if not layer.is_empty() { @add_layer(voice, layer, edit omitted) }
    if too_many is some(count) and omitted.size >= count { return none }
  }

  spec shortest = @pulses
  cut_ms = @lengthen(voice.part)
  proof shortening_undoes_lengthening(voice.part, shortest, @pulses)
  Losses { omitted, cut_ms }
}

// Merges the notes into the pulses in one pass, since both are in order of time.
fn Track.add_layer(edit self, voice: Voice, notes: [TimedNote], edit omitted: List<Omitted>) {
  proved require notes.all(note => has_note(voice, note)) and is_in_time_order(notes)
  spec others = (old @pulses).filter(pulse => pulse.part != voice.part)
  proved require @pulses.all(pulse => pulse.part != voice.part or comes_from(voice, pulse))
  proved require are_short(voice.part, @pulses) and are_explained(@pad, @pulses, voice, omitted)
  claim @pad == old @pad and is_added(voice, others, @pulses)
  claim are_short(voice.part, @pulses) and are_explained(@pad, @pulses, voice, omitted)

  allowances = @cold.allowances(@pulses)
  var merged = List<Pulse>(), forecast = copy @cold, next = 0
  merged.reserve(@pulses.size + notes.size)
  for at, note in notes {
    invariant 0 <= next <= @pulses.size and has_played(forecast, @pad, merged)

    // What's merged and what's still to come would make a good track at every point.
    invariant is_sound(@pad, voice, others, merged + @pulses[next..], omitted)
    invariant at == notes.size or merged.all(pulse => pulse.beat <= notes[at].start)

    while next < @pulses.size and @pulses[next].beat <= note.start {
      _ = forecast.play(@pulses[next].burst())
      merged.push(@pulses[next])
      next += 1
    }

    pulse = @shortest_pulse(voice, note)
    proof offering(
      @pad,
      voice,
      others,
      merged,
      pulse,
      @pulses[next..],
      allowances.get(next),
      omitted,
    )
    if merged.last() is some(before) and would_blur(before, pulse) {
      omitted.push(crowded_out(pulse, before))
    } else if @pulses.get(next) is some(after) and would_blur(pulse, after) {
      omitted.push(crowded_out(pulse, after))
    } else if not forecast.can_play(pulse.burst(), allowances.get(next)) {
      omitted.push(Omitted { note: note.index, reason: :too_hot })
    } else {
      // Notes get the lamp in the same order as they get the motor.
      is_lit = can_light_note(merged, pulse, @pulses[next..])
      proof accepting(
        @pad,
        voice,
        others,
        merged,
        Pulse { ..pulse, is_lit },
        @pulses[next..],
        allowances.get(next),
        omitted,
      )
      _ = forecast.play(pulse.burst())
      merged.push(Pulse { ..pulse, is_lit })
    }
  }

  merged.extend(@pulses[next..])
  @pulses = merged
}

// Holds each of a part's pulses for as much of its written length as time and heat allow. Returns
// how many milliseconds longer they would be held, in all, if there were no heat limit.
fn Track.lengthen(edit self, part: Size) -> Int {
  claim @pad == old @pad and is_lengthened(part, old @pulses, @pulses)

  allowances = @cold.allowances(@pulses)
  var forecast = copy @cold, cut_ms = 0
  for at in 0..@pulses.size {
    invariant has_played(forecast, @pad, @pulses[..at])

    pulse = @pulses[at]
    if pulse.part == part {
      latest = latest_release(pulse, @pulses.get(at + 1))
      release = latest_cool_release(forecast, pulse.burst(), latest, allowances.get(at + 1))
      proof can_be_held(@pad, @pulses, at, Pulse { ..pulse, release }, allowances.get(at + 1))
      @pulses[at].release = release
      cut_ms += latest - release
    }

    _ = forecast.play(@pulses[at].burst())
  }

  cut_ms
}

fn Track.shortest_pulse(self, voice: Voice, note: TimedNote) -> Pulse {
  claim is_shortest(@pad, result) and result.note == note.index and result.beat == note.start
  claim if has_note(voice, note) { comes_from(voice, result) }

  Pulse {
    note: note.index,
    part: voice.part,
    color: voice.color,
    is_lit: false,
    shape: @shapes[note.loudness - 1],
    beat: note.start,
    beat_fraction: note.start_fraction,
    release: note.start + shortest_hold_ms,
    written_end: note.end,
  }
}

fn latest_release(pulse: Pulse, next: Pulse?) -> Int {
  wanted = max(pulse.release, pulse.written_end)
  after = next else return wanted
  min(wanted, pulse.release + room_between(pulse, after))
}

// The burst can be played as it is. If one length is too hot then so is every longer one, so this
// can search by halves.
pub inline fn latest_cool_release(
  forecast: Forecast,
  burst: Burst,
  latest: Int,
  next: Allowance?,
) -> Int {
  proved require burst.release <= latest
  claim burst.release <= result <= latest
  claim result == burst.release
    or allows(forecast.pad, forecast.warmth(), Burst { ..burst, release: result }, next)

  if forecast.can_play(Burst { ..burst, release: latest }, next) { return latest }
  var cool = burst.release, hot = latest
  while hot - cool > 1 {
    invariant burst.release <= cool <= hot <= latest

    release = cool + (hot - cool) / 2
    if forecast.can_play(Burst { ..burst, release }, next) { cool = release } else { hot = release }
  }

  cool
}

// Going by the beats alone, rounding would let through a few of the notes that are written just too
// close, and make a steady run uneven.
fn would_blur(first: Pulse, second: Pulse) -> Bool {
  least_gap = shortest_hold_ms + first.shape.brake.ms + stillness_ms + second.shape.spin_up.ms
  room_between(first, second) < 0 or written_gap_ms(first, second) < least_gap
}

// This is negative if there's too little stillness between the two.
fn room_between(first: Pulse, second: Pulse) -> Int {
  second.start() - first.finish() - stillness_ms
}

fn crowded_out(loser: Pulse, winner: Pulse) -> Omitted {
  Omitted {
    note: loser.note,
    reason: if winner.part == loser.part { :blurred(winner.note) } else { :outranked(winner.note) },
  }
}
