// Why a reason for omitting a note stays true as the rest of the tune is arranged.
part of priority

import ../heat { cooler_without }
import ../plan { comes_from, is_added, is_lengthened, is_playable }
import ../score { Voice, is_voice_of }
import ../track { Omitted }

// What a track knows of `gives_way`, while a voice is the last to have been added to it.
pub spec fn is_explained(pad: Pad, rivals: [Pulse], voice: Voice, omitted: Omitted) -> Bool {
  opaque
  any pulse: Pulse {
    pulse.note == omitted.note
      and comes_from(voice, pulse)
      and is_shortest(pad, pulse)
      and is_kept_out(pad, rivals, pulse, omitted.reason)
  }
}

pub spec fn are_explained(pad: Pad, rivals: [Pulse], voice: Voice, omitted: [Omitted]) -> Bool {
  every each in omitted { is_explained(pad, rivals, voice, each) }
}

pub proof fn explain(pad: Pad, rivals: [Pulse], voice: Voice, pulse: Pulse, omitted: Omitted) {
  require pulse.note == omitted.note, comes_from(voice, pulse), is_shortest(pad, pulse)
  require is_kept_out(pad, rivals, pulse, omitted.reason)
  claim is_explained(pad, rivals, voice, omitted)
}

pub proof fn too_hot_between(pad: Pad, early: [Pulse], pulse: Pulse, late: [Pulse]) {
  require early.all(each => is_clear_before(each, pulse) and not is_clear_before(pulse, each))
  require late.all(each => is_clear_before(pulse, each) and not is_clear_before(each, pulse))
  require not stays_cool(pad, cold_start(), early + [pulse] + late)
  claim is_kept_out(pad, early + late, pulse, :too_hot)

  prove ahead_of(pulse, early) == early and ahead_of(pulse, late).is_empty()
  prove behind(pulse, late) == late and behind(pulse, early).is_empty()
}

proof fn kept_out_by_more(
  pad: Pad,
  early: [Pulse],
  more: [Pulse],
  late: [Pulse],
  pulse: Pulse,
  reason: Reason,
) {
  require more.all(each => each.beat <= each.release), is_kept_out(pad, early + late, pulse, reason)
  claim is_kept_out(pad, early + more + late, pulse, reason)

  if reason is :too_hot {
    spec all = early + more + late
    spec first = ahead_of(pulse, early)
    spec middle = ahead_of(pulse, late) + [pulse] + behind(pulse, early)
    spec last = behind(pulse, late)
    prove ahead_of(pulse, all) + [pulse] + behind(pulse, all)
      == first + ahead_of(pulse, more) + (middle + behind(pulse, more) + last)
    prove ahead_of(pulse, early + late) + [pulse] + behind(pulse, early + late)
      == first + middle + last
    if stays_cool(pad, cold_start(), ahead_of(pulse, all) + [pulse] + behind(pulse, all)) {
      cooler_without(
        pad,
        cold_start(),
        first,
        ahead_of(pulse, more),
        middle + behind(pulse, more) + last,
      )
      prove first + (middle + behind(pulse, more) + last)
        == first + middle + behind(pulse, more) + last
      cooler_without(pad, cold_start(), first + middle, behind(pulse, more), last)
    }
  } else {
    prove every rival in early + late { (early + more + late).has(rival) }
  }
}

pub proof fn explained_by_more(
  pad: Pad,
  early: [Pulse],
  added: Pulse,
  late: [Pulse],
  voice: Voice,
  omitted: [Omitted],
) {
  require added.beat <= added.release, are_explained(pad, early + late, voice, omitted)
  claim are_explained(pad, early + [added] + late, voice, omitted)

  prove every each in omitted { is_explained(pad, early + [added] + late, voice, each) } by {
    prove every pulse: Pulse {
      if is_kept_out(pad, early + late, pulse, each.reason) {
        is_kept_out(pad, early + [added] + late, pulse, each.reason)
      }
    } by {
      kept_out_by_more(pad, early, [added], late, pulse, each.reason)
    }
  }
}

pub spec fn are_short(part: Int, pulses: [Pulse]) -> Bool {
  every pulse in pulses { pulse.part != part or pulse.release == pulse.beat + 20 }
}

pub proof fn shortening_undoes_lengthening(part: Int, before: [Pulse], after: [Pulse]) {
  require are_short(part, before), is_lengthened(part, before, after)
  claim shortened(part, after) == before
}

pub proof fn latest_gives_way(
  score: Score,
  pad: Pad,
  pulses: [Pulse],
  voice: Voice,
  omitted: Omitted,
) {
  require is_voice_of(score, voice),
    is_explained(pad, shortened(voice.part, pulses), voice, omitted)
  require pulses.all(pulse => pulse.part == voice.part or outranks(score, pulse.part, voice.part))
  claim gives_way(score, pad, pulses, omitted.note, omitted.reason)
  claim omitted.note < score.notes.size and score.notes[omitted.note].part == voice.part

  prove every pulse: Pulse {
    if comes_from(voice, pulse) { is_note_of(score, pulse) }
  }
}

proof fn lesser_part_is_no_rival(score: Score, part: Int, lesser: Int, pulses: [Pulse]) {
  require outranks(score, part, lesser)
  claim pulses.filter(pulse => pulse.part == part or outranks(score, pulse.part, part))
    == pulses
      .filter(pulse => pulse.part != lesser)
      .filter(pulse => pulse.part == part or outranks(score, pulse.part, part))
}

pub proof fn gives_way_despite_lesser(
  score: Score,
  pad: Pad,
  before: [Pulse],
  after: [Pulse],
  lesser: Voice,
  note: Int,
  reason: Reason,
) {
  require 0 <= note < score.notes.size, outranks(score, score.notes[note].part, lesser.part)
  require gives_way(score, pad, before, note, reason), is_added(lesser, before, after)
  claim gives_way(score, pad, after, note, reason)

  spec part = score.notes[note].part
  lesser_part_is_no_rival(score, part, lesser.part, after)
}

// A note that's too hot for an empty pad still is once the pad doubles another part.
pub proof fn gives_way_to_anything(
  score: Score,
  pad: Pad,
  pulses: [Pulse],
  note: Int,
  reason: Reason,
) {
  require gives_way(score, pad, [], note, reason), is_playable(pad, pulses)
  claim gives_way(score, pad, pulses, note, reason)

  prove every pulse: Pulse {
    if is_kept_out(pad, rivals_of(score, pulse.part, []), pulse, reason) {
      is_kept_out(pad, rivals_of(score, pulse.part, pulses), pulse, reason)
    }
  } by {
    spec rivals = rivals_of(score, pulse.part, pulses)
    kept_out_by_more(pad, [], rivals, [], pulse, reason)
  }
}
