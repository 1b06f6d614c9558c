// Why a track stays playable as pulses are added to it and lengthened.
part of track

import ../heat { allows_what_stays_cool, cool_in_two_parts, cooler_without, stays_cool }
import ../lamp { has_color, is_note_outshone_in_pulses }
import ../plan { can_precede, is_clear_before, is_felt_on, is_spaced }
import ../priority { explain, explained_by_more, is_explained, shortened, too_hot_between }

spec fn has_played(forecast: Forecast, pad: Pad, pulses: [Pulse]) -> Bool {
  forecast.pad == pad and forecast.warmth() == warmth_after_all(pad, cold_start(), pulses)
}

// Whether each omitted note has a true reason, when a voice is the last to have been added.
pub spec fn accounts_for(track: Track, voice: Voice, omitted: [Omitted]) -> Bool {
  are_explained(track.pad, shortened(voice.part, track.pulses), voice, omitted)
}

// The forecast so far and the next allowance settle whether the whole tune would stay cool.
proof fn heat_decides(pad: Pad, early: [Pulse], pulse: Pulse, late: [Pulse], next: Allowance?) {
  require stays_cool(pad, cold_start(), early + late), is_allowance_for(pad, next, late)
  require is_felt_on(pad, pulse.burst()),
    early.is_empty() or is_clear_before(early[early.size - 1], pulse)
  claim allows(pad, warmth_after_all(pad, cold_start(), early), pulse.burst(), next)
    == stays_cool(pad, cold_start(), early + [pulse] + late)

  spec before = warmth_after_all(pad, cold_start(), early)
  cool_in_two_parts(pad, cold_start(), early, late)

  allows_what_stays_cool(pad, before, before, pulse, next, late)
}

// A pulse that's clear of its two neighbors is clear of them all.
proof fn clear_of_all(pad: Pad, early: [Pulse], pulse: Pulse, late: [Pulse]) {
  require is_playable(pad, early + late), is_felt_on(pad, pulse.burst())
  require early.is_empty() or is_clear_before(early[early.size - 1], pulse)
  require late.is_empty() or is_clear_before(pulse, late[0])
  claim early.all(each => is_clear_before(each, pulse) and not is_clear_before(pulse, each))
  claim late.all(each => is_clear_before(pulse, each) and not is_clear_before(each, pulse))
}

proof fn fits_between(pad: Pad, early: [Pulse], pulse: Pulse, late: [Pulse], next: Allowance?) {
  require is_playable(pad, early + late),
    is_allowance_for(pad, next, late),
    is_felt_on(pad, pulse.burst())
  require early.is_empty() or is_clear_before(early[early.size - 1], pulse)
  require late.is_empty() or is_clear_before(pulse, late[0])
  require allows(pad, warmth_after_all(pad, cold_start(), early), pulse.burst(), next)
  claim is_playable(pad, early + [pulse] + late)

  heat_decides(pad, early, pulse, late, next)
}

// What holds of a track's pulses and omitted notes all the while that a voice is being added.
spec fn is_sound(
  pad: Pad,
  voice: Voice,
  others: [Pulse],
  pulses: [Pulse],
  omitted: [Omitted],
) -> Bool {
  is_playable(pad, pulses)
    and keeps_written_gaps_in_pulses(pulses)
    and is_well_lit(pulses)
    and is_added(voice, others, pulses)
    and are_short(voice.part, pulses)
    and are_explained(pad, pulses, voice, omitted)
}

// A pulse either fits between its neighbors, or is kept out by a neighbor or by heat.
proof fn offering(
  pad: Pad,
  voice: Voice,
  others: [Pulse],
  early: [Pulse],
  pulse: Pulse,
  late: [Pulse],
  next: Allowance?,
  omitted: [Omitted],
) {
  require is_sound(pad, voice, others, early + late, omitted), is_allowance_for(pad, next, late)
  require is_shortest(pad, pulse), comes_from(voice, pulse)
  require early.all(each => each.beat <= pulse.beat), late.is_empty() or pulse.beat < late[0].beat
  claim if early.last() is some(before) and not can_precede(before, pulse) {
    is_explained(pad, early + late, voice, crowded_out(pulse, before))
  } else if late.first() is some(after) and not can_precede(pulse, after) {
    is_explained(pad, early + late, voice, crowded_out(pulse, after))
  } else if not allows(pad, warmth_after_all(pad, cold_start(), early), pulse.burst(), next) {
    is_explained(pad, early + late, voice, Omitted { note: pulse.note, reason: :too_hot })
  } else {
    early.all(each => each.beat < pulse.beat) and late.all(each => pulse.beat < each.beat)
  }

  if early.last() is some(before) and not can_precede(before, pulse) {
    explain(pad, early + late, voice, pulse, crowded_out(pulse, before))
  } else if late.first() is some(after) and not can_precede(pulse, after) {
    explain(pad, early + late, voice, pulse, crowded_out(pulse, after))
  } else if not allows(pad, warmth_after_all(pad, cold_start(), early), pulse.burst(), next) {
    heat_decides(pad, early, pulse, late, next)
    clear_of_all(pad, early, pulse, late)
    too_hot_between(pad, early, pulse, late)
  } else {
    clear_of_all(pad, early, pulse, late)
  }
}

// A pulse that fits goes in, and is lit if it has some color and the lamp is free.
proof fn accepting(
  pad: Pad,
  voice: Voice,
  others: [Pulse],
  early: [Pulse],
  pulse: Pulse,
  late: [Pulse],
  next: Allowance?,
  omitted: [Omitted],
) {
  require is_sound(pad, voice, others, early + late, omitted), is_allowance_for(pad, next, late)
  require is_shortest(pad, pulse), comes_from(voice, pulse)
  require early.is_empty() or can_precede(early[early.size - 1], pulse)
  require late.is_empty() or can_precede(pulse, late[0])
  require allows(pad, warmth_after_all(pad, cold_start(), early), pulse.burst(), next)
  require pulse.is_lit
    == (has_color(pulse.burst())
      and not (is_note_outshone_in_pulses(early, pulse) or is_note_outshone_in_pulses(late, pulse)))
  claim is_sound(pad, voice, others, early + [pulse] + late, omitted)

  fits_between(pad, early, pulse, late, next)
  lights_between(early, pulse, late)
  explained_by_more(pad, early, pulse, late, voice, omitted)
}

proof fn lights_between(early: [Pulse], pulse: Pulse, late: [Pulse]) {
  require is_well_lit(early + late)
  require pulse.is_lit
    == (has_color(pulse.burst())
      and not (is_note_outshone_in_pulses(early, pulse) or is_note_outshone_in_pulses(late, pulse)))
  claim is_well_lit(early + [pulse] + late)
}

proof fn can_be_held(pad: Pad, pulses: [Pulse], at: Int, longer: Pulse, next: Allowance?) {
  require 0 <= at < pulses.size, is_playable(pad, pulses)
  require is_allowance_for(pad, next, pulses[at + 1..])
  require longer == Pulse { ..pulses[at], release: longer.release }
  require longer.release >= pulses[at].release
  require at + 1 == pulses.size or is_clear_before(longer, pulses[at + 1])
  require longer == pulses[at]
    or allows(pad, warmth_after_all(pad, cold_start(), pulses[..at]), longer.burst(), next)
  claim is_playable(pad, pulses.with_item_at(at, longer))

  spec early = pulses[..at]
  spec late = pulses[at + 1..]
  if longer != pulses[at] {
    cooler_without(pad, cold_start(), early, [pulses[at]], late)
    fits_between(pad, early, longer, late, next)
  }
}
