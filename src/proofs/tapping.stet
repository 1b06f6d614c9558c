// Why a tap leaves the tune as it was, and keeps the rules on heat, light and stillness.
part of player

import ../heat { allowance_decides, allows }
import ../lamp { has_color, is_tap_outshone_by_notes }

spec fn is_due(burst: Burst, now: Int) -> Bool { burst.start() <= now < burst.finish() }

// Whether something from `start` to `finish` would leave less than 20 ms of stillness around a
// note.
spec fn crowds(start: Int, finish: Int, note: Pulse) -> Bool {
  start < note.finish() + 20 and note.start() < finish + 20
}

// Whether a motor that's this warm could play a tap and then some notes.
spec fn can_bear(pad: Pad, before: Warmth, tap: Burst, notes: [Pulse]) -> Bool {
  course_of(pad, before, tap).peak() <= heat_limit_of(pad)
    and stays_cool(pad, warmth_after(pad, before, tap), notes)
}

// Whether a tap is timed for this motor, and keeps away from the notes and from the past.
spec fn fits_in(pad: Pad, pulses: [Pulse], past: Past, tap: Burst) -> Bool {
  is_felt_on(pad, tap)
    and pulses.all(note => not crowds(tap.start(), tap.finish(), note))
    and (if past.finish is some(finish) { finish + 20 <= tap.start() })
    and if tap.is_lit {
      not is_tap_outshone_by_notes(pulses, tap)
        and if past.flash is some(flash) { flash + 334 <= tap.beat }
    }
}

// The first reason for which a pad that's on can't start a tap, even at its shortest.
spec fn Channel.refusal_of(self, tap: Tap, start: Int, end_ms: Int) -> TapRefusal? {
  shape = @shapes.get(tap.loudness - 1) else return :no_pad
  beat = start + shape.spin_up.ms
  finish = beat + 20 + shape.brake.ms
  if finish > end_ms { return :too_late }
  if @pulses.find_where(note => crowds(start, finish, note)) is some(at) {
    return :outranked(@pulses[at].note)
  }

  if @past.finish is some(earlier) and start < earlier + 20 { return :blurred }
  if @tap is some(earlier) and start < earlier.finish() + 20 { return :blurred }
  later = @pulses[min(@next, @pulses.size)..]
  shortest = Burst { shape, color: tap.color, is_lit: false, beat, release: beat + 20 }
  if can_bear(@motor.pad, Warmth { heat: @motor.heat, time: start }, shortest, later) {
    return none
  }

  :too_hot
}

spec fn Player.refusal_of(self, tap: Tap) -> TapRefusal? {
  if not (0 <= tap.pad < @pads.size) or @pads[tap.pad].comfort_limit == 0 { return :no_pad }
  if @is_stopped { return :too_late }
  @channels[tap.pad].refusal_of(tap, @time_ms + 1, @end_ms)
}

// Whether a new tap's beat is less than 334 ms from that of any lit note or tap, past or to come.
spec fn Channel.is_tap_outshone(self, tap: Burst) -> Bool {
  is_tap_outshone_by_notes(@pulses, tap)
    or (@past.flash is some(flash) and tap.beat < flash + 334)
    or (@tap is some(earlier) and earlier.is_lit and tap.beat < earlier.beat + 334)
}

// Whether a channel has been given a tap that starts at some time, just as its answer says.
spec fn has_taken(before: Channel, after: Channel, tap: Tap, start: Int, answer: Tapped) -> Bool {
  taken = after.tap else return false
  identical(after.motor, before.motor)
    and after.pulses == before.pulses
    and taken.start() == start
    and is_as_answered(taken, tap, answer)
    and 20 <= answer.held_ms <= max(tap.length_ms, 20)
    and answer.is_lit == (has_color(taken) and not before.is_tap_outshone(taken))
    and if before.tap is some(earlier) {
      after.past.finish == earlier.finish()
        and after.past.flash == if earlier.is_lit { earlier.beat } else { before.past.flash }
    } else {
      after.past == before.past
    }
}

// The same for a player, of which nothing else has changed.
pub spec fn Player.has_taken(self, before: Player, tap: Tap, answer: Tapped) -> Bool {
  (@pads, @frames, @time_ms, @end_ms) == (before.pads, before.frames, before.time_ms, before.end_ms)
    and not (@is_stopped or before.is_stopped)
    and 0 <= tap.pad < @pads.size
    and every index, channel in @channels {
      if index == tap.pad {
        has_taken(before.channels[index], channel, tap, @time_ms + 1, answer)
      } else {
        identical(channel, before.channels[index])
      }
    }
}

spec fn is_as_answered(taken: Burst, tap: Tap, answer: Tapped) -> Bool {
  taken.shape.loudness == tap.loudness
    and taken.color == tap.color
    and taken.beat == answer.beat_ms
    and taken.release - taken.beat == answer.held_ms
    and taken.is_lit == answer.is_lit
    and if answer.is_lit { has_color(taken) }
}

// One allowance settles whether a tap and the whole rest of the tune would stay cool.
proof fn tap_heat_decides(channel: Channel, tap: Burst) {
  spec pad = channel.motor.pad
  spec before = Warmth { heat: channel.motor.heat, time: tap.start() }

  require channel.next <= channel.pulses.size

  spec notes = channel.pulses[channel.next..]

  require stays_cool(pad, channel.before, notes)

  claim allows(pad, before, tap, channel.allowances.get(channel.next))
    == can_bear(pad, before, tap, notes)

  if notes.size > 0 {
    allowance_decides(pad, channel.before, warmth_after(pad, before, tap), notes)
  }
}

// The rest are for proved.stet, which can't name a pad's pulses.

pub spec fn Player.is_tapped(self, index: Int) -> Bool {
  0 <= index < @channels.size and @channels[index].tap is not none
}

// Whether a pad's latest tap is this one, to be played as the answer says.
pub spec fn Player.is_playing_tap(self, tap: Tap, answer: Tapped) -> Bool {
  0 <= tap.pad < @channels.size
    and @channels[tap.pad].tap is some(taken)
    and is_as_answered(taken, tap, answer)
    and answer.beat_ms + answer.held_ms < @end_ms
}

pub proof fn tap_is_held(player: Player, tap: Tap, answer: Tapped) {
  require player.is_playing_tap(tap, answer), 0 <= player.time_ms - answer.beat_ms < answer.held_ms

  spec frame = player.frames[tap.pad]
  spec percent = if answer.is_lit { tap.loudness } else { 0 }
  claim is_as_loud(player.pads[tap.pad], tap.loudness, frame.vibration)
    and frame.lamp.red == tap.color.red * percent / 100
    and frame.lamp.green == tap.color.green * percent / 100
    and frame.lamp.blue == tap.color.blue * percent / 100
  claim answer.is_lit == (frame.lamp != Color {})
}

pub proof fn notes_ignore_taps(tune: Arrangement, untapped: Player, player: Player, index: Int) {
  require untapped.is_playing(tune), player.is_playing(tune), untapped.time_ms == player.time_ms
  require 0 <= index < tune.pads.size, not untapped.is_tapped(index)
  claim untapped.frames[index] == Frame {} or untapped.frames[index] == player.frames[index]
}
