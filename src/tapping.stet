// Fits a child's taps around the notes that a pad is playing.
part of player

import ./lamp { can_light_tap }
import ./score { Loudness }
import ./track { latest_cool_release, shortest_hold_ms, stillness_ms }

pub type TapMs = Int where 0 <= it <= 60_000

// A beat that a child makes. `pad` is an index into the player's pads.
pub data Tap { pad: Int, loudness: Loudness = 100, color: Color, length_ms: TapMs = 0 }

// How a tap will be played. Its beat is on the player's clock.
pub data Tapped { beat_ms: Int, held_ms: Int, is_lit: Bool }

// Why a tap isn't played, even at its shortest. The first that applies is given.
pub type TapRefusal =
  // There's no such pad, or its comfort limit is 0.
  | no_pad
  // It wouldn't be over in time for the tune's last frames, or the player is stopped.
  | too_late
  // It's too close to a note that this pad plays. This holds the index of the earliest.
  | outranked(Size)
  // It's too soon after an earlier tap, or a note of the tune before.
  | blurred
  // It would overheat the motor, at once or during a later note.
  | too_hot

pub TapRefusal is Shown {
  fn text(self) -> Text {
    match self {
      :no_pad => "there's no such pad, or it's off"
      :too_late => "the tap wouldn't be over by the end of the tune"
      :outranked(note) => "the tap is too close to note {note}"
      :blurred => "the tap is too soon after an earlier tap or tune"
      :too_hot => "the motor has no heat to spare for the tap"
    }
  }
}

// Plays a tap on its pad, starting in the very next frame. It's held for at least 20 ms, and for as
// much of its length as heat, the next note and the tune's end allow. A refusal changes nothing.
pub fn Player.tap(edit self, tap: Tap) -> Tapped fails TapRefusal {
  claim never allocates
  claim never frees
  claim never panics
  claim terminates
  claim if (old self).refusal_of(tap) is some(reason) { fails reason } else { succeeds }
  claim if fails { identical(self, old self) }
  claim if succeeds { @has_taken(old self, tap, result) }

  if not (0 <= tap.pad < @pads.size and @pads[tap.pad].is_on()) { fail :no_pad }
  if @is_stopped { fail :too_late }
  @channels[tap.pad].take_tap(tap, @time_ms, @end_ms)
}

inline fn Channel.take_tap(edit self, tap: Tap, time_ms: Int, end_ms: Int) -> Tapped
    fails TapRefusal {
  proved require @motor.pad.is_on() and earliest_ms <= time_ms <= end_ms and end_ms >= 0
  proved require @is_on_course(time_ms + 1) and @pulses.all(pulse => pulse.finish() <= end_ms)
  claim if (old self).refusal_of(tap, time_ms + 1, end_ms) is some(reason) {
    fails reason
  } else {
    succeeds
  }

  claim if fails { identical(self, old self) }
  claim if succeeds { has_taken(old self, self, tap, time_ms + 1, result) }
  claim if succeeds {
    @is_on_course(time_ms + 1) and @tap is some(taken) and taken.finish() <= end_ms
  }

  shape = @shapes[tap.loudness - 1]
  if time_ms >= end_ms - shape.spin_up.ms - shortest_hold_ms - shape.brake.ms { fail :too_late }
  start = time_ms + 1
  beat = start + shape.spin_up.ms
  shortest = Burst {
    shape,
    color: tap.color,
    is_lit: false,
    beat,
    release: beat + shortest_hold_ms,
  }

  (early, late) = (@pulses[..@next], @pulses[@next..])
  if early.last() is some(before) and start < before.finish() + stillness_ms {
    fail :outranked(before.note)
  }

  var finish_by = end_ms
  if late.first() is some(after) {
    finish_by = after.start() - stillness_ms
    if shortest.finish() > finish_by { fail :outranked(after.note) }
  }

  past = @past_with_tap()
  if past.finish is some(finish) and start - stillness_ms < finish { fail :blurred }

  prove @motor.speed == 0
  forecast = Forecast.starting_at(@motor, start)
  proof tap_heat_decides(self, shortest)
  if not forecast.can_play(shortest, @allowances.get(@next)) { fail :too_hot }

  // The tap's whole length could take it past the last time that an Int holds.
  wanted = i128(beat) + max(tap.length_ms, shortest_hold_ms)
  latest = Int(min(wanted, finish_by - shape.brake.ms))
  release = latest_cool_release(forecast, shortest, latest, @allowances.get(@next))

  is_too_soon = past.flash is some(flash) and beat - flash_gap_ms < flash
  is_lit = not is_too_soon and can_light_tap(early, shortest, late)

  burst = Burst { ..shortest, release, is_lit }
  proof tap_heat_decides(self, burst)
  @past = past
  @tap = burst
  @before_tap = proof_only(forecast.warmth())
  @before = proof_only(warmth_after(@motor.pad, forecast.warmth(), burst))
  Tapped { beat_ms: beat, held_ms: release - beat, is_lit }
}
