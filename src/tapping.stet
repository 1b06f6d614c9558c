// Fits a child's taps around the notes that a pad is playing.
part of player

import ./lamp { can_light_tap }
import ./score { Loudness }
import ./track { latest_cool_release, shortest_hold_ms, stillness_ms }

pub type TapMs = Int where 0 <= it <= 60_000

// A beat that a child makes. `pad` is an index into the player's pads.
pub data Tap { pad: Int, loudness: Loudness = 100, color: Color, length_ms: TapMs = 0 }

// How a tap will be played. Its beat is on the player's clock.
pub data Tapped { beat_ms: Int, held_ms: Int, is_lit: Bool }

// Why a tap isn't played, even at its shortest. The first that applies is given.
pub type TapRefusal =
  // There's no such pad, or its comfort limit is 0.
  | no_pad
  // It wouldn't be over in time for the tune's last frames, or the player is stopped.
  | too_late
  // It's too close to a note that this pad plays. This holds the index of the earliest.
  | outranked(Size)
  // It's too soon after an earlier tap, or a note of the tune before.
  | blurred
  // It would overheat the motor, at once or during a later note.
  | too_hot

pub TapRefusal is Shown {
  fn text(self) -> Text {
    match self {
      :no_pad => "there's no such pad, or it's off"
      :too_late => "the tap wouldn't be over by the end of the tune"
      :outranked(note) => "the tap is too close to note {note}"
      :blurred => "the tap is too soon after an earlier tap or tune"
      :too_hot => "the motor has no heat to spare for the tap"
    }
  }
}

// Plays a tap on its pad, starting in the very next frame. It's held for at least 20 ms, and for as
// much of its length as heat, the next note and the tune's end allow. A refusal changes nothing.
pub fn Player.tap(edit self, tap: Tap) -> Tapped fails TapRefusal {
  claim never allocates
  claim never frees
  claim never panics
  claim terminates
  claim if (old self).refusal_of(tap) is some(reason) { fails reason } else { succeeds }
  claim if fails { identical(self, old self) }
  claim if succeeds { @has_taken(old self, tap, result) }

  if not (0 <= tap.pad < @pads.size and @pads[tap.pad].is_on()) { fail :no_pad }
  if @is_stopped { fail :too_late }
  @channels[tap.pad].take_tap(tap, @time_ms, @end_ms)
}

inline fn Channel.take_tap(edit self, tap: Tap, time_ms: Int, end_ms: Int) -> Tapped
    fails TapRefusal {
  proved require @motor.pad.is_on() and earliest_ms <= time_ms <= end_ms and end_ms >= 0
  proved require @is_on_course(time_ms + 1) and @pulses.all(pulse => pulse.finish() <= end_ms)
  claim if (old self).refusal_of(tap, time_ms + 1, end_ms) is some(reason) {
    fails reason
  } else {
    succeeds
  }

  claim if fails { identical(self, old self) }
  claim if succeeds { has_taken(old self, self, tap, time_ms + 1, result) }
  claim if succeeds {
    @is_on_course(time_ms + 1) and @tap is some(taken) and taken.finish() <= end_ms
  }

  shortest = @fit_shortest(tap, time_ms, end_ms)
  release = @latest_release(shortest, tap.length_ms, end_ms)
  burst = Burst { ..shortest, release, is_lit: @can_light(shortest) }
  proof tap_heat_decides(self, burst)

  @past = @past_with_tap()
  @tap = burst
  @before_tap = proof_only(Warmth { heat: @motor.heat, time: burst.start() })
  @before = proof_only(warmth_after(@motor.pad, @before_tap, burst))
  Tapped { beat_ms: burst.beat, held_ms: burst.release - burst.beat, is_lit: burst.is_lit }
}

// Returns a tap's shortest burst, unlit and starting in the next frame, or fails if that won't fit.
inline fn Channel.fit_shortest(self, tap: Tap, time_ms: Int, end_ms: Int) -> Burst
    fails TapRefusal {
  proved require @is_on_course(time_ms + 1)

  shape = @shapes[tap.loudness - 1]
  if time_ms >= end_ms - shape.spin_up.ms - shortest_hold_ms - shape.brake.ms { fail :too_late }
  start = time_ms + 1
  beat = start + shape.spin_up.ms
  burst = Burst { shape, color: tap.color, is_lit: false, beat, release: beat + shortest_hold_ms }

  if @pulses[..@next].last() is some(before) and start < before.finish() + stillness_ms {
    fail :outranked(before.note)
  }

  if @pulses.get(@next) is some(after) and burst.finish() > after.start() - stillness_ms {
    fail :outranked(after.note)
  }

  if @past_with_tap().finish is some(finish) and start - stillness_ms < finish { fail :blurred }

  prove @motor.speed == 0
  proof tap_heat_decides(self, burst)
  if not Forecast.starting_at(@motor, start).can_play(burst, @allowances.get(@next)) {
    fail :too_hot
  }

  burst
}

// Holds a tap that fits for as much of its length as the next note, the end and heat allow.
inline fn Channel.latest_release(self, shortest: Burst, length_ms: TapMs, end_ms: Int) -> Int {
  proved require shortest.release == shortest.beat + 20 and shortest.finish() <= end_ms
  proved require if @pulses.get(@next) is some(after) { shortest.finish() + 20 <= after.start() }

  finish_by = if @pulses.get(@next) is some(after) { after.start() - stillness_ms } else { end_ms }

  // The tap's whole length could take it past the last time that an Int holds.
  wanted = i128(shortest.beat) + max(length_ms, shortest_hold_ms)
  latest = Int(min(wanted, finish_by - shortest.shape.brake.ms))
  prove 20 <= latest - shortest.beat <= 60_000
  forecast = Forecast.starting_at(@motor, shortest.start())
  latest_cool_release(forecast, shortest, latest, @allowances.get(@next))
}

inline fn Channel.can_light(self, tap: Burst) -> Bool {
  if @past_with_tap().flash is some(flash) and tap.beat - flash_gap_ms < flash { return false }
  can_light_tap(@pulses[..@next], tap, @pulses[@next..])
}
