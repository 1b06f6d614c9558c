// Why the motors do just what was planned: at every moment, each has the speed that its pulse was
// timed for, and exactly the heat that was forecast. So a forecast that's too high, which would
// cost notes, is ruled out as well as one that's too low.
part of player

import ../arrangement { Played }
import ../heat {
  Course, Warmth, cold_start, course_of, stays_cool, warmed, warmth_after, warmth_after_all,
}
import ../lamp { is_note_outshone_in_pulses }
import ../motor {
  ceiling_of, full_drive, heat_limit_of, holding_stays_at, is_at, net_heating, slower_stays_slower,
  speed_after, speed_scale, steered, steering, vibration_at,
}
import ../plan { is_felt_on, is_note_of }
import ../score { Score, time_of }
import ../written_gap { gaps_are_as_written }

// Whether a motor is as its plan expects at the start of millisecond `now`.
spec fn Channel.is_on_course(self, now: Int) -> Bool {
  (@next == 0 or @pulses[@next - 1].finish() < now)
    and (@next == @pulses.size or now <= @pulses[@next].finish())
    and is_moving_as_planned(self, now, @motor.speed, @motor.heat)
    and stays_cool(@motor.pad, @before, @pulses[@next..])
    and if @tap is some(tap) {
      tap.start() <= now
    } else {
      is_as_arranged(@motor.pad, @pulses, @next, @before)
    }
}

spec fn is_moving_as_planned(channel: Channel, now: Int, speed: Int, heat: Int) -> Bool {
  pad = channel.motor.pad
  if channel.tap is some(tap) and now < tap.finish() {
    return is_expected(pad, channel.before_tap, tap, now, speed, heat)
      and course_of(pad, channel.before_tap, tap).peak() <= heat_limit_of(pad)
      and channel.before == warmth_after(pad, channel.before_tap, tap)
  }

  pulse = channel.pulses.get(channel.next) else return speed == 0
  is_expected(pad, channel.before, pulse.burst(), now, speed, heat)
}

// Until there's a tap, each note has the very heat that the arranger forecast for it.
spec fn is_as_arranged(pad: Pad, pulses: [Pulse], next: Int, before: Warmth) -> Bool {
  pulse = pulses.get(next) else return true
  course_of(pad, before, pulse.burst())
    == course_of(pad, warmth_after_all(pad, cold_start(), pulses[..next]), pulse.burst())
}

spec fn is_expected(
  pad: Pad,
  before: Warmth,
  burst: Burst,
  now: Int,
  speed: Int,
  heat: Int,
) -> Bool {
  before.time <= now <= burst.finish()
    and has_speed(pad, burst, now, speed)
    and speed == planned_speed(pad, burst, now)
    and heat == forecast_at(pad, before, burst, now)
}

spec fn has_speed(pad: Pad, burst: Burst, now: Int, speed: Int) -> Bool {
  if now < burst.beat {
    return speed == steered(pad, 0, burst.shape.level, now - burst.start())
  }

  if now <= burst.release { return is_at(speed, burst.shape.level) }
  0 <= speed <= steered(pad, burst.shape.level, 0, now - burst.release)
}

spec fn forecast_at(pad: Pad, before: Warmth, burst: Burst, now: Int) -> Int {
  course = course_of(pad, before, burst)
  if now < burst.start() {
    return max(before.heat - (now - before.time) * cooling_of(pad), 0)
  }

  if now < burst.beat {
    return warmed(pad, course.at_start, ceiling_of(pad), now - burst.start())
  }

  if now < burst.release {
    return warmed(pad, course.at_beat, burst.shape.level, now - burst.beat)
  }

  if now < burst.finish() {
    return warmed(pad, course.at_release, ceiling_of(pad), now - burst.release)
  }

  course.at_finish
}

spec fn planned_drive(pad: Pad, burst: Burst, now: Int) -> Int {
  if now < burst.start() { return 0 }
  if now == burst.beat - 1 { return burst.shape.spin_up.last_drive }
  if now == burst.finish() - 1 { return burst.shape.brake.last_drive }
  if now < burst.beat { return ceiling_of(pad) }
  if now < burst.release { burst.shape.level } else { -ceiling_of(pad) }
}

spec fn planned_speed(pad: Pad, burst: Burst, now: Int) -> Int {
  decreases max(now - burst.start(), 0)

  if now <= burst.start() { return 0 }
  speed_after(pad, planned_speed(pad, burst, now - 1), planned_drive(pad, burst, now - 1))
}

spec fn has_same_plan(channel: Channel, other: Channel) -> Bool {
  channel.pulses == other.pulses
    and identical(channel.tap, other.tap)
    and channel.past == other.past
}

// What every step does, whether or not the player is stopped.
spec fn has_run(before: Channel, after: Channel, frame: Frame) -> Bool {
  pad = before.motor.pad
  after.motor.pad == pad
    and has_same_plan(before, after)
    and after.motor.heat == heat_after(pad, before.motor.heat, frame.drive)
    and frame.vibration == vibration_at(pad, after.motor.speed)
    and suits(pad, frame)
}

spec fn Channel.has_played(self, now: Int, frame: Frame) -> Bool {
  @is_on_course(now + 1) and follows(@motor.pad, @pulses, @tap, now, frame)
}

spec fn are_within(pulses: [Pulse], from: Int, to: Int) -> Bool {
  every pulse in pulses { from <= pulse.start() and pulse.finish() <= to }
}

proof fn first_and_last_bound_all(pad: Pad, pulses: [Pulse]) {
  require is_playable(pad, pulses)
  claim if pulses.size > 0 {
    are_within(pulses, pulses[0].start(), pulses[pulses.size - 1].finish())
  }
}

proof fn braking_slows(pad: Pad, level: Int, ms: Int) {
  require 0 <= level <= full_drive
  claim 0 <= steered(pad, level, 0, ms) <= level * speed_scale
  decreases max(ms, 0)

  if ms > 0 { braking_slows(pad, level, ms - 1) }
}

proof fn speed_keeps_course(pad: Pad, burst: Burst, now: Int, speed: Int) {
  require is_felt_on(pad, burst), now < burst.finish(), has_speed(pad, burst, now, speed)
  claim has_speed(pad, burst, now + 1, speed_after(pad, speed, planned_drive(pad, burst, now)))

  if now >= burst.release {
    braking_slows(pad, burst.shape.level, now - burst.release)
    slower_stays_slower(pad, speed, steered(pad, burst.shape.level, 0, now - burst.release))
  } else if now >= burst.beat {
    // Holding only closes what's left of the gap.
    holding_stays_at(pad, speed, burst.shape.level)
  }
}

// During a stretch at one drive, the heat is between that at its two ends.
proof fn warms_steadily(pad: Pad, from: Int, drive: Int, ms: Int, length: Int) {
  require 0 <= from, 0 <= ms < length
  claim heat_after(pad, warmed(pad, from, drive, ms), drive) == warmed(pad, from, drive, ms + 1)
  claim warmed(pad, from, drive, ms + 1) <= max(from, warmed(pad, from, drive, length))
}

proof fn heat_keeps_course(pad: Pad, before: Warmth, burst: Burst, now: Int) {
  spec course = course_of(pad, before, burst)
  spec heat = forecast_at(pad, before, burst, now)
  spec next_heat = heat_after(pad, heat, planned_drive(pad, burst, now))

  require is_felt_on(pad, burst), now < burst.finish()
  require heat <= heat_limit_of(pad), course.peak() <= heat_limit_of(pad)

  claim next_heat == forecast_at(pad, before, burst, now + 1) and next_heat <= heat_limit_of(pad)

  spec ceiling = ceiling_of(pad)
  spec shape = burst.shape

  // The other two stretches last a millisecond, and so end at a corner of the course.
  if burst.start() <= now < burst.beat - 1 {
    warms_steadily(pad, course.at_start, ceiling, now - burst.start(), shape.spin_up.ms - 1)
  } else if burst.beat <= now < burst.release {
    warms_steadily(pad, course.at_beat, shape.level, now - burst.beat, burst.release - burst.beat)
  } else if burst.release <= now < burst.finish() - 1 {
    warms_steadily(pad, course.at_release, ceiling, now - burst.release, shape.brake.ms - 1)
  }
}

proof fn level_is_as_loud(pad: Pad, shape: Shape, speed: Int) {
  require shape.is_for(pad), is_at(speed, shape.level)
  claim is_as_loud(pad, shape.loudness, vibration_at(pad, speed))

  spec most = min(pad.comfort_limit, pad.strength) * full_drive
  spec ceiling = ceiling_of(pad)
  prove most - pad.strength < ceiling * pad.strength <= most
  prove (most - 5000) * shape.loudness
    <= ceiling * pad.strength * shape.loudness
    <= most * shape.loudness
}

// When one pulse finishes, the motor is ready for the next.
proof fn finishing_keeps_course(
  pad: Pad,
  pulses: [Pulse],
  next: Int,
  before: Warmth,
  now: Int,
  speed: Int,
  heat: Int,
) {
  require is_playable(pad, pulses), 0 <= next < pulses.size, now == pulses[next].finish()
  require is_expected(pad, before, pulses[next].burst(), now, speed, heat),
    stays_cool(pad, before, pulses[next..])

  spec after = warmth_after(pad, before, pulses[next].burst())
  claim speed == 0 and stays_cool(pad, after, pulses[next + 1..])
  claim if is_as_arranged(pad, pulses, next, before) {
    is_as_arranged(pad, pulses, next + 1, after)
  }

  claim if pulses.get(next + 1) is some(pulse) {
    now < pulse.start() and is_expected(pad, after, pulse.burst(), now, speed, heat)
  }
}

// This is the same for a note and for a tap. The motor's cutout never trips.
proof fn burst_keeps_course(
  pad: Pad,
  before: Warmth,
  burst: Burst,
  now: Int,
  speed: Int,
  heat: Int,
) {
  require is_felt_on(pad, burst),
    now < burst.finish(),
    is_expected(pad, before, burst, now, speed, heat)
  require 0 <= heat <= heat_limit_of(pad),
    course_of(pad, before, burst).peak() <= heat_limit_of(pad)

  spec drive = planned_drive(pad, burst, now)
  spec new_speed = speed_after(pad, speed, drive)
  claim drive.abs() <= ceiling_of(pad) and heat_after(pad, heat, drive) <= heat_limit_of(pad)
  claim is_expected(pad, before, burst, now + 1, new_speed, heat_after(pad, heat, drive))
  claim if now < burst.start() or now == burst.finish() - 1 { new_speed == 0 }
  claim if burst.beat - 1 <= now < burst.release {
    is_as_loud(pad, burst.shape.loudness, vibration_at(pad, new_speed))
  }

  speed_keeps_course(pad, burst, now, speed)
  heat_keeps_course(pad, before, burst, now)
  if burst.beat - 1 <= now < burst.release { level_is_as_loud(pad, burst.shape, new_speed) }
}

// The note or the tap that a channel is playing.
spec fn Channel.due_at(self, now: Int) -> Burst? {
  if @pulses.get(@next) is some(pulse) and now >= pulse.start() { return pulse.burst() }
  if @tap is some(tap) and now < tap.finish() { tap } else { none }
}

spec fn Channel.is_up_to_date(self, now: Int) -> Bool {
  (@next == 0 or @pulses[@next - 1].finish() <= now)
    and (@next == @pulses.size or now < @pulses[@next].finish())
    and if @tap is some(tap) { tap.start() <= now }
}

proof fn stepping_keeps_course(channel: Channel, now: Int, drive: Int) {
  spec pad = channel.motor.pad

  require channel.is_up_to_date(now),
    stays_cool(pad, channel.before, channel.pulses[channel.next..])
  require is_moving_as_planned(channel, now, channel.motor.speed, channel.motor.heat)
  require drive == if channel.due_at(now) is some(due) { planned_drive(pad, due, now) } else { 0 }

  spec speed = speed_after(pad, channel.motor.speed, drive)
  spec heat = heat_after(pad, channel.motor.heat, drive)
  claim drive.abs() <= ceiling_of(pad) and heat <= heat_limit_of(pad)
  claim is_moving_as_planned(channel, now + 1, speed, heat)
  claim if channel.due_at(now) is some(due) {
    speed == planned_speed(pad, due, now + 1)
      and if due.beat - 1 <= now < due.release {
        is_as_loud(pad, due.shape.loudness, vibration_at(pad, speed))
      }
  } else {
    speed == 0
  }

  spec motor = channel.motor
  if channel.tap is some(tap) and now < tap.finish() {
    prove if channel.pulses.get(channel.next) is some(note) { tap.finish() < note.start() }
    burst_keeps_course(pad, channel.before_tap, tap, now, motor.speed, motor.heat)
  } else if channel.pulses.get(channel.next) is some(pulse) {
    burst_keeps_course(pad, channel.before, pulse.burst(), now, motor.speed, motor.heat)
  }
}

proof fn only_one_is_due(channel: Channel, now: Int, frame: Frame) {
  require channel.is_up_to_date(now)
  require if channel.due_at(now) is some(due) {
    plays(channel.motor.pad, due, now, frame)
  } else {
    frame == Frame {}
  }

  claim follows(channel.motor.pad, channel.pulses, channel.tap, now, frame)
}

// This is for proved.stet, which can't name a pad's pulses.
pub proof fn listed_note_is_held(
  score: Score,
  arrangement: Arrangement,
  player: Player,
  played: Played,
) {
  require arrangement.plays_what_it_lists(score), player.is_playing(arrangement)
  require played.note < score.notes.size, played.pad < player.pads.size

  spec note = score.notes[played.note]
  spec frame = player.frames[played.pad]
  spec is_outshone = arrangement.is_note_outshone_in_score(score, played.pad, played.note)
  spec percent = if is_outshone { 0 } else { note.loudness }
  claim if arrangement.played.has(played)
      and 0 <= player.time_ms - time_of(score, note.start) < 20 {
    is_as_loud(player.pads[played.pad], note.loudness, frame.vibration)
      and frame.lamp.red == score.parts[note.part].color.red * percent / 100
      and frame.lamp.green == score.parts[note.part].color.green * percent / 100
      and frame.lamp.blue == score.parts[note.part].color.blue * percent / 100
  }

  if arrangement.pulses[played.pad].first_where(pulse => pulse.note == played.note) is some(pulse) {
    prove is_note_of(score, pulse) and is_felt_on(player.pads[played.pad], pulse.burst())
    gaps_are_as_written(score, arrangement.pulses[played.pad])
    prove is_outshone == is_note_outshone_in_pulses(arrangement.pulses[played.pad], pulse)
    prove follows(
      player.pads[played.pad],
      arrangement.pulses[played.pad],
      player.channels[played.pad].tap,
      player.time_ms,
      frame,
    )
  }
}
