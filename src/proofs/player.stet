// Why the motors do just what was planned: at every moment, each has the speed that its pulse was
// timed for, and exactly the heat that was forecast. So a forecast that's too high, which would
// cost notes, is ruled out as well as one that's too low.
part of player

import ../arrangement { Played }
import ../heat {
  Course, Warmth, cold_start, cool_in_two_parts, course_of, warmed, warmth_after_all,
}
import ../motor {
  ceiling_of, full_drive, heat_limit_of, holding_stays_at, is_at, net_heating, slower_stays_slower,
  speed_after, speed_scale, steered, steering, vibration_at,
}
import ../plan { is_felt_on, is_note_of }
import ../score { Score, time_of }

// Whether a motor is as its plan expects at the start of millisecond `now`.
spec fn is_on_course(
  pad: Pad,
  pulses: [Pulse],
  next: Int,
  now: Int,
  speed: Int,
  heat: Int,
) -> Bool {
  if not (0 <= next <= pulses.size) or (next > 0 and now < pulses[next - 1].stop()) { return false }
  pulse = pulses.get(next) else return speed == 0

  // Heat from an earlier tune is gone by the first pulse.
  if next == 0 and now < pulse.start() {
    return speed == 0 and heat <= (pulse.start() - now) * cooling_of(pad)
  }

  is_expected(pad, warmth_after_all(pad, cold_start(), pulses[..next]), pulse, now, speed, heat)
}

spec fn is_expected(
  pad: Pad,
  before: Warmth,
  pulse: Pulse,
  now: Int,
  speed: Int,
  heat: Int,
) -> Bool {
  before.time <= now <= pulse.stop()
    and has_speed(pad, pulse, now, speed)
    and heat == forecast_at(pad, before, pulse, now)
}

spec fn has_speed(pad: Pad, pulse: Pulse, now: Int, speed: Int) -> Bool {
  if now < pulse.beat {
    return speed == steered(pad, 0, pulse.shape.level, now - pulse.start())
  }

  if now <= pulse.release { return is_at(speed, pulse.shape.level) }
  0 <= speed <= steered(pad, pulse.shape.level, 0, now - pulse.release)
}

spec fn forecast_at(pad: Pad, before: Warmth, pulse: Pulse, now: Int) -> Int {
  course = course_of(pad, before, pulse)
  if now < pulse.start() {
    return max(before.heat - (now - before.time) * cooling_of(pad), 0)
  }

  if now < pulse.beat {
    return warmed(pad, course.at_start, ceiling_of(pad), now - pulse.start())
  }

  if now < pulse.release {
    return warmed(pad, course.at_beat, pulse.shape.level, now - pulse.beat)
  }

  if now < pulse.stop() {
    return warmed(pad, course.at_release, ceiling_of(pad), now - pulse.release)
  }

  course.at_stop
}

spec fn planned_drive(pad: Pad, pulse: Pulse, now: Int) -> Int {
  if now < pulse.start() { return 0 }
  if now == pulse.beat - 1 { return pulse.shape.spin_up.last_drive }
  if now == pulse.stop() - 1 { return pulse.shape.brake.last_drive }
  if now < pulse.beat { return ceiling_of(pad) }
  if now < pulse.release { pulse.shape.level } else { -ceiling_of(pad) }
}

spec fn Channel.is_on_course(self, now: Int) -> Bool {
  is_on_course(@motor.pad, @pulses, @next, now, @motor.speed, @motor.heat)
}

spec fn has_stepped(before: Channel, after: Channel, now: Int, frame: Frame) -> Bool {
  pad = before.motor.pad
  after.motor.pad == pad
    and after.pulses == before.pulses
    and after.motor.heat == heat_after(pad, before.motor.heat, frame.drive)
    and after.is_on_course(now + 1)
    and suits(pad, frame)
    and follows(pad, after.pulses, now, frame)
}

spec fn are_within(pulses: [Pulse], from: Int, to: Int) -> Bool {
  every pulse in pulses { from <= pulse.start() and pulse.stop() <= to }
}

proof fn first_and_last_bound_all(pad: Pad, pulses: [Pulse]) {
  require is_playable(pad, pulses)
  claim if pulses.size > 0 {
    are_within(pulses, pulses[0].start(), pulses[pulses.size - 1].stop())
  }
}

proof fn braking_slows(pad: Pad, level: Int, ms: Int) {
  require 0 <= level <= full_drive
  claim 0 <= steered(pad, level, 0, ms) <= level * speed_scale
  decreases max(ms, 0)

  if ms > 0 { braking_slows(pad, level, ms - 1) }
}

proof fn speed_keeps_course(pad: Pad, pulse: Pulse, now: Int, speed: Int) {
  require is_felt_on(pad, pulse), now < pulse.stop(), has_speed(pad, pulse, now, speed)
  claim has_speed(pad, pulse, now + 1, speed_after(pad, speed, planned_drive(pad, pulse, now)))

  if now >= pulse.release {
    braking_slows(pad, pulse.shape.level, now - pulse.release)
    slower_stays_slower(pad, speed, steered(pad, pulse.shape.level, 0, now - pulse.release))
  } else if now >= pulse.beat {
    // Holding only closes what's left of the gap.
    holding_stays_at(pad, speed, pulse.shape.level)
  }
}

// During a stretch at one drive, the heat is between that at its two ends.
proof fn warms_steadily(pad: Pad, from: Int, drive: Int, ms: Int, length: Int) {
  require 0 <= from, 0 <= ms < length
  claim heat_after(pad, warmed(pad, from, drive, ms), drive) == warmed(pad, from, drive, ms + 1)
  claim warmed(pad, from, drive, ms + 1) <= max(from, warmed(pad, from, drive, length))
}

proof fn heat_keeps_course(pad: Pad, before: Warmth, pulse: Pulse, now: Int) {
  spec course = course_of(pad, before, pulse)
  spec heat = forecast_at(pad, before, pulse, now)
  spec next_heat = heat_after(pad, heat, planned_drive(pad, pulse, now))

  require is_felt_on(pad, pulse), now < pulse.stop()
  require heat <= heat_limit_of(pad), course.peak() <= heat_limit_of(pad)

  claim next_heat == forecast_at(pad, before, pulse, now + 1) and next_heat <= heat_limit_of(pad)

  spec ceiling = ceiling_of(pad)
  spec shape = pulse.shape

  // The other two stretches last a millisecond, and so end at a corner of the course.
  if pulse.start() <= now < pulse.beat - 1 {
    warms_steadily(pad, course.at_start, ceiling, now - pulse.start(), shape.spin_up.ms - 1)
  } else if pulse.beat <= now < pulse.release {
    warms_steadily(pad, course.at_beat, shape.level, now - pulse.beat, pulse.release - pulse.beat)
  } else if pulse.release <= now < pulse.stop() - 1 {
    warms_steadily(pad, course.at_release, ceiling, now - pulse.release, shape.brake.ms - 1)
  }
}

proof fn level_is_as_loud(pad: Pad, shape: Shape, speed: Int) {
  require shape.is_for(pad), is_at(speed, shape.level)
  claim is_as_loud(pad, shape.loudness, vibration_at(pad, speed))

  spec most = min(pad.comfort_limit, pad.strength) * full_drive
  spec ceiling = ceiling_of(pad)
  prove most - pad.strength < ceiling * pad.strength <= most
  prove (most - 5000) * shape.loudness
    <= ceiling * pad.strength * shape.loudness
    <= most * shape.loudness
}

// When one pulse stops, the motor is ready for the next.
proof fn finishing_keeps_course(
  pad: Pad,
  pulses: [Pulse],
  next: Int,
  now: Int,
  speed: Int,
  heat: Int,
) {
  require is_playable(pad, pulses), is_on_course(pad, pulses, next, now, speed, heat)
  claim if next < pulses.size and now >= pulses[next].stop() {
    is_on_course(pad, pulses, next + 1, now, speed, heat)
      and (next + 1 == pulses.size or now < pulses[next + 1].stop())
  }
}

proof fn stepping_keeps_course(
  pad: Pad,
  pulses: [Pulse],
  next: Int,
  now: Int,
  speed: Int,
  heat: Int,
  drive: Int,
) {
  require is_playable(pad, pulses), is_on_course(pad, pulses, next, now, speed, heat)
  require 0 <= heat <= heat_limit_of(pad), next == pulses.size or now < pulses[next].stop()
  require drive == if next < pulses.size { planned_drive(pad, pulses[next], now) } else { 0 }

  spec new_speed = speed_after(pad, speed, drive)
  claim drive.abs() <= ceiling_of(pad) and heat_after(pad, heat, drive) <= heat_limit_of(pad)
  claim is_on_course(pad, pulses, next, now + 1, new_speed, heat_after(pad, heat, drive))
  claim if next == pulses.size or now < pulses[next].start() { new_speed == 0 }
  claim if next < pulses.size and pulses[next].beat <= now < pulses[next].release {
    is_as_loud(pad, pulses[next].shape.loudness, vibration_at(pad, new_speed))
  }

  if pulses.get(next) is some(pulse) and (next > 0 or now >= pulse.start()) {
    cool_in_two_parts(pad, cold_start(), pulses[..next], pulses[next..])
    speed_keeps_course(pad, pulse, now, speed)
    heat_keeps_course(pad, warmth_after_all(pad, cold_start(), pulses[..next]), pulse, now)
    if pulse.beat <= now < pulse.release { level_is_as_loud(pad, pulse.shape, new_speed) }
  }
}

proof fn only_the_next_is_due(pad: Pad, pulses: [Pulse], next: Int, now: Int, frame: Frame) {
  require is_playable(pad, pulses), 0 <= next <= pulses.size
  require next == 0 or pulses[next - 1].stop() <= now,
    next == pulses.size or now < pulses[next].stop()
  require if next < pulses.size and pulses[next].start() <= now {
    plays(pad, pulses[next], now, frame)
  } else {
    frame == Frame {}
  }

  claim follows(pad, pulses, now, frame)
}

pub spec fn is_brighter(lamp: Color, before: Color) -> Bool {
  lamp.red > before.red or lamp.green > before.green or lamp.blue > before.blue
}

// Whether no lit note has its beat in a pad's next steps.
pub spec fn Player.has_no_flash_for(self, index: Int, ms: Int) -> Bool {
  every pulse in @pulses_of(index) {
    not (pulse.is_lit and @time_ms < pulse.beat <= @time_ms + ms)
  }
}

proof fn brightens_only_on_a_beat(
  pad: Pad,
  pulses: [Pulse],
  now: Int,
  before: Frame,
  frame: Frame,
) {
  require follows(pad, pulses, now - 1, before), follows(pad, pulses, now, frame)
  require is_brighter(frame.lamp, before.lamp), pulses.all(pulse => is_felt_on(pad, pulse))
  claim pulses.any(pulse => pulse.is_lit and pulse.beat == now)
}

// A lamp gets brighter only on a lit note's beat, and no other is due for 333 steps.
pub proof fn flashes_are_apart(before: Player, after: Player, index: Int) {
  require 0 <= index < before.pads.size, after.pads == before.pads
  require after.time_ms == before.time_ms + 1, after.pulses_of(index) == before.pulses_of(index)
  claim if is_brighter(after.frames[index].lamp, before.frames[index].lamp) {
    not before.has_no_flash_for(index, 1) and after.has_no_flash_for(index, 333)
  }

  if is_brighter(after.frames[index].lamp, before.frames[index].lamp) {
    brightens_only_on_a_beat(
      after.pads[index],
      after.pulses_of(index),
      after.time_ms,
      before.frames[index],
      after.frames[index],
    )
  }
}

// This is for proved.stet, which can't name a pad's pulses.
pub proof fn listed_note_is_held(
  score: Score,
  arrangement: Arrangement,
  player: Player,
  played: Played,
) {
  require arrangement.plays_what_it_lists(score), player.is_playing(arrangement)
  require played.note < score.notes.size, played.pad < player.pads.size

  spec note = score.notes[played.note]
  spec frame = player.frames[played.pad]
  spec is_taken = arrangement.is_lamp_taken(played.pad, time_of(score, note.start))
  spec percent = if is_taken { 0 } else { note.loudness }
  claim if arrangement.played.has(played)
      and 0 <= player.time_ms - time_of(score, note.start) < 20 {
    is_as_loud(player.pads[played.pad], note.loudness, frame.vibration)
      and frame.lamp.red == score.parts[note.part].color.red * percent / 100
      and frame.lamp.green == score.parts[note.part].color.green * percent / 100
      and frame.lamp.blue == score.parts[note.part].color.blue * percent / 100
  }

  if arrangement.pulses[played.pad].first_where(pulse => pulse.note == played.note) is some(pulse) {
    prove is_note_of(score, pulse) and is_felt_on(player.pads[played.pad], pulse)
    prove follows(player.pads[played.pad], arrangement.pulses[played.pad], player.time_ms, frame)
  }
}
