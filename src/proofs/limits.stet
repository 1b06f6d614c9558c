// Why flashes are 334 ms apart, and bursts 20 ms, whatever a caller does. After each flash or
// burst a pad has a wait to sit out, which no step, tap, stop or handing over can cut short.
part of player

pub spec fn is_brighter(lamp: Color, before: Color) -> Bool {
  lamp.red > before.red or lamp.green > before.green or lamp.blue > before.blue
}

spec fn Channel.flashes_between(self, after: Int, until: Int) -> Bool {
  @pulses.any(pulse => pulse.is_lit and after < pulse.beat <= until)
    or (@tap is some(tap) and tap.is_lit and after < tap.beat <= until)
}

// No lit beat is due in the next steps, and a tap with its beat in them would be dark.
spec fn Channel.has_no_flash_for(self, now: Int, ms: Int) -> Bool {
  if ms <= 0 { return true }
  ms < 334
    and not @flashes_between(now, now + ms)
    and ((@past.flash is some(flash) and now + ms - 334 < flash)
      or @flashes_between(now + ms - 334, now))
}

// Nothing is due in the next steps, and a tap that started in them would be refused.
spec fn Channel.is_still_for(self, now: Int, ms: Int) -> Bool {
  if ms <= 0 { return true }
  ms < 20
    and @motor.speed == 0
    and @pulses.all(pulse => pulse.finish() <= now + 1 or now + ms < pulse.start())
    and (if @tap is some(tap) { tap.finish() <= now + 1 or now + ms < tap.start() })
    and ((@past.finish is some(finish) and now + ms - 20 < finish)
      or (@tap is some(tap) and now + ms - 20 < tap.finish() <= now + 1)
      or @pulses.any(pulse => now + ms - 20 < pulse.finish() <= now + 1))
}

// Whether a pad's lamp can't get brighter in the next steps, whatever is tapped.
pub spec fn Player.has_no_flash_for(self, index: Int, ms: Int) -> Bool {
  0 <= index < @channels.size and @channels[index].has_no_flash_for(@time_ms, ms)
}

// Whether a pad stays off in the next steps, whatever is tapped.
pub spec fn Player.is_still_for(self, index: Int, ms: Int) -> Bool {
  0 <= index < @channels.size and @channels[index].is_still_for(@time_ms, ms)
}

// Whether a player is at the start of a rest, and remembers all that another has played.
pub spec fn Player.carries_on_from(self, before: Player) -> Bool {
  @pads.size == before.pads.size and @rests_for(334) and every index, channel in @channels {
    channel.past.remembers(before.channels[index], before.time_ms, @time_ms - before.time_ms)
  }
}

pub proof fn handing_over_keeps_waits(before: Player, after: Player, index: Int, ms: Int) {
  require after.carries_on_from(before)
  claim if before.has_no_flash_for(index, ms) { after.has_no_flash_for(index, ms) }
  claim if before.is_still_for(index, ms) { after.is_still_for(index, ms) }
}

pub proof fn tapping_keeps_waits(
  before: Player,
  after: Player,
  tap: Tap,
  answer: Tapped,
  index: Int,
  ms: Int,
) {
  require after.has_taken(before, tap, answer)
  claim if before.has_no_flash_for(index, ms) { after.has_no_flash_for(index, ms) }
  claim if before.is_still_for(index, ms) { after.is_still_for(index, ms) }
}

proof fn rises_only_on_its_beat(burst: Burst, now: Int, before: Color, lamp: Color) {
  require shows(lamp, burst, now), now == burst.start() or shows(before, burst, now - 1)
  require is_brighter(lamp, before), burst.beat < burst.release
  claim burst.is_lit and burst.beat == now
}

proof fn brightens_only_on_a_beat(channel: Channel, now: Int, before: Frame, frame: Frame) {
  spec pad = channel.motor.pad

  require follows(pad, channel.pulses, channel.tap, now - 1, before)
  require follows(pad, channel.pulses, channel.tap, now, frame),
    is_brighter(frame.lamp, before.lamp)

  claim channel.flashes_between(now - 1, now)

  if channel.tap is some(tap) and is_due(tap, now) {
    rises_only_on_its_beat(tap, now, before.lamp, frame.lamp)
  } else if channel.pulses.first_where(pulse => pulse.start() <= now < pulse.finish())
      is some(note) {
    rises_only_on_its_beat(note.burst(), now, before.lamp, frame.lamp)
  }
}

// A lamp gets brighter only on a lit beat, and no other can come for 333 steps.
pub proof fn flashes_are_apart(before: Player, after: Player, index: Int, ms: Int) {
  require 0 <= index < before.pads.size, after.is_step_after(before)
  claim if before.has_no_flash_for(index, ms) { after.has_no_flash_for(index, ms - 1) }
  claim if is_brighter(after.frames[index].lamp, before.frames[index].lamp) {
    (ms <= 0 or not before.has_no_flash_for(index, ms)) and after.has_no_flash_for(index, 333)
  }

  if is_brighter(after.frames[index].lamp, before.frames[index].lamp) {
    brightens_only_on_a_beat(
      after.channels[index],
      after.time_ms,
      before.frames[index],
      after.frames[index],
    )
  }
}

// A pad goes off only as a note or a tap finishes, and nothing can start for 19 more steps.
pub proof fn bursts_are_apart(before: Player, after: Player, index: Int, ms: Int) {
  require 0 <= index < before.pads.size, after.is_step_after(before)
  claim if before.is_still_for(index, ms) and ms > 0 {
    after.frames[index] == Frame {} and after.is_still_for(index, ms - 1)
  }

  claim if before.frames[index] != Frame {} and after.frames[index] == Frame {} {
    after.is_still_for(index, 19)
  }
}
