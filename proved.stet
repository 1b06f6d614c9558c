// This file is only here for its proofs, which follow a tune from the caller's own score and pads
// to the frames that come out. The package's users can't import it.
import ./feel { Arrangement, Color, Frame, Pad, Played, Player, Score, Tap, arrange }
import ./src/arrangement { lesser_parts_change_nothing }
import ./src/motor { heat_after }
import ./src/pad { have_same_motors }
import ./src/player {
  bursts_are_apart, flashes_are_apart, handing_over_keeps_waits, listed_note_is_held,
  notes_ignore_taps, stopping_keeps_waits, tap_is_held, tapping_keeps_waits,
}
import ./src/score { differ_only_below, time_of }

// What a caller can ask of a player, in any order and any number of times.
pub type Call = step | play(Arrangement) | tap(Tap) | move_end_to(Int) | stop

// Makes a call, and returns whether it gave new frames.
fn make(edit player: Player, call: Call) -> Bool {
  spec before = old player
  claim have_same_motors(before.pads, player.pads)
  claim player.pads == before.pads or (call is :play(next) and player.pads == next.pads)
  claim if before.is_stopped and call is not :play(_) {
    player.is_stopped and player.end_ms == before.end_ms
  }

  claim if result {
    player.is_step_after(before) and every index, pad in player.pads {
      player.heat_of(index) == heat_after(pad, before.heat_of(index), player.frames[index].drive)
    }
  } else {
    player.frames == before.frames and every index in 0..player.pads.size {
      player.heat_of(index) == before.heat_of(index) and keeps_waits(before, player, index)
    }
  }

  match call {
    :step => return player.step()
    :play(next) => {
      player.hand_over(next) catch _ { return false }

      // The old tune's notes become part of the past that a tap has to keep away from.
      prove every index: Int, ms: Int { keeps_wait(before, player, index, ms) } by {
        handing_over_keeps_waits(before, player, index, ms)
      }
    }
    :tap(tap) => {
      answer = player.tap(tap) catch _ { return false }
      prove every index: Int, ms: Int { keeps_wait(before, player, index, ms) } by {
        tapping_keeps_waits(before, player, tap, answer, index, ms)
      }
    }
    :move_end_to(end_ms) => player.move_end_to(end_ms)
    :stop => {
      player.stop()

      // What had been felt or seen stays in the past, though its notes and taps are dropped.
      prove every index: Int, ms: Int { keeps_wait(before, player, index, ms) } by {
        if not before.is_stopped { stopping_keeps_waits(before, player, index, ms) }
      }
    }
  }

  false
}

spec fn keeps_waits(before: Player, after: Player, index: Int) -> Bool {
  every ms: Int { keeps_wait(before, after, index, ms) }
}

spec fn keeps_wait(before: Player, after: Player, index: Int, ms: Int) -> Bool {
  (if before.has_no_flash_for(index, ms) { after.has_no_flash_for(index, ms) })
    and if before.is_still_for(index, ms) { after.is_still_for(index, ms) }
}

// Returns whether one pad's every drive and vibration is within the comfort limit that the caller
// gave, at first or with the latest tune that was taken.
pub fn is_always_comfortable(score: Score, pads: [Pad], calls: [Call], index: Size) -> Bool {
  require index < pads.size
  claim if succeeds { result }

  var player = Player(arrange(score, pads)), pad = pads[index]
  for call in calls {
    invariant player.pads.size == pads.size and pad == player.pads[index]

    _ = make(edit player, call)
    if call is :play(next) and player.pads == next.pads { pad = next.pads[index] }
    frame = player.frames[index]
    if frame.drive.abs() * pad.strength > pad.comfort_limit * 32_767 { return false }
    if frame.vibration > pad.comfort_limit { return false }
  }

  true
}

// Returns the most heat that one pad's drives add up to, over all its tunes and taps.
pub fn peak_heat(score: Score, pads: [Pad], calls: [Call], index: Size) -> Int {
  require index < pads.size
  claim if succeeds { result <= pads[index].heat_limit_ms * 32_767 }

  var player = Player(arrange(score, pads)), heat = 0, peak = 0
  for call in calls {
    invariant have_same_motors(pads, player.pads) and heat == player.heat_of(index)

    if make(edit player, call) {
      drive = player.frames[index].drive
      cooling = pads[index].cooling_percent * 32_767 / 100
      heat = max(heat + (drive * drive).ceil_div(32_767) - cooling, 0)
      peak = max(peak, heat)
    }
  }

  peak
}

// Returns the least time between two moments at which one lamp gets brighter in any of its colors,
// over all its tunes and taps.
pub fn least_flash_gap(score: Score, pads: [Pad], calls: [Call], index: Size) -> Int? {
  require index < pads.size
  claim if succeeds and result is some(ms) { ms >= 334 }

  var player = Player(arrange(score, pads)), lamp = Color {}
  var since_flash: Int? = none, least: Int? = none
  for call in calls {
    invariant player.pads.size == pads.size and lamp == player.frames[index].lamp
    invariant if since_flash is some(ms) { player.has_no_flash_for(index, 333 - ms) }

    spec before = player
    if make(edit player, call) {
      proof flashes_are_apart(before, player, index, 333 - (since_flash else 333))
      if since_flash is some(ms) { since_flash = ms + 1 }
      shown = player.frames[index].lamp
      if shown.red > lamp.red or shown.green > lamp.green or shown.blue > lamp.blue {
        if since_flash is some(ms) { least = min(least else ms, ms) }
        since_flash = 0
      }

      lamp = shown
    }
  }

  least
}

// Returns the least time for which one pad is off between two bursts, over all its tunes and taps.
pub fn least_stillness(score: Score, pads: [Pad], calls: [Call], index: Size) -> Int? {
  require index < pads.size
  claim if succeeds and result is some(ms) { ms >= 20 }

  var player = Player(arrange(score, pads)), off_ms: Int? = none, least: Int? = none
  for call in calls {
    invariant if off_ms is some(ms) {
      if ms == 0 {
        player.frames[index] != Frame {}
      } else {
        ms > 0 and player.is_still_for(index, 20 - ms)
      }
    }

    spec before = player
    if make(edit player, call) {
      proof bursts_are_apart(before, player, index, 20 - (off_ms else 20))
      if player.frames[index] != Frame {} {
        if off_ms is some(ms) and ms > 0 { least = min(least else ms, ms) }
        off_ms = 0
      } else if off_ms is some(ms) {
        off_ms = ms + 1
      }
    }
  }

  least
}

// Plays a tune twice in step, once with taps and moved ends, and returns whether one pad's notes
// have the same frames in both.
pub fn keeps_the_tune(tune: Arrangement, calls: [Call], index: Size) -> Bool {
  require index < tune.pads.size
  claim result

  var untapped = Player(tune), player = copy untapped
  for call in calls {
    // Both have the same notes at the same time, and those settle a note's frames.
    invariant untapped.is_playing(tune) and player.is_playing(tune)
    invariant player.time_ms == untapped.time_ms and player.end_ms >= untapped.end_ms

    match call {
      :step => if untapped.step() { _ = player.step() }
      :play(_) | :stop => {}
      :tap(tap) => {
        _ = player.tap(tap) catch _ {}
      }
      :move_end_to(end_ms) => player.move_end_to(end_ms)
    }

    proof notes_ignore_taps(tune, untapped, player, index)
    frame = untapped.frames[index]
    if frame != Frame {} and frame != player.frames[index] { return false }
  }

  true
}

// Taps any player, and returns whether the pad is at the tap's level for as long as the answer
// says, with the light that it says. A tap that's said to be lit has to be seen.
pub fn is_tap_played(take player: Player, tap: Tap) -> Bool {
  claim result

  answer = player.tap(tap) catch _ { return true }
  while player.time_ms < answer.beat_ms + answer.held_ms - 1 {
    if not player.step() { return false }
    if player.time_ms < answer.beat_ms { continue }
    proof tap_is_held(player, tap, answer)
    (frame, pad) = (player.frames[tap.pad], player.pads[tap.pad])
    wanted = 8 * min(pad.comfort_limit, pad.strength) * tap.loudness
    if frame.vibration == 0 or (1000 * frame.vibration - wanted).abs() >= 1200 { return false }
    if answer.is_lit and frame.lamp == Color {} { return false }
    percent = if answer.is_lit { Int(tap.loudness) } else { 0 }
    if frame.lamp.red != tap.color.red * percent / 100 { return false }
    if frame.lamp.green != tap.color.green * percent / 100 { return false }
    if frame.lamp.blue != tap.color.blue * percent / 100 { return false }
  }

  true
}

// Stops any player, and returns whether one pad is dark and only slows, whatever is asked of it,
// until a tune is handed over.
pub fn stays_stopped(take player: Player, calls: [Call], index: Size) -> Bool {
  require index < player.pads.size
  claim result

  player.stop()
  end_ms = player.end_ms
  for call in calls {
    invariant player.is_stopped and player.end_ms == end_ms and index < player.pads.size

    if call is :play(next) {
      player.hand_over(next) catch _ { continue }
      return true
    }

    before = player.frames[index]
    if make(edit player, call) {
      frame = player.frames[index]
      if frame.drive > 0 or frame.vibration > before.vibration { return false }
      if frame.lamp != Color {} { return false }
    }
  }

  true
}

// Stops a player that hasn't finished, and returns whether it goes on just until the first frames
// in which everything is off.
pub fn ends_once_off(take player: Player) -> Bool {
  require player.time_ms < player.end_ms
  claim terminates
  claim result

  player.stop()
  while player.step() {
    decreases player.end_ms - player.time_ms

    if player.frames.all(frame => frame == Frame {}) { return not player.step() }
  }

  false
}

// Plays a tune until some milliseconds after a note's beat, and returns the frame of its pad.
pub fn frame_of_note(score: Score, pads: [Pad], played: Played, ms: Size) -> Frame? {
  require played.note < score.notes.size and played.pad < pads.size

  // A note that's listed as played is felt, from its beat and for at least 20 ms. The lamp has its
  // color, which may come out black, unless it lights for another note whose written gap from this
  // one is under 334 ms.
  claim if ms < 20 and arrange(score, pads) returns arrangement and arrangement.played.has(played) {
    succeeds
      and result is some(frame)
      and is_in_full(score, arrangement, played, pads[played.pad], frame)
  }

  arrangement = arrange(score, pads)
  ticks_per_minute = Int(score.beats_per_minute) * score.ticks_per_beat
  wanted_ms = Int(score.notes[played.note].start) * 60_000 / ticks_per_minute + ms
  prove wanted_ms == time_of(score, score.notes[played.note].start) + ms
  var player = Player(arrangement)
  while player.step() {
    invariant player.is_playing(arrangement)
    invariant if ms < 20 and arrangement.played.has(played) { player.time_ms < wanted_ms }

    if player.time_ms == wanted_ms {
      proof listed_note_is_held(score, arrangement, player, played)
      return player.frames[played.pad]
    }
  }

  none
}

// The vibration is within 0.012 g of the note's share of what suits the child, and is never 0.
spec fn is_in_full(
  score: Score,
  arrangement: Arrangement,
  played: Played,
  pad: Pad,
  frame: Frame,
) -> Bool {
  note = score.notes.get(played.note) else return false
  part = score.parts.get(note.part) else return false
  wanted = 8 * min(pad.comfort_limit, pad.strength) * note.loudness
  is_outshone = arrangement.is_note_outshone_in_score(score, played.pad, played.note)
  percent = if is_outshone { 0 } else { note.loudness }
  frame.vibration > 0
    and (1000 * frame.vibration - wanted).abs() < 1200
    and frame.lamp.red == part.color.red * percent / 100
    and frame.lamp.green == part.color.green * percent / 100
    and frame.lamp.blue == part.color.blue * percent / 100
}

// Plays a whole tune, and returns the last frames that a caller is given.
pub fn last_frames(score: Score, pads: [Pad]) -> List<Frame> {
  claim if succeeds {
    result.size == pads.size and result.all(frame => frame == Frame {})
  }

  var player = Player(arrange(score, pads)), last = List<Frame>()
  while player.step() {
    invariant player.time_ms < player.end_ms
      or (last == player.frames and last.all(frame => frame == Frame {}))

    last = player.frames
  }

  last
}

// Whatever the less important parts play, a part keeps its pad and its notes, with their lengths
// and their light.
pub proof fn more_important_part_is_kept(score: Score, other: Score, pads: [Pad], part: Size) {
  require part < score.parts.size, differ_only_below(score, other, part)
  claim if arrange(score, pads) returns mine and arrange(other, pads) returns theirs {
    mine.plays_alike(theirs, part)
  }

  lesser_parts_change_nothing(score, other, pads, part)
}
