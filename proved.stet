// This file is only here for its proofs, which follow a tune from the caller's own score and pads
// to the frames that come out. The package's users can't import it.
import ./feel { Arrangement, Color, Frame, Pad, Played, Player, Score, arrange }
import ./src/arrangement { lesser_parts_change_nothing }
import ./src/pad { have_same_motors }
import ./src/player { flashes_are_apart, listed_note_is_held }
import ./src/score { differ_only_below, time_of }

// Plays a whole tune, and returns the strongest drive and vibration of one pad.
pub fn peaks(score: Score, pads: [Pad], index: Size) -> (Int, Int) {
  require index < pads.size
  claim if succeeds {
    result.0 * pads[index].strength <= pads[index].comfort_limit * 32_767
  }

  claim if succeeds { result.1 <= pads[index].comfort_limit }

  var player = Player(arrange(score, pads)), drive = 0, vibration = 0
  while player.step() {
    drive = max(drive, player.frames[index].drive.abs())
    vibration = max(vibration, player.frames[index].vibration)
  }

  (drive, vibration)
}

// What a caller can ask of a player, in any order and any number of times.
pub type Call = step | play(Arrangement)

// Returns the most heat that one pad's drives add up to, over all the tunes that are played.
pub fn peak_heat(score: Score, pads: [Pad], calls: [Call], index: Size) -> Int {
  require index < pads.size
  claim if succeeds { result <= pads[index].heat_limit_ms * 32_767 }

  var player = Player(arrange(score, pads)), heat = 0, peak = 0
  for call in calls {
    invariant have_same_motors(pads, player.pads) and heat == player.heat_of(index)

    if call is :play(next) {
      player.hand_over(next) catch _ {}
    } else if player.step() {
      drive = player.frames[index].drive
      cooling = pads[index].cooling_percent * 32_767 / 100
      heat = max(heat + (drive * drive).ceil_div(32_767) - cooling, 0)
      peak = max(peak, heat)
    }
  }

  peak
}

// Returns the least time between two moments at which one lamp gets brighter in any of its colors,
// over all the tunes that are played.
pub fn least_flash_gap(score: Score, pads: [Pad], calls: [Call], index: Size) -> Int? {
  require index < pads.size
  claim if succeeds and result is some(ms) { ms >= 334 }

  var player = Player(arrange(score, pads)), lamp = Color {}
  var since_flash: Int? = none, least: Int? = none
  for call in calls {
    invariant player.pads.size == pads.size and lamp == player.frames[index].lamp
    invariant if since_flash is some(ms) { player.has_no_flash_for(index, 333 - ms) }
    invariant if since_flash is some(ms) { ms >= 0 }

    spec before = player
    if call is :play(next) {
      player.hand_over(next) catch _ {}
    } else if player.step() {
      proof flashes_are_apart(before, player, index)
      if since_flash is some(ms) { since_flash = ms + 1 }
      shown = player.frames[index].lamp
      if shown.red > lamp.red or shown.green > lamp.green or shown.blue > lamp.blue {
        if since_flash is some(ms) { least = min(least else ms, ms) }
        since_flash = 0
      }

      lamp = shown
    }
  }

  least
}

// Plays a tune until some milliseconds after a note's beat, and returns the frame of its pad.
pub fn frame_of_note(score: Score, pads: [Pad], played: Played, ms: Size) -> Frame? {
  require played.note < score.notes.size and played.pad < pads.size

  // A note that's listed as played is felt, from its beat and for at least 20 ms. It's seen too,
  // unless the lamp lights for another note within 334 ms.
  claim if ms < 20 and arrange(score, pads) returns arrangement and arrangement.played.has(played) {
    succeeds
      and result is some(frame)
      and is_in_full(score, arrangement, played, pads[played.pad], frame)
  }

  arrangement = arrange(score, pads)
  ticks_per_minute = Int(score.beats_per_minute) * score.ticks_per_beat
  wanted_ms = Int(score.notes[played.note].start) * 60_000 / ticks_per_minute + ms
  var player = Player(arrangement)
  while player.step() {
    invariant player.is_playing(arrangement)
    invariant if ms < 20 and arrangement.played.has(played) { player.time_ms < wanted_ms }

    if player.time_ms == wanted_ms {
      proof listed_note_is_held(score, arrangement, player, played)
      return player.frames[played.pad]
    }
  }

  none
}

// The vibration is within 0.012 g of the note's share of what suits the child, and is never 0.
spec fn is_in_full(
  score: Score,
  arrangement: Arrangement,
  played: Played,
  pad: Pad,
  frame: Frame,
) -> Bool {
  note = score.notes.get(played.note) else return false
  part = score.parts.get(note.part) else return false
  wanted = 8 * min(pad.comfort_limit, pad.strength) * note.loudness
  is_taken = arrangement.is_lamp_taken(played.pad, time_of(score, note.start))
  percent = if is_taken { 0 } else { note.loudness }
  frame.vibration > 0
    and (1000 * frame.vibration - wanted).abs() < 1200
    and frame.lamp.red == part.color.red * percent / 100
    and frame.lamp.green == part.color.green * percent / 100
    and frame.lamp.blue == part.color.blue * percent / 100
}

// Plays a whole tune, and returns the last frames that a caller is given.
pub fn last_frames(score: Score, pads: [Pad]) -> List<Frame> {
  claim if succeeds {
    result.size == pads.size and result.all(frame => frame == Frame {})
  }

  var player = Player(arrange(score, pads)), last = List<Frame>()
  while player.step() {
    invariant player.time_ms < player.end_ms
      or (last == player.frames and last.all(frame => frame == Frame {}))

    last = player.frames
  }

  last
}

// Whatever the less important parts play, a part keeps its pad and its notes, with their lengths
// and their light.
pub proof fn more_important_part_is_kept(score: Score, other: Score, pads: [Pad], part: Size) {
  require part < score.parts.size, differ_only_below(score, other, part)
  claim if arrange(score, pads) returns mine and arrange(other, pads) returns theirs {
    mine.plays_alike(theirs, part)
  }

  lesser_parts_change_nothing(score, other, pads, part)
}
