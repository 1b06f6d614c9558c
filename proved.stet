// This file is only here for its proofs, which follow a pad's limits from the caller's own list of
// pads to the drives that come out. The package's users can't import it.
import ./feel { Pad, Player, Score, arrange }

// Plays a whole tune, and returns the strongest drive and vibration of one pad.
pub fn peaks(score: Score, pads: [Pad], index: Size) -> (Int, Int) {
  require index < pads.size
  claim if succeeds {
    result.0 * pads[index].strength <= pads[index].comfort_limit * 32_767
  }

  claim if succeeds { result.1 <= pads[index].comfort_limit }

  var player = Player(arrange(score, pads)), drive = 0, vibration = 0
  while player.step() {
    drive = max(drive, player.frames[index].drive.abs())
    vibration = max(vibration, player.frames[index].vibration)
  }

  (drive, vibration)
}

// Plays a whole tune, and returns the most heat that one pad's drives add up to.
pub fn peak_heat(score: Score, pads: [Pad], index: Size) -> Int {
  require index < pads.size
  claim if succeeds { result <= pads[index].heat_limit_ms * 32_767 }

  var player = Player(arrange(score, pads)), heat = 0, peak = 0
  while player.step() {
    invariant player.pads == pads and heat == player.heat_of(index)

    drive = player.frames[index].drive
    cooling = pads[index].cooling_percent * 32_767 / 100
    heat = max(heat + (drive * drive).ceil_div(32_767) - cooling, 0)
    peak = max(peak, heat)
  }

  peak
}
