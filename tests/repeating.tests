import feel { Pad, Player, Score, arrange }
import ./samples { held, score_of, usual }

// Sixteen joined beats take this motor to its heat limit.
const hot = Pad { ..usual, comfort_limit: 200, response_ms: 60, cooling_percent: 20 }

fn joined_beats() -> Score {
  score_of([1], held(0, List.filled_by(16, beat => u32(4 * beat)), 4))
}

test "three plays in a row never take a motor past its heat limit" {
  arrangement = arrange(joined_beats(), [hot])
  var player = Player(arrangement), heat = 0.0, peak = 0.0
  for play in 0..3 {
    if play > 0 { player = Player(arrangement) }
    while player.step() {
      drive = F64(player.frames[0].drive) / 32767.0
      heat = max(heat + drive * drive - 0.2, 0.0)
      peak = max(peak, heat)
    }
  }

  expect 1999.0 < peak <= 2000.0
}
