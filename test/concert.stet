// Arranges a million notes for a bench of 16 pads, plays them all, and prints how long that took.
import feel { Color, Note, Pad, Part, Player, Score }
import random

const note_count = 1_000_000
const part_count = 32
const pad_count = 16

// Each part has about four notes a second, in no order, so many have to be omitted.
fn crowded_score() -> Score {
  var rng = random.new(1)
  Score {
    beats_per_minute: 120,
    ticks_per_beat: 12,
    parts: List.filled_by(part_count, _ => Part {
      importance: rng.below(10),
      color: Color { red: 255 },
    }),
    notes: List.filled_by(note_count, _ => Note {
      part: rng.below(part_count),
      start: u32(rng.below(note_count / part_count * 6)),
      length: u32(rng.below(6)),
      loudness: u8(rng.between(1, 100)),
    }),
  }
}

data WrongCount { bursts: Int, played: Int, omitted: Int }

fn main() {
  score = crowded_score()
  pads = List.filled_by(pad_count, index => Pad {
    strength: 200,
    comfort_limit: 200 - 5 * index,
    response_ms: 10 + 4 * index,
    heat_limit_ms: 2000,
    cooling_percent: 20,
  })

  started = Clock.monotonic()
  arrangement = feel.arrange(score, pads)
  (played, omitted) = (arrangement.played.size, arrangement.omitted.size)
  arranged = Clock.monotonic()
  Console.print("{played} notes played and {omitted} omitted, in {arranged - started}")

  var player = Player(arrangement), steps = 0, bursts = 0, was_felt = [false; pad_count]
  while player.step() {
    steps += 1
    for pad, frame in player.frames {
      is_felt = frame.vibration > 0
      if is_felt and not was_felt[pad] { bursts += 1 }
      was_felt[pad] = is_felt
    }
  }

  Console.print("{steps} ms played on {pad_count} pads, in {Clock.monotonic() - arranged}")
  if bursts != played or played + omitted != note_count {
    fail WrongCount { bursts, played, omitted }
  }
}
