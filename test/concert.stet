// Arranges a million notes for a bench of 16 pads, plays them all without taps and then with them,
// stops a third playing, and prints how long that took.
import feel { Color, Frame, Note, Pad, Part, Player, Score, Tap }
import random

const note_count = 1_000_000
const part_count = 32
const pad_count = 16

// Each part has about four notes a second, in no order, so many have to be omitted.
fn crowded_score() -> Score {
  var rng = random.new(1)
  Score {
    beats_per_minute: 120,
    ticks_per_beat: 12,
    parts: List.filled_by(part_count, _ => Part {
      importance: rng.below(10),
      color: Color { red: 255 },
    }),
    notes: List.filled_by(note_count, _ => Note {
      part: rng.below(part_count),
      start: u32(rng.below(note_count / part_count * 6)),
      length: u32(rng.below(6)),
      loudness: u8(rng.between(1, 100)),
    }),
  }
}

data WrongCount { bursts: Int, taps: Int, played: Int, omitted: Int }

// Returns how many bursts were felt, and how many taps were taken. One is tried at every step.
fn play(edit player: Player, is_tapping: Bool) -> (Int, Int) {
  started = Clock.monotonic()
  var steps = 0, bursts = 0, taps = 0, was_felt = [false; pad_count]
  while player.step() {
    steps += 1
    for pad, frame in player.frames {
      is_felt = frame.vibration > 0
      if is_felt and not was_felt[pad] { bursts += 1 }
      was_felt[pad] = is_felt
    }

    if not is_tapping { continue }
    tap = Tap { pad: steps % pad_count, color: Color { green: 255 }, length_ms: 60_000 }
    _ = player.tap(tap) catch _ { continue }
    taps += 1
  }

  Console.print("{steps} ms and {taps} taps on {pad_count} pads, in {Clock.monotonic() - started}")
  (bursts, taps)
}

data StillOn { time_ms: Int }

// Stops a minute into the tune. The slowest motor brakes in 42 ms.
fn stop(edit player: Player) {
  while player.time_ms < 60_000 and player.step() {}
  started = Clock.monotonic()
  player.stop()
  Console.print("stopped in {Clock.monotonic() - started}, to end at {player.end_ms} ms")

  while player.step() {}
  if not (60_001 < player.time_ms <= 60_043) or player.frames.any(frame => frame != Frame {}) {
    fail StillOn { time_ms: player.time_ms }
  }
}

fn main() {
  score = crowded_score()
  pads = List.filled_by(pad_count, index => Pad {
    strength: 200,
    comfort_limit: 200 - 5 * index,
    response_ms: 10 + 4 * index,
    heat_limit_ms: 2000,
    cooling_percent: 20,
  })

  started = Clock.monotonic()
  arrangement = feel.arrange(score, pads)
  (played, omitted) = (arrangement.played.size, arrangement.omitted.size)
  arranged = Clock.monotonic()
  Console.print("{played} notes played and {omitted} omitted, in {arranged - started}")

  var player = Player(arrangement)
  for is_tapping in [false, true] {
    if is_tapping { player.hand_over(arrangement) }
    (bursts, taps) = play(edit player, is_tapping)
    if bursts != played + taps or played + omitted != note_count or is_tapping != (taps > 0) {
      fail WrongCount { bursts, taps, played, omitted }
    }
  }

  player.hand_over(arrangement)
  stop(edit player)
}
