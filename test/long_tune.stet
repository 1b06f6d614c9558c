// Checks that tapping and moving the end take no longer in a long tune than in a short one.
import feel { Color, Note, Pad, Part, Player, Score, Tap }

const pad = Pad {
  strength: 200,
  comfort_limit: 200,
  response_ms: 10,
  heat_limit_ms: 100,
  cooling_percent: 20,
}

data Slower { short: Duration, long: Duration }

// Taps at every step, from halfway through a tune of a note a second. The time is the best of five
// runs of 20 s, so that a busy machine doesn't count.
fn time_to_tap(note_count: Size) -> Duration {
  score = Score {
    beats_per_minute: 60,
    ticks_per_beat: 1,
    parts: [Part { importance: 1, color: Color { red: 255 } }],
    notes: List.filled_by(note_count, tick => Note { part: 0, start: u32(tick), length: 0 }),
  }

  var player = Player(feel.arrange(score, [pad]) catch _ { panic("every note has a part") })
  while player.time_ms < 500 * note_count and player.step() {}

  var best = 1h
  for _ in 0..5 {
    started = Clock.monotonic()
    var taps = 0
    for _ in 0..20_000 {
      _ = player.step()
      player.move_end_to(player.end_ms + 1)
      _ = player.tap(Tap { pad: 0, color: Color { green: 255 }, length_ms: 200 }) catch _ {
        continue
      }

      taps += 1
    }

    best = min(best, Clock.monotonic() - started)
    if taps < 20 { panic("there's room for a tap after each note") }
  }

  best
}

fn main() {
  (short, long) = (time_to_tap(200), time_to_tap(200_000))
  Console.print("20,000 taps took {short} among 200 notes, and {long} among 200,000")

  // The long tune has a thousand times the notes, so looking through them would far exceed this.
  if long > short * 5 { fail Slower { short, long } }
}
