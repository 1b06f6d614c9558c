// Checks that tapping, moving the end and stopping take no longer in a long tune than in a short
// one.
import feel { Color, Note, Pad, Part, Player, Score, Tap }

const quick = Pad {
  strength: 200,
  comfort_limit: 200,
  response_ms: 10,
  heat_limit_ms: 100,
  cooling_percent: 20,
}

const slow = Pad { ..quick, response_ms: 400, cooling_percent: 100 }

data Slower { short: Duration, long: Duration }

// A player that's on a beat, halfway through a tune of a note a second.
fn halfway(pad: Pad, color: Color, note_count: Size) -> Player {
  score = Score {
    beats_per_minute: 60,
    ticks_per_beat: 1,
    parts: [Part { importance: 1, color }],
    notes: List.filled_by(note_count, tick => Note { part: 0, start: u32(tick), length: 0 }),
  }

  var player = Player(feel.arrange(score, [pad]) catch _ { panic("every note has a part") })
  while player.time_ms < 500 * note_count and player.step() {}
  player
}

// Taps at every step. The time is the best of five runs of 20 s, so that a busy machine doesn't
// count.
fn time_to_tap(color: Color, note_count: Size) -> Duration {
  var player = halfway(quick, color, note_count), best = 1h
  for _ in 0..5 {
    started = Clock.monotonic()
    var taps = 0
    for _ in 0..20_000 {
      _ = player.step()
      player.move_end_to(player.end_ms + 1)
      _ = player.tap(Tap { pad: 0, color: Color { green: 255 }, length_ms: 200 }) catch _ {
        continue
      }

      taps += 1
    }

    best = min(best, Clock.monotonic() - started)
    if taps < 20 { panic("there's room for a tap after each note") }
  }

  best
}

// The best of 50 stops. The motor is slow, so that each takes long enough to measure.
fn time_to_stop(color: Color, note_count: Size) -> Duration {
  playing = halfway(slow, color, note_count)
  var best = 1h
  for _ in 0..50 {
    var player = copy playing
    started = Clock.monotonic()
    player.stop()
    best = min(best, Clock.monotonic() - started)
    if player.end_ms < player.time_ms + 200 { panic("the stop comes while a note is held") }
  }

  best
}

fn compare(work: Str, time_of: fn(Size) -> Duration) {
  (short, long) = (time_of(200), time_of(200_000))
  Console.print("{work} took {short} among 200 notes, and {long} among 200,000")

  // The long tune has a thousand times the notes, so looking through them would far exceed this.
  if long > short * 5 { fail Slower { short, long } }
}

fn main() {
  // In a black tune, a search for the nearest lit note would never find one.
  for (name, color) in [("red", Color { red: 255 }), ("black", Color {})] {
    compare("20,000 taps in a {name} tune", count => time_to_tap(color, count))
    compare("A stop in a {name} tune", count => time_to_stop(color, count))
  }
}
