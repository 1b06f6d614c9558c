# feel

This package is for a bench that lets deaf children play with rhythm through touch and light. Each child has a vibrating pad with a lamp beside it. You give the package a score and a description of each pad, and it tells you how to drive every motor and lamp in each millisecond.

Motors are slow to start and stop, so the package starts them early, brakes them between beats and leaves out notes that would blur together. It keeps each pad within its child's comfort limit. Children can tap along, and the teacher can stop the bench at any time.

## Arrange and play a tune
Make a project, and add this folder to it.

```sh
stet new bench tool empty
cd bench
stet add PATH/TO/THIS/FOLDER school/feel
```

Put this in src/main.stet.

```stet
import school/feel { Color, Note, Pad, Part, Player, Score }

fn main() {
  // A tick lasts 125 ms here. Notes, parts and pads are named by their places in your lists.
  score = Score {
    beats_per_minute: 120,
    ticks_per_beat: 4,
    parts: [Part { importance: 1, color: Color { red: 255 } }],
    notes: [
      Note { part: 0, start: 0, length: 1 },
      Note { part: 0, start: 1, length: 1 },
      Note { part: 0, start: 4, length: 2, loudness: 50 },
    ],
  }

  pad = Pad {
    strength: 200,  // Full drive vibrates at 2 g.
    comfort_limit: 100,  // This child may feel at most 1 g.
    response_ms: 50,  // The motor gets 63% of the way to a new speed in this time.
    heat_limit_ms: 2000,  // It can hold the heat of 2 s of full drive,
    cooling_percent: 30,  // and sheds heat 30% as fast as full drive makes it.
  }

  arrangement = feel.arrange(score, [pad])
  for omitted in arrangement.omitted {
    Console.print("note {omitted.note} is omitted: {omitted.reason}")
  }

  // Each step gives the next millisecond's frame for each pad. This prints when the drive changes.
  var player = Player(arrangement), drive = 0
  while player.step() {
    frame = player.frames[0]
    if frame.drive == drive { continue }
    drive = frame.drive
    Console.print("{player.time_ms} ms: drive {drive}, red {frame.lamp.red}")
  }
}
```

Run it with `stet run`, and it prints this.

```text
note 1 is omitted: blurred(0)
-80 ms: drive 16383, red 0
-1 ms: drive 15306, red 0
0 ms: drive 13107, red 255
125 ms: drive -16383, red 255
154 ms: drive -1550, red 8
155 ms: drive 0, red 0
474 ms: drive 16383, red 0
499 ms: drive 9374, red 0
500 ms: drive 6554, red 127
750 ms: drive -16383, red 127
766 ms: drive -10719, red 7
767 ms: drive 0, red 0
```

Note 1 comes too soon after note 0 for this motor, so it's left out. The motor starts 80 ms early, so that it reaches its level on the first beat, when the lamp comes on. Full drive is 32,767, and a negative drive brakes. A real bench would send each frame to its motors and lamps.

## Before you use it with children
**The motor is only a model.** Its speed is a first-order lag, and its heat grows with the square of the drive. Nothing here has been measured against a real motor.

**The limit on flashing is for each lamp alone, and is no medical guarantee.** A lamp's flashes are at least 334 ms apart, which is under 3 a second, and that can't be turned off. But a child who can see several lamps can see more than 3 flashes a second. Ask before seating one who is sensitive to flashing.

**Keep one player for a bench.** A new `Player` takes its motors to be cold, and knows nothing of earlier flashes. Give each later tune to the same player, with `hand_over`.

**Keep stepping after a stop.** The frames that are left are the ones that brake the motors.

**Handing over ends a stop, so wait for the teacher.** The child may be upset, and the player can't know when the class is ready. Look at `is_stopped` before you hand over, above all in a loop over tunes.

## Stop, and play again
You can call `stop` before or after any step, and it's never refused. Every lamp is dark in the next frame, the motors brake, and what was left of the tune and its taps is dropped.

Once a player has given its last frames, `hand_over` gives it another arrangement, or the same one from the start. The bench first rests until the motors that the tune uses are cold, and for at least 334 ms. To change tunes early, stop the player, step it to its end and hand over.

```stet
import io
import school/feel { Color, Note, Pad, Part, Player, Score }

fn main() {
  score = Score {
    beats_per_minute: 120,
    ticks_per_beat: 4,
    parts: [Part { importance: 1, color: Color { red: 255 } }],
    notes: [Note { part: 0, start: 0, length: 8 }],
  }

  pad = Pad {
    strength: 200,
    comfort_limit: 100,
    response_ms: 50,
    heat_limit_ms: 2000,
    cooling_percent: 30,
  }

  arrangement = feel.arrange(score, [pad])
  var player = Player(arrangement)
  for play in 1..=3 {
    if player.is_stopped {
      Console.print("Press Enter to go on.")
      if io.read_stdin_chunk() is none { return }
    }

    if play > 1 { player.hand_over(arrangement) }
    while player.step() {
      // A real bench would read the teacher's button here.
      if play == 2 and player.time_ms == 600 { player.stop() }
    }

    Console.print("play {play} ended at {player.end_ms} ms")
  }
}
```

The second play is stopped at 600 ms, and the third waits for the teacher.

```text
play 1 ended at 1030 ms
play 2 ended at 631 ms
Press Enter to go on.
play 3 ended at 1030 ms
```

## Tap along
You can give the player a tap before or after any step. It answers at once, either with how the tap will be played or with why it won't. A tap has to fit between the notes of its pad, so mark a pad `is_kept_for_taps` to keep the tune off it. `move_end_to` adds time for free play after a tune, or with a score that has no notes.

```stet
import school/feel { Color, Pad, Player, Score, Tap }

fn main() {
  silence = Score { beats_per_minute: 120, ticks_per_beat: 4, parts: [], notes: [] }
  pad = Pad {
    strength: 200,
    comfort_limit: 100,
    response_ms: 30,
    heat_limit_ms: 2000,
    cooling_percent: 30,
  }

  var player = Player(feel.arrange(silence, [pad]))
  player.move_end_to(1000)
  while player.step() {
    // A real bench would read the children's buttons here.
    if not [100, 200, 300].has(player.time_ms) { continue }
    tapped = player.tap(Tap { pad: 0, color: Color { green: 255 }, length_ms: 100 }) catch refusal {
      Console.print("not played: {refusal}")
      continue
    }

    Console.print("beat at {tapped.beat_ms} ms, held for {tapped.held_ms}, lit: {tapped.is_lit}")
  }
}
```

The second tap comes while the first is still playing, and the third is felt but comes too soon to flash.

```text
beat at 149 ms, held for 100, lit: true
not played: the tap is too soon after an earlier tap or tune
beat at 349 ms, held for 100, lit: false
```

A tap's motor can't be started early, so its beat comes late, by about 1.6 × `response_ms` at full loudness. Give a child who taps a quick motor.

## Which notes are left out
Every note is in the arrangement's `played` or its `omitted`. No pad is promised a note, so look in `note_counts` for a child who has little or nothing.

| Reason | Why the note is omitted |
|-|-|
| `blurred(n)` | It's too close to note n, of its own part. |
| `outranked(n)` | It's too close to note n, of a more important part. |
| `too_hot` | The motor has no heat to spare for it. |
| `no_pad` | Every pad is off, or kept for taps. |

Two notes are too close if they would leave the pad still for less than 20 ms. That's judged by their rounded times, and also by their *written gap*, which is the ticks between their starts in milliseconds, rounded down. The written gap is the same anywhere in a tune, so a steady run stays steady. But the gap after a held note goes by the rounded times alone, so a lesser part that only just fits after a more important part's held notes can come out uneven.

Snap a recorded performance to the grid before you arrange it. Off the grid the earlier of two close notes wins, even if it's a soft grace note before an accent.

NOTES.md has the finer rules, such as how a part gets its pad, which notes light the lamp, and when a tap or a tune is refused.

## The demo
In this folder, `stet run demo/main.stet` arranges four parts for three children, and draws the result. The bars are vibration, and the letters are the lamps' colors.

```
beats        |                   |                   |                   |                   |
Ada feels   ▁▄▄▄▄▄▄▄▄▄▄▄      ▃▅▆▇▇▇▇▆▂ ▃▅▆▇▇▇▇▆▂ ▃▅▆▇▇▇▇▇▇▇▇▇▇▇▇▇▇▇▇▇▇▇▇▇▂     ▃▅▆▇▇▇▇▇▇▇▇▇▇▇▂
Ada sees     rrrrrrrrrrr         yyyyyy              rrrrrrrrrrrrrrrrrrrrrr        yyyyyyyyyyyy
Ben feels  ▄▆▇▇▇▇▇▇▁      ▄▆▇▇▇▇▇▇▁      ▄▆▇▇▇▇▇▇▁           ▄▆▇▇▇▇▇▇▁ ▄▆▇▇▇▇▇▇▁
Ben sees     ggggggg        ggggggg        ggggggg                       ggggggg
Cleo feels   ▇▇▇▇ ▄▄▄▄ ▄▄▄▄ ▄▄▄▄ ▇▇▇▇ ▄▄▄▄ ▄▄▄▄ ▄▄▄▄ ▇▇▇▇ ▄▄▄▄ ▄▄▄▄ ▄▄▄▄ ▇▇▇▇ ▄▄▄▄ ▄▄▄▄ ▄▄▄▄▄▃
Cleo sees    bbbb                bbbb                bbbb                bbbb           bbbbbb
```

## What's proved
These hold in the model for every score and bench, whatever one player is asked to do.

- **Comfort and heat.** No drive or vibration passes its pad's comfort limit, and no motor passes its heat limit.
- **Light and stillness.** No lamp gets brighter twice in less than 334 ms. A pad is off for at least 20 ms between any two notes or taps, and in the last frames.
- **Stopping.** From a stop until the next handing over, no motor is driven forward or speeds up, and no lamp is lit. A stopped tune always ends, with every motor still.
- **Every note is listed once,** as played or as omitted. That the arranger decided on each note is checked on every call.
- **A played note is felt,** at its level from its beat for at least 20 ms, unless the player is stopped. That doesn't show that a soft note is strong enough for a child to notice. An omitted note is never felt.
- **The more important part is kept.** Changing a lesser part's notes never changes what a part plays on its own pad, so long as the other notes keep their places in the list. The reason for omitting a note is true, with its part's notes taken at their shortest.
- **Taps never change the tune.** A tap that's taken is played as its answer says, unless the player is stopped.
- **Refusals are exact.** A tap or a tune is refused for just the reasons in NOTES.md, and then nothing changes.
- **Playback never crashes.** `step`, `tap`, `move_end_to` and `stop` never allocate, hang or panic, until the player's clock fills up after 292 million years.

proved.stet states the main rules exactly, from a caller's side. `stet prove` checks them, and lists three functions as assumed to return, which only repeat calls that `arrange` has made.

## What's only tested
- The arranger chooses as NOTES.md says: each part's pad, which of a part's notes are kept and lit, how long they're held, and what a spare pad doubles.
- A tune of one part is played and lit alike, however many whole beats later it's written.
- A tap is held for as long as it can be. What a pad remembers from before a stop or a handing over never refuses a tap, or leaves it dark, without need.
- A stop brakes a motor for at most 0.61 × its `response_ms`, or 0.7 × if heat is short, rounded up.
- The rest before a tune is exactly as long as is said above, and the tune then has just the frames that a new player would give.
- `arrange`, making a `Player` and `hand_over` finish without a panic.
- Tapping, moving the end and stopping take no longer in a long tune than in a short one.
- The fixed-point motor agrees with a floating-point one.
- The examples above print what's shown, and none plays on by itself after a stop.

`stet test --scripts` runs these tests. The main ones compare random tunes and lessons with a plain, slow arranger and player.

## Speed
test/concert.stet arranges a million notes in 32 parts for 16 pads in about 3 s and 150 MB, and then plays them at about 300 ns a step. Arranging takes time in proportion to notes × (parts + pads).
