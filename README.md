# feel

A simulated bench of vibrating pads and lamps that arranges a tune for touch. Give it a score and a description of each pad. It assigns parts to pads, starts slow motors early, brakes them between beats and thins out passages that would blur. You get a list of the omitted notes, and a drive level and a lamp color for each pad in each millisecond.

## Use it
Add it to your project with `stet add PATH/TO/THIS/FOLDER school/feel`.

```stet
import school/feel { Color, Note, Pad, Part, Player, Score }

fn main() {
  score = Score {
    beats_per_minute: 120,
    ticks_per_beat: 4,
    parts: [Part { importance: 1, color: Color { red: 255 } }],
    notes: [
      Note { part: 0, start: 0, length: 1 },
      Note { part: 0, start: 1, length: 1 },  // This one comes too soon for the motor.
      Note { part: 0, start: 4, length: 2, loudness: 50 },
    ],
  }

  pad = Pad {
    strength: 200,  // Full drive vibrates at 2 g.
    comfort_limit: 100,  // This child may feel at most 1 g.
    response_ms: 50,  // The motor's time constant.
    heat_limit_ms: 2000,  // It can hold the heat of 2 s of full drive,
    cooling_percent: 30,  // and sheds heat 30% as fast as full drive makes it.
  }

  arrangement = feel.arrange(score, [pad])
  for omitted in arrangement.omitted { Console.print("note {omitted.note}: {omitted.reason}") }

  var player = Player(arrangement)
  while player.step() {
    frame = player.frames[0]
    Console.print("{player.time_ms} ms: drive {frame.drive}, red {frame.lamp.red}")
  }

  // Every tune is planned for cold motors, so let them rest before the next one.
  if player.cool_down_ms() is some(ms) { Console.print("rest for {ms} ms") }
}
```

A drive runs from -32,767 to 32,767 (`feel.full_drive`), and a negative one brakes. Time starts below 0 if a motor has to start before the first beat. Notes, parts and pads are named by their indexes in your lists.

| Why a note is omitted | Meaning |
|-|-|
| `blurred(n)` | It's too close to note n, of its own part |
| `outranked(n)` | It's too close to note n, of a more important part |
| `too_hot` | The motor has no heat to spare for it |
| `no_pad` | No pad is on |

## The demo
`stet build demo/main.stet -o tmp/demo && tmp/demo` arranges four parts for three children. The bars are vibration, and the letters are the lamps' colors.

```
beats        |                   |                   |                   |                   |
Ada feels   ▁▄▄▄▄▄▄▄▄▄▄▄      ▃▅▆▇▇▇▇▆▂ ▃▅▆▇▇▇▇▆▂ ▃▅▆▇▇▇▇▇▇▇▇▇▇▇▇▇▇▇▇▇▇▇▇▇▂     ▃▅▆▇▇▇▇▇▇▇▇▇▇▇▂
Ada sees     rrrrrrrrrrr         yyyyyy    yyyyyy    rrrrrrrrrrrrrrrrrrrrrr        yyyyyyyyyyyy
Ben feels  ▄▆▇▇▇▇▇▇▁      ▄▆▇▇▇▇▇▇▁      ▄▆▇▇▇▇▇▇▁           ▄▆▇▇▇▇▇▇▁ ▄▆▇▇▇▇▇▇▁
Ben sees     ggggggg        ggggggg        ggggggg             ggggggg   ggggggg
Cleo feels   ▇▇▇▇ ▄▄▄▄ ▄▄▄▄ ▄▄▄▄ ▇▇▇▇ ▄▄▄▄ ▄▄▄▄ ▄▄▄▄ ▇▇▇▇ ▄▄▄▄ ▄▄▄▄ ▄▄▄▄ ▇▇▇▇ ▄▄▄▄ ▄▄▄▄ ▄▄▄▄▄▃
Cleo sees    bbbb bbbb bbbb bbbb bbbb bbbb bbbb bbbb bbbb bbbb bbbb bbbb bbbb bbbb bbbb bbbbbb
```

## What's proved
These hold for every score and every bench. proved.stet states the first two over a whole tune.
- No drive, forward or braking, and no modeled vibration is beyond its pad's comfort limit.
- Starting from cold, a pad's drives never add up to more heat than its limit. That's because each millisecond's drive is checked, and cut to 0 if it would overheat. That an arrangement never trips this cutout is only tested.
- Every note of the score is listed exactly once, in `played` or in `omitted`. That the arranger reached a decision on each note is checked on every call. That the played ones are really felt is only tested.
- `arrange` refuses a score exactly when a note names a part that isn't there.
- `Player.step` never allocates, frees, panics or hangs.

The proofs are about the model: a first-order lag for speed, and I²t for heat. Nothing here has been measured against a real motor.

## What's only tested
- A part never loses a note, or any of a note's length, to a less important part.
- A played note is at its level on its beat, its lamp comes on then, and the pad is still between notes.
- The choice of pads, notes and lengths agrees with a plain, slow arranger, and the fixed-point motor with a floating-point one.
- Doubling on spare pads, and the time to cool down.
- `arrange` and making a `Player` finish without a panic. Their indexes and sums are checked at run time.

## Speed
test/concert.stet arranges a million notes in 32 parts for 16 pads in about a second, and plays the resulting two hours in about another, which is under 200 ns a step. It needs about 130 MB. Arranging takes time in proportion to notes × (parts + pads).
