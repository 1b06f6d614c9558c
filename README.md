# feel

A simulated bench of vibrating pads and lamps that arranges a tune for touch. Give it a score and a description of each pad. It assigns parts to pads, starts slow motors early, brakes them between beats and thins out passages that would blur. You get a list of the omitted notes, and a drive level and a lamp color for each pad in each millisecond. Children can tap their own beats, with or without a tune, and the teacher can stop the bench at any time.

## Use it
Add it to your project with `stet add PATH/TO/THIS/FOLDER school/feel`.

```stet
import school/feel { Color, Note, Pad, Part, Player, Score }

fn main() {
  score = Score {
    beats_per_minute: 120,
    ticks_per_beat: 4,
    parts: [Part { importance: 1, color: Color { red: 255 } }],
    notes: [
      Note { part: 0, start: 0, length: 1 },
      Note { part: 0, start: 1, length: 1 },  // This one comes too soon for the motor.
      Note { part: 0, start: 4, length: 2, loudness: 50 },
    ],
  }

  pad = Pad {
    strength: 200,  // Full drive vibrates at 2 g.
    comfort_limit: 100,  // This child may feel at most 1 g.
    response_ms: 50,  // The motor's time constant.
    heat_limit_ms: 2000,  // It can hold the heat of 2 s of full drive,
    cooling_percent: 30,  // and sheds heat 30% as fast as full drive makes it.
  }

  arrangement = feel.arrange(score, [pad])
  for omitted in arrangement.omitted { Console.print("note {omitted.note}: {omitted.reason}") }
  for index, count in arrangement.note_counts {
    if count == 0 { Console.print("pad {index} has nothing to play") }
  }

  var player = Player(arrangement)
  play(edit player)
  if player.is_stopped { return }  // Handing over would end the teacher's stop.

  // Give the same player each later tune. It rests the motors first, for as long as they need.
  player.hand_over(arrangement) catch refusal {
    Console.print("can't play again: {refusal}")
    return
  }

  play(edit player)
}

fn play(edit player: Player) {
  while player.step() {
    frame = player.frames[0]
    Console.print("{player.time_ms} ms: drive {frame.drive}, red {frame.lamp.red}")
  }
}
```

Snap a recorded performance to the grid before you arrange it. Off the grid the earlier of two close notes wins, even if it's a soft grace note before an accent.

A drive runs from -32,767 to 32,767 (`feel.full_drive`), and a negative one brakes. Time starts below 0 if a motor has to start before the first beat. Notes, parts and pads are named by their indexes in your lists. `note_counts` says how many notes each pad plays, counting doubled ones. No pad is promised a note, so look there for a child who has little or nothing.

Two notes on a pad need 20 ms of stillness between them. They have to leave that as they're played, and also when they're held for 20 ms with their beats their *written gap* apart. That's the ticks between their starts, turned into milliseconds and rounded down. It's the same wherever the notes are in the tune, so rounding the beats doesn't make a steady run uneven. The gap after a held note goes by the rounded times, so a lesser part that only just fits after a more important part's held notes can still come out uneven.

| Why a note is omitted | Meaning |
|-|-|
| `blurred(n)` | It's too close to note n, of its own part |
| `outranked(n)` | It's too close to note n, of a more important part |
| `too_hot` | The motor has no heat to spare for it |
| `no_pad` | Every pad is off, or kept for taps |

## Tapping along
Give the player a tap between any two steps, or before the first. It's answered at once, and never changes the tune.

```stet
import school/feel { Color, Note, Pad, Part, Player, Score, Tap }

fn main() {
  score = Score {
    beats_per_minute: 120,
    ticks_per_beat: 4,
    parts: [Part { importance: 1, color: Color { red: 255 } }],
    notes: List.filled_by(4, beat => Note { part: 0, start: u32(4 * beat), length: 4 }),
  }

  pad = Pad {
    strength: 200,
    comfort_limit: 100,
    response_ms: 30,
    heat_limit_ms: 2000,
    cooling_percent: 30,
  }

  // Held quarter notes leave no room for a tap, so the first pad is kept clear of the tune.
  var player = Player(feel.arrange(score, [Pad { ..pad, is_kept_for_taps: true }, pad]))
  player.move_end_to(player.end_ms + 3000)  // Three seconds of free play follow the tune.

  while player.step() {
    if player.time_ms % 500 != 451 { continue }  // A real bench would read its buttons here.
    tap = Tap { pad: 0, loudness: 100, color: Color { green: 255 }, length_ms: 100 }
    tapped = player.tap(tap) catch refusal {
      Console.print("not played: {refusal}")
      continue
    }

    Console.print("beat at {tapped.beat_ms} ms, held for {tapped.held_ms}, lit: {tapped.is_lit}")
  }
}
```

**A tap's beat comes late.** Its motor starts in the very next frame, but can't be started early as a note's is. The beat, when it reaches its level and the lamp comes on, is about 1.6 × `response_ms` after that at loudness 100, and about 0.5 × at loudness 50. So on the pad above, a tap at 451 ms has its beat at 500, or at 468 if its loudness is 50. Give a child who taps a quick motor.

A tap's length is 0 to 60,000 ms. It's held for at least 20 ms, and for as much of its length as heat, the next note and the tune's end allow. Taps aren't in `played`, `omitted` or `note_counts`. Whether one fits is judged at its shortest. A refusal changes nothing, and gives the first of these reasons that applies.

| Why a tap is refused | Meaning |
|-|-|
| `no_pad` | There's no such pad, or its comfort limit is 0 |
| `too_late` | It wouldn't be over in time for the last frames, so a finished or stopped player takes none |
| `outranked(n)` | It would leave less than 20 ms of stillness before or after a note that this pad plays, of which n is the earliest |
| `blurred` | It would leave less than that after an earlier tap, or a note of the tune before |
| `too_hot` | The motor would pass its heat limit, during the tap or in a later note |

A pad that `is_kept_for_taps` gets no part and doubles none, and takes taps up to its own comfort limit.

`move_end_to` moves the present tune's end later, and reopens a finished player unless it's stopped. For free play alone, use it on a score with no notes, and `stop` when you're done.

## Stopping
Call `stop` between any two steps, or before the first. It's never refused. **Keep stepping afterward,** since the frames that are left are the ones that brake the motors.

**Handing over ends a stop, so wait for the teacher.** The child may be upset, and the player can't know when the class is ready. Look at `is_stopped` before you hand over, above all in a loop over tunes.

```stet
import io
import school/feel { Color, Note, Pad, Part, Player, Score }

fn main() {
  score = Score {
    beats_per_minute: 120,
    ticks_per_beat: 4,
    parts: [Part { importance: 1, color: Color { red: 255 } }],
    notes: [Note { part: 0, start: 8, length: 4 }, Note { part: 0, start: 16, length: 4 }],
  }

  pad = Pad {
    strength: 200,
    comfort_limit: 100,
    response_ms: 30,
    heat_limit_ms: 2000,
    cooling_percent: 30,
  }

  var player = Player(feel.arrange(score, [pad]))
  while player.step() {
    if player.time_ms == 1100 { player.stop() }  // A real bench would read the teacher's button.
  }

  Console.print("everything was off at {player.end_ms} ms")  // That's 1119.

  // The same player goes on only when the teacher says so, here with a lower comfort limit.
  Console.print("Press Enter to go on.")
  if io.read_stdin_chunk() is none { return }
  player.hand_over(feel.arrange(score, [Pad { ..pad, comfort_limit: 50 }]))
  while player.step() {}
}
```

**How long it takes.** Every lamp is dark in the very next frame. Each moving motor brakes from that frame on, for up to about 0.6 × its `response_ms`, which is 18 ms on the pad above. A motor that's at its heat limit has to brake more gently, and can take up to 0.7 ×. The tune's end becomes the first frames in which everything is off, and `end_ms` has their time as soon as `stop` returns. A player that had already finished gives no more frames.

What was left of the tune and its taps is dropped, in free play and in the rest before a tune too. `is_stopped` is true until the next handing over. Until then a tap on a pad that's on is `too_late`, and moving the end or stopping again changes nothing. The arrangement still describes the whole tune, and handing it over again plays it from the start.

## Playing again
`hand_over` gives a finished player its next arrangement, or the same one again. The player keeps its motors' heat. It gives frames with everything off until the motors that the new tune uses are cold, and for at least 334 ms, and then just the frames and times that a new player would. During the rest, time counts up toward the new tune, and taps are taken without making it longer. A tap's heat counts toward the next rest. Handing over allocates. It also ends a stop, so after one, wait for the teacher.

A tune uses a motor if it plays a note there, even a doubled one, as `note_counts` shows. So to go on without waiting for a hot pad, turn it off or keep it for taps. Its motor goes on cooling, and what heat it has left counts against its taps and toward any later tune that uses it. `cool_down_ms` is the time until every motor is cold, used or not. Only steps cool a motor.

A refusal leaves the player as it was, and gives the first of these reasons that applies.

| Why a tune is refused | Meaning |
|-|-|
| `still_playing` | The last frames of the present tune haven't been given |
| `different_pads` | The new pads differ in number, or in anything but their comfort limits and which are kept for taps |
| `never_cools` | A motor that the new tune uses is warm, and its `cooling_percent` is 0 |

**Keep one player for a bench.** A new `Player` takes its motors to be cold, and knows nothing of earlier flashes. To change tunes early, stop the player, step it to its end and hand over.

## Flashing
Notes and taps that light a lamp are at least 334 ms apart, which is under 3 flashes a second. Two notes both light it only if their written gap is at least 334 ms too, so at 180 beats a minute every other beat is lit. The lamp goes to the more important part first, then to the stronger beat, and then to the earlier note. Any other note leaves it dark, but is still felt and listed as played. A tap with some color is lit unless its beat is less than 334 ms from that of a lit note or tap on its pad, past or still to come, and is felt either way. The limit can't be turned off.

A note or a tap whose color comes out black, once it's scaled by its loudness and rounded down, isn't lit and takes no turn at the lamp. It's felt as usual. So use `Color {}` for a part that's only felt.

**The limit is for each lamp alone, and is no medical guarantee.** A child who can see several lamps can see more than 3 flashes a second. Ask before seating one who is sensitive to flashing.

## The demo
`stet build demo/main.stet -o tmp/demo && tmp/demo` arranges four parts for three children. The bars are vibration, and the letters are the lamps' colors.

```
beats        |                   |                   |                   |                   |
Ada feels   ▁▄▄▄▄▄▄▄▄▄▄▄      ▃▅▆▇▇▇▇▆▂ ▃▅▆▇▇▇▇▆▂ ▃▅▆▇▇▇▇▇▇▇▇▇▇▇▇▇▇▇▇▇▇▇▇▇▂     ▃▅▆▇▇▇▇▇▇▇▇▇▇▇▂
Ada sees     rrrrrrrrrrr         yyyyyy              rrrrrrrrrrrrrrrrrrrrrr        yyyyyyyyyyyy
Ben feels  ▄▆▇▇▇▇▇▇▁      ▄▆▇▇▇▇▇▇▁      ▄▆▇▇▇▇▇▇▁           ▄▆▇▇▇▇▇▇▁ ▄▆▇▇▇▇▇▇▁
Ben sees     ggggggg        ggggggg        ggggggg                       ggggggg
Cleo feels   ▇▇▇▇ ▄▄▄▄ ▄▄▄▄ ▄▄▄▄ ▇▇▇▇ ▄▄▄▄ ▄▄▄▄ ▄▄▄▄ ▇▇▇▇ ▄▄▄▄ ▄▄▄▄ ▄▄▄▄ ▇▇▇▇ ▄▄▄▄ ▄▄▄▄ ▄▄▄▄▄▃
Cleo sees    bbbb                bbbb                bbbb                bbbb           bbbbbb
```

## What's proved
These hold for every score and every bench, and any mix of steps, taps, moved ends, stops and handings over, whenever `arrange`, making the `Player` and `hand_over` return. What's said of how a note or a tap is played holds until the player is stopped.

**Safety**
- No drive, forward or braking, and no modeled vibration is beyond its pad's comfort limit.
- Starting from cold, a pad's drives never add up to more heat than its limit, however many tunes and taps one player plays. Each millisecond's drive is checked, and would be cut to 0 if it overheated, but no note, tap or stop ever trips this cutout.
- The heat that's planned for a played note is exactly the heat that its drives make.
- No lamp gets brighter, in any of its three colors, twice in less than 334 ms, within a tune or across a stop or a handing over.
- Between any two of its notes or taps, a pad and its lamp are off for at least 20 ms, even across a stop or a handing over.
- The last frames turn every motor and lamp off.
- `cool_down_ms` is just long enough for every motor to be cold.
- `hand_over` refuses a tune in just the three cases under "Playing again", with the first reason that applies, and then changes nothing. Otherwise the motors keep their heat, and everything stays off for at least 334 ms unless it's tapped. The rest is no longer than 334 ms or than the new tune's motors need to be cold, whichever is more.
- A player's `step`, `tap` and `move_end_to` never allocate, free, panic or hang.

**Stopping**
- From a stop until the next handing over, no motor is driven forward or speeds up, and no lamp is lit. Every tap is refused, and moving the end or stopping again changes nothing.
- In each of those milliseconds, no drive within the comfort and heat limits would slow a motor more. That isn't always the quickest way to rest: a motor at its heat limit can take over twice as long as it would with a gentler start.
- A stopped tune always ends, with the first frames in which everything is off and every motor is still. How soon is only tested. A player that had finished gives no more frames.
- `stop` never allocates, frees or hangs. It can't panic until the player's clock is full, which takes 292 million years of steps.

**Taps**
- Whatever is tapped, each note has the same drives, vibration and light, at the same times.
- A tap is refused in just the five cases under "Tapping along", with the first reason that applies, and then changes nothing.
- An accepted tap starts in the next frame, on its own pad alone. From the beat in its answer, and for as long as that says, it's at its level as a note would be. That's at least 20 ms, and otherwise no more than its length.
- It's lit unless it comes out black, or its beat is less than 334 ms from that of a lit note or tap on its pad. The lamp has the tap's color, scaled by its loudness.
- After a stop or a handing over, it's proved that a tap waits long enough for what was felt and seen before. That it's never `blurred` or left dark without need is only tested.
- `move_end_to` changes nothing but the end, and only to a later time.
- A pad that's kept for taps plays no note.

**Every note is accounted for**
- Every note of the score is listed exactly once, in `played` or in `omitted`. That the arranger reached a decision on each note is checked on every call.
- A played note is felt on its part's pad. From its beat, and for at least 20 ms, the vibration is within 0.012 g of the note's level and is never 0. Vibration is rounded up to 0.01 g, so this doesn't show that a soft note is strong enough for a child to notice.
- A played note is lit exactly when it doesn't come out black, and no other lit note of its pad has a written gap of less than 334 ms from it. If it's lit, the lamp has the part's color, scaled by the loudness, while the note is held. The lamp is dark while the motor starts, and fades while it brakes. If it isn't lit, the lamp stays dark.
- Any two notes of a pad, doubled or not, would leave 20 ms of stillness if they were held for 20 ms with their beats their written gap apart.
- `note_counts` has the number of notes in each pad's plan, which is what playback follows.
- A pad and its lamp are off except for played notes and accepted taps, so an omitted note is never felt. No note is held for longer than it's written, or 20 ms if that's more.
- `arrange` refuses a score exactly when a note names a part that isn't there.

**The more important part is kept**
- Of two parts with the same importance, the one that's listed first counts as the more important.
- Changing, adding or removing notes of less important parts never changes a part's pad, or which notes it plays there, or for how long, or which of them are lit. That's proved where the other notes keep their places in the score's list. A part can still lose a spare pad that was doubling it.
- The reason for omitting a note is true. `no_pad` means that every pad is off or kept for taps. Otherwise, even with every less important part gone, the note would come within 20 ms of the note that's named, as they're played or at their written gap, or would overheat the motor.
- That reason is about the part's own pad or, if none of its notes is played, about one of the pads that it could have had. That the part was given the best pad is only tested.

**Whether a note or a tap fits is judged at its shortest,** which is a hold of 20 ms. For a note, its part's other notes count as that short too. A soft note can cool its motor while it's held, so a long, soft one can be `too_hot` though it would have fitted as written.

The proofs are about the model: a first-order lag for speed, and I²t for heat. Nothing here has been measured against a real motor.

proved.stet states the main rules from a caller's side. The terms that the claims use are beside the code, or in src/plan.stet and src/priority.stet, and the arguments are in src/proofs/. `stet prove` lists three functions there as assumed to return. They only repeat calls that `arrange` has made.

## What's only tested
- A part takes the pad where it loses the fewest notes, and ties are broken as NOTES.md says.
- Within a part, the notes on stronger beats are the ones that are kept, and a chord keeps its loudest note and then its longest.
- Within a part, the lamp goes to the stronger beats, and then to the earlier notes.
- A note is held for as much of its written length as time and heat allow.
- Which part a spare pad doubles, and that it doubles as much as it can.
- With heat to spare, and ticks of at least 1 ms, a tune of one part is played and lit alike however many whole beats later it's written.
- The rest before a tune is exactly as long as is said above, and is followed by just the frames and times of a new player.
- A tap is held for as much of its length as heat, the next note and the end allow.
- A stop brakes a motor for at most 0.61 × its `response_ms`, or 0.7 × if heat is short, rounded up.
- A note or a tap that's stopped before its beat doesn't count as lit, and one that never started holds back no later tap.
- Tapping, moving the end and stopping take no longer in a long tune than in a short one, even if it's all black. test/long_tune.stet times them.
- The other pads are arranged just as if a kept one were off.
- None of the examples above plays on by itself after a stop. test/readme.sh runs them.
- The fixed-point motor agrees with a floating-point one.
- `arrange`, making a `Player` and `hand_over` finish without a panic. Their indexes and sums are checked at run time.

The first five are compared with a plain, slow arranger, on crowded, varied and steady random tunes. Those tunes are also played and checked frame by frame, as are three-minute ones that take a motor to its heat limit. Random lessons of tunes, taps, moved ends, stops and handings over are compared with a plain player, answer by answer and frame by frame.

## Speed
test/concert.stet arranges a million notes in 32 parts for 16 pads in about 3 s, and plays the resulting two hours in a little less, which is about 300 ns a step. That needs about 150 MB. Handing the tune over takes about 25 ms and 20 MB more, and playing it again with a tap tried at every step takes up to a fifth longer. A call of `stop` takes about 4 µs there. Arranging takes time in proportion to notes × (parts + pads), and is slowest when heat shortens a part's notes on every pad, since each one then has to be tried.
