// Arranges a bar of samba for three children, and draws what each one feels and sees.
import feel { Arrangement, Color, Frame, Loudness, Note, Pad, Part, Player, Reason, Score }

// A row has a character for each sixteenth: X is a loud note, x is a soft one, and - holds it.
table Instrument | importance: Int | color: Color                   | row: Str {
  bass           | 4               | Color { red: 255 }             | "x-......X---...."
  clave          | 3               | Color { green: 255 }           | "X..X..X...X.X..."
  shaker         | 2               | Color { blue: 255 }            | "XxxxXxxxXxxxXxxx"
  whistle        | 1               | Color { red: 255, green: 255 } | "X...XXX.......X-"
}

const children: List<Text> = ["Ada", "Ben", "Cleo"]

const pads = [
  Pad {
    strength: 300,
    comfort_limit: 200,
    response_ms: 60,
    heat_limit_ms: 2000,
    cooling_percent: 30,
  },
  Pad {
    strength: 150,
    comfort_limit: 60,
    response_ms: 45,
    heat_limit_ms: 1000,
    cooling_percent: 30,
  },
  Pad {
    strength: 120,
    comfort_limit: 120,
    response_ms: 15,
    heat_limit_ms: 500,
    cooling_percent: 25,
  },
]

const column_ms = 25

fn samba() -> Score {
  var notes = List<Note>()
  for part, instrument in Instrument.all {
    for tick, mark in instrument.row.bytes {
      if mark is not 'X' | 'x' { continue }
      length = instrument.row.skip(tick + 1, "-") - tick
      loudness: Loudness = if mark == 'X' { 100 } else { 50 }
      notes.push(Note { part, start: u32(tick), length: u32(length), loudness })
    }
  }

  parts = Instrument.all.map(each => Part { importance: each.importance, color: each.color })
  Score { beats_per_minute: 120, ticks_per_beat: 4, parts, notes }
}

fn main() {
  score = samba()
  arrangement = feel.arrange(score, pads)

  var felt = List<Text>.filled(pads.size, ""), seen = List<Text>.filled(pads.size, ""), beats = ""
  var player = Player(arrangement)
  while player.step() {
    // A real bench would send every frame to its motors and lamps, and then wait a millisecond.
    if player.time_ms % column_ms != 0 { continue }
    beats.push(if player.time_ms % 500 == 0 { '|' } else { ' ' })
    for pad, frame in player.frames {
      felt[pad].push_char(bar_for(frame, pads[pad]))
      seen[pad].push_char(letter_for(frame.lamp))
    }
  }

  print_row("beats", beats)
  for pad, child in children {
    print_row("{child} feels", felt[pad])
    print_row("{child} sees", seen[pad])
  }

  print_summary(score, arrangement)
}

fn print_row(label: Str, row: Str) { Console.print("{label.pad_end(11)}{row}".trim_end()) }

// A full bar would be the child's comfort limit.
fn bar_for(frame: Frame, pad: Pad) -> Char {
  " ▁▂▃▄▅▆▇█".char_list()[(frame.vibration * 8).ceil_div(pad.comfort_limit)]
}

fn letter_for(lamp: Color) -> Char {
  match (lamp.red > 0, lamp.green > 0, lamp.blue > 0) {
    (true, true, _) => 'y'
    (true, _, _) => 'r'
    (_, true, _) => 'g'
    (_, _, true) => 'b'
    else => ' '
  }
}

fn print_summary(score: Score, arrangement: Arrangement) {
  Console.print("")
  for part, pad in arrangement.part_pads {
    child = if pad is some(index) { children[index] } else { "nobody" }
    Console.print("The {Instrument.all[part].name} goes to {child}.")
  }

  Console.print("\n{arrangement.played.size} of {score.notes.size} notes are played. Omitted:")
  for omitted in arrangement.omitted {
    Console.print("  {describe(score, omitted.note)} {explain(score, omitted.reason)}")
  }
}

fn describe(score: Score, index: Size) -> Text {
  note = score.notes[index]
  "the {Instrument.all[note.part].name} at tick {note.start}"
}

fn explain(score: Score, reason: Reason) -> Text {
  match reason {
    :blurred(other) => "would blur into {describe(score, other)}"
    :outranked(other) => "gives way to {describe(score, other)}"
    :too_hot => "would overheat the motor"
    :no_pad => "has no pad that's on"
  }
}
