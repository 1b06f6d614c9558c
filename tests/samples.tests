// Pads, scores and taps that the other tests share.
import feel { Arrangement, Color, Loudness, Note, Pad, Part, Player, Score, Tap, TapMs, arrange }
import random

// Loud notes have to be 63 ms apart on the quick pad, and 150 ms on the slow. Neither gets warm.
pub const quick = Pad {
  strength: 200,
  comfort_limit: 100,
  response_ms: 10,
  heat_limit_ms: 0,
  cooling_percent: 100,
}

pub const slow = Pad { ..quick, response_ms: 50 }
pub const off = Pad { ..quick, comfort_limit: 0 }

// This one can play sixteenths, and sheds heat faster than its strongest drive makes it.
pub const usual = Pad { ..quick, response_ms: 30, heat_limit_ms: 2000, cooling_percent: 30 }

// Sixteen joined beats take this motor to its heat limit.
pub const hot = Pad { ..usual, comfort_limit: 200, response_ms: 60, cooling_percent: 20 }

// The colors of score_of's first part, and of tap_of's taps.
pub const red = Color { red: 200 }
pub const green = Color { green: 255 }

// A tick is a sixteenth note, of 125 ms.
pub fn score_of(importances: [Int], notes: [Note]) -> Score {
  parts = List.filled_by(importances.size, part => Part {
    importance: importances[part],
    color: Color { red: 200, green: u8(part * 50) },
  })

  Score { beats_per_minute: 120, ticks_per_beat: 4, parts, notes }
}

pub fn hits(part: Size, starts: [u32]) -> List<Note> { held(part, starts, 0) }

pub fn held(part: Size, starts: [u32], length: u32) -> List<Note> {
  starts.map(start => Note { part, start, length })
}

// Four beats of sixteenths, and the beat after them.
pub fn sixteenths() -> Score {
  score_of([1], held(0, List.filled_by(17, tick => u32(tick)), 1))
}

pub fn joined_beats() -> Score {
  score_of([1], held(0, List.filled_by(16, beat => u32(4 * beat)), 4))
}

pub fn tap_of(length_ms: TapMs = 0, loudness: Loudness = 100, pad: Int = 0) -> Tap {
  Tap { pad, loudness, color: green, length_ms }
}

fn pick(edit rng: random.Rng, choices: [Int]) -> Int { choices[rng.below(choices.size)] }

pub type Kind = crowded | varied | sustained | steady | long

pub fn random_case(kind: Kind, seed: u64) -> (Score, List<Pad>) {
  var rng = random.new(seed)
  (score, pads) = match kind {
    :crowded => crowded_case(edit rng)
    :varied => varied_case(edit rng)
    :sustained => sustained_case(edit rng)
    :steady => steady_case(edit rng)
    :long => long_case(edit rng)
  }

  (with_faint_parts(edit rng, score), pads)
}

// Makes some parts black, or so faint that their softer notes come out black.
fn with_faint_parts(edit rng: random.Rng, take score: Score) -> Score {
  faint = [Color {}, Color { red: 1 }, Color { green: 2 }, Color { blue: 4 }]
  for edit part in score.parts {
    if rng.below(4) == 0 { part.color = faint[rng.below(faint.size)] }
  }

  score
}

// A short, crowded tune for a small bench, so that notes often compete for time and for heat.
fn crowded_case(edit rng: random.Rng) -> (Score, List<Pad>) {
  importances = List.filled_by(rng.between(1, 4), _ => rng.below(3))
  notes = List.filled_by(rng.below(25), _ => Note {
    part: rng.below(importances.size),
    start: u32(rng.below(48)),
    length: u32(pick(edit rng, [0, 1, 3, 6, 12])),
    loudness: u8(pick(edit rng, [1, 30, 77, 100])),
  })

  pads = List.filled_by(rng.between(1, 4), _ => Pad {
    strength: pick(edit rng, [90, 300, 5000]),
    comfort_limit: pick(edit rng, [0, 1, 70, 200, 200, 5000, 5000]),
    response_ms: pick(edit rng, [1, 8, 35, 35, 110]),
    heat_limit_ms: u32(pick(edit rng, [0, 30, 80, 200, 600])),
    cooling_percent: pick(edit rng, [0, 3, 10, 30, 70]),
  })

  beats_per_minute = u16(rng.between(80, 160))
  (Score { ..score_of(importances, notes), beats_per_minute, ticks_per_beat: 12 }, pads)
}

fn random_parts(edit rng: random.Rng, count: Size) -> List<Part> {
  List.filled_by(count, _ => Part {
    importance: rng.between(-2, 2),
    color: Color { red: u8(rng.below(256)), green: u8(rng.below(256)), blue: u8(rng.below(256)) },
  })
}

// Up to 16 beats, with numbers from all over their ranges, and often a pad to spare.
fn varied_case(edit rng: random.Rng) -> (Score, List<Pad>) {
  ticks_per_beat = u16(pick(edit rng, [1, 2, 3, 4, 7, 10, 24, 480, 65_535]))
  ticks = rng.between(1, 16) * ticks_per_beat
  parts = random_parts(edit rng, rng.between(1, 6))
  notes = List.filled_by(rng.below(40), _ => Note {
    part: rng.below(parts.size),
    start: u32(rng.below(ticks)),
    length: u32(rng.between(0, pick(edit rng, [0, 1, 4]) * ticks_per_beat)),
    loudness: u8(rng.between(1, 100)),
  })

  pads = List.filled_by(rng.between(1, 7), _ => Pad {
    strength: rng.between(1, pick(edit rng, [10, 300, 5000])),
    comfort_limit: rng.between(0, pick(edit rng, [10, 300, 5000])),
    response_ms: rng.between(1, pick(edit rng, [5, 50, 50, 1000])),
    heat_limit_ms: u32(rng.between(0, pick(edit rng, [50, 500, 5000]))),
    cooling_percent: rng.between(0, pick(edit rng, [10, 100])),
  })

  (Score { beats_per_minute: u16(rng.between(60, 400)), ticks_per_beat, parts, notes }, pads)
}

// Each part has two long notes, and most motors can start any note but not hold it. So pads often
// tie on the notes that they lose and on those that they have, and differ only in heat.
fn sustained_case(edit rng: random.Rng) -> (Score, List<Pad>) {
  importances = List.filled_by(rng.between(1, 6), _ => rng.below(3))
  notes = List.filled_by(2 * importances.size, at => Note {
    part: at / 2,
    start: u32(2 * rng.below(24)),
    length: u32(rng.below(6)),
  })

  pads = List.filled_by(rng.between(2, 4), _ => Pad {
    strength: 200,
    comfort_limit: pick(edit rng, [150, 200]),
    response_ms: pick(edit rng, [10, 20, 40]),
    heat_limit_ms: u32(pick(edit rng, [60, 100, 150, 400])),
    cooling_percent: pick(edit rng, [5, 10, 30]),
  })

  (score_of(importances, notes), pads)
}

// Runs of even notes, at a tempo where some ticks are just too short for a motor or for the lamp.
// How two beats are rounded can then put them on either side of that limit.
fn steady_case(edit rng: random.Rng) -> (Score, List<Pad>) {
  importances = List.filled_by(rng.between(1, 3), _ => rng.below(3))
  var notes = List<Note>()
  for part in 0..importances.size {
    (first, stride, length) = (rng.below(12), rng.between(1, 3), u32(rng.below(2)))
    notes.append(held(part, List.filled_by(rng.below(16), at => u32(first + at * stride)), length))
  }

  pads = List.filled_by(rng.between(1, 3), _ => [quick, usual, slow][rng.below(3)])
  (limit_ms, ticks) = (pick(edit rng, [63, 106, 150, 334, 334]), rng.between(1, 3))
  ticks_per_beat = u16(rng.between(1, 4))
  beats_per_minute = u16(60_000 * ticks / (limit_ms * ticks_per_beat) + 1)
  (Score { ..score_of(importances, notes), beats_per_minute, ticks_per_beat }, pads)
}

// Three minutes that ask more of a motor than it can shed, so that it gets to its heat limit.
fn long_case(edit rng: random.Rng) -> (Score, List<Pad>) {
  beats_per_minute = u16(rng.between(80, 160))
  parts = random_parts(edit rng, 3)
  notes = List.filled_by(1200, _ => Note {
    part: rng.below(parts.size),
    start: u32(rng.below(3 * beats_per_minute * 8)),
    length: u32(rng.below(12)),
    loudness: u8(rng.between(40, 100)),
  })

  pads = List.filled_by(rng.between(1, 2), _ => Pad {
    strength: 200,
    comfort_limit: rng.between(180, 220),
    response_ms: rng.between(15, 45),
    heat_limit_ms: u32(pick(edit rng, [300, 3000, 3000, 3000]) + rng.below(1000)),
    cooling_percent: rng.between(2, 12),
  })

  (Score { beats_per_minute, ticks_per_beat: 8, parts, notes }, pads)
}

// What a caller does next. `play` comes only once the present tune has finished.
pub type Call = step | tap(Tap) | move_end_to(Int) | stop | play(Arrangement)

// A class with three tunes for one bench, or ten if most are stopped. It may tap in every
// millisecond, or seldom.
pub type Lesson { rng: random.Rng, tunes: List<Arrangement>, ms_per_tap: Int, has_stops: Bool }

pub fn Lesson.new(seed: u64, has_stops: Bool = false) -> Lesson {
  var rng = random.new(seed)
  (_, bench) = crowded_case(edit rng)
  tunes = List.filled_by(if has_stops { 10 } else { 3 }, _ => {
    (score, others) = crowded_case(edit rng)
    notes = score.notes.first_items(pick(edit rng, [0, 3, 8, 25]))
    arrange(
      with_faint_parts(edit rng, Score { ..score, notes }),
      List.filled_by(bench.size, at => Pad {
        ..bench[at],
        comfort_limit: others[at % others.size].comfort_limit,
        is_kept_for_taps: rng.below(5) == 0,
      }),
    ) catch _ {
      panic("every note has a part")
    }
  })

  ms_per_tap = pick(edit rng, [1, 10, 100])
  Lesson { rng, tunes, ms_per_tap, has_stops }
}

pub fn Lesson.take_tune(edit self) -> Arrangement? { @tunes.pop() }

// Returns none once the last tune has finished.
pub fn Lesson.next_call(edit self, player: Player) -> Call? {
  // A stop matters most while a motor is moving, and a second one has to change nothing.
  is_busy = player.is_stopped or player.frames.any(frame => frame.vibration > 0)
  if @has_stops and @rng.below(if is_busy { 150 } else { 1500 }) == 0 { return :stop }

  if @rng.below(@ms_per_tap + 1) == 0 {
    return :tap(Tap {
      pad: @rng.between(-1, player.pads.size),
      loudness: u8(pick(edit @rng, [1, 20, 77, 100, 100])),
      color: Color { green: u8(pick(edit @rng, [0, 255, 255])), blue: u8(@rng.below(2) * 99) },
      length_ms: pick(edit @rng, [0, 0, 21, 150, 700]),
    })
  }

  is_over = player.time_ms == player.end_ms
  if @rng.below(if is_over { 3 } else { 2000 }) == 0 {
    return :move_end_to(player.end_ms + @rng.between(-100, 600))
  }

  if is_over { :play(try @take_tune()) } else { :step }
}
