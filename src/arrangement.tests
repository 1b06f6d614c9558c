// Compares the arranger with a plain version, which shares none of its code. That one tries a note
// or a millisecond at a time, and checks the pad's whole plan again after each.
import ../tests/samples { Kind, random_case }
import ./score { Note }

data PlainPulse {
  note: Size,
  level: Int,
  start: Int,
  beat: Int,
  release: Int,
  finish: Int,
  // The drives in the last milliseconds before the beat and before the finish.
  last_drives: (Int, Int),
}

fn plain_ms(tune: Score, tick: Int) -> Int {
  tick * 60_000 / tune.beats_per_minute / tune.ticks_per_beat
}

fn plain_ceiling(onto: Pad) -> Int {
  32_767 * min(onto.comfort_limit, onto.strength) / onto.strength
}

fn plain_heat(drive: Int) -> Int { (drive * drive + 32_766) / 32_767 }

// A millisecond of a first-order lag. Speeds are in 65,536ths of a level. This rounds as the model
// does, since a motor that lands right on a threshold would otherwise differ by a millisecond.
fn plain_lag(onto: Pad, speed: Int, drive: Int) -> Int {
  speed + ((drive * 65_536 - speed) * ((1 << 30) / onto.response_ms)).floor_div(1 << 30)
}

// Returns how long it takes, and its last drive.
fn plain_spin_up(onto: Pad, level: Int) -> (Int, Int) {
  ceiling = plain_ceiling(onto)
  var speed = 0, ms = 1

  // The last millisecond is the first in which less than the ceiling would close the gap.
  while (level * 65_536 - speed) * onto.response_ms >= ceiling * 65_536 - speed {
    speed = plain_lag(onto, speed, ceiling)
    ms += 1
  }

  (ms, (speed + (level * 65_536 - speed) * onto.response_ms) / 65_536)
}

fn plain_brake(onto: Pad, level: Int) -> (Int, Int) {
  var speed = level * 65_536, ms = 0, needed = 0

  // Friction takes off the last half of a level.
  while speed >= 32_768 {
    needed = (speed * (onto.response_ms - 1)).ceil_div(65_536)
    speed = plain_lag(onto, speed, -plain_ceiling(onto))
    ms += 1
  }

  (ms, -min(needed, plain_ceiling(onto)))
}

fn plain_pulse(tune: Score, onto: Pad, note: Size) -> PlainPulse {
  ceiling = plain_ceiling(onto)
  level = (ceiling * tune.notes[note].loudness).ceil_div(125)
  beat = plain_ms(tune, tune.notes[note].start)
  (spin_up_ms, last_start) = plain_spin_up(onto, level)
  (brake_ms, last_brake) = plain_brake(onto, level)
  PlainPulse {
    note,
    level,
    start: beat - spin_up_ms,
    beat,
    release: beat + 20,
    finish: beat + 20 + brake_ms,
    last_drives: (last_start, last_brake),
  }
}

fn can_be_played(onto: Pad, plan: [PlainPulse]) -> Bool {
  ceiling = plain_ceiling(onto)
  var heat = 0, last_finish = -1_000_000
  for each in plan {
    if each.start - last_finish < 20 { return false }
    for (drive, ms) in [
      (0, each.start - last_finish),
      (ceiling, each.beat - each.start - 1),
      (each.last_drives.0, 1),
      (each.level, each.release - each.beat),
      (ceiling, each.finish - each.release - 1),
      (each.last_drives.1, 1),
    ] {
      heat = max(heat + ms * (plain_heat(drive) - 32_767 * onto.cooling_percent / 100), 0)
      if heat > Int(onto.heat_limit_ms) * 32_767 { return false }
    }

    last_finish = each.finish
  }

  true
}

// One pad's pulses, and the notes that were offered to it and didn't fit.
data PlainPlan { pulses: List<PlainPulse> = [], omitted: List<Omitted> = [] }

// Why a plan stopped being playable when a note was added to it.
fn plain_reason(tune: Score, tried: [PlainPulse], note: Size) -> Reason {
  for at in 1..tried.size {
    (first, second) = (tried[at - 1], tried[at])
    if second.start - first.finish >= 20 and not blur_as_written(tune, first, second) { continue }
    winner = if first.note == note { second.note } else { first.note }
    is_own = tune.notes[winner].part == tune.notes[note].part
    return if is_own { :blurred(winner) } else { :outranked(winner) }
  }

  :too_hot
}

fn plain_written_gap(tune: Score, one: PlainPulse, other: PlainPulse) -> Int {
  plain_ms(tune, (Int(tune.notes[one.note].start) - tune.notes[other.note].start).abs())
}

// Whether two notes would leave too little stillness, held for 20 ms and their written gap apart.
fn blur_as_written(tune: Score, first: PlainPulse, second: PlainPulse) -> Bool {
  first_finish = 20 + (first.finish - first.release)
  second_start = plain_written_gap(tune, first, second) - (second.beat - second.start)
  second_start - first_finish < 20
}

fn plain_weakness(tune: Score, tick: Int) -> Int {
  [1, 2, 4].count(division => tick * division % tune.ticks_per_beat != 0)
}

fn with_notes(tune: Score, notes: [Int], onto: Pad, take plan: PlainPlan) -> PlainPlan {
  in_turn = notes.sorted_by(note => {
    start = Int(tune.notes[note].start)
    (loudness, length) = (Int(tune.notes[note].loudness), Int(tune.notes[note].length))
    (plain_weakness(tune, start), plain_ms(tune, start), -loudness, -length)
  })

  for note in in_turn {
    tried = (plan.pulses + [plain_pulse(tune, onto, note)]).sorted_by(each => each.beat)
    var blurs = false
    for second in 0..tried.size {
      if tried[..second].any(first => blur_as_written(tune, first, tried[second])) { blurs = true }
    }

    if not blurs and can_be_played(onto, tried) {
      plan.pulses = tried
    } else {
      plan.omitted.push(Omitted { note, reason: plain_reason(tune, tried, note) })
    }
  }

  plan
}

fn lengthen_part(tune: Score, part: Int, onto: Pad, edit plan: [PlainPulse]) {
  for at in 0..plan.size {
    note = tune.notes[plan[at].note]
    while note.part == part and plan[at].release < plain_ms(tune, note.start + note.length) {
      before = plan[at]
      plan[at] = PlainPulse { ..before, release: before.release + 1, finish: before.finish + 1 }
      if not can_be_played(onto, plan) {
        plan[at] = before
        break
      }
    }
  }
}

fn plain_held_ms(tune: Score, part: Int, onto: Pad, take plan: List<PlainPulse>) -> Int {
  lengthen_part(tune, part, onto, edit plan)
  plan.filter(each => tune.notes[each.note].part == part).sum(each => each.release - each.beat)
}

// How much longer a part's notes in a plan would be held with no heat limit.
fn plain_ms_lost_to_heat(tune: Score, part: Int, onto: Pad, plan: [PlainPulse]) -> Int {
  unlimited = Pad { ..onto, heat_limit_ms: u32.max_value() }
  plain_held_ms(tune, part, unlimited, plan) - plain_held_ms(tune, part, onto, plan)
}

fn plain_ranking(tune: Score) -> List<Int> {
  List.filled_by(tune.parts.size, part => part).sorted_by(part => -tune.parts[part].importance)
}

fn plain_offered(pads: [Pad]) -> List<Int> {
  List
    .filled_by(pads.size, at => at)
    .filter(at => pads[at].comfort_limit > 0)
    .sorted_by(at => (-pads[at].response_ms, -min(pads[at].strength, pads[at].comfort_limit)))
}

fn plain_plans(tune: Score, pads: [Pad]) -> List<PlainPlan> {
  var plans = List.filled(pads.size, PlainPlan {})
  notes = List.filled_by(tune.notes.size, note => note)
  for part in plain_ranking(tune) {
    own = notes.filter(note => tune.notes[note].part == part)
    best = plain_offered(pads).min_by(at => {
      tried = with_notes(tune, own, pads[at], plans[at])
      lost = tried.omitted.size - plans[at].omitted.size
      (lost, plans[at].pulses.size, plain_ms_lost_to_heat(tune, part, pads[at], tried.pulses))
    }) else break

    plans[best] = with_notes(tune, own, pads[best], plans[best])
    lengthen_part(tune, part, pads[best], edit plans[best].pulses)
  }

  plans
}

// What each pad plays once the spare ones have taken turns at doubling the parts.
fn plain_doubled(tune: Score, pads: [Pad], plans: [PlainPlan]) -> List<List<PlainPulse>> {
  var doubled = plans.map(plan => plan.pulses)
  played = doubled.flat_map(pulses => pulses.map(each => Int(each.note))).sorted()
  var turns = plain_ranking(tune)
  for at in plain_offered(pads) {
    for _ in tune.parts {
      if not doubled[at].is_empty() { break }
      part = turns.remove(0)
      turns.push(part)
      own = played.filter(note => tune.notes[note].part == part)
      doubled[at] = with_notes(tune, own, pads[at], PlainPlan {}).pulses
      lengthen_part(tune, part, pads[at], edit doubled[at])
    }
  }

  doubled
}

// Which of a pad's notes light its lamp. It takes them by importance, stress and time.
fn plain_lit(tune: Score, plan: [PlainPulse]) -> List<Size> {
  ranking = plain_ranking(tune)
  in_turn = plan.sorted_by(each => {
    note = tune.notes[each.note]
    (
      ranking.find(note.part) else panic("every part is ranked"),
      plain_weakness(tune, note.start),
      each.beat,
    )
  })

  var lit = List<PlainPulse>()
  for each in in_turn {
    note = tune.notes[each.note]
    color = tune.parts[note.part].color
    if [color.red, color.green, color.blue].all(full => Int(full) * note.loudness / 100 == 0) {
      continue
    }

    is_free = lit.all(
      other => (other.beat - each.beat).abs() >= 334 and plain_written_gap(tune, other, each) >= 334
    )

    if is_free { lit.push(each) }
  }

  lit.map(each => each.note).sorted()
}

test "the arranger agrees with the plain version" (seed: u64) {
  (tune, pads) = random_case(each(Kind.crowded, :varied, :sustained, :steady), seed)
  arranged = arrange(tune, pads)
  plans = plain_plans(tune, pads)
  for at, plan in plans {
    played = arranged.played.filter(each => each.pad == at)
    expect played.map(each => each.note) == plan.pulses.map(each => each.note).sorted()
  }

  if pads.any(each => each.comfort_limit > 0) {
    expect arranged.omitted == plans.flat_map(plan => plan.omitted).sorted_by(each => each.note)
  }

  for at, expected in plain_doubled(tune, pads, plans) {
    pulses = arranged.pulses[at].map(each => PlainPulse {
      note: each.note,
      level: each.shape.level,
      start: each.start(),
      beat: each.beat,
      release: each.release,
      finish: each.finish(),
      last_drives: (each.shape.spin_up.last_drive, each.shape.brake.last_drive),
    })

    expect pulses == expected

    lit = arranged.pulses[at].filter(each => each.is_lit)
    expect lit.map(each => each.note).sorted() == plain_lit(tune, expected)
    if plans[at].pulses.is_empty() {
      // A spare pad doubles only played notes, and is idle only if it can play none of them.
      can_double = pads[at].comfort_limit > 0
        and arranged.played.any(each => can_be_played(pads[at], [
          plain_pulse(tune, pads[at], each.note),
        ]))

      expect pulses.is_empty() != can_double and can_be_played(pads[at], pulses)
      expect pulses.all(doubled => arranged.played.any(each => each.note == doubled.note))
    }
  }
}

// Each pad's notes, and whether each is lit.
fn played_and_lit(arranged: Arrangement) -> List<List<(Size, Bool)>> {
  arranged.pulses.map(pulses => pulses.map(each => (each.note, each.is_lit)))
}

test "a tune of one part is played and lit alike, however many beats later it's written" (
  seed: u64,
  beats: u16,
) {
  (drawn, bench) = random_case(each(Kind.crowded, :varied, :steady), seed)

  // The rule asks for ticks of at least 1 ms, and heat to spare.
  ticks_per_beat = min(drawn.ticks_per_beat, 60_000 / drawn.beats_per_minute)
  pads = bench.map(pad => Pad { ..pad, heat_limit_ms: u32.max_value() })
  notes = drawn.notes.map(note => Note { ..note, part: 0 })
  tune = Score { ..drawn, ticks_per_beat, parts: drawn.parts[..1], notes }

  later = notes.map(note => Note { ..note, start: note.start + u32(beats) * ticks_per_beat })
  (wanted, found) = (arrange(tune, pads), arrange(Score { ..tune, notes: later }, pads))
  expect found.played == wanted.played and found.omitted == wanted.omitted
  expect played_and_lit(found) == played_and_lit(wanted)
}
