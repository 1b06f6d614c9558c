// Compares the arranger with a plain version, which shares none of its code. That one tries a note
// or a millisecond at a time, and checks the pad's whole plan again after each.
import ../tests/samples { random_case }

data PlainPulse { note: Size, level: Int, start: Int, beat: Int, release: Int, stop: Int }

fn plain_ms(tune: Score, tick: Int) -> Int {
  tick * 60_000 / tune.beats_per_minute / tune.ticks_per_beat
}

fn plain_ceiling(onto: Pad) -> Int {
  32_767 * min(onto.comfort_limit, onto.strength) / onto.strength
}

fn plain_heat(drive: Int) -> Int { (drive * drive + 32_766) / 32_767 }

// How long a first-order lag takes to shrink a gap to some size.
fn lag_ms(onto: Pad, gap: Int, size: Int) -> Int {
  var left = F64(gap), ms = 0
  while left > F64(size) {
    left -= left / F64(onto.response_ms)
    ms += 1
  }

  ms
}

fn plain_pulse(tune: Score, onto: Pad, note: Size) -> PlainPulse {
  ceiling = plain_ceiling(onto)
  level = (ceiling * tune.notes[note].loudness).ceil_div(125)
  beat = plain_ms(tune, tune.notes[note].start)
  PlainPulse {
    note,
    level,
    start: beat - lag_ms(onto, ceiling, ceiling - level),
    beat,
    release: beat + 20,
    // Friction takes off the last half of a level.
    stop: beat + 20 + lag_ms(onto, 2 * (ceiling + level), 2 * ceiling + 1),
  }
}

fn is_playable(onto: Pad, plan: [PlainPulse]) -> Bool {
  ceiling = plain_ceiling(onto)
  var heat = 0, last_stop = -1_000_000
  for each in plan {
    if each.start - last_stop < 20 { return false }
    for (drive, ms) in [
      (0, each.start - last_stop),
      (ceiling, each.beat - each.start),
      (each.level, each.release - each.beat),
      (ceiling, each.stop - each.release),
    ] {
      heat = max(heat + ms * (plain_heat(drive) - 32_767 * onto.cooling_percent / 100), 0)
      if heat > Int(onto.heat_limit_ms) * 32_767 { return false }
    }

    last_stop = each.stop
  }

  true
}

fn with_part(tune: Score, part: Int, onto: Pad, take plan: List<PlainPulse>) -> List<PlainPulse> {
  var notes = List.filled_by(tune.notes.size, note => note)
  notes.retain(note => tune.notes[note].part == part)
  notes.sort_by(note => {
    // These tunes have 12 ticks in a beat.
    start = tune.notes[note].start
    ([12, 6, 3].count(ticks => start % ticks != 0), start, 100 - tune.notes[note].loudness)
  })

  for note in notes {
    tried = (plan + [plain_pulse(tune, onto, note)]).sorted_by(each => each.beat)
    if is_playable(onto, tried) { plan = tried }
  }

  plan
}

fn lengthen_part(tune: Score, part: Int, onto: Pad, edit plan: [PlainPulse]) {
  for at in 0..plan.size {
    note = tune.notes[plan[at].note]
    while note.part == part and plan[at].release < plain_ms(tune, note.start + note.length) {
      before = plan[at]
      plan[at] = PlainPulse { ..before, release: before.release + 1, stop: before.stop + 1 }
      if not is_playable(onto, plan) {
        plan[at] = before
        break
      }
    }
  }
}

fn plain_plans(tune: Score, pads: [Pad]) -> List<List<PlainPulse>> {
  var plans = List.filled(pads.size, List<PlainPulse>())
  parts = List.filled_by(tune.parts.size, part => part)
  usable = List.filled_by(pads.size, at => at).filter(at => pads[at].comfort_limit > 0)
  for part in parts.sorted_by(part => -tune.parts[part].importance) {
    best = usable.min_by(at => {
      gained = with_part(tune, part, pads[at], plans[at]).size - plans[at].size
      felt = min(pads[at].strength, pads[at].comfort_limit)
      (-gained, plans[at].size, -pads[at].response_ms, -felt)
    }) else break

    plans[best] = with_part(tune, part, pads[best], plans[best])
    lengthen_part(tune, part, pads[best], edit plans[best])
  }

  plans
}

test "the arranger agrees with the plain version" (seed: u64) {
  (tune, pads) = random_case(seed)
  arranged = arrange(tune, pads)
  for at, plan in plain_plans(tune, pads) {
    played = arranged.played.filter(each => each.pad == at)
    expect played.map(each => each.note) == plan.map(each => each.note).sorted()

    pulses = arranged.pulses[at].map(each => PlainPulse {
      note: each.note,
      level: each.shape.level,
      start: each.start(),
      beat: each.beat,
      release: each.release,
      stop: each.stop(),
    })

    if plan.is_empty() {
      // A spare pad doubles only played notes, and is idle only if it can play none of them.
      can_double = pads[at].comfort_limit > 0
        and arranged.played.any(each => is_playable(pads[at], [
          plain_pulse(tune, pads[at], each.note),
        ]))

      expect pulses.is_empty() != can_double and is_playable(pads[at], pulses)
      expect pulses.all(doubled => arranged.played.any(each => each.note == doubled.note))
    } else {
      expect pulses == plan
    }
  }
}
