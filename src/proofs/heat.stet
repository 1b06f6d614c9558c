// Why one allowance can stand for the whole rest of a tune.
part of heat

pub spec fn warmth_after_all(pad: Pad, before: Warmth, pulses: [Pulse]) -> Warmth {
  last = pulses.last() else return before
  warmth_after(pad, warmth_after_all(pad, before, pulses[..pulses.size - 1]), last.burst())
}

pub proof fn cool_in_two_parts(pad: Pad, before: Warmth, early: [Pulse], late: [Pulse]) {
  claim stays_cool(pad, before, early + late)
    == (stays_cool(pad, before, early)
      and stays_cool(pad, warmth_after_all(pad, before, early), late))
  decreases early.size

  if early.last() is some(last) {
    spec front = early[..early.size - 1]
    cool_in_two_parts(pad, before, front, [last] + late)
    cool_in_two_parts(pad, before, front, [last])

    // The last early pulse leaves the motor as warm, whichever part it's counted in.
    spec middle = warmth_after_all(pad, before, front)
    prove stays_cool(pad, middle, [last] + late)
      == (stays_cool(pad, middle, [last])
        and stays_cool(pad, warmth_after(pad, middle, last.burst()), late))
  }
}

// Whether one state would be no hotter than another, if both rested until the same time.
spec fn is_cooler(pad: Pad, state: Warmth, other: Warmth) -> Bool {
  state.heat + state.time * cooling_of(pad) <= other.heat + other.time * cooling_of(pad)
}

pub proof fn cooler_stays_cool(pad: Pad, cooler: Warmth, warmer: Warmth, pulses: [Pulse]) {
  require is_cooler(pad, cooler, warmer), stays_cool(pad, warmer, pulses)
  claim stays_cool(pad, cooler, pulses)
  decreases pulses.size

  if pulses.first() is some(first) {
    cooler_stays_cool(
      pad,
      warmth_after(pad, cooler, first.burst()),
      warmth_after(pad, warmer, first.burst()),
      pulses[1..],
    )
  }
}

proof fn resting_is_cooler(pad: Pad, before: Warmth, pulses: [Pulse]) {
  require every pulse in pulses { pulse.beat <= pulse.release }
  claim is_cooler(pad, before, warmth_after_all(pad, before, pulses))
  decreases pulses.size

  if pulses.last() is some(last) {
    resting_is_cooler(pad, before, pulses[..pulses.size - 1])
    spec earlier = warmth_after_all(pad, before, pulses[..pulses.size - 1])
    spec course = course_of(pad, earlier, last.burst())
    spec ceiling = ceiling_of(pad)

    // None of the five stretches sheds more heat than resting would.
    sheds_at_most(pad, course.at_start, ceiling, last.shape.spin_up.ms - 1)
    sheds_at_most(pad, course.near_beat, last.shape.spin_up.last_drive, 1)
    sheds_at_most(pad, course.at_beat, last.shape.level, last.release - last.beat)
    sheds_at_most(pad, course.at_release, ceiling, last.shape.brake.ms - 1)
    sheds_at_most(pad, course.near_finish, last.shape.brake.last_drive, 1)
  }
}

proof fn sheds_at_most(pad: Pad, heat: Int, drive: Int, ms: Int) {
  require ms >= 0
  claim warmed(pad, heat, drive, ms) >= heat - ms * cooling_of(pad)
}

// Leaving pulses out never makes the others too hot.
pub proof fn cooler_without(
  pad: Pad,
  before: Warmth,
  early: [Pulse],
  gone: [Pulse],
  late: [Pulse],
) {
  require stays_cool(pad, before, early + gone + late)
  require every pulse in gone { pulse.beat <= pulse.release }
  claim stays_cool(pad, before, early + late)

  spec middle = warmth_after_all(pad, before, early)
  cool_in_two_parts(pad, before, early, gone + late)
  resting_is_cooler(pad, middle, gone)
  cooler_stays_cool(pad, middle, warmth_after_all(pad, middle, gone), late)
}

spec fn allowance_for(pad: Pad, pulses: [Pulse]) -> Int {
  pulse = pulses.first() else return 0
  limit = heat_limit_of(pad)
  at_finish = if pulses.size > 1 {
    min(
      allowance_for(pad, pulses[1..]) + (pulses[1].start() - pulse.finish()) * cooling_of(pad),
      limit,
    )
  } else {
    limit
  }

  shape = pulse.shape
  flat_out = net_heating(pad, ceiling_of(pad))
  near_finish = min(at_finish - net_heating(pad, shape.brake.last_drive), limit)
  at_release = min(near_finish - (shape.brake.ms - 1) * flat_out, limit)
  at_beat = min(at_release - (pulse.release - pulse.beat) * net_heating(pad, shape.level), limit)
  near_beat = min(at_beat - net_heating(pad, shape.spin_up.last_drive), limit)
  min(near_beat - (shape.spin_up.ms - 1) * flat_out, limit)
}

pub spec fn is_allowance_for(pad: Pad, allowance: Allowance?, pulses: [Pulse]) -> Bool {
  found = allowance else return pulses.is_empty()
  pulses.size > 0 and found.time == pulses[0].start() and found.heat == allowance_for(pad, pulses)
}

// An allowance is exact, provided that the pulses can be played from some state.
pub proof fn allowance_decides(pad: Pad, known: Warmth, tried: Warmth, pulses: [Pulse]) {
  require pulses.size > 0, stays_cool(pad, known, pulses)
  claim allowance_for(pad, pulses) >= 0
  claim stays_cool(pad, tried, pulses)
    == (tried.heat - (pulses[0].start() - tried.time) * cooling_of(pad)
      <= allowance_for(pad, pulses))
  decreases pulses.size

  if pulses.size > 1 {
    spec known_next = warmth_after(pad, known, pulses[0].burst())
    allowance_decides(pad, known_next, known_next, pulses[1..])
    allowance_decides(pad, known_next, warmth_after(pad, tried, pulses[0].burst()), pulses[1..])
  }
}

// What `can_play` looks at.
pub spec fn allows(pad: Pad, before: Warmth, burst: Burst, next: Allowance?) -> Bool {
  course = course_of(pad, before, burst)
  if course.peak() > heat_limit_of(pad) { return false }
  allowance = next else return true
  course.at_finish - (allowance.time - burst.finish()) * cooling_of(pad) <= allowance.heat
}

pub proof fn allows_what_stays_cool(
  pad: Pad,
  known: Warmth,
  before: Warmth,
  pulse: Pulse,
  next: Allowance?,
  rest: [Pulse],
) {
  require is_allowance_for(pad, next, rest), stays_cool(pad, known, rest)
  claim allows(pad, before, pulse.burst(), next) == stays_cool(pad, before, [pulse] + rest)

  if rest.size > 0 {
    allowance_decides(pad, known, warmth_after(pad, before, pulse.burst()), rest)
  }
}
