// Compares tapping, stopping and handing over with a plain version. That one keeps every note and
// tap that a pad has ever had, counts time in steps from the first, and tries a tap's lengths a
// millisecond at a time.
import ../tests/samples { Lesson }

// A note or a tap. `note` is an index only for a note of the present tune. `cut_off` is the pad's
// first step that's off, if a stop cut this short.
data PlainBurst {
  note: Size?,
  shape: Shape,
  color: Color,
  is_lit: Bool,
  start: Int,
  held: Int,
  cut_off: Int? = none,
}

fn PlainBurst.beat(self) -> Int { @start + @shape.spin_up.ms }
fn PlainBurst.finish(self) -> Int { @cut_off else (@beat() + @held + @shape.brake.ms) }

fn PlainBurst.blurs(self, other: PlainBurst) -> Bool {
  other.start - @finish() < 20 and @start - other.finish() < 20
}

// Each stretch's drive and length.
fn PlainBurst.stretches(self, pad: Pad) -> [(Int, Int); 5] {
  ceiling = 32_767 * min(pad.comfort_limit, pad.strength) / pad.strength
  [
    (ceiling, Int(@shape.spin_up.ms) - 1),
    (Int(@shape.spin_up.last_drive), 1),
    (Int(@shape.level), @held),
    (-ceiling, Int(@shape.brake.ms) - 1),
    (Int(@shape.brake.last_drive), 1),
  ]
}

// `heat` is added up from the drives that the player really gave, and `motor` follows them only for
// its speed. `brakes` has the drives that are left after a stop.
data PlainPad {
  pad: Pad,
  motor: Motor,
  bursts: List<PlainBurst> = [],
  heat: Int = 0,
  brakes: List<Int> = [],
}

fn motor_of(pad: Pad) -> Motor { Motor(Pad { ..pad, cooling_percent: 100 }) }

fn PlainPad.heated(self, heat: Int, drive: Int, ms: Int) -> Int {
  made = (drive * drive + 32_766) / 32_767
  max(heat + ms * (made - 32_767 * @pad.cooling_percent / 100), 0)
}

// Whether the motor could play a tap that starts now, and then every later note.
fn PlainPad.can_bear(self, tap: PlainBurst) -> Bool {
  var heat = @heat, step = tap.start
  for burst in [tap] + @bursts.filter(each => each.start > tap.start) {
    heat = @heated(heat, 0, burst.start - step)
    for (drive, ms) in burst.stretches(@pad) {
      heat = @heated(heat, drive, ms)
      if heat > Int(@pad.heat_limit_ms) * 32_767 { return false }
    }

    step = burst.finish()
  }

  true
}

fn PlainPad.refusal(self, tap: PlainBurst, last_step: Int) -> TapRefusal? {
  if tap.finish() > last_step { return :too_late }
  near = @bursts.filter(each => each.blurs(tap))
  if near.filter_map(each => each.note).first() is some(note) { return :outranked(note) }
  if not near.is_empty() { return :blurred }
  if @can_bear(tap) { none } else { :too_hot }
}

// `step` is the first after the stop.
fn PlainPad.stop(edit self, step: Int) {
  var motor = copy @motor, heat = @heat
  loop {
    var drive = motor.drive_toward(0)
    while @heated(heat, drive, 1) > Int(@pad.heat_limit_ms) * 32_767 { drive += 1 }
    heat = @heated(heat, motor.step(drive), 1)
    if drive == 0 and motor.vibration() == 0 { break }
    @brakes.push(drive)
  }

  @bursts.retain(burst => burst.start < step)
  for edit burst in @bursts {
    if burst.beat() >= step { burst.is_lit = false }
    if burst.finish() >= step and burst.cut_off is none { burst.cut_off = step + @brakes.size }
  }
}

fn PlainPad.drive_and_lamp(edit self, step: Int) -> (Int, Color) {
  if not @brakes.is_empty() { return (@brakes.remove(0), Color {}) }
  burst = @bursts.first_where(each => each.start <= step < each.finish()) else return (0, Color {})
  var drive = 0, from = burst.start
  for (each, ms) in burst.stretches(@pad) {
    if step >= from { drive = each }
    from += ms
  }

  if not burst.is_lit or step < burst.beat() { return (drive, Color {}) }
  whole = Int(burst.shape.brake.ms)
  lamp = [burst.color.red, burst.color.green, burst.color.blue].map(
    full => u8(Int(full) * burst.shape.loudness / 100 * min(burst.finish() - step, whole) / whole)
  )

  (drive, Color { red: lamp[0], green: lamp[1], blue: lamp[2] })
}

// `step` is the next one, and `zero` is the step at which the present tune's time is 0.
data PlainBench {
  pads: List<PlainPad>,
  step: Int = 0,
  zero: Int = 0,
  end_ms: Int = 0,
  is_stopped: Bool = false,
}

fn PlainBench.stop(edit self) {
  if not @is_stopped and @step <= @zero + @end_ms {
    for edit plain in @pads { plain.stop(@step) }
    @end_ms = @step - @zero + (@pads.map(plain => plain.brakes.size).max() else 0)
  }

  @is_stopped = true
}

// Returns none if a motor that the tune uses would never be cold.
fn PlainBench.rest_before(self, tune: Arrangement) -> Int? {
  var rest_ms = 334
  for at, plain in @pads {
    if tune.pulses[at].is_empty() { continue }
    if plain.heat > 0 and plain.pad.cooling_percent == 0 { return none }
    while plain.heated(plain.heat, 0, rest_ms) > 0 { rest_ms += 1 }
  }

  rest_ms
}

fn PlainBench.play(edit self, tune: Arrangement, rest_ms: Int) {
  pulses = tune.pulses.flat_map(each => each)
  @zero = @step + rest_ms - min(pulses.map(each => each.start()).min() else 0, 0)
  @end_ms = pulses.map(each => each.finish()).max() else 0
  @is_stopped = false
  for at in 0..@pads.size {
    @pads[at].pad = tune.pads[at]
    @pads[at].motor = motor_of(tune.pads[at])
    for edit burst in @pads[at].bursts { burst.note = none }
    for each in tune.pulses[at] {
      @pads[at].bursts.push(PlainBurst {
        note: each.note,
        shape: each.shape,
        color: each.color,
        is_lit: each.is_lit,
        start: @zero + each.start(),
        held: each.release - each.beat,
      })
    }
  }
}

type Answer = taken(Tapped) | refused(TapRefusal)

fn PlainBench.answer(edit self, tap: Tap) -> Answer {
  plain = @pads.get(tap.pad) else return :refused(:no_pad)
  if plain.pad.comfort_limit == 0 { return :refused(:no_pad) }
  if @is_stopped { return :refused(:too_late) }

  shape = Shape(Motor(plain.pad), tap.loudness)
  var burst = PlainBurst {
    note: none,
    shape,
    color: tap.color,
    is_lit: false,
    start: @step,
    held: 20,
  }

  last_step = @zero + @end_ms
  if plain.refusal(burst, last_step) is some(reason) { return :refused(reason) }
  while burst.held < tap.length_ms
      and plain.refusal(PlainBurst { ..burst, held: burst.held + 1 }, last_step) is none {
    burst.held += 1
  }

  colors = [tap.color.red, tap.color.green, tap.color.blue]
  burst.is_lit = colors.any(full => Int(full) * tap.loudness / 100 > 0)
    and plain.bursts.all(each => not each.is_lit or (each.beat() - burst.beat()).abs() >= 334)
  @pads[tap.pad].bursts.push(burst)
  :taken(Tapped { beat_ms: burst.beat() - @zero, held_ms: burst.held, is_lit: burst.is_lit })
}

// Returns the answer to each tap.
fn compare_lesson(seed: u64, has_stops: Bool = false) -> List<Answer> {
  var lesson = Lesson(seed, has_stops), answers = List<Answer>()
  first = lesson.take_tune() else panic("a lesson has a tune")
  var player = Player(first)
  var bench = PlainBench { pads: first.pads.map(pad => PlainPad { pad, motor: motor_of(pad) }) }
  bench.play(first, 0)
  while lesson.next_call(player) is some(call) {
    match call {
      :tap(tap) => {
        answer = Answer.taken(player.tap(tap)) catch reason { :refused(reason) }
        expect answer == bench.answer(tap)
        answers.push(answer)
      }
      :move_end_to(end_ms) => {
        player.move_end_to(end_ms)
        if not bench.is_stopped { bench.end_ms = max(bench.end_ms, end_ms) }
      }
      :stop => {
        player.stop()
        bench.stop()
      }
      :play(next) => {
        if bench.rest_before(next) is some(rest_ms) {
          player.hand_over(next)
          bench.play(next, rest_ms)
        } else {
          expect player.hand_over(next) fails :never_cools
        }
      }
      :step => {
        expect player.step() and player.time_ms == bench.step - bench.zero
        for at, frame in player.frames {
          expect (Int(frame.drive), frame.lamp) == bench.pads[at].drive_and_lamp(bench.step)
          bench.pads[at].heat = bench.pads[at].heated(bench.pads[at].heat, frame.drive, 1)
          _ = bench.pads[at].motor.step(frame.drive)
        }

        bench.step += 1
      }
    }

    expect player.end_ms == bench.end_ms
  }

  answers
}

test "tapping agrees with the plain version" (seed: u64) { _ = compare_lesson(seed) }

test "stopping agrees with the plain version" (seed: u64) {
  _ = compare_lesson(seed, has_stops: true)
}

test "the lessons get every kind of answer" {
  answers = List.filled_by(10, seed => compare_lesson(u64(seed))).flat_map(each => each)
  for reason in [TapRefusal.no_pad, :too_late, :blurred, :too_hot] {
    expect answers.has(:refused(reason))
  }

  expect answers.any(answer => answer is :refused(:outranked(_)))
  for is_lit in [false, true] {
    expect answers.count(answer => answer is :taken(tapped) and tapped.is_lit == is_lit) > 20
  }
}
