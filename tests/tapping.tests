import feel {
  Arrangement, Color, Frame, Note, Pad, Part, Player, Score, Tap, TapRefusal, Tapped, arrange,
}
import ./helpers { at, handed, record }
import ./samples { green, held, score_of, tap_of, usual }

fn lit(beat_ms: Int, held_ms: Int) -> Tapped { Tapped { beat_ms, held_ms, is_lit: true } }
fn dark(beat_ms: Int, held_ms: Int) -> Tapped { Tapped { beat_ms, held_ms, is_lit: false } }

fn tune_of(starts: [u32], length: u32, pads: [Pad] = [usual]) -> Arrangement {
  arrange(score_of([1], held(0, starts, length)), pads)
}

fn playing(starts: [u32], length: u32, pads: [Pad] = [usual]) -> Player {
  Player(tune_of(starts, length, pads))
}

fn free_until(end_ms: Int) -> Player {
  var player = playing([], 0)
  player.move_end_to(end_ms)
  player
}

// Whether every frame of the tune that's still to come is just as it would be with no taps.
fn keeps_the_tune(tapped: Player, untapped: Player) -> Bool {
  (found, wanted) = (record(tapped)[0], record(at(untapped, tapped.time_ms))[0])
  if (found.start_ms, found.end_ms()) != (wanted.start_ms, wanted.end_ms()) { return false }
  for ms, frame in wanted.frames {
    if frame != Frame {} and frame != found.frames[ms] { return false }
  }

  true
}

test "a tap is played as a note with its beat and length would be" {
  var player = free_until(1000)
  expect player.tap(tap_of(100)) == lit(48, 100)
  expect player.tap(tap_of()) fails :blurred

  score = Score {
    beats_per_minute: 60,
    ticks_per_beat: 1000,
    parts: [Part { importance: 1, color: green }],
    notes: [Note { part: 0, start: 48, length: 100 }],
  }

  var with_note = Player(arrange(score, [usual]))
  with_note.move_end_to(1000)

  recording = record(player)[0]
  expect recording == record(with_note)[0] and recording.end_ms() == 1000
  expect recording.at(47).lamp == Color {}
    and recording.at(48).lamp == green
    and recording.at(165).drive < 0
  for time_ms in 166..=1000 { expect recording.at(time_ms) == Frame {} }
}

fn after_a_tap(time_ms: Int) -> Player {
  var player = free_until(1000)
  _ = player.tap(tap_of(100))
  at(player, time_ms)
}

test "a tap needs 20 ms of stillness after another, and 334 ms after a lit one to be lit" {
  var player = after_a_tap(184)
  expect player.tap(tap_of()) fails :blurred
  player = at(player, 185)
  expect player.tap(tap_of()) == dark(234, 20)
  expect record(player)[0].at(234) == Frame { drive: 13_107, vibration: 81 }

  var sooner = at(player, 332)
  expect sooner.tap(tap_of()) == dark(381, 20)
  player = at(player, 333)
  expect player.tap(tap_of()) == lit(382, 20)
}

test "a tap that comes out black isn't lit, and leaves the lamp to the next" {
  var player = free_until(1000)
  expect player.tap(Tap { pad: 0, color: Color {} }) == dark(48, 20)
  player = at(player, 105)
  expect player.tap(tap_of()) == lit(154, 20)
  expect record(player)[0].at(154).lamp == green
}

test "a tap is held until the next note needs the pad, and never takes a note's light" {
  (time_ms, answer) = each(
    (499, lit(548, 366)),
    (617, lit(666, 248)),
    (618, dark(667, 247)),
    (845, dark(894, 20)),
    (1162, dark(1211, 703)),
  )

  tune = playing([8, 16], 1)
  var player = at(tune, time_ms)
  expect player.tap(tap_of(1000)) == answer
  expect keeps_the_tune(player, tune)
}

test "a tap that's too close to a note is outranked, and changes nothing" {
  var player = at(playing([8, 16], 1), each(846, 1000, 1142, 1143, 1161))
  untapped = record(player)
  expect player.tap(tap_of(1000)) fails :outranked(0)
  expect record(player) == untapped
}

test "a tap that's too close to two notes names the earlier" {
  var player = at(playing([9, 8, 16], 1), 1060)
  expect player.tap(tap_of()) fails :outranked(1)
}

const warm = Pad {
  ..usual,
  comfort_limit: 200,
  response_ms: 40,
  heat_limit_ms: 300,
  cooling_percent: 10,
}

test "a tap gets only the heat that the tune can spare" {
  tune = playing([8], 2, [warm])
  var player = at(tune, 99)
  expect player.tap(tap_of(1000)) == lit(164, 130)
  expect keeps_the_tune(player, tune)
  expect record(player)[0].at(1249).drive > 0 and record(player)[0].at(1250).drive < 0
}

test "a note that needs all the heat leaves room only for a soft tap" {
  tune = playing([8], 16, [warm])
  var player = at(tune, 99)
  expect player.tap(tap_of()) fails :too_hot
  expect player.tap(tap_of(1000, loudness: 20)) == lit(107, 775)
  expect keeps_the_tune(player, tune)
  expect record(player)[0].at(1409).drive > 0 and record(player)[0].at(1410).drive < 0
}

test "a tap is over in time for the last frames" {
  for (time_ms, answer) in [(799, lit(848, 134)), (913, lit(962, 20))] {
    var player = at(free_until(1000), time_ms)
    expect player.tap(tap_of(500)) == answer
    recording = record(player)[0]
    expect recording.at(999).drive < 0
      and recording.at(1000) == Frame {}
      and recording.end_ms() == 1000
  }

  var player = at(free_until(1000), 914)
  expect player.tap(tap_of(500)) fails :too_late
  expect record(player)[0].end_ms() == 1000
  expect record(player)[0].frames.all(frame => frame == Frame {})
}

test "a finished player takes a tap only once its end is moved later" {
  var player = at(free_until(1000), 1000)
  expect player.tap(tap_of()) fails :too_late
  player.move_end_to(500)
  expect player.end_ms == 1000 and not player.step()

  player.move_end_to(2000)
  expect player.hand_over(arrange(score_of([], []), [usual])) fails :still_playing
  expect player.tap(tap_of(loudness: 50)) == lit(1017, 20)
}

test "a kept pad takes taps while another plays held notes" {
  others = [usual, Pad { ..usual, comfort_limit: 0 }]
  starts: List<u32> = [0, 4, 8, 12]
  var player = at(playing(starts, 4, [Pad { ..usual, is_kept_for_taps: true }] + others), 451)
  expect player.tap(tap_of()) == lit(500, 20)
  expect player.tap(tap_of(pad: 1)) fails :outranked(1)
  expect player.tap(tap_of(pad: each(2, 3, -1))) fails :no_pad

  player = at(player, player.end_ms)
  player.hand_over(arrange(score_of([1], held(0, starts, 4)), [usual] + others))
}

test "a note that a pad only doubles outranks a tap" {
  var player = at(playing([0, 4, 8], 4, [usual, usual]), 451)
  expect player.tap(tap_of(pad: each(0, 1))) fails :outranked(1)
}

test "a tap in the rest keeps its distance from the last note of the tune before" {
  resting = handed(playing([0], 1), tune_of([8], 1))
  expect resting.time_ms == -335

  var player = at(resting, -317)
  expect player.tap(tap_of()) fails :blurred
  for (time_ms, answer) in [(-316, dark(-267, 20)), (-194, dark(-145, 20)), (-193, lit(-144, 20))] {
    player = at(resting, time_ms)
    expect player.tap(tap_of()) == answer
    expect keeps_the_tune(player, resting)

    recording = record(player)[0]
    expect recording.at(999).lamp == Color {} and recording.at(1000).lamp == Color { red: 200 }
    expect recording.end_ms() == 1143
  }
}

test "a tap in the rest keeps its distance from the last tap before it" {
  var player = at(free_until(1000), 913)
  expect player.tap(tap_of()) == lit(962, 20)

  // The tap stopped at what's now -335, and its beat was at -373.
  player = at(handed(player, tune_of([8], 1)), -317)
  expect player.tap(tap_of()) fails :blurred
  var sooner = at(player, -89), later = at(player, -88)
  expect sooner.tap(tap_of()) == dark(-40, 20) and later.tap(tap_of()) == lit(-39, 20)
}

test "the steps up to a moved end count toward stillness and light" {
  var player = playing([0], 1)
  player.move_end_to(285)
  player = handed(player, tune_of([8], 1))
  expect player.tap(tap_of()) == lit(-286, 20)
}

test "a tap's heat lengthens the next rest, but not the one that it's in" {
  var player = playing([], 0, [warm])
  player.move_end_to(1000)
  player = at(player, 499)
  expect player.tap(tap_of(1000)).held_ms == 410
  player = at(player, 1000)
  expect player.cool_down_ms() == 2993

  // Heat that's left from before counts too, so the motor has none to spare until it has cooled.
  resting = handed(player, tune_of([8], 2, [warm]))
  expect resting.time_ms == -2994
  player = at(resting, -2900)
  expect player.tap(tap_of()) fails :too_hot
  player = at(player, -1500)
  expect 20 < player.tap(tap_of(1000)).held_ms < 410
  expect keeps_the_tune(player, resting)
}

test "a tap in the rest is within the new comfort limit" {
  var player = handed(playing([], 0), tune_of([8], 1, [Pad { ..usual, comfort_limit: 50 }]))
  expect player.tap(tap_of()) == lit(-286, 20)
  expect record(player)[0].at(-286).vibration == 40

  player = handed(player, tune_of([8], 1, [Pad { ..usual, comfort_limit: 0 }]))
  expect player.tap(tap_of()) fails :no_pad
}

test "a tap that warms a motor that never cools bars a tune that uses it" {
  uncooled = [Pad { ..usual, cooling_percent: 0 }]
  var player = playing([], 0, uncooled)
  player.move_end_to(1000)
  _ = player.tap(tap_of())
  expect handed(player, tune_of([0], 0, uncooled)) fails :never_cools
  expect handed(player, tune_of([], 0, uncooled)).time_ms == -335
}

test "a tap's refusal reads as a sentence" {
  expect "{TapRefusal.no_pad}" == "there's no such pad, or it's off"
  expect "{TapRefusal.too_late}" == "the tap wouldn't be over by the end of the tune"
  expect "{TapRefusal.outranked(3)}" == "the tap is too close to note 3"
  expect "{TapRefusal.blurred}" == "the tap is too soon after an earlier tap or tune"
  expect "{TapRefusal.too_hot}" == "the motor has no heat to spare for the tap"
}
