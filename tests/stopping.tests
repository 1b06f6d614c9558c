import feel { Arrangement, Color, Frame, Note, Pad, Part, Player, Score, Tapped, arrange }
import ./helpers { at, finished, frames_of, handed }
import ./samples { held, hot, joined_beats, off, red, score_of, tap_of, usual }

// Played whole on the usual pad, the beats are at 1000 and 2000, and the last frames at 2518.
fn tune(pads: [Pad] = [usual]) -> Arrangement { arrange(score_of([1], held(0, [8, 16], 4)), pads) }

fn stopped_at(take player: Player, time_ms: Int) -> Player {
  player = at(player, time_ms)
  player.stop()
  player
}

// A pad has to brake in the dark for just this long, and then be off until the last frames.
fn expect_braking(player: Player, ms: Int, end_ms: Int, pad: Size = 0) {
  frames = frames_of(player, pad)
  expect player.end_ms == end_ms and frames.size == end_ms - player.time_ms
  expect frames[..ms].all(frame => frame.drive < 0 and frame.lamp == Color {})
  expect frames[ms..].all(frame => frame == Frame {}) and ms < frames.size
}

test "a stop darkens the lamp and brakes the motor from the next frame, and drops later notes" {
  arrangement = tune()
  var player = stopped_at(Player(arrangement), 1100)
  expect player.is_stopped and player.frames[0].lamp == red
  expect_braking(player, 18, 1119)
  expect arrangement.played.map(played => played.note) == [0, 1]

  expect frames_of(stopped_at(player, 1110)) == frames_of(at(player, 1110))
  expect frames_of(stopped_at(player, 1119)).is_empty()
}

test "a motor brakes from whatever speed it has" {
  (time_ms, braking_ms, end_ms) = each((-1, 0, 0), (500, 0, 501), (970, 12, 983), (1505, 12, 1518))
  expect_braking(stopped_at(Player(tune()), time_ms), braking_ms, end_ms)
}

test "a motor that's already braking has the drives that it would have had" {
  player = at(Player(tune()), 1505)
  expect frames_of(player)[0].lamp != Color {}
  expect frames_of(stopped_at(player, 1505))
    == frames_of(player)[..13].map(frame => Frame { ..frame, lamp: Color {} })
}

test "the end waits for the slowest motor, and nothing starts the bench again" {
  arrangement = tune([usual, Pad { ..usual, response_ms: 100 }])
  stopped = stopped_at(Player(arrangement), 1100)
  expect_braking(stopped, 18, 1160)
  expect_braking(stopped, 59, 1160, pad: 1)

  var player = at(stopped, 1130)
  expect player.hand_over(arrangement) fails :still_playing
  for time_ms in [1130, 1160] {
    player = at(player, time_ms)
    player.move_end_to(5000)
    expect player.tap(tap_of()) fails :too_late
    expect player.end_ms == 1160 and frames_of(player, 1) == frames_of(at(stopped, time_ms), 1)
  }
}

test "a tap is too late even if it would be over before a slow motor is still" {
  pads = [Pad { ..usual, is_kept_for_taps: true }, Pad { ..usual, response_ms: 500 }, off]
  var player = stopped_at(Player(tune(pads)), 1100)
  expect player.end_ms > 1300
  expect player.tap(tap_of()) fails :too_late
  expect player.tap(tap_of(pad: each(2, 3))) fails :no_pad
}

test "free play can be stopped, and the comfort limit then lowered" {
  var player = Player(arrange(score_of([], []), [usual]))
  player.move_end_to(3_600_000)
  expect player.tap(tap_of(60_000)).held_ms == 60_000
  player = stopped_at(player, 500)
  expect_braking(player, 18, 519)

  gentler = tune([Pad { ..usual, comfort_limit: 50 }])
  player = at(player, 519)
  player.hand_over(gentler)
  expect not player.is_stopped and frames_of(player)[334..] == frames_of(Player(gentler))
}

test "the rest before a tune can be stopped" {
  var player = at(Player(tune()), 2518)
  player.hand_over(tune())
  player = stopped_at(player, -200)
  expect_braking(player, 0, -199)

  next = arrange(score_of([1], held(0, [0], 1)), [usual])
  player = at(player, -199)
  player.hand_over(next)
  expect frames_of(player)[334..] == frames_of(Player(next))
}

test "a player that had finished gives no more frames, and isn't reopened" {
  var player = stopped_at(Player(tune()), 2518)
  expect not player.step()
  player.move_end_to(5000)
  expect not player.step() and player.end_ms == 2518
}

test "a motor with no lag is off in the next frame, which is the last" {
  expect_braking(stopped_at(Player(tune([Pad { ..usual, response_ms: 1 }])), 1100), 0, 1101)
}

test "a motor with no heat to spare brakes more gently, and stays within its limit" {
  // The loud note leaves the soft one just enough heat to start, and holding that cools the motor.
  pad = Pad { ..usual, comfort_limit: 200, response_ms: 200, heat_limit_ms: 500 }
  notes = [
    Note { part: 1, start: 0, length: 9 },
    Note { part: 0, start: 6, length: 8, loudness: 30 },
  ]

  var player = Player(arrange(score_of([2, 1], notes), [pad])), heat = 0, brakes = List<Int>()
  while player.step() {
    drive = player.frames[0].drive
    heat = max(heat + (drive * drive).ceil_div(32_767) - 9830, 0)
    expect heat <= 500 * 32_767
    if player.is_stopped { brakes.push(drive) }
    if player.time_ms == 750 { player.stop() }
  }

  // The spare heat is soon spent. The motor then gets 55% of full drive, whose heat it sheds.
  expect brakes == [-32_767, -19_011] + List.filled(69, -17_947) + [-15_849, 0]
  expect player.end_ms == 823 and player.frames == [Frame {}]
}

fn stopped_and_handed(take player: Player, time_ms: Int) -> Player {
  handed(stopped_at(player, time_ms), tune())
}

// The first time at which a tap would be taken, and the first at which it would be lit.
fn first_chances(take player: Player) -> (Int, Int) {
  var taken_ms: Int? = none
  loop {
    var tried = copy player
    answer: Tapped? = tried.tap(tap_of()) catch :blurred { none }
    if answer is some(tapped) {
      first_ms = taken_ms else player.time_ms
      if tapped.is_lit { return (first_ms, player.time_ms) }
      taken_ms = first_ms
    }

    expect player.step()
  }
}

test "a stopped tune is played again from the start" {
  arrangement = tune()
  var player = handed(stopped_at(Player(arrangement), 1100), arrangement)
  expect player.time_ms == -335
  expect frames_of(player)[334..] == frames_of(Player(arrangement))

  player = at(player, 499)
  expect player.tap(tap_of()) == Tapped { beat_ms: 548, held_ms: 20, is_lit: true }
  player = at(player, 900)
  expect frames_of(player) == frames_of(at(Player(arrangement), 900)) and player.end_ms == 2518

  player = at(player, 2518)
  player.move_end_to(3000)
  expect frames_of(player).size == 482
}

test "the rest after a stop is for the heat of what was really played" {
  arrangement = arrange(joined_beats(), [hot])
  player = finished(stopped_at(Player(arrangement), 1100))
  expect player.time_ms == 1136 and player.cool_down_ms() == 3288
  expect handed(player, arrangement).time_ms == -3385
}

// In these, the last frames are at what becomes -335, and a tap's beat is 49 ms after it's given.
test "a stopped note holds back a later tap only as far as it was felt and seen" {
  (time_ms, chances) = each(
    (951, (-335, -335)),  // It never started.
    (952, (-316, -316)),
    (999, (-316, -316)),  // It never lit the lamp.
    (1000, (-316, -69)),
    (1100, (-316, -169)),
    (1517, (-316, -316)),
    (1520, (-319, -319)),  // It was over.
    (1951, (-335, -335)),
  )

  expect first_chances(stopped_and_handed(Player(tune()), time_ms)) == chances
}

test "a stopped black note holds back a later tap, but not its light" {
  (color, is_lit) = each((Color {}, true), (red, false))
  score = Score { ..score_of([], held(0, [0], 4)), parts: [Part { importance: 1, color }] }
  stopped = finished(stopped_at(Player(arrange(score, [usual])), 100))
  expect stopped.time_ms == 119

  var player = at(handed(stopped, arrange(score_of([1], held(0, [8], 1)), [usual])), -317)
  expect player.tap(tap_of()) fails :blurred
  player = at(player, -316)
  expect player.tap(tap_of()) == Tapped { beat_ms: -267, held_ms: 20, is_lit }
}

fn tapped_at(take player: Player, time_ms: Int) -> Player {
  player.move_end_to(10_000)
  player = at(player, time_ms)
  _ = player.tap(tap_of())
  player
}

test "a stopped tap holds back a later one only as far as it was felt and seen" {
  (time_ms, chances) = each(
    (499, (-335, -335)),  // It never started.
    (500, (-316, -316)),
    (547, (-316, -316)),  // It never lit the lamp.
    (548, (-316, -69)),
    (590, (-321, -93)),  // It was over.
  )

  expect first_chances(stopped_and_handed(tapped_at(Player(tune()), 499), time_ms)) == chances
}

test "dropping a tap doesn't forget the one before it" {
  // The first has its beat at 48. The second would have been dark.
  once = tapped_at(Player(tune()), -1)
  expect first_chances(stopped_and_handed(tapped_at(once, 105), 105)) == (-335, -108)

  // This second one would have been lit at 382, but a soft tap gets to its beat sooner.
  var player = stopped_and_handed(tapped_at(once, 333), 333)
  expect first_chances(player) == (-335, -335)
  expect not player.tap(tap_of(loudness: 50)).is_lit
}

test "a stop in the rest doesn't forget the tune before" {
  resting = stopped_and_handed(Player(tune()), 1000)
  expect first_chances(stopped_and_handed(resting, -335)) == (-317, -70)
}

test "each pad's stillness counts from its own last frame of braking" {
  pads = [usual, Pad { ..usual, response_ms: 40 }]
  stopped = stopped_at(Player(tune(pads)), 1400)
  expect_braking(stopped, 24, 1425, pad: 1)
  expect first_chances(handed(stopped, tune(pads))) == (-322, -322)
}
