import feel { Arrangement, Color, Frame, Pad, Player, Refusal, Score, Tap, Tapped, arrange }
import ./samples { held, score_of, sixteenths, usual }

// Sixteen joined beats take this motor to its heat limit.
const hot = Pad { ..usual, comfort_limit: 200, response_ms: 60, cooling_percent: 20 }

fn joined_beats() -> Score {
  score_of([1], held(0, List.filled_by(16, beat => u32(4 * beat)), 4))
}

test "three plays in a row never take a motor past its heat limit" {
  arrangement = arrange(joined_beats(), [hot])
  var player = Player(arrangement), heat = 0.0, peak = 0.0
  for play in 0..3 {
    if play > 0 { player.hand_over(arrangement) }
    while player.step() {
      drive = F64(player.frames[0].drive) / 32767.0
      heat = max(heat + drive * drive - 0.2, 0.0)
      peak = max(peak, heat)
    }
  }

  expect 1999.0 < peak <= 2000.0
}

// The times and frames of all the steps that a player has left.
fn play_out(edit player: Player) -> List<(Int, List<Frame>)> {
  var steps = List<(Int, List<Frame>)>()
  while player.step() { steps.push((player.time_ms, player.frames)) }
  steps
}

fn steps_of(arrangement: Arrangement) -> List<(Int, List<Frame>)> {
  var player = Player(arrangement)
  play_out(edit player)
}

fn finished(arrangement: Arrangement) -> Player {
  var player = Player(arrangement)
  while player.step() {}
  player
}

fn rest(from_ms: Int, ms: Size) -> List<(Int, List<Frame>)> {
  List.filled_by(ms, at => (from_ms + at, List.filled(1, Frame {})))
}

test "a hot motor rests until it's cold, and then plays as before" {
  arrangement = arrange(joined_beats(), [hot])
  var player = Player(arrangement)
  first = play_out(edit player)
  expect first.size == 7652 and first[0].0 == -96 and player.time_ms == 7555
  for _ in 0..2 {
    expect player.cool_down_ms() == 9999
    player.hand_over(arrangement)
    expect play_out(edit player) == rest(-10_095, 9999) + first
  }
}

test "a cold motor rests for 334 ms, and takes its new comfort limit" {
  var player = finished(arrange(sixteenths(), [usual]))
  expect player.cool_down_ms() == 0

  gentler = arrange(sixteenths(), [Pad { ..usual, comfort_limit: 50 }])
  player.hand_over(gentler)
  expect player.pads == gentler.pads
  expect play_out(edit player) == rest(-48 - 334, 334) + steps_of(gentler)
}

test "a pad can be kept for taps in one tune and not in the next" {
  is_kept = each(false, true)
  var player = finished(arrange(sixteenths(), [Pad { ..usual, is_kept_for_taps: is_kept }]))
  next = arrange(sixteenths(), [Pad { ..usual, is_kept_for_taps: not is_kept }])
  player.hand_over(next)
  expect player.pads == next.pads and play_out(edit player)[334..] == steps_of(next)
}

test "a motor keeps its heat through a rest of minutes, even if its pad is turned off" {
  sluggish = Pad { ..hot, cooling_percent: 1 }
  var player = finished(arrange(joined_beats(), [sluggish]))
  rest_ms = player.cool_down_ms() else panic("the motor cools")
  expect rest_ms > 200_000

  next = arrange(joined_beats(), [each(sluggish, turned_off(sluggish))])
  player.hand_over(next)

  // Nothing waits for a pad that's off, so there free play takes up the time.
  player.move_end_to(player.time_ms + rest_ms)
  for left in reverse 0..rest_ms {
    expect player.step() and player.frames == [Frame {}] and player.cool_down_ms() == left
  }

  expect play_out(edit player) == if next.played.is_empty() { [] } else { steps_of(next) }
}

fn expect_refusal(take player: Player, next: Arrangement, reason: Refusal) {
  var unasked = copy player
  player.hand_over(next) catch refusal {
    expect refusal == reason
    expect player.pads == unasked.pads and player.cool_down_ms() == unasked.cool_down_ms()
    expect player.time_ms == unasked.time_ms and player.frames == unasked.frames
    expect play_out(edit player) == play_out(edit unasked)
    return
  }

  panic("the tune was taken")
}

test "a tune is refused one step before the last frames, whatever its pads" {
  var player = Player(arrange(sixteenths(), [usual]))
  while player.time_ms < player.end_ms - 1 { expect player.step() }
  expect_refusal(player, arrange(sixteenths(), [each(usual, hot)]), :still_playing)
}

test "a tune is refused during the rest before another" {
  arrangement = arrange(sixteenths(), [usual])
  var player = finished(arrangement)
  player.hand_over(arrangement)
  expect_refusal(player, arrangement, :still_playing)
}

test "a moved end adds frames that are off, and the motor cools in them" {
  arrangement = arrange(joined_beats(), [hot])
  var player = Player(arrangement)
  player.move_end_to(8555)
  expect play_out(edit player) == steps_of(arrangement) + rest(7556, 1000)
  expect player.cool_down_ms() == 8999
}

test "moving the end to a time that isn't later changes nothing" {
  arrangement = arrange(joined_beats(), [hot])
  var player = Player(arrangement)
  player.move_end_to(each(Int.min_value(), 0, 7555))
  expect play_out(edit player) == steps_of(arrangement)
}

test "handing over waits for a moved end, and the next tune has its own" {
  arrangement = arrange(sixteenths(), [usual])
  var player = finished(arrangement)
  expect player.end_ms == 2143
  player.move_end_to(3000)
  expect_refusal(player, arrangement, :still_playing)
  expect play_out(edit player) == rest(2144, 857)

  player.hand_over(arrangement)
  expect play_out(edit player) == rest(-48 - 334, 334) + steps_of(arrangement)
}

test "a tune for other pads is refused" {
  pads = each<List<Pad>>(
    [Pad { ..usual, response_ms: 31 }],
    [Pad { ..usual, strength: 201 }],
    [Pad { ..usual, heat_limit_ms: 2001 }],
    [Pad { ..usual, cooling_percent: 31 }],
    [usual, usual],
    [],
  )

  expect_refusal(
    finished(arrange(sixteenths(), [usual])),
    arrange(sixteenths(), pads),
    :different_pads,
  )
}

test "a motor that never cools stops the next tune only if it's warm" {
  uncooled = Pad { ..usual, cooling_percent: 0 }
  one_note = arrange(score_of([1], held(0, [0], 1)), [uncooled])
  var player = finished(arrange(score_of([], []), [uncooled]))
  player.hand_over(one_note)
  expect_refusal(player, one_note, :still_playing)

  expect play_out(edit player) == rest(-48 - 334, 334) + steps_of(one_note)
  expect_refusal(player, one_note, :never_cools)
  expect_refusal(player, arrange(sixteenths(), [usual]), :different_pads)
}

fn turned_off(pad: Pad) -> Pad { Pad { ..pad, comfort_limit: 0 } }

test "a tune waits only for the motors that it uses, and a later one for what's left" {
  one_note = score_of([1], held(0, [0], 4))
  var player = finished(arrange(joined_beats(), [hot, usual]))
  expect player.time_ms == 8018 and player.cool_down_ms() == 9536

  player.hand_over(arrange(one_note, [turned_off(hot), usual]))
  expect player.time_ms == -383
  _ = play_out(edit player)
  expect player.time_ms == 518 and player.cool_down_ms() == 8635

  player.hand_over(arrange(one_note, [hot, usual]))
  expect player.time_ms == -8732
}

test "after three hot minutes, a tune that leaves the hot pad alone waits only 334 ms" {
  sluggish = Pad { ..hot, heat_limit_ms: 60_000, cooling_percent: 10 }
  score = score_of([1], held(0, List.filled_by(360, beat => u32(4 * beat)), 4))
  var player = finished(arrange(score, [sluggish, usual]))
  expect player.cool_down_ms() == 599_664

  unused = each(turned_off(sluggish), Pad { ..sluggish, is_kept_for_taps: true })
  player.hand_over(arrange(score, [unused, usual]))
  expect player.time_ms == -383 and player.cool_down_ms() == 599_664
}

test "a motor that the rest didn't wait for has only its spare heat for taps" {
  var player = finished(arrange(joined_beats(), [hot, usual]))
  player.hand_over(arrange(score_of([1], []), [hot, usual]))
  expect player.time_ms == -335
  player.move_end_to(5000)

  tap = Tap { pad: 0, color: Color { green: 255 } }
  expect player.tap(tap) fails :too_hot
  while player.time_ms < -1 { expect player.step() }
  expect player.tap(tap) == Tapped { beat_ms: 96, held_ms: 20, is_lit: true }
  while player.time_ms < 999 { expect player.step() }
  expect player.tap(Tap { ..tap, length_ms: 1000 })
    == Tapped { beat_ms: 1096, held_ms: 253, is_lit: true }
}

test "a warm motor that never cools bars only the tunes that use it" {
  uncooled = Pad { ..usual, cooling_percent: 0 }
  one_note = score_of([1], held(0, [0], 1))
  on_both = arrange(one_note, [uncooled, usual])
  var player = finished(on_both)
  expect_refusal(player, on_both, :never_cools)

  player.hand_over(arrange(one_note, [turned_off(uncooled), usual]))
  expect player.time_ms == -383
  _ = play_out(edit player)
  expect_refusal(player, on_both, :never_cools)
}
