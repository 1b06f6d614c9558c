import feel { Frame, Pad, Player, Refusal, Tapped, arrange }
import ./helpers { after_rest, at, expect_refusal, finished, frames_of, record }
import ./samples { held, hot, joined_beats, score_of, sixteenths, tap_of, usual }

test "three plays in a row never take a motor past its heat limit" {
  arrangement = arrange(joined_beats(), [hot])
  var player = Player(arrangement), heat = 0.0, peak = 0.0
  for play in 0..3 {
    if play > 0 { player.hand_over(arrangement) }
    while player.step() {
      drive = F64(player.frames[0].drive) / 32767.0
      heat = max(heat + drive * drive - 0.2, 0.0)
      peak = max(peak, heat)
    }
  }

  expect 1999.0 < peak <= 2000.0
}

test "a hot motor rests until it's cold, and then plays as before" {
  arrangement = arrange(joined_beats(), [hot])
  var player = Player(arrangement)
  expect player.time_ms == -97 and frames_of(player).size == 7652
  for _ in 0..2 {
    player = finished(player)
    expect player.time_ms == 7555 and player.cool_down_ms() == 9999
    player.hand_over(arrangement)
    expect player.time_ms == -10_096 and record(player) == after_rest(9999, arrangement)
  }
}

test "a cold motor rests for 334 ms, and takes its new comfort limit" {
  var player = finished(Player(arrange(sixteenths(), [usual])))
  expect player.cool_down_ms() == 0

  gentler = arrange(sixteenths(), [Pad { ..usual, comfort_limit: 50 }])
  player.hand_over(gentler)
  expect player.pads == gentler.pads
  expect player.time_ms == -383 and record(player) == after_rest(334, gentler)
}

test "a pad can be kept for taps in one tune and not in the next" {
  is_kept = each(false, true)
  var player = finished(Player(arrange(sixteenths(), [Pad { ..usual, is_kept_for_taps: is_kept }])))
  next = arrange(sixteenths(), [Pad { ..usual, is_kept_for_taps: not is_kept }])
  player.hand_over(next)
  expect player.pads == next.pads and record(player) == after_rest(334, next)
}

test "a motor keeps its heat through a rest of minutes, even if its pad is turned off" {
  sluggish = Pad { ..hot, cooling_percent: 1 }
  var player = finished(Player(arrange(joined_beats(), [sluggish])))
  rest_ms = player.cool_down_ms() else panic("the motor cools")
  expect rest_ms > 200_000

  next = arrange(joined_beats(), [each(sluggish, turned_off(sluggish))])
  player.hand_over(next)

  // Nothing waits for a pad that's off, so there free play takes up the time.
  player.move_end_to(player.time_ms + rest_ms)
  for left in reverse 0..rest_ms {
    expect player.step() and player.frames == [Frame {}] and player.cool_down_ms() == left
  }

  expect if next.played.is_empty() {
    not player.step()
  } else {
    record(player) == record(Player(next))
  }
}

test "a tune is refused one step before the last frames, whatever its pads" {
  var player = Player(arrange(sixteenths(), [usual]))
  player = at(player, player.end_ms - 1)
  expect_refusal(player, arrange(sixteenths(), [each(usual, hot)]), :still_playing)
}

test "a tune is refused during the rest before another" {
  arrangement = arrange(sixteenths(), [usual])
  var player = finished(Player(arrangement))
  player.hand_over(arrangement)
  expect_refusal(player, arrangement, :still_playing)
}

test "a tune for other pads is refused" {
  pads = each<List<Pad>>(
    [Pad { ..usual, response_ms: 31 }],
    [Pad { ..usual, strength: 201 }],
    [Pad { ..usual, heat_limit_ms: 2001 }],
    [Pad { ..usual, cooling_percent: 31 }],
    [usual, usual],
    [],
  )

  expect_refusal(
    finished(Player(arrange(sixteenths(), [usual]))),
    arrange(sixteenths(), pads),
    :different_pads,
  )
}

test "a tune's refusal reads as a sentence" {
  expect "{Refusal.still_playing}" == "the present tune hasn't finished"
  expect "{Refusal.different_pads}" == "the new tune is arranged for different pads"
  expect "{Refusal.never_cools}" == "a motor is warm, and never cools"
}

test "a motor that never cools stops the next tune only if it's warm" {
  uncooled = Pad { ..usual, cooling_percent: 0 }
  one_note = arrange(score_of([1], held(0, [0], 1)), [uncooled])
  var player = finished(Player(arrange(score_of([], []), [uncooled])))
  player.hand_over(one_note)
  expect_refusal(player, one_note, :still_playing)

  expect player.time_ms == -383 and record(player) == after_rest(334, one_note)
  player = finished(player)
  expect_refusal(player, one_note, :never_cools)
  expect_refusal(player, arrange(sixteenths(), [usual]), :different_pads)
}

fn turned_off(pad: Pad) -> Pad { Pad { ..pad, comfort_limit: 0 } }

test "a tune waits only for the motors that it uses, and a later one for what's left" {
  one_note = score_of([1], held(0, [0], 4))
  var player = finished(Player(arrange(joined_beats(), [hot, usual])))
  expect player.time_ms == 8018 and player.cool_down_ms() == 9536

  player.hand_over(arrange(one_note, [turned_off(hot), usual]))
  expect player.time_ms == -383
  player = finished(player)
  expect player.time_ms == 518 and player.cool_down_ms() == 8635

  player.hand_over(arrange(one_note, [hot, usual]))
  expect player.time_ms == -8732
}

test "after three hot minutes, a tune that leaves the hot pad alone waits only 334 ms" {
  sluggish = Pad { ..hot, heat_limit_ms: 60_000, cooling_percent: 10 }
  score = score_of([1], held(0, List.filled_by(360, beat => u32(4 * beat)), 4))
  var player = finished(Player(arrange(score, [sluggish, usual])))
  expect player.cool_down_ms() == 599_664

  unused = each(turned_off(sluggish), Pad { ..sluggish, is_kept_for_taps: true })
  player.hand_over(arrange(score, [unused, usual]))
  expect player.time_ms == -383 and player.cool_down_ms() == 599_664
}

test "a motor that the rest didn't wait for has only its spare heat for taps" {
  var player = finished(Player(arrange(joined_beats(), [hot, usual])))
  player.hand_over(arrange(score_of([1], []), [hot, usual]))
  expect player.time_ms == -335
  player.move_end_to(5000)

  expect player.tap(tap_of()) fails :too_hot
  player = at(player, -1)
  expect player.tap(tap_of()) == Tapped { beat_ms: 96, held_ms: 20, is_lit: true }
  player = at(player, 999)
  expect player.tap(tap_of(1000)) == Tapped { beat_ms: 1096, held_ms: 253, is_lit: true }
}

test "a warm motor that never cools bars only the tunes that use it" {
  uncooled = Pad { ..usual, cooling_percent: 0 }
  one_note = score_of([1], held(0, [0], 1))
  on_both = arrange(one_note, [uncooled, usual])
  var player = finished(Player(on_both))
  expect_refusal(player, on_both, :never_cools)

  player.hand_over(arrange(one_note, [turned_off(uncooled), usual]))
  expect player.time_ms == -383
  player = finished(player)
  expect_refusal(player, on_both, :never_cools)
}
