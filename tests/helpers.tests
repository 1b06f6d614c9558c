// The ways in which the other tests drive a player and read its frames. Each works on a copy, so
// the caller's own player stays as it was.
import feel { Arrangement, Color, Frame, Player, Refusal }

pub fn at(take player: Player, time_ms: Int) -> Player {
  while player.time_ms < time_ms { expect player.step() }
  player
}

pub fn finished(take player: Player) -> Player {
  while player.step() {}
  player
}

// Plays to the end, and then hands over the next tune.
pub fn handed(take player: Player, next: Arrangement) -> Player {
  player = finished(player)
  player.hand_over(next)
  player
}

// One pad's frames, a millisecond apart. The first is the one that the player had before any step,
// and is at `start_ms`.
pub data Recording { start_ms: Int, frames: List<Frame> }

pub fn Recording.at(self, time_ms: Int) -> Frame { @frames[time_ms - @start_ms] }
pub fn Recording.end_ms(self) -> Int { @start_ms + @frames.size - 1 }

// Plays to the end, and returns a recording for each pad.
pub fn record(take player: Player) -> List<Recording> {
  var time_ms = player.time_ms
  var recordings = player.frames.map(frame => Recording { start_ms: time_ms, frames: [frame] })
  while player.step() {
    time_ms += 1
    expect player.time_ms == time_ms
    for pad, frame in player.frames { recordings[pad].frames.push(frame) }
  }

  recordings
}

// One pad's frames, from the next step to the end.
pub fn frames_of(take player: Player, pad: Size = 0) -> List<Frame> {
  record(player)[pad].frames[1..]
}

// When a pad's lamp comes on, and in what color.
pub fn flashes(arrangement: Arrangement, pad: Size) -> List<(Int, Color)> {
  recording = record(Player(arrangement))[pad]
  var found = List<(Int, Color)>(), was_dark = true
  for ms, frame in recording.frames {
    if was_dark and frame.lamp != Color {} { found.push((recording.start_ms + ms, frame.lamp)) }
    was_dark = frame.lamp == Color {}
  }

  found
}

// What a new player would record, if everything were first off for some time.
pub fn after_rest(rest_ms: Size, tune: Arrangement) -> List<Recording> {
  record(Player(tune)).map(alone => Recording {
    start_ms: alone.start_ms - rest_ms,
    frames: List.filled(rest_ms, Frame {}) + alone.frames,
  })
}

// A player has to refuse a tune for this reason, and be left as it was.
pub fn expect_refusal(take player: Player, next: Arrangement, reason: Refusal) {
  unasked = copy player
  player.hand_over(next) catch refusal {
    expect refusal == reason
    expect player.pads == unasked.pads and player.cool_down_ms() == unasked.cool_down_ms()
    expect record(player) == record(unasked)
    return
  }

  panic("the tune was taken")
}
