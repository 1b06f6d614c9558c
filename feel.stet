// Arranges a tune for a bench of vibrating pads and lamps, and plays it on models of their motors.

pub module

import ./src/arrangement { lists_each_once }
import ./src/motor
import ./src/pad
import ./src/player
import ./src/score
import ./src/track

// What goes in.
pub type Score = score.Score
pub type Part = score.Part
pub type Note = score.Note
pub type Color = score.Color
pub type Pad = pad.Pad

// The ranges of their numbers. Check one that comes from outside with `of`, as in `Loudness.of(n)`.
pub type Rate = score.Rate
pub type Loudness = score.Loudness
pub type Strength = pad.Strength
pub type Vibration = pad.Vibration
pub type ResponseMs = pad.ResponseMs
pub type Percent = pad.Percent

// What comes out.
pub type Arrangement = arrangement.Arrangement
pub type Played = arrangement.Played
pub type Omitted = track.Omitted
pub type Reason = track.Reason
pub type UnknownPart = score.UnknownPart

// Playback. Make a `Player(arrangement)`, and read its `frames` after each `step()`. Give the same
// player each later tune, with `hand_over`. `stop` ends a tune early.
pub type Player = player.Player
pub type Frame = player.Frame
pub type Refusal = player.Refusal
pub type Drive = motor.Drive
pub const full_drive = motor.full_drive

// Tapping along. Give a player a `tap` between any two steps, and `move_end_to` for free play.
pub type Tap = player.Tap
pub type TapMs = player.TapMs
pub type Tapped = player.Tapped
pub type TapRefusal = player.TapRefusal

// Assigns the parts to pads, and decides which notes are played and for how long. It fails only if
// a note names a part that the score doesn't have.
pub fn arrange(tune: Score, pads: [Pad]) -> Arrangement fails UnknownPart {
  claim fails == tune.notes.any(note => note.part >= tune.parts.size)
  claim if succeeds { result.pads == pads }
  claim if succeeds {
    lists_each_once(result.played, result.omitted, tune.notes.size)
  }

  claim if succeeds { result.plays_what_it_lists(tune) }
  claim if succeeds { result.omits_only_what_it_must(tune) }
  claim if succeeds { result.keeps_written_gaps(tune) }

  arrangement.arrange(tune, pads)
}
