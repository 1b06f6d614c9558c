// Pads and scores that the other tests share.
import feel { Color, Note, Pad, Part, Score }
import random

// Loud notes have to be 63 ms apart on the quick pad, and 150 ms on the slow. Neither gets warm.
pub const quick = Pad {
  strength: 200,
  comfort_limit: 100,
  response_ms: 10,
  heat_limit_ms: 0,
  cooling_percent: 100,
}

pub const slow = Pad { ..quick, response_ms: 50 }
pub const off = Pad { ..quick, comfort_limit: 0 }

// A tick is a sixteenth note, of 125 ms.
pub fn score_of(importances: [Int], notes: [Note]) -> Score {
  parts = List.filled_by(importances.size, part => Part {
    importance: importances[part],
    color: Color { red: 200, green: u8(part * 50) },
  })

  Score { beats_per_minute: 120, ticks_per_beat: 4, parts, notes }
}

pub fn hits(part: Size, starts: [u32]) -> List<Note> {
  starts.map(start => Note { part, start, length: 0 })
}

fn pick(edit rng: random.Rng, choices: [Int]) -> Int { choices[rng.below(choices.size)] }

// A short, crowded tune for a small bench, so that notes often compete for time and for heat.
pub fn random_case(seed: u64) -> (Score, List<Pad>) {
  var rng = random.new(seed)
  importances = List.filled_by(rng.between(1, 4), _ => rng.below(3))
  notes = List.filled_by(rng.below(25), _ => Note {
    part: rng.below(importances.size),
    start: u32(rng.below(48)),
    length: u32(pick(edit rng, [0, 1, 3, 6, 12])),
    loudness: u8(pick(edit rng, [1, 30, 77, 100])),
  })

  pads = List.filled_by(rng.between(1, 4), _ => Pad {
    strength: pick(edit rng, [90, 300, 5000]),
    comfort_limit: pick(edit rng, [0, 1, 70, 200, 200, 5000, 5000]),
    response_ms: pick(edit rng, [1, 8, 35, 35, 110]),
    heat_limit_ms: u32(pick(edit rng, [0, 30, 80, 200, 600])),
    cooling_percent: pick(edit rng, [0, 3, 10, 30, 70]),
  })

  beats_per_minute = u16(rng.between(80, 160))
  (Score { ..score_of(importances, notes), beats_per_minute, ticks_per_beat: 12 }, pads)
}
