// Pads and scores that the other tests share.
import feel { Color, Note, Pad, Part, Score }

// Loud notes have to be 63 ms apart on the quick pad, and 150 ms on the slow. Neither gets warm.
pub const quick = Pad {
  strength: 200,
  comfort_limit: 100,
  response_ms: 10,
  heat_limit_ms: 0,
  cooling_percent: 100,
}

pub const slow = Pad { ..quick, response_ms: 50 }
pub const off = Pad { ..quick, comfort_limit: 0 }

// A tick is a sixteenth note, of 125 ms.
pub fn score_of(importances: [Int], notes: [Note]) -> Score {
  parts = List.filled_by(importances.size, part => Part {
    importance: importances[part],
    color: Color { red: 200, green: u8(part * 50) },
  })

  Score { beats_per_minute: 120, ticks_per_beat: 4, parts, notes }
}

pub fn hits(part: Size, starts: [u32]) -> List<Note> {
  starts.map(start => Note { part, start, length: 0 })
}
