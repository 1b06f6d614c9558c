// What a pad remembers, so that a tap keeps its distance from what has been felt and seen.
//
// A channel holds the present tune's notes and its latest tap, and its past stands for all that it
// has let go of. A tap joins the past when the next one is taken. At a stop or a handing over, so
// does whatever has been played of the tap and the notes.
part of player

import ./lamp { flash_before, flash_gap_ms }
import ./plan { is_spaced }

// Both times are on the player's clock.
data Past {
  // The latest finish of a note or a tap.
  finish: Int? = none,
  // The latest beat that lit the lamp. A note's may be missing if it's too old to hold back a tap.
  flash: Int? = none,
}

// Whether a past includes a channel's own, and all that the channel has played by `now`. Its clock
// may be ahead of the channel's.
spec fn Past.remembers(self, channel: Channel, now: Int, ahead_ms: Int) -> Bool {
  (if channel.past.finish is some(finish) { is_at_least(@finish, finish + ahead_ms) })
    and (if channel.past.flash is some(flash) { is_at_least(@flash, flash + ahead_ms) })
    and (if channel.tap is some(tap) {
      (if tap.start() <= now { is_at_least(@finish, min(tap.finish(), now + 1) + ahead_ms) })
        and if tap.is_lit and tap.beat <= now { is_at_least(@flash, tap.beat + ahead_ms) }
    })
    and every pulse in channel.pulses {
      (if pulse.finish() <= now + 1 { is_at_least(@finish, pulse.finish() + ahead_ms) })
        and if pulse.is_lit and now - 334 < pulse.beat <= now {
          is_at_least(@flash, pulse.beat + ahead_ms)
        }
    }
}

spec fn is_at_least(time: Int?, least: Int) -> Bool { time is some(ms) and ms >= least }

// The past that a new tap has to keep away from. It has all of the latest tap, even if that's still
// to be played.
fn Channel.past_with_tap(self) -> Past {
  tap = @tap else return @past
  Past { finish: tap.finish(), flash: if tap.is_lit { tap.beat } else { @past.flash } }
}

// The past that's left if the notes and the tap are dropped now, and the pad is off by `off_ms`.
fn Channel.past_if_dropped(self, now: Int, off_ms: Int) -> Past {
  proved require @pulses.is_empty() or @is_on_course(now + 1)
  proved require if @is_busy(now) { off_ms > now }
  claim result.remembers(self, now, 0)
  claim if @is_busy(now) { is_at_least(result.finish, off_ms) }

  var past = @past.with_finished_notes(@pulses[..@next], now)
  if @pulses.get(@next) is some(pulse) { past = past.with_played(pulse.burst(), now, off_ms) }
  if @tap is some(tap) { past = past.with_played(tap, now, off_ms) }
  past
}

// A burst counts only if it has begun, and its flash only if its beat has come. One that's under
// way finishes at `off_ms`.
fn Past.with_played(self, burst: Burst, now: Int, off_ms: Int) -> Past {
  if now < burst.start() { return self }
  Past {
    finish: later_of(@finish, if now < burst.finish() { off_ms } else { burst.finish() }),
    flash: if burst.is_lit and burst.beat <= now { later_of(@flash, burst.beat) } else { @flash },
  }
}

// This looks back only as far as a flash could hold back a tap, so it's as quick in a long tune.
fn Past.with_finished_notes(self, pulses: [Pulse], now: Int) -> Past {
  proved require is_spaced(pulses) and pulses.all(pulse => pulse.beat <= pulse.release)
  claim if @finish is some(finish) { is_at_least(result.finish, finish) }
  claim if @flash is some(flash) { is_at_least(result.flash, flash) }
  claim every pulse in pulses {
    is_at_least(result.finish, pulse.finish())
      and if pulse.is_lit and now - 334 < pulse.beat { is_at_least(result.flash, pulse.beat) }
  }

  Past {
    finish: later_of(@finish, pulses.last().map(pulse => pulse.finish())),
    flash: later_of(@flash, flash_before(pulses, now).map(pulse => Int(pulse.beat))),
  }
}

// The same past, on a clock that's ahead by some milliseconds. Each tune has a clock of its own.
fn Past.moved_by(self, ms: Int) -> Past {
  Past { finish: @finish.map(finish => finish + ms), flash: @flash.map(flash => flash + ms) }
}

fn later_of(time: Int?, other: Int?) -> Int? {
  if time is some(one) and other is some(another) { max(one, another) } else { time else other }
}
