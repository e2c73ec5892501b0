// Averages, event rates and per-key scores in which each event counts half as much for every
// half-life that has passed since it happened.
//
// Events may arrive in any order. A method whose name ends in `_at` reads as of the latest event's
// time or any later one, and the same method without `_at` reads as of the latest event.

pub module

part average, rate, scores

import bytes { Anywhere, Bytes }
import sorted
import ./envelope
import ./fading { Finite, Position, Standing, Sum }
import ./sorts

// Any positive Duration. For one that comes from a setting, `HalfLife.of(duration)` tests it.
pub type HalfLife = fading.HalfLife

// A number was NaN or infinite. Such an amount would never fade, and such a threshold would discard
// keys whatever their scores.
pub data NotFinite {}

NotFinite is Shown {
  fn text(self) -> Text { "the number is NaN or infinite" }
}

// A read asked for a time before the latest event. Events aren't kept, so the answer would count
// some that hadn't happened yet, and at more than their full weight.
pub data TooEarly { time: Moment, latest: Moment }

TooEarly is Shown {
  fn text(self) -> Text {
    "can't read as of {@time}, since the latest event was at {@latest}"
  }
}

// An accumulator can't take in one with another half-life, whose events have faded differently.
pub data HalfLivesDiffer { ours: HalfLife, theirs: HalfLife }

HalfLivesDiffer is Shown {
  fn text(self) -> Text {
    "can't take in a half-life of {@theirs}, since this one is {@ours}"
  }
}

// Some bytes couldn't be restored. Its cases are `damaged`, `unknown_version(number)`, `wrong_kind`
// and `wrong_contents`.
pub type BadSave = envelope.BadSave

fn finite(number: F64) -> Finite { Finite.of(number) else fail NotFinite {} }

fn later_of(latest: Moment?, time: Moment) -> Moment { max(latest else time, time) }

fn refuse_if_early(time: Moment, latest_event: Moment?) {
  if latest_event is some(latest) and time < latest { fail TooEarly { time, latest } }
}

fn refuse_if_different(ours: HalfLife, theirs: HalfLife) {
  if ours != theirs { fail HalfLivesDiffer { ours, theirs } }
}

// A body is in Stet's binary format, whose reader tests each type's `where` and claims. So even a
// forged one only gives a value that the other calls are written for.
fn decoded<T: Bytes<Anywhere>>(body: [u8]) -> T {
  bytes.try_decode<T>(body) else fail BadSave.wrong_contents
}

// The claims use these, which share nothing with the code that they judge.

spec fn is_early(time: Moment, latest: Moment?) -> Bool { latest is some(last) and time < last }

spec fn is_latest(after: Moment?, before: Moment?, time: Moment) -> Bool {
  if before is some(last) and last >= time { after == last } else { after == time }
}

spec fn is_later_of_both(after: Moment?, before: Moment?, other: Moment?) -> Bool {
  if other is some(time) { is_latest(after, before, time) } else { after == before }
}
