// Rule 14, for every pair of many key types. If their sorts differ, the save is refused. Otherwise
// it restores exactly if std can read the one key's bytes as the other, and with the key std reads.
import bytes { Anywhere, Bytes }
import decay { Scores }
import system
import time
import u128 { U128 }
import ./helpers { Cents, Mills }

type Units = Decimal(0)
type Pence = Decimal(2)
type Finest = Decimal(18)
type Price = Cents where it >= 0
type UserId = distinct Int

data Track is Bytes { number: Int }
Track is Ordered

// A key of one type, in each of several containers. `sort` is none if the type has no sort.
type Sample { sort: Text?, forms: List<Form> }

// The two functions give the bytes of the key that was read, or none if it was refused.
type Form {
  saved: List<u8>,
  key: List<u8>,
  restore: fn([u8]) -> List<u8>?,
  decode: fn([u8]) -> List<u8>?,
}

fn restored<K: Key + Ordered + Copy + Owned + Bytes<Anywhere>>(saved: [u8]) -> List<u8>? {
  scores = Scores<K>.restore(saved) catch _ { return none }
  bytes.encode(scores.top(1)[0].key)
}

fn decoded<K: Owned + Bytes<Anywhere>>(key: [u8]) -> List<u8>? {
  bytes.encode(try bytes.try_decode<K>(key))
}

fn form<K: Key + Ordered + Copy + Owned + Bytes<Anywhere>>(key: K) -> Form {
  var scores = Scores<K>.new(1h)
  scores.add(key, Moment.epoch())
  Form {
    saved: scores.save(),
    key: bytes.encode(key),
    restore: restored<K>(_),
    decode: decoded<K>(_),
  }
}

fn sample<K: Key + Ordered + Copy + Owned + Bytes<Anywhere>>(take sort: Text?, key: K) -> Sample {
  Sample { sort, forms: [form(key), form<List<(Int, List<K>)>>([(7, [key])])] }
}

fn samples(number: u8) -> List<Sample> {
  n = Int(number)
  moment = Moment.epoch() + 1us * n
  [
    sample("whole", n),
    sample("whole", number),
    sample("whole", u64(n)),
    sample("whole", i128(n)),
    sample("whole", U128 { low: number }),
    sample("whole", UserId(n)),
    sample("0 places", Units.units(n)),
    sample("2 places", Cents.units(n)),
    sample("2 places", Pence.units(n)),
    sample<Price>("2 places", Cents.units(n)),
    sample("3 places", Mills.units(n)),
    sample("18 places", Finest.units(n)),
    sample("character", Char(number)),
    sample("truth value", n % 2 == 1),
    sample("duration", 1us * n),
    sample("time", moment),
    sample("time", time.Timestamp.of(moment)),
    sample("time", time.UnixSeconds.of(moment)),
    sample("time", time.UnixMilliseconds.of(moment)),
    sample("time", time.TimeOfDay.from_ms_since_midnight(n)),
    sample("time", system.FileTime.of(moment)),
    sample<Text>(none, "{n}"),
    sample(none, Track { number: n }),
  ]
}

fn expect_sorts_are_kept(number: u8) {
  all = samples(number)
  for writer in all {
    for reader in all {
      differ = writer.sort is not none and reader.sort is not none and writer.sort != reader.sort
      for place, written in writer.forms {
        wanted = reader.forms[place]
        expect wanted.restore(written.saved)
          == if differ { none } else { wanted.decode(written.key) }
      }
    }
  }
}

test "a key never restores as another sort, and every other pair goes by its bytes" (number: u8) {
  expect_sorts_are_kept(number)
}

test "that holds for 0 and 1, whose bytes fit every sort" { expect_sorts_are_kept(each(0, 1)) }
