# decay

This Stet package keeps averages, event rates and per-key scores that favor what happened lately.
You choose a half-life, and each event counts half as much for every half-life that has passed since
it happened. A load balancer can track latency this way, and a music player can rank songs. Events
may arrive irregularly or out of order, and the answers are the same up to rounding.

## Getting started

In an empty folder, make a project and add the package to it:

```sh
stet new . tool empty
stet add PATH/TO/THIS/FOLDER local/decay
```

Each example here is a whole program. Put it in src/main.stet, and run it with `stet run`.

```stet
import local/decay { Average, Rate, Scores }

fn main() {
  now = Clock.now()

  var latency = Average(10s)
  latency.add(now, 60.0)
  latency.add(now - 10s, 30.0)  // This arrives late, and counts half as much.
  if latency.value() is some(ms) { Console.print("{ms.to_fixed(0)} ms") }

  var requests = Rate(1m)
  requests.add(now - 10s, 0.0)  // An amount of zero marks when the watching began.
  for tick in 0..1000 { requests.add(now - 10ms * tick) }
  Console.print("plain rate {requests.per_second_at(now).to_fixed(0)}")
  if requests.corrected_per_second_at(now) is some(rate) {
    Console.print("corrected rate {rate.to_fixed(0)}")
  }

  var songs = Scores<Text>.new(24h)
  songs.add("Jig", now - 48h, 3.0)
  songs.add("Reel", now)
  songs.discard_faded(now, 0.01)
  for song in songs.top(10) { Console.print("{song.key} {song.score.to_fixed(2)}") }
}
```

```text
50 ms
plain rate 11
corrected rate 100
Reel 1.00
Jig 0.75
```

For a longer example, run `stet run demo/main.stet` in this package's folder.

## Adding and reading

There are three kinds of *accumulator*, and the third is also called a *ranking*.

| | Record an event | Read as of the latest event | Read as of that time or later |
|-|-|-|-|
| `Average(half_life)` | `add(time, value)` | `value()`, `weight()` | `value_at(time)`, `weight_at(time)` |
| `Rate(half_life)` | `add(time, amount = 1.0)` | `per_second()`, `corrected_per_second()` | `per_second_at(time)`, `corrected_per_second_at(time)` |
| `Scores<K>.new(half_life)` | `add(key, time, amount = 1.0)` | `score(key)`, `top(count)` | `score_at(key, time)`, `top_at(count, time)` |

A time is a `Moment`, and a half-life is a positive `Duration`. Any other half-life panics, so test
one from a setting with `HalfLife.of(duration)`. Each accumulator has the fields `half_life` and
`latest`, which is the time of its latest event, whatever the key.

- **Any finite number is accepted,** even a negative one. A NaN or an infinity fails with
  `NotFinite`.
- **A read before `latest` fails** with `TooEarly`. If your clock can step back, or events come from
  other machines, read at `max(now, rate.latest else now)`.
- **Check timestamps from outside** before you add them, since one far in the future fades
  everything else.
- **An empty average is `none`.** An empty rate and an unknown key's score are 0.
- **Silence doesn't change an average,** since all of its weights fade together. `weight_at` says
  how many fresh values it's still worth.
- **The plain rate starts from zero.** A steady stream reads as half of its rate after one
  half-life, and 97% of it after five.
- **The corrected rate counts only the time since the earliest event,** which is the rate's *start*.
  It's `none` until some time has passed since then, and rough while there are few events. Two that
  are a millisecond apart read as 2,000 a second.
- **A key can be of any ordered type that holds no float.** `top` puts the best score first, and the
  lesser key first in a tie. `has(key)` and `key_count()` say which keys are kept.
- **Keys stay until you drop them.** Call `discard_faded(time, threshold)` now and then to forget
  each key whose score is within the threshold of zero, or `remove(key)` to forget one. Neither
  moves `latest`. A key that comes back starts from nothing.

## Saving and restoring

`save()` returns bytes, which are yours to store or send. Each kind's `restore` gives back an
accumulator that can't be told from the one that was saved, with the same half-life. This ranking
survives a restart:

```stet
import io
import local/decay { Scores }

fn main() {
  var songs = Scores<Text>.restore(io.read("songs.save")) catch io.Error { reason: :missing, .. } {
    Scores<Text>.new(24h)
  }

  songs.add("Jig", Clock.now())
  io.save("songs.save", songs.save())
}
```

It won't build until you let it use that file. In your package.stet, add this line below
`limits src/main.stet`:

```text
  may edit songs.save
```

A ranking can be saved if its keys are whole numbers, text, tuples of them, or any other type that
`is Bytes`. For a type of your own, it's up to you that it reads back safely, even after you change
it (`stet doc BYTES SCHEMAS`). A ranking with other keys still has every other call.

**Restore only saves that you trust, and with the key type that you saved.** Bytes that can't be
restored fail with a `BadSave`, which has these cases:

| Case | Meaning |
|-|-|
| `:damaged` | The bytes were cut short, added to or changed, or were never a save. |
| `:unknown_version(number)` | This package doesn't know that version of the format. |
| `:wrong_kind` | It's a save of another kind of accumulator. |
| `:wrong_contents` | Its keys are of another sort or don't fit your key type, or it has impossible values. |

## Pooling

`one.take_in(other)` makes `one` read as if it had been given the other's events too, and leaves the
other as it was. Here a load balancer pools its workers' saves:

```stet
import local/decay { Average }

// Each worker sends `latency.save()` once a round.
fn pooled_latency(saves: [List<u8>]) -> Average {
  var pooled = Average(10s)  // Start from a new one in each round.
  for saved in saves { pooled.take_in(Average.restore(saved)) }
  pooled
}

fn main() {
  now = Clock.now()
  var first = Average(10s), second = Average(10s)
  first.add(now - 10s, 30.0)
  second.add(now, 60.0)
  pooled = pooled_latency([first.save(), second.save()])
  if pooled.value() is some(ms) { Console.print("{ms.to_fixed(0)} ms") }
}
```

```text
50 ms
```

- **Pool into a new accumulator each round.** A worker's next save still has all that its last one
  had, so a running total would count those events again.
- **The half-lives have to be exactly equal,** even if one side is empty. Otherwise the call fails
  with `HalfLivesDiffer`.
- **A pooled ranking has the keys of both.** Events that one side had forgotten stay forgotten, but
  `latest` becomes the later of the two even if that's a forgotten key's.

## What's proved and what's tested

A rate keeps one fading sum of its events, a ranking keeps one for each key, and an average keeps
two. Most proofs are about one call at a time, and [the last section](#where-the-proofs-stop) gives
their bounds and exceptions.

**These are proved:**

- `add`, `take_in` and the reads refuse exactly what's said above, and a refusal changes nothing.
- Each accepted event goes into the right sums once, with its own time and amount, and so does each
  sum that's taken in. `latest` and each key's own time become the later of the two times, and a
  rate's start the earlier.
- One `add` or one pooling gives the total of its two sides, each halved for its age, up to
  rounding. Fading by whole half-lives is exact. Two events in a row can swap, up to rounding.
- The sums never overflow, and no read is ever NaN. A read can be infinite if the answer is too
  large for a float.
- A weight, a plain rate and a score are each their sum as of the time that was asked for. An
  average is the ratio of its two sums, kept within the values that it was given.
- A corrected rate is the plain rate divided by 1 − 2^−n, where n is the half-lives since its
  start. It's never nearer to zero than the plain rate, and equals it from 60 half-lives on.
- `top` returns as many rows as were asked for, or as there are keys, and each has its key's score.
- `remove`, `discard_faded` and `discard_after` drop exactly the keys that this page says, and no
  call changes what's stored for any other key. No read from `discard_after`'s time on is refused.
- Adding to an average or a rate, or pooling them, never allocates.
- Restoring a save as the same type gives the very value that was saved, and no bytes make `restore`
  panic. For a ranking, that's proved for `Int` and `Text` keys.
- Only bytes with the right version, kind, size and checksum are restored, so a save is refused if
  it's cut short, added to or changed in any one byte.

**These are only tested:**

- A whole history gives the same answers in any order of arrival or pooling, and fades correctly by
  part of a half-life. It's compared with a model that keeps every event, and with closed forms.
- After `discard_after`, a whole history reads as if the dropped keys had never been added.
- `top` picks the best keys, each once, in the right order.
- No weight is ever negative, which `restore` also checks on every call.
- Saves of versions 1 and 2 of the format restore, a save keeps to its size, and forged bytes take
  little memory.
- Keys of another sort are refused, and other key types restore if their bytes fit. That's tried for
  every pair of 23 types, alone and nested.
- An event for a known key allocates nothing but the copy of a `Str`, and discarding keys gives
  their memory back.

## Cost and accuracy

An average and a rate have a fixed size, and a ranking keeps 32 bytes for each key in a hash map. A
save takes at most 256 bytes, plus 64 for each key and that key's own bytes.

`add` takes constant time, plus a ranking's lookup, and `take_in` takes that for each of the other's
keys. `top` and `discard_faded` look at every key, and `discard_after` may. `remove` keeps a key's
room for later keys. A `Str` that's passed for a `Text` key is copied for each call.

Speed is only measured, by bench/main.stet. An event took 20 to 40 ns, or 60 to 110 ns with a
million integer keys. Their top 10 took about 25 ms, and saving, restoring or pooling them about
0.1 s. After 20 million events, the answers were within 2 parts in 10^15. Where positive and
negative amounts cancel, the error is relative to their sizes, and not to what's left.

## Rarer limits

### Recovering from a timestamp in the future

After such a timestamp, reads at the real time fail, and removing its key doesn't help. An average
or a rate has to be replaced by a new one. To get a ranking back, tell it that nothing over five
minutes ahead has really happened:

```stet
import local/decay { Ranked, Scores }

fn recovered_top_ten(edit songs: Scores<Text>, now: Moment) -> List<Ranked<Text>> {
  songs.discard_after(now + 5m)  // This spares the keys from a clock that's only a little ahead.
  songs.top_at(10, max(now, songs.latest else now))  // This time can't be refused.
}

fn main() {
  now = Clock.now()
  var songs = Scores<Text>.new(1h)
  songs.add("Jig", now)
  songs.add("Waltz", now + 365 * 24h)
  for song in recovered_top_ten(edit songs, now) { Console.print(song.key) }
}
```

```text
Jig
```

`discard_after(time)` forgets each key that has a later event, with its good events too, and returns
how many keys it forgot. `latest` goes back to the latest event of the keys that remain, or to
`none`. If `latest` wasn't later than that time, nothing changes.

Allow for as much as your clocks can differ, since the busiest keys are the likeliest to have an
event that's a millisecond ahead. Recover before you call `discard_faded`, which as of the wrong
date would drop every other key for good.

### When the corrected rate reads low

- **A timestamp far in the past** becomes the start, and undoes the correction for good.
- **A pooled rate starts at the earlier start,** so a worker that began later counts as silent until
  then. The result can be less than the sum of the workers' corrected rates.
- **A restored rate counts its downtime as silence.** A settled rate reads up to 7% low after a
  tenth of a half-life, and up to 50% after a whole one. After a long gap, start a new rate.
- **A rate that version 1 of the format saved with events** counts as having run for ever, so its
  corrected rate is always its plain rate. That goes for any rate that takes it in too.

### Upgrading this package

Every later version of the package will restore what this one saves, but an earlier one may not.
Rates and rankings are saved as version 2 of the format, which an earlier package may refuse as
`:unknown_version(2)`. So upgrade whatever reads saves before whatever writes them, and bear that in
mind before you roll a program back.

### Restoring with another key type

The *sorts* of key are whole numbers, decimals (a sort for each number of places), characters, truth
values, durations and times. The times are `Moment`, `system.FileTime`, and `Timestamp`,
`UnixSeconds`, `UnixMilliseconds` and `TimeOfDay` from `time`. A refined or distinct type has the
sort of the type beneath it.

A save is refused by a key type with another sort in the same place, however deep in tuples, lists
or arrays. So the price 1.25 can't come back as 0.125 or as 125. A ranking with no keys restores
with any key type.

Whole numbers restore as any whole-number type that they all fit, with two exceptions. One from 2^63
up may be refused between a 64-bit type and a 128-bit one. Even a small one may be refused between
`u128.U128`, or a list or an array of `i128`, and the other widths.

A key type of over 200 parts, where each tuple or list counts as two more, is checked more strictly.
The other type needs the same tuples, lists and sorts in the same places, or else no sorts at all.

These mix-ups go unnoticed if the bytes fit:

- **A version 1 save records no sorts.** To protect one, restore it with the right type and save it
  again.
- **Two types can have one sort,** as dollars and euros do, or a `time.UnixSeconds` and a `Moment`.
- **Some types have no sort.** Those are text, dates, UUIDs, and your own records and types with a
  stand-in, with all that's inside them. So a `time.Date` can come back as a whole number, and a
  record's field of 1.25 as 0.125.
- **A pair of numbers may restore as a value that's written as one,** such as a 128-bit number or a
  `time.Timestamp`.

### Forged saves

The checksum only catches accidents. A forger can choose the keys, the scores and the times, and a
weight so large that it never fades. That isn't refused, since honest pooling can reach any size,
and checking its times isn't enough, since its `latest` can look right. It spoils the pool that
takes it in, that pool's later saves, and whatever takes those in.

To recover, start a new accumulator, and take in only trusted saves that the forged one never
reached. A ranking's forged keys can survive both `discard_faded` and `discard_after`. If you know
them all, you can instead `remove` them, and then call `discard_after` if `latest` is in the future.

### Where the proofs stop

- One `add` or pooling is right to about 1 part in 10^14 of the two sides' sizes, plus about 10^-30
  of the event or pooled sum that counts for most. For two events that swap, the bound starts at a
  few parts in 10^12 of that, and it isn't proved how fast it loosens as events pile up.
- That std's `frexp`, `exp2` and `expm1` give the right numbers is only tested. It's checked on
  every call, and not proved, that `exp2` gives from 1 to 2 for part of a half-life, that a
  corrected rate's divisor is above 0 and at most 1, and that each key that `top` picks is kept.
- The proofs about a read's value leave out a sum whose largest event or pooled total, once faded,
  is under about 10^-308 or over about 10^308, and an average of such values.
- The proof of an average's ratio needs its weight not to be zero, and the proof that it restores
  needs its weight not to be negative. Both are only tested.
- The proof of a pooled total leaves out a sum that has doubled some 2^60 times, which only a forged
  save can hold. Such a sum stops growing, and reads as infinite.
- A restored ranking is the same but for its map's hash table, which no call can see.
- A ranking's calls are proved for `Int` keys, and those that the demo makes for `Text` too.
