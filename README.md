# decay

Averages, event rates and per-key scores in which each event counts half as much for every half-life
that has passed since it happened. Events may arrive irregularly or out of order, and the answers
are the same up to rounding. Each can be saved, restored and pooled with others.

Add it to your project with `stet add PATH/TO/THIS/FOLDER local/decay`, and then:

```stet
import local/decay { Average, Rate, Scores }

fn main() {
  now = Clock.now()

  var latency = Average(10s)
  latency.add(now, 60.0)
  latency.add(now - 10s, 30.0)  // This arrives late, and counts half as much.
  if latency.value() is some(ms) { Console.print("{ms.to_fixed(0)} ms") }  // 50 ms

  var requests = Rate(1m)
  for second in 0..600 { requests.add(now - 1s * second) }
  Console.print("{requests.per_second_at(now + 1m).to_fixed(1)} a second")  // 0.5 a second

  var started = Rate(1m)
  started.add(now - 10s, 0.0)  // An amount of zero marks when the watching began.
  for tick in 0..1000 { started.add(now - 10ms * tick) }
  Console.print("{started.per_second().to_fixed(0)} a second")  // 11 a second
  if started.corrected_per_second() is some(rate) { Console.print("really {rate.to_fixed(0)}") }  // really 100

  var songs = Scores<Text>.new(24h)
  songs.add("Jig", now - 48h, 3.0)
  songs.add("Reel", now)
  for song in songs.top(10) { Console.print("{song.key} {song.score.to_fixed(2)}") }  // Reel 1.00, Jig 0.75
  songs.discard_faded(now, 0.01)
}
```

demo/main.stet is a longer example, which `stet run demo/main.stet` builds and runs.

## Calls

| | Record an event | Read as of the latest event | Read as of that time or later |
|-|-|-|-|
| `Average(half_life)` | `add(time, value)` | `value()`, `weight()` | `value_at(time)`, `weight_at(time)` |
| `Rate(half_life)` | `add(time, amount = 1.0)` | `per_second()`, `corrected_per_second()` | `per_second_at(time)`, `corrected_per_second_at(time)` |
| `Scores<K>.new(half_life)` | `add(key, time, amount = 1.0)` | `score(key)`, `top(count)` | `score_at(key, time)`, `top_at(count, time)` |

A time is a `Moment`, and a half-life is a positive `Duration`. Any other half-life panics, so test
one from a setting with `HalfLife.of(duration)`. Each type has the fields `half_life` and `latest`,
and the calls `save()`, `restore(bytes)` and `take_in(other)` (see below). A ranking's `latest` is
that of the latest event for any key, so that two keys' scores can be compared.
`Scores` also has `has(key)`, `key_count()`, `remove(key)`, `discard_faded(time, threshold)` and
`discard_after(time)`. A key is of any ordered type that holds no float.

- **An empty average** is `none`. An empty rate and an unknown key's score are 0.
- **Silence doesn't change an average,** since all of its weights fade together. `weight_at` says
  how many fresh values it's still worth.
- **A plain rate starts from zero.** A steady stream reads as half of its rate after one half-life,
  and 97% of it after five. The corrected rate makes up for that (see below).
- **A NaN or an infinity** fails with `NotFinite`. Any finite number is accepted, even a negative one.
- **A read before the latest event** fails with `TooEarly`. If your clock can step back, or events
  come from other machines' clocks, read at `max(now, rate.latest else now)`. Check timestamps from
  outside before you add them, since one far in the future fades everything else (see below).
- **Keys stay until you drop them.** Call `discard_faded` now and then, which forgets each key whose
  score is within the threshold of zero. A key that comes back starts from nothing.
- **`top` puts the best first,** and the lesser key first in a tie, which is two scores that read
  the same. Scores that are too small or too large for a float (under 2.3e-308 in size, or infinite)
  keep their true order instead, so the order holds even after they have faded to 0. Time alone can
  only swap two keys whose scores are within rounding of each other.

## The corrected rate

The plain rate counts the time before a rate started as silence. The corrected rate counts only the
time since. It's the plain rate divided by 1 − 2^−n, where n is the half-lives since the start. So
it's twice the plain rate after one half-life, four thirds of it after two, and the same from 60 on.

- **It's rough while it rests on only a few events.** Two that are a millisecond apart read as 2,000
  a second.
- **A rate starts at its earliest event,** even if that one arrives late. Add an amount of zero to
  mark when you began watching. A timestamp far in the past undoes the correction for good.
- **It's `none`** if there have been no events, or if no time has passed since the start.
- **A pooled rate starts at the earlier start.** So a worker that began later counts as silent until
  then, and the result can be less than the sum of the workers' corrected rates.
- **A restored rate can look idle.** A save keeps the start, and downtime can't be told from silence.
  With a half-life of a minute, after two hours down, ten seconds at 100 a second give a corrected
  10.9, where a new rate gives 100. So if you want the rate while you're running, only restore after
  a gap that's a small part of a half-life. Otherwise start a new rate. A gap of a tenth of a
  half-life reads up to 7% low for a rate that had settled, and a whole one up to 50%.
- **A rate that version 1 of the format saved with events** counts as having run for ever, so its
  corrected rate is always its plain rate. That goes for any rate that takes it in too.

## Recovering from a timestamp in the future

The package can't know which timestamps are wrong, so it accepts them all. After one that's far in
the future, reads at the real time fail, and as of `latest` every other key has faded. Removing its
key doesn't help. To get a ranking back, say that nothing over five minutes ahead has really happened:

```stet
songs.discard_after(now + 5m)  // This spares the keys from a clock that's only a little ahead.
best = songs.top_at(10, max(now, songs.latest else now))  // This time can't be refused.
```

`discard_after(time)` forgets each key that has an event later than that time, whatever its amount,
and returns how many keys it forgot. `latest` goes back to the latest event of the keys that remain,
or to `none`, even if you had removed the culprit already. If `latest` isn't later than that time,
nothing changes. The call never fails.

- **The key with the wrong date loses its good events too.** The other keys lose nothing.
- **Allow for as much as your clocks can differ.** With `discard_after(now)`, one event that's a
  millisecond ahead loses its key, and the busiest keys are the likeliest to have one.
- **Recover before you call `discard_faded`.** As of the wrong date it would drop every other key,
  and nothing brings those back.
- **An `Average` or a `Rate` can't recover,** and has to be replaced by a new one.

## Saving and restoring

`save()` returns bytes, which are yours to store or send. `restore` gives back an accumulator that
can't be told from the one that was saved, to the last digit. This one survives a restart:

```stet
import io
import local/decay { Scores }

fn main() {
  var songs = Scores<Text>.restore(io.read("songs.save")) catch io.Error { reason: :missing, .. } {
    Scores<Text>.new(24h)
  }

  songs.add("Jig", Clock.now())
  io.save("songs.save", songs.save())
}
```

`Average.restore(bytes)` and `Rate.restore(bytes)` work the same way. The half-life comes from the
save. Bytes that can't be restored fail with a `BadSave`:

| Case | The bytes |
|-|-|
| `:damaged` | are cut short, have anything after their end, have a byte changed, or were never a save |
| `:unknown_version(number)` | are in a format that this version of the package doesn't know |
| `:wrong_kind` | are a rate's and you expected an average's, for example |
| `:wrong_contents` | have keys of another sort or that don't fit your key type, or were forged with impossible values |

- **Every later version of the package** will restore what this one saves.
- **Upgrade whatever reads saves first,** such as the program that pools them, and then whatever
  writes them. An earlier package refuses this one's rankings as `:unknown_version(2)`, and one from
  before the corrected rate refuses its rates too. That also goes for a program that you roll back.
- **A ranking can be saved if its keys can be written as bytes.** Whole numbers, text and tuples of
  them can, and so can your own type if it says `is Bytes`. That it reads back safely, and still does
  after you change it, is then up to you (`stet doc BYTES SCHEMAS`). Rankings with other keys have
  every other call.
- **Only rely on saves that you trust.** Forged bytes can't cause a panic, a NaN or a negative
  weight. But the checksum only catches accidents, so a forger can choose the keys, the scores and
  the times, and can spoil a pool for good (see below).
- **A save takes at most 256 bytes,** plus 64 for each key and that key's own bytes.

### Restoring with another key type

These are different *sorts* of key: whole numbers, decimals (a sort for each number of places),
characters, truth values, durations and times. A save is refused as `:wrong_contents` by a key type
of another sort, or with a part of another sort, however deep in tuples, lists or arrays. So the
price 1.25 can't come back as 0.125 or as 125. A ranking with no keys restores with any key type.
The times are `Moment`, `system.FileTime`, and `Timestamp`, `UnixSeconds`, `UnixMilliseconds` and
`TimeOfDay` from `time`.

Whole numbers restore as any whole-number type that they all fit, except that one from 2^63 up may be
refused between a 64-bit type and a 128-bit one. That's for the built-in types. std writes its record
`u128.U128`, and a list or an array of `i128`, in another form than the other widths, so there even
small numbers may be refused. Nothing is lost, since the save still restores as its own type.

These mix-ups still go unnoticed if the bytes fit, so restore with the key type that you saved:

- **Any in a save from an earlier package,** which doesn't record sorts. To protect one, restore it
  with the right type and save it again.
- **Two types of one sort,** such as dollars and euros with two places, two kinds of id, or a
  `time.UnixSeconds` and a `Moment`. A refined or distinct type has the sort of the type beneath it,
  so an `Ascii` is a whole number.
- **A type that has no sort, on either side.** Those are text, dates, UUIDs, and your own records
  and types with a stand-in, with all that's inside them. So text can come back as a list of numbers,
  a `time.Date` as a whole number, and a record's field of 1.25 as 0.125.
- **A pair of numbers and a value that's written as one,** such as a 128-bit number or a
  `time.Timestamp`.

A key type of over 200 parts, where each tuple or list counts as two more, is checked more strictly.
The other type needs the same tuples, lists and sorts in the same places, or else no sorts at all.

## Pooling

`one.take_in(other)` makes `one` read as if it had been given the other's events too, and leaves the
other as it was. Here a load balancer pools its workers' saves:

```stet
// Each worker sends `latency.save()` once a round.
fn pooled_latency(saves: [List<u8>]) -> Average {
  var pooled = Average(10s)  // Start from a new one in each round.
  for saved in saves { pooled.take_in(Average.restore(saved)) }
  pooled
}
```

- **Pooling a running total again counts its events again,** since events have no identity. A
  worker's next save still has all that its last one had. So pool into a new accumulator each round.
- **The half-lives have to be exactly equal,** even if one side is empty. Otherwise the call fails
  with `HalfLivesDiffer`, and changes nothing. Nothing else is refused.
- **`latest` becomes the later of the two,** even if that's a forgotten key's, and so does each
  key's own time. So a future timestamp is taken in too, and `discard_after` recovers from it.
- **A pooled ranking has the keys of both.** Events that one side had forgotten stay forgotten, and
  the other side's events for that key still count.

### Pool only saves that you trust

A forged save can have a weight so large that it never fades. It isn't refused, since honest pooling
can reach any size. **Checking its times isn't enough,** because its `latest` can look right. Years
later, an average that took it in still reads as the forger's value, and the forger's key still
scores infinity, and survives both `discard_faded` and `discard_after`.

Every later save of that pool is spoiled too, and so is whatever takes one in. To recover:

- **An `Average` or a `Rate`** has to be replaced. Start a new one, and take in only trusted saves
  that the forged one never reached.
- **A ranking** can be rebuilt in the same way. Or `remove` each key that the forged save had, which
  loses those keys' good events too, and no others. If it also moved `latest` into the future, then
  call `discard_after` as above. A forged score needn't be infinite, so rebuild if you can't tell
  which keys it had.

## Cost and accuracy

`Average` and `Rate` have a fixed size, and `Scores` keeps 32 bytes for each key in a hash map. An
`add` takes constant time, plus the map's lookup. `top` and `discard_faded` look at every key, and
so does `discard_after` if `latest` is later than its time. Discarding a key frees the spare room,
while `remove` keeps the room for later keys.
`take_in` takes constant time, which for `Scores` is for each of the other's keys, plus a lookup.
A `Str` that's passed for a `Text` key is copied for each call, even if the key is known.

bench/main.stet measured 20 to 40 ns for an event, and 60 to 110 ns with a million integer keys. The
top 10 of those took about 25 ms, and `discard_after` about 45 ms. After 20 million events, in any of
three orders, its answers were within 2 parts in 10^15 of the closed form. Where positive and
negative amounts cancel, the error is relative to their sizes, and not to what's left.

A million integer keys made a save of 46 MB. Saving, restoring and taking them in each took about
0.1 s. Taking a ranking of one key into one of 1.5 million took about 20 ns.

## What's proved

A rate keeps one fading sum of its events, a ranking keeps one for each key, and an average keeps
two: its weighted values and its weights. Most proofs cover one call at a time. That a whole history
gives the same answers in any order of arrival or pooling is only tested.

**The calls**
- `add` refuses exactly the numbers that are NaN or infinite, and a refusal changes nothing.
- `add` leaves `latest` at the later of what it was and the event's time, and does the same for the
  time that `Scores` keeps for that key. `remove` and `discard_faded` never move `latest`.
- The `_at` reads refuse exactly the times before `latest`. A read without `_at` is the one with it,
  as of `latest`.
- Each accepted event goes into the right sums once, with its own time and amount. A weight, a plain
  rate and a score are each their sum as of the time that was asked for.
- An average is `none` exactly when nothing has been added. Otherwise it's the ratio of its two
  sums, clamped so that it's always from the lowest value to the highest.
- No average, weight, rate or score is ever NaN.
- `top` returns as many rows as were asked for, or as there are keys, and each has its key's score.
- Adding to a key or removing it leaves what's stored for every other key as it was.
- `discard_faded` drops exactly the keys whose score is within the threshold, and leaves the others
  as they were.
- `discard_after` drops exactly the keys whose latest event is after its time, returns their number,
  and leaves the others as they were. No read from that time on is then refused. If `latest` was
  later, it becomes the latest of the remaining keys' times, or `none` if there are no keys.
  Otherwise nothing changes.
- Adding to an `Average` or a `Rate` never allocates. Adding to `Scores` changes only the latest
  time and that key's sum and time, and makes an entry only for a new key.

**The corrected rate**
- It's never NaN, and never nearer to zero than the plain rate at the same time. That rests on its
  divisor being above 0 and at most 1, which is checked on every call and not proved.
- From 60 half-lives after the start, it equals the plain rate. With no start, it always does.
- Before that, it's the plain rate divided by what std's `expm1` gives for 1 − 2^−n, where n is the
  half-lives since the start.
- A read that isn't refused is `none` exactly when there have been no events, or it's at the start.
- A first event sets the start. After that, `add` and `take_in` leave the earlier of the two times,
  or no start if either side has events and no start.

**Pooling**
- `take_in` is refused exactly when the half-lives differ. A refusal changes nothing, and nor does
  taking in a new accumulator. A new `Average` or `Rate` that takes in another becomes its copy, and
  a new `Scores` gets its latest time and each key's sum and time.
- Each sum is pooled once with its counterpart. `latest` and each key's time become the later of the
  two, and an average's range covers both. A ranking's other keys are left as they were.
- Pooling averages or rates never allocates.

**Saving** (envelope.stet and saving_laws.stet)
- Restoring a save as the same type gives the very value that was saved, for a `Rate`, for `Scores`
  with `Int` or `Text` keys, and for an `Average` whose weight isn't negative.
- Only bytes with the right version, kind, size and checksum are restored. So a save is refused if
  it's cut short, added to or changed in any one byte.
- No bytes make `restore` panic, for those same types. What it accepts meets the types' rules, so
  the other proofs cover it too, and no read is NaN.

**The sums behind them** (fading.stet and fading_laws.stet)
- They never overflow or become NaN, whatever the times, the values or the number of events or
  poolings. A read can still be infinite, if the answer is too large for a float.
- Each is held as of a reference time. An `add` only moves that forward, to the same place in any
  order.
- One `add` leaves the old sum plus the event, each halved for its age, to within about 1 part in
  10^14 of their sizes, plus about 10^-30 of the event or the pooled sum that counts for most.
- One pooling leaves the total of the two sums, each halved for its age, to within the same bound.
- A first event reads as its amount at its own time, to within 2 parts in 10^13.
- Whole half-lives are exact. A read that's `n` half-lives later has the same digits, times 2^-n.
  An event leaves the very same sum as one that's `n` half-lives later and 2^-n of the amount.
- Two events in a row leave the same sum in either order, up to rounding. The bound starts at a few
  parts in 10^12 of the event that counts for most, and loosens as events pile up. How fast it
  loosens isn't proved.

**Where the proofs stop**
- The arithmetic uses std's `frexp`, `exp2` and `expm1`. That those give the right numbers is only
  tested.
- The proofs about a read's value leave out a sum whose largest event or pooled total, once faded,
  is under about 10^-308 or over about 10^308, and an average of such values.
- The one about an average's ratio also needs its total weight not to be zero, which is only tested.
- The one about a pooled total leaves out a sum that has doubled some 2^60 times, which only a
  forged save can hold. Such a sum stops growing, and reads as infinite.
- A restored ranking is the same but for its map's hash table, which no call can see.
- Those about `Scores` are checked for `Int` keys, and those about the calls that the demo makes for
  `Text` too. The compiler ensures that a read can't change anything.

**Only tested**
- Fading by part of a half-life, and how rounding adds up over many events in any order. They're
  compared with a model that keeps every event, with integer arithmetic on whole half-lives, and
  with closed forms on long streams.
- That events which are split and pooled in any order and grouping give the model's answers.
- That no weight is ever negative. `restore` checks it on every call.
- The size of a save, the memory that forged bytes can take, and that saves of versions 1 and 2
  restore. saved/ also records the saved types, so that a build stops if they change in a way that
  old saves don't fit.
- That keys of another sort are refused, and that other pairs of key types restore exactly if their
  bytes fit. That's tried for every pair of 23 types, alone and nested.
- Which keys `top` picks, that none comes twice, and their order and ties.
- That a whole history, in any order of arrival, reads after `discard_after` as if the dropped keys
  had never been added.
- That an event for a known key allocates nothing but the copy of a `Str`, and that
  `discard_faded` and `discard_after` give memory back.

**Checked on every call,** which would panic otherwise: that `exp2` gives from 1 to 2 for part of a
half-life, that a corrected rate's divisor is in range, and that each key that `top` picks is one
that's kept.

**Only measured:** the time that a call takes.
