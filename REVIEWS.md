# Reviews

## 2027-01-06, at afce8f1

Two small bugs, both in restoring a ranking as another key type. None was found in the averages,
rates, corrected rates, scores or pooling, or in restoring with the same key type.

### What was tried
All from a separate program that had added the package with `stet add`.
- README.md's examples, which build and run as it says.
- 20,000 random histories of adds, poolings, restarts, removals and both discards, against a
  60-digit model. They had half-lives from 1 microsecond to the longest, times at both ends of the
  range, and amounts from the smallest float to the largest. All 56,131 reads agreed, to 2 parts in
  10^15 of the events' sizes, apart from the digits that are lost below the normal floats.
- A million keys, with scores that were all tied, rising, falling or peaked, keys up to 2^41 apart,
  and `top` of 1 to a million. The order was right, and no step took over 0.4 s. Also a million
  tuples, and a million long texts with a common start.
- 26 pairs of a saved key type and a restored one.

### Bugs
1. **A decimal key silently becomes another number.** Add 3 for the key 1.25 to a ranking of
   `Decimal(2)` keys, save it, and restore it with `Decimal(3)` keys.
   - Right answer: the key 1.250 scores 3, since NOTES.md says that a save "restores as any type that
     all of its keys fit". Failing that, it's refused as `:wrong_contents`, by rule 16.
   - What it did: it restored, and its only key was 0.125. With `Int` keys, which 1.25 doesn't fit,
     it restored too, and the key was 125.
   - This needs a reader that names another type than the writer did. Where one project edits a key
     type that `stet accept` has recorded, the compiler stops the build.
2. **A whole number that fits is refused.** Add 3 for the key 9223372036854775808 (2^63) to a
   `Scores<u64>`, save it, and call `Scores<i128>.restore`.
   - Right answer: that key scores 3, by the same line of NOTES.md. It does for the key 2^63 − 1.
   - What it did: it failed with `:wrong_contents`. So did restoring the `i128` key 2^64 − 1 as a
     `u64`. The save still restores as its own type, so nothing is lost.

### Known gaps, for the owner to decide
README.md or NOTES.md names each of these, so they aren't counted as bugs. But each can mislead a
user with no warning.
- **Taking in one old save ends the correction for good.** With a half-life of an hour, ten seconds
  of 100 events a second had a corrected rate of 100. After it took in a version 1 save whose only
  event was 1,000 hours old, that was 0.19. So one worker that isn't upgraded affects a whole pool.
- **So does one timestamp far in the past.** With a half-life of a minute, the same ten seconds read
  100, and then 10.9 after an amount of zero dated 1970, as from a clock that was never set.
- **A new worker counts for little in a pool.** That same rate, pooled with one that had run at 100
  a second for an hour, had a corrected rate of 111 where the traffic was 200.
- **The first corrected reads can be huge.** One event, read 50 microseconds later, was 20,000 a
  second. A caller gets that by calling `Clock.now()` once to add and again to read.
- **One future timestamp freezes an average.** After 900 dated a year ahead, 1,000 further values of
  20 left `value()` at 900. A rate of 100 a second read 0.01, at `max(now, rate.latest else now)`.
  `discard_faded` at such a time dropped a good key, even with the culprit removed. An earlier
  ticket accepted this.
- **Huge amounts that cancel take a small one with them.** At one time, 1, 1e30 and -1e30 scored
  0.9995, and with 1e40 they scored 0. An earlier ticket accepted this too.

## 2027-01-06, a second review, at 03456c2

No new bug was found. The code hasn't changed since the review above, so its two bugs are still open.

### What was tried
That review covered the arithmetic, so this one looked at keys, forged saves, upgrades and other
targets, mostly from separate programs that had added the package.
- 31 key types, with generated keys, through adding, saving, restoring, pooling, ranking and
  removing. Among them were records, dates, UUIDs, arrays, nested lists and empty values. Scores,
  the order of ties and the size of a save were right.
- 2 million saves with a changed body and a right checksum, for averages, rates and six key types.
  About 330,000 were accepted, with no panic, and no average or rate had a NaN or a negative weight.
  Counts up to 2^64 − 1 and nesting 5 million deep were refused at once. The most memory seen was 47
  times the save's size, for a key that was a list of 20 million empty texts.
- A program that moved from the package at 4e026ee to this one, after `stet accept`. Its saves
  restored with the same answers, and the old build refused a new rate as an unknown version.
- Changing a saved record key between releases. A new field worked, and so did an `upgrade` with
  `is_saved = true`. The compiler stopped an `upgrade` without that, and a change that merged keys.
- JavaScript and Wasm. The 115 tests in tests/ that can run there passed, and 5,000 random histories
  gave the same saves and reads as native code did, by their checksums.
- A caller's `stet release` and `stet prove deps`, and 8 tasks that shared a ranking and an average.
- Keys that might hash alike (11 patterns), 5 million removals and adds at sizes up to 2^20, and
  `top` of a million keys in six awkward orders. No step took a second.
- 1,000 keys that got the same 200 events in different orders tied exactly, and scored exactly 0 once
  each event was taken back. 200 million amounts that nearly cancel gave the right corrected rate.

### More known gaps, for the owner to decide
README.md names each of these, so they aren't counted as bugs.
- **A restored server looks idle again.** With a half-life of a minute, a rate of 100 a second was
  saved, and restored almost two hours later. After ten more seconds at 100 a second, its corrected
  rate was 10.9, where a new rate's is 100. That's the reading that the corrected rate was meant to
  cure, so a server that was down for long does better not to restore its rate.
- **Recovering can drop the best key.** A song had 10,000 good plays, and one from a clock that was
  1 ms ahead. Another had a play dated a year ahead. `discard_after(now)`, as in README.md's example,
  dropped both, and left a song with one play on top. The busiest keys are the likeliest to be hit.
- **One forged save spoils a pool for good, and its times can look right.** A forged average and a
  forged ranking, each with `latest` at the present, were restored and taken in. Ten years later,
  with a half-life of an hour, 1,000 values of 50 left the average at the forger's 1, and the
  forger's key was first with an infinite score. Neither `discard_after` nor `discard_faded` dropped
  it. So checking `latest` isn't enough for saves from strangers.
- **Pooling into the same total each round inflates it.** With a half-life of a minute, a worker at
  100 a second whose save was taken in every ten seconds made the total read 910.
