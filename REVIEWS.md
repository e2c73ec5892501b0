# Reviews

## 2027-01-06, at afce8f1

Two small bugs, both in restoring a ranking as another key type. None was found in the averages,
rates, corrected rates, scores or pooling, or in restoring with the same key type.

### What was tried
All from a separate program that had added the package with `stet add`.
- README.md's examples, which build and run as it says.
- 20,000 random histories of adds, poolings, restarts, removals and both discards, against a
  60-digit model. They had half-lives from 1 microsecond to the longest, times at both ends of the
  range, and amounts from the smallest float to the largest. All 56,131 reads agreed, to 2 parts in
  10^15 of the events' sizes, apart from the digits that are lost below the normal floats.
- A million keys, with scores that were all tied, rising, falling or peaked, keys up to 2^41 apart,
  and `top` of 1 to a million. The order was right, and no step took over 0.4 s. Also a million
  tuples, and a million long texts with a common start.
- 26 pairs of a saved key type and a restored one.

### Bugs
1. **A decimal key silently becomes another number.** Add 3 for the key 1.25 to a ranking of
   `Decimal(2)` keys, save it, and restore it with `Decimal(3)` keys.
   - Right answer: the key 1.250 scores 3, since NOTES.md says that a save "restores as any type that
     all of its keys fit". Failing that, it's refused as `:wrong_contents`, by rule 16.
   - What it did: it restored, and its only key was 0.125. With `Int` keys, which 1.25 doesn't fit,
     it restored too, and the key was 125.
   - This needs a reader that names another type than the writer did. Where one project edits a key
     type that `stet accept` has recorded, the compiler stops the build.
2. **A whole number that fits is refused.** Add 3 for the key 9223372036854775808 (2^63) to a
   `Scores<u64>`, save it, and call `Scores<i128>.restore`.
   - Right answer: that key scores 3, by the same line of NOTES.md. It does for the key 2^63 − 1.
   - What it did: it failed with `:wrong_contents`. So did restoring the `i128` key 2^64 − 1 as a
     `u64`. The save still restores as its own type, so nothing is lost.

### Known gaps, for the owner to decide
README.md or NOTES.md names each of these, so they aren't counted as bugs. But each can mislead a
user with no warning.
- **Taking in one old save ends the correction for good.** With a half-life of an hour, ten seconds
  of 100 events a second had a corrected rate of 100. After it took in a version 1 save whose only
  event was 1,000 hours old, that was 0.19. So one worker that isn't upgraded affects a whole pool.
- **So does one timestamp far in the past.** With a half-life of a minute, the same ten seconds read
  100, and then 10.9 after an amount of zero dated 1970, as from a clock that was never set.
- **A new worker counts for little in a pool.** That same rate, pooled with one that had run at 100
  a second for an hour, had a corrected rate of 111 where the traffic was 200.
- **The first corrected reads can be huge.** One event, read 50 microseconds later, was 20,000 a
  second. A caller gets that by calling `Clock.now()` once to add and again to read.
- **One future timestamp freezes an average.** After 900 dated a year ahead, 1,000 further values of
  20 left `value()` at 900. A rate of 100 a second read 0.01, at `max(now, rate.latest else now)`.
  `discard_faded` at such a time dropped a good key, even with the culprit removed. An earlier
  ticket accepted this.
- **Huge amounts that cancel take a small one with them.** At one time, 1, 1e30 and -1e30 scored
  0.9995, and with 1e40 they scored 0. An earlier ticket accepted this too.
