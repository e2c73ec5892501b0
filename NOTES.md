# Notes

## Rules that must always hold
Comments cite these by number.

1. An event counts half as much for every half-life that has passed since it happened.
2. The same events give the same answers, up to rounding, whatever order they arrive in, however
   they're split among accumulators, and in whatever order and grouping those are pooled. What
   `discard_after` drops, and what `latest` then becomes, don't depend on that order at all.
3. Reading an accumulator, saving it or having another take it in never changes it, or any later
   answer.
4. Running for a long time, falling silent for a long time, being given huge values or any amount of
   pooling never spoils an accumulator, and an average never lies outside the values that it was
   given.
5. No good event is refused, and pooling is refused only if the half-lives differ. An event or a
   pooling that's refused changes nothing.
6. One key's events never count toward another's score, and a key is only dropped when I ask.
7. An accumulator never grows or slows down, however many events it has seen. Its save takes at most
   256 bytes, plus 64 for each key and that key's own bytes.
8. A ranking puts the best first and leaves out no better key. Of two scores that read the same, the
   lesser key's is first, unless they're too small or too large for a float.
9. `discard_after(time)` drops only keys with an event after that time. At that time or later, each
   key that stays reads exactly as if the dropped keys had never been added. No such read is refused
   until a later event is added, or a ranking with a later `latest` is taken in.
10. A corrected rate is never NaN, and never nearer to zero than the plain rate at the same time.
    From 60 half-lives after a rate's start, the two agree, up to rounding.
11. A restored accumulator can't be told from the one that was saved. Every answer is the same to
    the last digit, at once and after the same further calls.
12. What's saved today restores in every later version of the package.
13. A save that's cut short, has anything after its end or has one byte changed is refused. So is
    one of another kind or of an unknown version.
14. A ranking's save is refused if its keys don't fit the key type. One of version 2 never restores
    with a key turned into another sort, however deep in tuples or lists. The sorts are whole
    numbers, decimals (one for each number of places), characters, truth values, durations and
    times.
15. No bytes make restoring panic, or take memory out of proportion to their length. If they're
    accepted, no read is NaN, no weight is negative, and every call works.

## Other rules
- An amount of zero is still an event. It moves `latest`, adds its key, and counts for
  `discard_after`.
- `discard_faded` refuses a threshold that's NaN or infinite, and a time before the latest event. A
  negative threshold discards nothing.
- A rate or a score that's too large for a float reads as infinity, and is right again once it has
  faded enough. So does a corrected rate, even if the plain rate fits.
- A corrected rate is worked out from the plain rate as it reads. If that's too small for a float
  (under 2.3e-308 in size), both lose digits, and if it's 0, both are.
- It's rounding when huge amounts that cancel take a small one with them. At one time,
  `F64.max_value()`, its negative and 1 give a score of 0, and so can 1, 1e40 and -1e40. So a huge
  amount is no way to pin a key and later unpin it.
- Two scores that read the same tie, even if they differ a little. So a pair like 0.1 + 0.2 and 0.3
  may tie at one time and not at another. Time alone swaps no keys but those within rounding.
- Scores that are too small or too large for a float (under 2.3e-308 in size, or infinite) keep
  their true order in a ranking, even after they have faded to 0.
- A key's own time is pooled too, so `discard_after` recovers from a timestamp that was taken in.
- To keep a score for each float, use `x.ordered_bits()` as the key. It has the same order, but
  makes two keys of 0.0 and -0.0.
- A rate that version 1 saved with no events restores as a new one.
- Sorts go by the key types, so even the key `[]` of a list of decimals is refused as a list of
  whole numbers. A list's item is compared with each part of a tuple that's in its place.
