# Notes

## Open questions
- **Does the rule for whole numbers cover `u128.U128`, and lists of `i128`?** Even 1 is refused
  between `Int` and the record `U128`, and so is `[1]` between lists of `Int` and of `i128`. Nothing
  is lost, and the ticket leaves other pairs as they were, so those refusals stay.
- **Which types are "my own"?** The ticket leaves a change to one as it was. That's taken to mean
  records, and types with a stand-in. A refined or distinct type has the sort of the type beneath it,
  since every decimal is a type that its user declares too.
- **Which types are "times"?** They're taken to be `Moment`, and std's `Timestamp`, `UnixSeconds`,
  `UnixMilliseconds`, `TimeOfDay` and `FileTime`. The ticket doesn't name dates, so a `Date` has no
  sort, and still restores as a whole number.
- **Should a pair be refused as a single value?** std writes a large `i128` or a `Timestamp` as a
  pair of numbers, so the decimals (0.01, 0.02) restore as the `i128` 2^64 + 2. A tuple isn't one of
  the ticket's sorts, so that's taken to be one of the other pairs of types, which stay as they were.
- **May a huge key type be refused more often?** Past 200 parts (see README.md), its sorts don't fit
  within rule 18, so a save has their hash. To keep rule 21, it's then also refused for some changes
  that a smaller type is allowed, such as one part going from text to bytes.

## Rules that must always hold
1. An event counts half as much for every half-life that has passed since it happened.
2. The same events give the same answers, up to rounding, whatever order they arrive in.
3. Looking at a value never changes it, or any later answer.
4. Running for a long time, falling silent for a long time, being given huge values or any amount of
   pooling never spoils an accumulator, and an average never lies outside the values that it was
   given.
5. An event that's refused changes nothing, and no good event is refused.
6. One key's events never count toward another's score, and a key is only dropped when I ask.
7. An accumulator never grows or slows down, however many events it has seen.
8. A ranking puts the best first and leaves out no better key. Of two scores that read the same, the
   lesser key's is first, unless they're too small or too large for a float.
9. After `discard_after(time)`, no read at that time or later is refused, until a later event is
   added, or a ranking with a later `latest` is taken in.
10. `discard_after` drops only keys with an event after that time. At that time or later, each key
    that stays reads exactly as if the dropped keys had never been added.
11. What `discard_after` drops, and what `latest` becomes, don't depend on the order in which the
    events arrived.
12. A restored accumulator can't be told from the one that was saved. Every answer is the same to
    the last digit, at once and after the same further calls.
13. However events are split among accumulators, and in whatever order and grouping those are
    pooled, the answers are those of one accumulator given them all, up to rounding.
14. Pooling is refused only if the half-lives differ, and then changes nothing. Neither pooling nor
    saving changes the accumulator that's read.
15. What's saved today restores in every later version of the package.
16. A save that's cut short, has anything after its end or has one byte changed is refused. So is
    one of another kind or of an unknown version, or with keys that don't fit the key type.
17. No bytes make restoring panic, or take memory out of proportion to their length. If they're
    accepted, no read is NaN, no weight is negative, and every call works.
18. A save takes at most 256 bytes, plus 64 for each key and that key's own bytes.
19. A corrected rate is never NaN, and never nearer to zero than the plain rate at the same time.
20. From 60 half-lives after a rate's start, the two readings agree, up to rounding.
21. A ranking that's saved as version 2 never restores with a key turned into another sort, however
    deep in tuples or lists. The sorts are whole numbers, decimals (one for each number of places),
    characters, truth values, durations and times.

## Other rules
- A rate starts at its earliest event, even one that's late or taken in.
- A rate that version 1 saved with events counts as having run for ever, as does any rate that takes
  it in. One that had no events is like a new one.
- A rate or a score that's too large for a float reads as infinity, and is right again once it has
  faded enough. So does a corrected rate, even if the plain rate fits.
- A corrected rate is worked out from the plain rate as it reads. If that's too small for a float
  (under 2.3e-308 in size), both lose digits, and if it's 0, both are.
- An amount of zero is still an event. It moves `latest`, adds its key, and counts for
  `discard_after`.
- `remove` and `discard_faded` never move `latest`, so the latest event may be a forgotten key's.
- `discard_faded` refuses a threshold that's NaN or infinite, and a time before the latest event. A
  negative threshold discards nothing.
- It's rounding when huge amounts that cancel take a small one with them. At one time,
  `F64.max_value()`, its negative and 1 give a score of 0, and so can 1, 1e40 and -1e40. So a huge
  amount is no way to pin a key and later unpin it.
- A key holds no float. To keep a score for each float, use `x.ordered_bits()`, which has the same
  order, but makes two keys of 0.0 and -0.0.
- A read without a time is as of the latest event for any key, so that two keys' scores can be
  compared.
- Two scores that read the same tie, even if they differ a little. So a pair like 0.1 + 0.2 and 0.3
  may tie at one time and not at another, and swap places with no new event.
- Rates and rankings are saved as version 2, and averages as version 1. A package that only knows
  version 1 of that kind refuses the save as `:unknown_version(2)`.
- Whole numbers restore as any whole-number type that they all fit, except that one from 2^63 up may
  be refused between a 64-bit type and a 128-bit one. (The first open question has two more cases.)
- Sorts go by the key types, so even the key `[]` of a list of decimals is refused as a list of
  whole numbers. A list's item is compared with each part of a tuple that's in its place.
