part of decay

// A score for each key, which is the sum of the key's amounts, each halved for every half-life that
// has passed since. All the keys are read as of one time, so that their scores can be compared.
pub type Scores<K: Key + Ordered + Copy + Owned> {
  pub readonly half_life: HalfLife,
  pub readonly latest: Moment? = none,  // The time of the latest event for any key.
  tallies: Map<K, Tally> = Map(),
}
  claim if @latest is none { @tallies.size == 0 }
  claim if @latest is some(last) {
    every _, tally in @tallies { tally.latest <= last }
  }

// What's kept of one key's events: their sum, and the time of the latest, whatever its amount.
type Tally { sum: Sum, latest: Moment }

Tally is Bytes

pub data Ranked<K> { key: K, score: F64 }

pub fn Scores.new(half_life: HalfLife) -> Scores<K> {
  claim result.latest is none and result.key_count() == 0 and result.half_life == half_life

  Scores { half_life }
}

// Adds an amount to a key's score at a time, which may be before the latest event's. A negative
// amount lowers the score.
pub fn Scores.add(edit self, key: K, time: Moment, amount: F64 = 1.0) fails NotFinite {
  claim fails == not amount.is_finite()
  claim if fails { identical(self, old self) }
  claim if succeeds { @has(key) and is_latest(@latest, old @latest, time) }

  spec before = (old @tallies).get(key)
  claim if succeeds {
    identical(@tallies[key].sum, (before?.sum else Sum()).plus(Position(time, @half_life), amount))
      and is_latest(@tallies[key].latest, before?.latest, time)
  }

  claim every other: K {
    other == key or identical(@tallies.get(other), (old @tallies).get(other))
  }

  // Nothing is kept for an event but its key's tally and the latest time.
  claim identical(self, Scores { ..old self, tallies: @tallies, latest: @latest })
  claim if succeeds {
    @key_count() == (old self).key_count() + Int(not (old self).has(key))
  }

  term = finite(amount)
  edit tally = @tallies.get_or_insert(key, Tally { sum: Sum(), latest: time })
  tally.sum.add(Position(time, @half_life), term)
  tally.latest = max(tally.latest, time)
  @latest = later_of(@latest, time)
}

// Counts all of another ranking's events too, even if they have been taken in before. This looks at
// each of the other's keys, and at no others.
pub fn Scores.take_in(edit self, other: Scores<K>) fails HalfLivesDiffer {
  claim fails == (old @half_life != other.half_life)
  claim if fails or other.latest is none { identical(self, old self) }
  claim if succeeds { is_later_of_both(@latest, old @latest, other.latest) }
  claim if succeeds {
    every key, theirs in other.tallies {
      @has(key) and is_pooled(@tallies[key], (old @tallies).get(key), theirs)
    }
  }

  claim every key: K {
    other.has(key) or identical(@tallies.get(key), (old @tallies).get(key))
  }

  claim @half_life == old @half_life

  refuse_if_different(@half_life, other.half_life)
  latest = other.latest else return
  @latest = later_of(@latest, latest)
  for key, theirs in other.tallies {
    invariant every done, given in other.tallies {
      _rest.has(done)
        or (@tallies.has(done) and is_pooled(@tallies[done], (old @tallies).get(done), given))
    }

    invariant every waiting: K {
      (other.has(waiting) and not _rest.has(waiting))
        or identical(@tallies.get(waiting), (old @tallies).get(waiting))
    }

    edit tally = @tallies.get_or_insert(key, Tally { sum: Sum(), latest: theirs.latest })
    tally.sum.take_in(theirs.sum)
    tally.latest = max(tally.latest, theirs.latest)
  }
}

spec fn is_pooled(after: Tally, before: Tally?, theirs: Tally) -> Bool {
  identical(after.sum, (before?.sum else Sum()).pooled(theirs.sum))
    and is_latest(after.latest, before?.latest, theirs.latest)
}

// Returns a key's score as of the latest event for any key. An unknown key's is 0.
pub fn Scores.score(self, key: K) -> F64 {
  claim not result.is_nan()
  claim result == if @latest is some(last) { @score_at(key, last) } else { 0.0 }

  latest = @latest else return 0.0
  @as_of(key, latest)
}

pub fn Scores.score_at(self, key: K, time: Moment) -> F64 fails TooEarly {
  claim fails == is_early(time, @latest)
  claim if succeeds { not result.is_nan() }
  claim if succeeds {
    result == if @has(key) { @tallies[key].sum.value(Position(time, @half_life)) } else { 0.0 }
  }

  refuse_if_early(time, @latest)
  @as_of(key, time)
}

// Returns the `count` keys with the highest scores, best first, or all of them if there are fewer.
// Of two keys whose scores read the same, the lesser comes first, but scores that are too small or
// too large for a float keep their true order. This looks at every key.
pub fn Scores.top(self, count: Size) -> List<Ranked<K>> {
  claim identical(result, if @latest is some(last) { @top_at(count, last) } else { [] })

  latest = @latest else return []
  @top_as_of(count, latest)
}

pub fn Scores.top_at(self, count: Size, time: Moment) -> List<Ranked<K>> fails TooEarly {
  claim fails == is_early(time, @latest)
  claim if succeeds { result.size == min(count, @key_count()) }
  claim if succeeds {
    every row in result { @has(row.key) and row.score == @score_at(row.key, time) }
  }

  refuse_if_early(time, @latest)
  @top_as_of(count, time)
}

// Returns whether a key is being kept, even if its score has faded to 0.
pub fn Scores.has(self, key: K) -> Bool { @tallies.has(key) }

pub fn Scores.key_count(self) -> Size { @tallies.size }

// Forgets a key, and returns whether it was being kept. `latest` stays as it is.
pub fn Scores.remove(edit self, key: K) -> ignorable Bool {
  claim result == (old self).has(key) and not @has(key)
  claim @key_count() == (old self).key_count() - Int(result)
  claim identical(self, Scores { ..old self, tallies: @tallies })
  claim every other: K {
    other == key or identical(@tallies.get(other), (old @tallies).get(other))
  }

  @tallies.swap_remove(key) is not none
}

// Forgets each key whose score at `time` is within `threshold` of zero, and returns how many there
// were. A key that's added again starts from nothing. This looks at every key.
pub fn Scores.discard_faded(edit self, time: Moment, threshold: F64) -> ignorable Size
    fails NotFinite | TooEarly {
  claim fails == (not threshold.is_finite() or is_early(time, old @latest))
  claim if fails { identical(self, old self) }
  claim identical(self, Scores { ..old self, tallies: @tallies })
  claim if succeeds { result == (old self).key_count() - @key_count() }
  claim every key, _ in @tallies { (old self).has(key) }
  claim if succeeds {
    every key, tally in old @tallies {
      if tally.sum.value(Position(time, @half_life)).abs() > threshold {
        identical(@tallies.get(key), some(tally))
      } else {
        not @has(key)
      }
    }
  }

  limit = finite(threshold)
  refuse_if_early(time, @latest)

  position = Position(time, @half_life)
  before = @tallies.size
  @tallies.retain((_, tally) => tally.sum.value(position).abs() > limit)
  if @tallies.size < before { @tallies.shrink_to_fit() }
  before - @tallies.size
}

// Says that nothing later than `time` has really happened. If `latest` is later, this forgets each
// key that has a later event, with all of that key's events, and moves `latest` back to the latest
// event of the keys that remain. It returns how many keys it forgot, and may look at every key.
pub fn Scores.discard_after(edit self, time: Moment) -> ignorable Size {
  // Whatever was added before, no read from `time` on is refused.
  claim every later: Moment { later < time or not is_early(later, @latest) }

  // A key that stays has lost nothing.
  claim every key, tally in @tallies { identical((old @tallies).get(key), some(tally)) }
  claim @half_life == old @half_life
  claim result == (old self).key_count() - @key_count()
  claim every key, tally in old @tallies { @has(key) == (tally.latest <= time) }

  // By the type's claim no key's time is after `latest`, so one that equals it is the greatest.
  claim if is_early(time, old @latest) {
    @latest is none or any _, tally in @tallies { @latest == tally.latest }
  } else {
    identical(self, old self)
  }

  if (@latest else time) <= time { return 0 }

  before = @tallies.size
  @tallies.retain((_, tally) => tally.latest <= time)
  if @tallies.size < before { @tallies.shrink_to_fit() }
  @latest = none
  for _, tally in @tallies { @latest = later_of(@latest, tally.latest) }
  before - @tallies.size
}

// A ranking's body begins with this, and `envelope.Version` says what follows. Scores has no line
// for Bytes, since `stet add` can't prove the reader and the writer that it would get, and so would
// reject the package.
data Heading is Bytes { half_life: HalfLife, latest: Moment? }

// Returns bytes from which `Scores<K>.restore` makes this very ranking again. Whole numbers, text
// and tuples of them can be saved as keys, and so can your own type if it says `is Bytes`.
pub fn Scores.save<K: Key + Ordered + Copy + Owned + Bytes<Anywhere>>(self) -> List<u8> {
  var body = bytes.encode(Heading { half_life: @half_life, latest: @latest })
  bytes.encode_to(@tallies, edit body)
  bytes.encode_to(sorts.outline<K>, edit body)
  envelope.wrap(:scores, body)
}

// Keys are refused if they don't fit K, or were saved as another sort, such as decimals with other
// places. A save of version 1 doesn't give its sorts, so there they only have to fit.
pub fn Scores.restore<K: Key + Ordered + Copy + Owned + Bytes<Anywhere>>(saved: [u8]) -> Scores<K>
    fails BadSave {
  claim if succeeds { envelope.is_wrapped(saved, :scores) }

  parts = read_parts<K>(envelope.unwrap(:scores, saved)) else fail :wrong_contents
  if not (parts.has_right_sorts() and parts.has_possible_times()) { fail :wrong_contents }

  Parts { heading, tallies, .. } = take parts
  Scores { half_life: heading.half_life, latest: heading.latest, tallies }
}

// A ranking's body as it was read, before it has been checked.
type Parts<K: Key + Owned> { heading: Heading, tallies: Map<K, Tally>, outline: List<u8>? }

// Returns none unless the body is exactly the parts that its version has.
fn read_parts<K: Key + Owned + Bytes<Anywhere>>(contents: envelope.Contents) -> Parts<K>? {
  // Whatever `save` writes is read back, which rule 11 rests on.
  claim every heading: Heading, tallies: Map<K, Tally>, outline: List<u8> {
    if contents.version.has_outline and is_body_of(contents.body, heading, tallies, outline) {
      result is some(parts)
        and identical(parts.heading, heading)
        and bytes.is_copy(some(parts.tallies), tallies)
        and parts.outline == some(outline)
    }
  }

  envelope.Contents { version, body } = contents
  var at = 0, outline: List<u8>? = none
  heading = try bytes.try_decode_at<Heading>(body, edit at)
  tallies = try bytes.try_decode_at<Map<K, Tally>>(body, edit at)
  if version.has_outline { outline = try bytes.try_decode_at<List<u8>>(body, edit at) }
  if at == body.size { Parts { heading, tallies, outline } } else { none }
}

spec fn is_body_of<K: Key + Owned + Bytes<Anywhere>>(
  body: [u8],
  heading: Heading,
  tallies: Map<K, Tally>,
  outline: List<u8>,
) -> Bool {
  bytes.is_lossless<Map<K, Tally>>()
    and bytes.fits(heading)
    and bytes.fits(tallies)
    and bytes.fits(outline)
    and body == bytes.written(heading) + bytes.written(tallies) + bytes.written(outline)
}

// Rule 14. With no outline there's nothing to compare, and with no keys there's nothing to misread.
fn Parts.has_right_sorts<K: Key + Owned + Bytes<Anywhere>>(self) -> Bool {
  outline = @outline else return true
  @tallies.size == 0 or sorts.agree(outline, sorts.outline<K>)
}

// This is what the claims below `Scores` say, which only a forged save can break.
fn Parts.has_possible_times(self) -> Bool {
  @tallies.all((_, tally) => @heading.latest is some(last) and tally.latest <= last)
}

fn Scores.as_of(self, key: K, time: Moment) -> F64 {
  tally = @tallies.get(key) else return 0.0
  tally.sum.value(Position(time, @half_life))
}

// This borrows its key, so that only the winners' keys are copied.
type Contender<K> { standing: Standing, key: read K }

fn Scores.top_as_of(self, count: Size, time: Moment) -> List<Ranked<K>> {
  position = Position(time, @half_life)
  var contenders = List<Contender<K>>()
  for key, tally in @tallies {
    contenders.push(Contender { standing: tally.sum.standing(position), key })
  }

  winners = sorted.smallest(contenders, count, (a, b) => {
    if a.standing == b.standing { a.key < b.key } else { a.standing > b.standing }
  })

  winners.map(winner => Ranked { key: winner.key, score: @tallies[winner.key].sum.value(position) })
}
