part of decay

const ln_2 = 2.0.ln()

// How many events happen each second, or how much of something that they carry, such as bytes.
//
// The time before the first event counts as silence, so a steady stream reads as half of its rate
// after one half-life, and 97% of it after five. The corrected rate leaves that time out.
pub type Rate {
  pub readonly half_life: HalfLife,
  pub readonly latest: Moment? = none,  // The time of the latest event, if there has been one.
  amounts: Sum = Sum(),

  // The time of the earliest event. Version 1 didn't save it, so a rate can have events and no
  // start. It then counts as having run for ever.
  start: Moment? = none,
}
  claim if @latest is none { @amounts.is_new() }
  claim if @start is some(first) { @latest is some(last) and first <= last }

Rate is Bytes

pub fn Rate.new(half_life: HalfLife) -> Rate {
  claim result.latest is none and result.half_life == half_life

  Rate { half_life }
}

// Records an event at a time, which may be before the latest event's. It counts as `amount` events.
pub fn Rate.add(edit self, time: Moment, amount: F64 = 1.0) fails NotFinite {
  claim fails == not amount.is_finite()
  claim if fails { identical(self, old self) }
  claim if succeeds { is_latest(@latest, old @latest, time) }
  claim if succeeds { is_start_of_both(@start, old self, time) }
  claim if succeeds {
    identical(@amounts, (old @amounts).plus(Position(time, @half_life), amount))
  }

  claim @half_life == old @half_life
  claim never allocates

  accepted = finite(amount)
  @cover_times(time, time)
  @amounts.add(Position(time, @half_life), accepted)
}

// Counts all of another rate's events too, even if they have been taken in before.
pub fn Rate.take_in(edit self, other: Rate) fails HalfLivesDiffer {
  claim fails == (old @half_life != other.half_life)
  claim if fails or other.latest is none { identical(self, old self) }
  claim if succeeds and old @latest is none { identical(self, other) }
  claim if succeeds { is_later_of_both(@latest, old @latest, other.latest) }
  claim if succeeds and other.latest is not none { is_start_of_both(@start, old self, other.start) }
  claim if succeeds { identical(@amounts, (old @amounts).pooled(other.amounts)) }
  claim @half_life == old @half_life
  claim never allocates

  refuse_if_different(@half_life, other.half_life)
  latest = other.latest else return
  @cover_times(other.start, latest)
  @amounts.take_in(other.amounts)
}

// Returns the rate just after the latest event, or 0 if there have been none. Only `per_second_at`
// shows that events have stopped.
pub fn Rate.per_second(self) -> F64 {
  claim not result.is_nan()
  claim result == if @latest is some(last) { @per_second_at(last) } else { 0.0 }

  latest = @latest else return 0.0
  @as_of(latest)
}

pub fn Rate.per_second_at(self, time: Moment) -> F64 fails TooEarly {
  claim fails == is_early(time, @latest)
  claim if succeeds { not result.is_nan() }

  spec per_second = 0.6931471805599453 / @half_life.float_seconds()
  claim if succeeds {
    result == @amounts.value_times(per_second, Position(time, @half_life))
  }

  refuse_if_early(time, @latest)
  @as_of(time)
}

// Returns the corrected rate just after the latest event.
pub fn Rate.corrected_per_second(self) -> F64? {
  claim if @latest is some(last) {
    identical(result, @corrected_per_second_at(last))
  } else {
    result is none
  }

  @corrected_as_of(try @latest)
}

// Returns the rate over just the time since the earliest event, which is rough while there have
// been few. It's none if there have been no events, or if no time has passed since the earliest.
pub fn Rate.corrected_per_second_at(self, time: Moment) -> F64? fails TooEarly {
  claim fails == is_early(time, @latest)
  claim if succeeds { (result is none) == (@latest is none or @start == time) }
  claim if succeeds and result is some(corrected) {
    plain = @per_second_at(time)
    if @start is some(first) {
      corrected == plain / share_after(time - first, @half_life)
    } else {
      corrected == plain
    }
  }

  // Rule 10: it's never NaN, or nearer to zero than the plain rate.
  claim if succeeds and result is some(corrected) {
    plain = @per_second_at(time)
    not corrected.is_nan() and if plain < 0.0 { corrected <= plain } else { corrected >= plain }
  }

  // Rule 10: the two agree from 60 half-lives on.
  claim if succeeds and @start is some(first) {
    if time.micros() - first.micros() >= 60 * @half_life.micros() { result == @per_second_at(time) }
  }

  refuse_if_early(time, @latest)
  if @latest is none { return none }
  @corrected_as_of(time)
}

// Returns bytes from which `Rate.restore` makes this very rate again.
pub fn Rate.save(self) -> List<u8> {
  claim identical(Rate.restore(result), self)

  envelope.wrap(:rate, bytes.encode(self))
}

pub fn Rate.restore(saved: [u8]) -> Rate fails BadSave {
  claim if succeeds { envelope.is_wrapped(saved, :rate) }
  claim never panics

  decoded<Rate>(envelope.unwrap(:rate, saved).body)
}

// The area under one event's fading weight is half_life / ln 2. So that's the sum at which a stream
// of one event a second settles.
fn Rate.as_of(self, time: Moment) -> F64 {
  @amounts.value_times(ln_2 / @half_life.float_seconds(), Position(time, @half_life))
}

fn Rate.corrected_as_of(self, time: Moment) -> F64? {
  start = @start else return @as_of(time)
  if time == start { return none }
  divided_by_share(@as_of(time), settled_share(time - start, @half_life))
}

// How much of a steady stream the plain rate shows.
type Share = F64 where 0.0 < it <= 1.0

// This division is a function so that rule 10 can be proved of it alone, for any two numbers.
fn divided_by_share(plain: F64, share: Share) -> F64 {
  claim identical(result, plain / share)
  claim if not plain.is_nan() { not result.is_nan() }
  claim if plain < 0.0 { result <= plain }
  claim if plain >= 0.0 { result >= plain }
  claim if share == 1.0 and not plain.is_nan() { result == plain }

  plain / share
}

// Returns the share after n half-lives, which is 1 - 2^-n. Subtracting from 1 would lose every
// digit when n is tiny, and `expm1` loses none.
fn settled_share(elapsed: Duration, half_life: HalfLife) -> Share {
  // By now it would round to 1 anyway.
  if elapsed / half_life >= 60 { return 1.0 }
  -(-ln_2 * (F64(elapsed.micros()) / F64(half_life.micros()))).expm1()
}

// Widens `start` and `latest` to cover more events. They move together, since only the old `latest`
// tells a rate that has had no events from one that has run for ever.
fn Rate.cover_times(edit self, start: Moment?, latest: Moment) {
  proved require if start is some(first) { first <= latest }

  @start = if @latest is none { start } else { earlier_start(@start, start) }
  @latest = later_of(@latest, latest)
}

// Events with no start have run for ever, which is earlier than any time.
fn earlier_start(one: Moment?, other: Moment?) -> Moment? { min(try one, try other) }

// The claims use these.

spec fn is_start_of_both(after: Moment?, before: Rate, other: Moment?) -> Bool {
  if before.latest is none {
    after == other
  } else if before.start is some(ours) and other is some(theirs) {
    after == if ours <= theirs { ours } else { theirs }
  } else {
    after is none
  }
}

spec fn share_after(elapsed: Duration, half_life: HalfLife) -> F64 {
  half_lives = F64(elapsed.micros()) / F64(half_life.micros())
  if elapsed.micros() >= 60 * half_life.micros() {
    1.0
  } else {
    -(-0.6931471805599453 * half_lives).expm1()
  }
}
