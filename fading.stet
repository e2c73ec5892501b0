// A sum whose terms each halve with every half-life that passes. All three accumulators fade by it.
// Turning a sum into a rate per second, and correcting that for a rate's start, is in rate.stet.
//
// The usual way to keep such a sum is to multiply it by a decay factor at each event. That rounds
// once for each gap between events, so its answer drifts and depends on their order. Here time is
// cut into periods of one half-life, counted from 1970, and the sum is held as of the start of one
// of them, the reference. Moving the reference by whole periods only changes a float's exponent,
// which is exact, and what an event contributes doesn't depend on the events that came before it.

part fading_laws, proofs/rounding_lemmas, proofs/order_lemmas

import bytes { Bytes }

pub type HalfLife = Duration where it > 0s
pub type Finite = F64 where it.is_finite()

// A count of half-lives since 1970. A Moment is at most 2^59 of the shortest half-lives from then.
type Period = Int where -(1 << 59) <= it <= 1 << 59

// A Period, shifted by as much as a float's exponent can be, and then forward by pooling.
type Reference = Int where no_reference <= it <= last_reference

const no_reference = -(1 << 59) - 1100

// Pooling at most doubles a sum, so it would take over 2^60 poolings to get here.
const last_reference = 1 << 61

// A time, as the period that it's in, and the weight that an event at that time has in comparison
// with one at the period's start.
pub type Position { period: Period, weight: F64 } where 1.0 <= weight <= 2.0

pub fn Position.new(time: Moment, half_life: HalfLife) -> Position {
  claim 0 <= time.micros() - result.period * half_life.micros() < half_life.micros()

  spec into_period = F64(time.micros() - result.period * half_life.micros())
  claim result.weight == (into_period / F64(half_life.micros())).exp2()

  length = half_life.micros()
  elapsed = time.micros().floor_mod(length)
  Position { period: time.micros().floor_div(length), weight: (F64(elapsed) / F64(length)).exp2() }
}

// The sum is `high + low` as of the start of the period `reference`. `low` collects what rounding
// drops from `high`, so that the error doesn't build up over billions of events.
//
// The reference is far enough ahead that every term has faded to at most 2 by then. So it's later
// for a larger term, and neither time nor huge amounts can make the sum overflow. Pooling moves it
// further when the sum itself gets large.
pub type Sum { reference: Reference = no_reference, high: F64 = 0.0, low: F64 = 0.0 }
  // These hold after any number of terms, since a float this large absorbs all that's added to it.
  claim @high.abs() <= 1e18 and @low.abs() <= 1e24

pub Sum is Bytes

pub fn Sum.new() -> Sum {
  claim result.high == 0.0 and result.low == 0.0

  Sum {}
}

// A type that's restored says this in its claims, since a reader can't test `identical`.
pub fn Sum.is_new(self) -> Bool {
  claim result == identical(self, Sum())

  @reference == no_reference and @high.bits() == 0 and @low.bits() == 0
}

pub fn Sum.add(edit self, at: Position, amount: Finite) {
  // The reference only moves forward, and where it ends up doesn't depend on the terms' order.
  claim @reference
    == if amount == 0.0 {
      old @reference
    } else {
      max(old @reference, at.period + amount.frexp().1)
    }

  // The new sum is the old one plus the amount, each halved for every period up to the reference.
  // The amount is `frexp().0 * 2^frexp().1`, and the rounding is relative to the parts' sizes.
  claim if amount == 0.0 {
    identical(self, old self)
  } else {
    old_high = faded(old @high, @reference - old @reference)
    old_low = faded(old @low, @reference - old @reference)
    added = faded(amount.frexp().0 * at.weight, @reference - at.period - amount.frexp().1)
    is_sum_of(@high, @low, old_high, old_low, added)
  }

  // At the start of a period, a first term isn't rounded at all.
  claim if identical(old self, Sum()) and at.weight == 1.0 {
    @high == amount.frexp().0 and @low == 0.0
  }

  // Zero has no exponent. Moving the reference for it could only wipe out smaller terms.
  if amount == 0.0 { return }

  (fraction, exponent) = amount.frexp()
  prove 0.5 <= fraction.abs() <= 1.0
  faded_by = at.period + exponent
  if faded_by > @reference {
    @high = halved(@high, faded_by - @reference)
    @low = halved(@low, faded_by - @reference)
    @reference = faded_by
  }

  prove @high.abs() <= 1e18 and @low.abs() <= 1e24
  (term, term_error) = two_product(fraction, at.weight)
  age = @reference - faded_by
  proof error_stays_small(term, term_error, age)
  (high, low) = add_pairs(@high, @low, halved(term, age), halved(term_error, age))
  @high = high
  @low = low
}

// Returns the sum with one more term. It's for claims, which can't call a method that edits.
pub fn Sum.plus(self, at: Position, amount: Finite) -> Sum {
  var sum = self
  sum.add(at, amount)
  sum
}

// Pooling shrinks a sum whose high part is over this. The claim on Sum would allow more, but
// another limit would change the bytes that a large pool saves as.
const largest_unshrunk = 1e15

// It does so by moving the reference on, which halves the sum for each period.
const shrink_periods = 32
const shrink_divisor = F64(1 << shrink_periods)

// Adds all of another sum's terms.
pub fn Sum.take_in(edit self, other: Sum) {
  claim if other.is_new() { identical(self, old self) }
  claim if (old self).is_new() { identical(self, other) }

  // Otherwise it's the two sums, each halved for every period up to the later reference.
  spec later = max(old @reference, other.reference)
  spec a = faded(old @high, later - old @reference)
  spec b = faded(old @low, later - old @reference)
  spec c = faded(other.high, later - other.reference)
  spec d = faded(other.low, later - other.reference)
  claim if not (old self).is_new() and not other.is_new() and later + 32 <= last_reference {
    if @reference == later {
      is_total_of(@high + @low, a, b, c, d)
    } else {
      @reference == later + 32 and is_total_of((@high + @low) * 4_294_967_296.0, a, b, c, d)
    }
  }

  // Regrouping the parts for an empty sum could change the last digit of a later answer.
  if other.is_new() { return }
  if @is_new() {
    self = other
    return
  }

  reference = max(@reference, other.reference)
  our_high = halved(@high, reference - @reference)
  our_low = halved(@low, reference - @reference)
  their_high = halved(other.high, reference - other.reference)
  their_low = halved(other.low, reference - other.reference)
  (high, low) = pool_pairs(our_high, our_low, their_high, their_low)
  proof equal_parts_split_alike(high, low, our_high, our_low, their_high, their_low, a, b, c, d)
  proof scaling_keeps_total(high, low, a, b, c, d)

  // One term is too small to change a large float, but another sum can double it again and again.
  // So a large sum moves its reference on. At the last reference it's infinite at any time anyway.
  if high.abs() <= largest_unshrunk {
    self = Sum { reference, high, low }
  } else {
    moved = min(reference + shrink_periods, last_reference)
    self = Sum { reference: moved, high: high / shrink_divisor, low: low / shrink_divisor }
  }
}

// Returns the two sums pooled. Like `plus`, it's for claims.
pub fn Sum.pooled(self, other: Sum) -> Sum {
  var sum = self
  sum.take_in(other)
  sum
}

// Returns the sum as of a time. It's infinite if it's too large for a float at that time.
pub fn Sum.value(self, at: Position) -> F64 {
  claim identical(result, @value_times(1.0, at))

  @value_times(1.0, at)
}

// The factor goes in before the exponent does, so the product is right even if the sum alone would
// be too large or too small for a float.
pub fn Sum.value_times(self, factor: F64, at: Position) -> F64 {
  claim if factor.is_finite() { not result.is_nan() }
  claim if factor.abs() <= 1e6 and is_exponent(@reference - at.period) {
    result == (@high + @low) / at.weight * factor * two_to_the(@reference - at.period)
  }

  scaled((@high + @low) / at.weight * factor, @reference - at.period)
}

pub fn Sum.is_negative(self) -> Bool { @high + @low < 0.0 }

// Two sums fade alike, so their ratio is the same at any time, even once both would read as zero.
pub fn Sum.divided_by(self, divisor: Sum) -> F64 {
  claim not result.is_nan()

  spec quotient = (@high + @low) / (divisor.high + divisor.low)
  spec exponent = @reference - divisor.reference
  claim if quotient.is_finite() and is_exponent(exponent) {
    result == quotient * two_to_the(exponent)
  }

  // Both sums are finite, so only 0 / 0 could be NaN, and a zero needs no dividing.
  total = @high + @low
  proof power_has_bits(@reference - divisor.reference)
  if total == 0.0 { return 0.0 }
  scaled(total / (divisor.high + divisor.low), @reference - divisor.reference)
}

// A sum's value as of a time, rounded just as `value` rounds it, but with no limit on its exponent.
// So two sums tie if they read the same, unless they're too small or too large for a float.
pub data Standing { sign: Int, signed_exponent: Int, fraction: F64 }

Standing is Ordered

pub fn Sum.standing(self, at: Position) -> Standing {
  (fraction, exponent) = ((@high + @low) / at.weight).frexp()
  sign = Int(fraction > 0.0) - Int(fraction < 0.0)
  Standing { sign, signed_exponent: sign * (@reference - at.period + exponent), fraction }
}

// Returns `number * 2^exponent`, rounded once, for a number under 2^969.
// It stands in for one call of `ldexp`, which proofs can only follow within a float's exponents.
fn scaled(number: F64, exponent: Int) -> F64 {
  claim if not number.is_nan() { not result.is_nan() }
  claim if number.is_finite() and is_exponent(exponent) {
    result == number * two_to_the(exponent)
  } by {
    power_has_bits(exponent)
  }

  if -1022 <= exponent <= 1023 { number.ldexp(exponent) } else { scaled_far(number, exponent) }
}

// This is apart from `scaled`, so that the usual read stays short.
fn scaled_far(number: F64, exponent: Int) -> F64 {
  claim if not number.is_nan() { not result.is_nan() }

  // Only pooling gets this far, and then only what's left of a sum that has canceled is finite.
  if exponent > 2046 {
    return number.ldexp(1023).ldexp(1023).ldexp(min(exponent - 2046, 1023))
  }

  last = exponent.clamp(-1022, 1023)
  number.ldexp((exponent - last).clamp(-1022, 1023)).ldexp(last)
}

// Halves a number so many times. Past a float's normal exponents it vanishes, which loses far less
// than rounding the term that set the reference does.
fn halved(number: F64, times: Int) -> F64 {
  require times >= 0
  claim if number.is_finite() { result.abs() <= number.abs() }
  claim if number.is_finite() { result == faded(number, times) } by { power_has_bits(-times) }

  if times >= 1023 { 0.0 } else { number * F64.from_bits(u64(1023 - times) << 52) }
}

// Adds two numbers that each have a high and a low part.
fn add_pairs(high: F64, low: F64, term: F64, term_error: F64) -> (F64, F64) {
  spec is_in_range = high.abs() <= 1e18
    and low.abs() <= 1e24
    and term.abs() <= 2.0
    and term_error.abs() <= 2e-15 * term.abs() + 1e-40
  claim if is_in_range { result.0.abs() <= 1e18 and result.1.abs() <= 1e24 }
  claim if is_in_range { is_sum_of(result.0, result.1, high, low, term) }
  claim if is_in_range and high == 0.0 and low == 0.0 {
    result.0 == term and result.1 == term_error
  }

  (total, error) = two_sum(high, term)
  proof if is_in_range {
    adding_is_accurate(high, low, term, error, term_error)
    prove (error + term_error).abs() <= 2e4
  }

  (total, low + (error + term_error))
}

// Like `add_pairs`, but any of the parts may be large. Each pair is first regrouped so that its low
// part is tiny beside its high one. Otherwise parts that cancel could double without limit.
fn pool_pairs(high: F64, low: F64, other_high: F64, other_low: F64) -> (F64, F64) {
  spec is_in_range = are_parts(high, low) and are_parts(other_high, other_low)
  claim if is_in_range { result.0.abs() <= 3e24 and result.1.abs() <= 1e11 }
  claim if is_in_range {
    is_split_of(result.0, result.1, high, low, other_high, other_low)
  }

  (ours, our_error) = two_sum(high, low)
  (theirs, their_error) = two_sum(other_high, other_low)
  (total, error) = two_sum(ours, theirs)
  proof if is_in_range {
    pooling_is_accurate(high, low, other_high, other_low, our_error, their_error, error)
  }

  (total, error + (our_error + their_error))
}

// Returns the rounded sum and exactly what the rounding lost (Knuth's TwoSum).
fn two_sum(a: F64, b: F64) -> (F64, F64) {
  claim if a.abs() <= 1e18 and b.abs() <= 2.0 { result.0.abs() <= 1e18 and result.1.abs() <= 1e4 }
  claim if a.abs() <= 1e25 and b.abs() <= 1e25 {
    result.0 == a + b and result.1.abs() <= 2e-15 * (a.abs() + b.abs()) + 1e-40
  }

  total = a + b
  from_b = total - a
  (total, (a - (total - from_b)) + (b - from_b))
}

// Returns the rounded product and exactly what the rounding lost. Without that, 2 and 5 would add
// up to a slightly different sum than 7 does.
fn two_product(a: F64, b: F64) -> (F64, F64) {
  claim if 0.5 <= a.abs() <= 1.0 and 1.0 <= b <= 2.0 {
    0.5 <= result.0.abs() <= 2.0 and result.1.abs() <= 5e-16
  }

  claim if a.abs() <= 1.0 and b == 1.0 { result.0 == a and result.1 == 0.0 }

  product = a * b
  (product, a.mul_add(b, -product))
}

// The claims use these, which only double and halve.

spec fn is_exponent(n: Int) -> Bool { -1022 <= n <= 1023 }

spec fn two_to_the(n: Int) -> F64 {
  decreases n.abs()

  if n == 0 { 1.0 } else if n > 0 { 2.0 * two_to_the(n - 1) } else { 0.5 * two_to_the(n + 1) }
}

spec fn faded(number: F64, half_lives: Int) -> F64 {
  if half_lives >= 1023 { 0.0 } else { number * two_to_the(-half_lives) }
}

// `high + low` is `a + b + c` up to rounding, and its parts are no larger than they need to be.
spec fn is_sum_of(high: F64, low: F64, a: F64, b: F64, c: F64) -> Bool {
  sizes = a.abs() + b.abs() + c.abs()
  (high + low - (a + b + c)).abs() <= 1e-14 * sizes + 1e-30
    and high.abs() + low.abs() <= 1.001 * sizes + 1e-30
}

// `total` is `a + b + c + d` up to rounding.
spec fn is_total_of(total: F64, a: F64, b: F64, c: F64, d: F64) -> Bool {
  (total - ((a + b) + (c + d))).abs() <= 1e-14 * (a.abs() + b.abs() + c.abs() + d.abs()) + 1e-30
}
