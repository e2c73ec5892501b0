// Why two events can swap. In either order, the result is within rounding of the same three parts:
// the old sum and the two events, each faded straight to the final reference.

part of fading

// What's left of 1 after n half-lives, which is 2^-n.
spec fn fade_factor(half_lives: Int) -> F64 {
  if half_lives >= 1023 { 0.0 } else { two_to_the(-half_lives) }
}

proof fn fade_factor_halves(n: Int) {
  require n >= 0

  claim 0.0 <= fade_factor(n) <= 1.0
  claim (fade_factor(n + 1) - 0.5 * fade_factor(n)).abs() <= 1e-30

  power_has_bits(-n)
  power_has_bits(-n - 1)
}

proof fn fade_factors_multiply(m: Int, n: Int) {
  require m >= 0, n >= 0
  decreases n

  claim (fade_factor(m) * fade_factor(n) - fade_factor(m + n)).abs() <= 1e-14

  fade_factor_halves(m)
  fade_factor_halves(n)
  fade_factor_halves(m + n)
  if n > 0 {
    fade_factors_multiply(m, n - 1)
    fade_factor_halves(n - 1)
    fade_factor_halves(m + n - 1)
  }
}

spec fn term_of(at: Position, amount: Finite) -> F64 { amount.frexp().0 * at.weight }

spec fn age_of(at: Position, amount: Finite, reference: Int) -> Int {
  reference - at.period - amount.frexp().1
}

// What's left of a sum, or of an event, as of a reference.
spec fn rest_of(sum: Sum, reference: Int) -> F64 {
  total_of(sum) * fade_factor(reference - sum.reference)
}

spec fn rest_of_event(at: Position, amount: Finite, reference: Int) -> F64 {
  term_of(at, amount) * fade_factor(age_of(at, amount, reference))
}

proof fn one_event(sum: Sum, at: Position, amount: Finite) {
  require amount != 0.0

  spec after = sum.plus(at, amount)
  spec rest = rest_of(sum, after.reference)
  spec added = rest_of_event(at, amount, after.reference)
  claim term_of(at, amount).abs() <= 2.0 and added.abs() <= 2.0
  claim total_of(sum).abs() <= 1.001 * size_of(sum) and rest.abs() <= 1.01 * size_of(sum)
  claim (total_of(after) - (rest + added)).abs() <= 3e-14 * size_of(sum)
  claim size_of(after) <= 3.1 * size_of(sum)

  kept = fade_factor(after.reference - sum.reference)
  fade_factor_halves(after.reference - sum.reference)
  fade_factor_halves(age_of(at, amount, after.reference))
  prove amount.frexp().0.abs() <= 1.0
  prove term_of(at, amount).abs() <= 2.0
  prove added.abs() <= 2.0
  old_high = faded(sum.high, after.reference - sum.reference)
  old_low = faded(sum.low, after.reference - sum.reference)
  term = faded(term_of(at, amount), age_of(at, amount, after.reference))
  prove old_high == sum.high * kept and old_low == sum.low * kept and term == added
  parts_fade_together(sum.high, sum.low, kept)
  prove old_high + old_low == sum.high * kept + sum.low * kept
  parts_regroup(after.high, after.low, old_high, old_low, term, rest, size_of(sum))
  prove rest + term == rest + added
  prove total_of(after) - (rest + term) == total_of(after) - (rest + added)
  prove (total_of(after) - (rest + term)).abs() <= 3e-14 * size_of(sum)
}

proof fn two_events(sum: Sum, at: Position, amount: Finite, other_at: Position, other: Finite) {
  require amount != 0.0, other != 0.0

  spec between = sum.plus(at, amount)
  spec after = between.plus(other_at, other)
  spec rest = rest_of(sum, after.reference)
  spec first = rest_of_event(at, amount, after.reference)
  spec second = rest_of_event(other_at, other, after.reference)
  claim rest.abs() <= 1.01 * size_of(sum) and first.abs() <= 2.0 and second.abs() <= 2.0
  claim (total_of(after) - (rest + first + second)).abs() <= 4e-13 * size_of(sum)

  one_event(sum, at, amount)
  one_event(between, other_at, other)
  size = size_of(sum)
  gap = after.reference - between.reference
  fade_factor_halves(gap)
  fading_twice(total_of(sum), between.reference - sum.reference, gap, size)
  fading_twice(term_of(at, amount), age_of(at, amount, between.reference), gap, size)
  old_rest = rest_of(sum, between.reference)
  old_first = rest_of_event(at, amount, between.reference)
  prove identical(rest, total_of(sum) * fade_factor(between.reference - sum.reference + gap))
  prove identical(
    first,
    term_of(at, amount) * fade_factor(age_of(at, amount, between.reference) + gap),
  )
  prove first.abs() <= 2.0
  fading_distributes(total_of(between), old_rest, old_first, fade_factor(gap), size)
  errors_add_up(
    total_of(after),
    total_of(between) * fade_factor(gap),
    old_rest * fade_factor(gap),
    old_first * fade_factor(gap),
    rest,
    first,
    second,
    size,
    size_of(between),
  )
}

// The rest are about plain numbers, which keeps each search small.

proof fn fading_twice(number: F64, m: Int, n: Int, size: F64) {
  require m >= 0, n >= 0, 2.0 <= size <= 1e25, number.abs() <= 1.001 * size

  claim (number * fade_factor(m) * fade_factor(n) - number * fade_factor(m + n)).abs()
    <= 2e-14 * size
  claim (number * fade_factor(m + n)).abs() <= 1.01 * size and 0.0 <= fade_factor(m + n) <= 1.0

  fade_factor_halves(m)
  fade_factors_multiply(m, n)
  fading_never_enlarges(number, fade_factor(m + n))
  product_regroups(number, fade_factor(m), fade_factor(n), fade_factor(m + n), size)
}

proof fn product_regroups(number: F64, a: F64, b: F64, both: F64, size: F64) {
  require 2.0 <= size <= 1e25, number.abs() <= 1.001 * size
  require 0.0 <= a <= 1.0, 0.0 <= b <= 1.0, 0.0 <= both <= 1.0, (a * b - both).abs() <= 1e-14

  claim (number * a * b - number * both).abs() <= 2e-14 * size
}

proof fn fading_never_enlarges(number: F64, part: F64) {
  require number.abs() <= 1e30, 0.0 <= part <= 1.0

  claim (number * part).abs() <= 1.001 * number.abs() + 1e-30
}

proof fn parts_fade_together(high: F64, low: F64, kept: F64) {
  require high.abs() <= 1e18, low.abs() <= 1e24, 0.0 <= kept <= 1.0

  spec size = high.abs() + low.abs() + 2.0
  claim (high + low).abs() <= 1.001 * size and ((high + low) * kept).abs() <= 1.01 * size
  claim (high * kept).abs() + (low * kept).abs() <= 1.01 * size
  claim ((high + low) * kept - (high * kept + low * kept)).abs() <= 2e-15 * size
}

proof fn parts_regroup(high: F64, low: F64, a: F64, b: F64, c: F64, both: F64, size: F64) {
  require high.abs() <= 1e18, low.abs() <= 1e24, 2.0 <= size <= 1e25
  require a.abs() <= 1e25, b.abs() <= 1e25, c.abs() <= 2.0, both.abs() <= 1e26
  require a.abs() + b.abs() <= 1.01 * size, (both - (a + b)).abs() <= 2e-15 * size
  require is_sum_of(high, low, a, b, c)

  claim (high + low - (both + c)).abs() <= 3e-14 * size
  claim high.abs() + low.abs() + 2.0 <= 3.1 * size

  adding_keeps_distance(both, a + b, c, size)

  distances_add(high + low, a + b + c, both + c, size)
}

proof fn adding_keeps_distance(a: F64, b: F64, c: F64, size: F64) {
  require 2.0 <= size <= 1e25, a.abs() <= 1.03 * size, b.abs() <= 1.03 * size, c.abs() <= 2.0
  require (a - b).abs() <= 2e-15 * size

  claim (a + c - (b + c)).abs() <= 4e-15 * size
}

proof fn distances_add(a: F64, b: F64, c: F64, size: F64) {
  require 2.0 <= size <= 1e25, a.abs() <= 1e26, b.abs() <= 1e26, c.abs() <= 1e27
  require (a - b).abs() <= 2.1e-14 * size, (c - b).abs() <= 4e-15 * size

  claim (a - c).abs() <= 3e-14 * size
}

proof fn fading_distributes(total: F64, a: F64, b: F64, kept: F64, size: F64) {
  require 2.0 <= size <= 1e25, total.abs() <= 1e25, a.abs() <= 1.01 * size, b.abs() <= 2.0
  require 0.0 <= kept <= 1.0, (total - (a + b)).abs() <= 3e-14 * size

  claim (total * kept - (a * kept + b * kept)).abs() <= 1e-13 * size

  prove total.abs() <= 3.0 * size
}

proof fn errors_add_up(
  total: F64,
  faded_total: F64,
  a: F64,
  b: F64,
  rest: F64,
  first: F64,
  second: F64,
  size: F64,
  next_size: F64,
) {
  require 2.0 <= size <= 1e25, 2.0 <= next_size <= 3.1 * size
  require total.abs() <= 1e25, faded_total.abs() <= 1e26, a.abs() <= 1e26, b.abs() <= 1e26
  require rest.abs() <= 1.01 * size, first.abs() <= 2.0, second.abs() <= 2.0
  require (total - (faded_total + second)).abs() <= 3e-14 * next_size
  require (faded_total - (a + b)).abs() <= 1e-13 * size
  require (a - rest).abs() <= 2e-14 * size, (b - first).abs() <= 2e-14 * size

  claim (total - (rest + first + second)).abs() <= 4e-13 * size

  prove a.abs() <= 1.02 * size and b.abs() <= 1.02 * size
  prove faded_total.abs() <= 2.1 * size
}

proof fn both_orders_agree(one: F64, other: F64, rest: F64, a: F64, b: F64, size: F64) {
  require 2.0 <= size <= 1e25, one.abs() <= 1e25, other.abs() <= 1e25
  require rest.abs() <= 1.01 * size, a.abs() <= 2.0, b.abs() <= 2.0
  require (one - (rest + a + b)).abs() <= 4e-13 * size,
    (other - (rest + b + a)).abs() <= 4e-13 * size

  claim (one - other).abs() <= 1e-12 * size
}
