// Lemmas about powers of two, and about the rounding in one add or one pooling.

part of fading

spec fn from_exponent(n: Int) -> F64 { F64.from_bits(u64(1023 + n.clamp(-1022, 1023)) << 52) }

proof fn next_power_doubles(n: Int) {
  require -1022 <= n < 1023

  claim from_exponent(n + 1) == 2.0 * from_exponent(n)
  claim from_exponent(n) == 0.5 * from_exponent(n + 1)
}

proof fn power_has_bits(n: Int) {
  decreases n.abs()

  claim if -1022 <= n <= 1023 { two_to_the(n) == from_exponent(n) }

  if 0 < n <= 1023 {
    power_has_bits(n - 1)
    next_power_doubles(n - 1)
  }

  if -1022 <= n < 0 {
    power_has_bits(n + 1)
    next_power_doubles(n)
  }
}

proof fn error_stays_small(term: F64, error: F64, half_lives: Int) {
  require error.abs() <= 5e-16, 0.5 <= term.abs() <= 2.0, half_lives >= 0

  claim faded(error, half_lives).abs() <= 2e-15 * faded(term, half_lives).abs() + 1e-40

  power_has_bits(-half_lives)
  if half_lives < 1023 { prove 0.0 <= two_to_the(-half_lives) <= 1.0 }
}

proof fn adding_is_accurate(high: F64, low: F64, term: F64, error: F64, term_error: F64) {
  require high.abs() <= 1e18, low.abs() <= 1e24, term.abs() <= 2.0
  require error.abs() <= 2e-15 * (high.abs() + term.abs()) + 1e-40
  require term_error.abs() <= 2e-15 * term.abs() + 1e-40

  claim is_sum_of(high + term, low + (error + term_error), high, low, term)

  sizes = high.abs() + low.abs() + term.abs()
  prove (high + term + (low + (error + term_error)) - (high + low + term)).abs()
      <= 1e-14 * sizes + 1e-30 by {
    cases high >= 0.0
    cases low >= 0.0
    cases term >= 0.0
  }

  prove (high + term).abs() <= 1.0001 * (high.abs() + term.abs()) + 1e-40
  prove (low + (error + term_error)).abs()
    <= 1.0001 * low.abs() + 1e-5 * (high.abs() + term.abs()) + 1e-35
}

proof fn weight_cancels(high: F64, low: F64, fraction: F64, weight: F64) {
  require high.abs() <= 1e18, low.abs() <= 1e24, fraction.abs() <= 1.0, 1.0 <= weight <= 2.0
  require is_sum_of(high, low, 0.0, 0.0, fraction * weight)

  claim ((high + low) / weight - fraction).abs() <= 1e-13
  claim if weight == 1.0 and high == fraction and low == 0.0 { (high + low) / weight == fraction }

  if weight == 1.0 and low == 0.0 { prove (high + low) / 1.0 == high + low }
}

spec fn are_parts(high: F64, low: F64) -> Bool { high.abs() <= 1e18 and low.abs() <= 1e24 }

// `high` is the rounded total of the four parts, and `low` is no more than rounding could lose.
spec fn is_split_of(high: F64, low: F64, a: F64, b: F64, c: F64, d: F64) -> Bool {
  high == (a + b) + (c + d) and low.abs() <= 5e-15 * (a.abs() + b.abs() + c.abs() + d.abs()) + 1e-35
}

proof fn pooling_is_accurate(a: F64, b: F64, c: F64, d: F64, first: F64, second: F64, third: F64) {
  require are_parts(a, b), are_parts(c, d)
  require first.abs() <= 2e-15 * (a.abs() + b.abs()) + 1e-40
  require second.abs() <= 2e-15 * (c.abs() + d.abs()) + 1e-40
  require third.abs() <= 2e-15 * ((a + b).abs() + (c + d).abs()) + 1e-40

  claim ((a + b) + (c + d)).abs() <= 3e24 and (third + (first + second)).abs() <= 1e11
  claim is_split_of((a + b) + (c + d), third + (first + second), a, b, c, d)
}

proof fn equal_parts_split_alike(
  high: F64,
  low: F64,
  a: F64,
  b: F64,
  c: F64,
  d: F64,
  w: F64,
  x: F64,
  y: F64,
  z: F64,
) {
  require are_parts(a, b), are_parts(c, d), is_split_of(high, low, a, b, c, d)
  require a == w, b == x, c == y, d == z

  claim are_parts(w, x) and are_parts(y, z) and is_split_of(high, low, w, x, y, z)

  prove identical(a.abs(), w.abs()) and identical(b.abs(), x.abs())
  prove identical(c.abs(), y.abs()) and identical(d.abs(), z.abs())

  equal_terms_add_alike(a, b, w, x)
  equal_terms_add_alike(c, d, y, z)
}

proof fn equal_terms_add_alike(a: F64, b: F64, c: F64, d: F64) {
  require a.abs() <= 1e25, b.abs() <= 1e25, a == c, b == d

  claim a + b == c + d
}

proof fn scaling_keeps_total(high: F64, low: F64, a: F64, b: F64, c: F64, d: F64) {
  require are_parts(a, b), are_parts(c, d), high.abs() <= 3e24, low.abs() <= 1e11
  require is_split_of(high, low, a, b, c, d)

  claim are_parts(high / shrink_divisor, low / shrink_divisor)
  claim is_total_of(high + low, a, b, c, d)
  claim is_total_of((high / shrink_divisor + low / shrink_divisor) * 4_294_967_296.0, a, b, c, d)

  sizes = a.abs() + b.abs() + c.abs() + d.abs()
  prove high.abs() <= 1.001 * sizes + 1e-40
}
