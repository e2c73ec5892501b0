// Lemmas about powers of two, and about the rounding in one add.

part of fading

spec fn from_exponent(n: Int) -> F64 { F64.from_bits(u64(1023 + n.clamp(-1022, 1023)) << 52) }

proof fn next_power_doubles(n: Int) {
  require -1022 <= n < 1023

  claim from_exponent(n + 1) == 2.0 * from_exponent(n)
  claim from_exponent(n) == 0.5 * from_exponent(n + 1)
}

proof fn power_has_bits(n: Int) {
  decreases n.abs()

  claim if -1022 <= n <= 1023 { two_to_the(n) == from_exponent(n) }

  if 0 < n <= 1023 {
    power_has_bits(n - 1)
    next_power_doubles(n - 1)
  }

  if -1022 <= n < 0 {
    power_has_bits(n + 1)
    next_power_doubles(n)
  }
}

proof fn error_stays_small(term: F64, error: F64, half_lives: Int) {
  require error.abs() <= 5e-16, 0.5 <= term.abs() <= 2.0, half_lives >= 0

  claim faded(error, half_lives).abs() <= 2e-15 * faded(term, half_lives).abs() + 1e-40

  power_has_bits(-half_lives)
  if half_lives < 1023 { prove 0.0 <= two_to_the(-half_lives) <= 1.0 }
}

proof fn adding_is_accurate(high: F64, low: F64, term: F64, error: F64, term_error: F64) {
  require high.abs() <= 1e18, low.abs() <= 1e24, term.abs() <= 2.0
  require error.abs() <= 2e-15 * (high.abs() + term.abs()) + 1e-40
  require term_error.abs() <= 2e-15 * term.abs() + 1e-40

  claim is_sum_of(high + term, low + (error + term_error), high, low, term)

  sizes = high.abs() + low.abs() + term.abs()
  prove (high + term + (low + (error + term_error)) - (high + low + term)).abs()
      <= 1e-14 * sizes + 1e-30 by {
    cases high >= 0.0
    cases low >= 0.0
    cases term >= 0.0
  }

  prove (high + term).abs() <= 1.0001 * (high.abs() + term.abs()) + 1e-40
  prove (low + (error + term_error)).abs()
    <= 1.0001 * low.abs() + 1e-5 * (high.abs() + term.abs()) + 1e-35
}

proof fn weight_cancels(high: F64, low: F64, fraction: F64, weight: F64) {
  require high.abs() <= 1e18, low.abs() <= 1e24, fraction.abs() <= 1.0, 1.0 <= weight <= 2.0
  require is_sum_of(high, low, 0.0, 0.0, fraction * weight)

  claim ((high + low) / weight - fraction).abs() <= 1e-13
  claim if weight == 1.0 and high == fraction and low == 0.0 { (high + low) / weight == fraction }

  if weight == 1.0 and low == 0.0 { prove (high + low) / 1.0 == high + low }
}
