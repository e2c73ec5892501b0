// Rules about several calls. They're stated for a Sum, since the claims on Average, Rate and Scores
// say that each event goes to `Sum.plus`, and that each read comes from a Sum.

part of fading

spec fn is_half_lives_after(later: Moment, time: Moment, count: Int, half_life: HalfLife) -> Bool {
  later.micros() == time.micros() + count * half_life.micros()
}

pub proof fn whole_half_lives_only_change_the_period(
  time: Moment,
  later: Moment,
  count: Int,
  half_life: HalfLife,
) {
  require is_half_lives_after(later, time, count, half_life)

  claim if Position(time, half_life) returns at and Position(later, half_life) returns later_at {
    later_at.period == at.period + count and identical(later_at.weight, at.weight)
  }
}

// Rule 1: a read keeps its digits, and its exponent falls by one with each half-life.
pub proof fn a_read_halves_exactly(sum: Sum, factor: F64, at: Position, later: Position) {
  require factor.abs() <= 1e6, later.weight == at.weight
  require is_exponent(sum.reference - at.period), is_exponent(sum.reference - later.period)

  spec digits = (sum.high + sum.low) / at.weight * factor
  spec exponent = sum.reference - at.period
  spec half_lives = later.period - at.period
  claim sum.value_times(factor, at) == digits * two_to_the(exponent)
  claim sum.value_times(factor, later) == digits * two_to_the(exponent - half_lives)
}

// Rule 1: an event is exactly the same as one of half its amount a half-life later, and so on.
pub proof fn an_older_event_counts_as_a_smaller_one(
  sum: Sum,
  at: Position,
  amount: Finite,
  later: Position,
  smaller: Finite,
) {
  require amount != 0.0, smaller != 0.0
  require identical(later.weight, at.weight), identical(smaller.frexp().0, amount.frexp().0)
  require smaller.frexp().1 == amount.frexp().1 - (later.period - at.period)

  claim identical(sum.plus(at, amount), sum.plus(later, smaller))
}

// Rule 1: an event counts in full at its own time.
pub proof fn an_event_starts_at_its_amount(at: Position, amount: Finite) {
  require amount != 0.0

  spec sum = Sum().plus(at, amount)
  spec digits = (sum.high + sum.low) / at.weight
  claim sum.reference - at.period == amount.frexp().1
  claim (digits - amount.frexp().0).abs() <= 1e-13
  claim if at.weight == 1.0 { digits == amount.frexp().0 }

  power_has_bits(no_reference - sum.reference)
  prove 0.5 <= amount.frexp().0.abs() <= 1.0
  prove faded(0.0, sum.reference - no_reference) == 0.0
  prove faded(amount.frexp().0 * at.weight, 0) == amount.frexp().0 * at.weight
  prove is_sum_of(sum.high, sum.low, 0.0, 0.0, amount.frexp().0 * at.weight)
  weight_cancels(sum.high, sum.low, amount.frexp().0, at.weight)
}
