// Rules 1 and 2, which are about several calls. They're stated for a Sum, since the claims on
// Average, Rate and Scores say that each event goes to `Sum.plus`, and that each read comes from a
// Sum.

part of fading

spec fn is_half_lives_after(later: Moment, time: Moment, count: Int, half_life: HalfLife) -> Bool {
  later.micros() == time.micros() + count * half_life.micros()
}

pub proof fn whole_half_lives_only_change_the_period(
  time: Moment,
  later: Moment,
  count: Int,
  half_life: HalfLife,
) {
  require is_half_lives_after(later, time, count, half_life)

  claim if Position(time, half_life) returns at and Position(later, half_life) returns later_at {
    later_at.period == at.period + count and identical(later_at.weight, at.weight)
  }
}

// Rule 1: a read keeps its digits, and its exponent falls by one with each half-life.
pub proof fn a_read_halves_exactly(sum: Sum, factor: F64, at: Position, later: Position) {
  require factor.abs() <= 1e6, later.weight == at.weight
  require is_exponent(sum.reference - at.period), is_exponent(sum.reference - later.period)

  spec digits = (sum.high + sum.low) / at.weight * factor
  spec exponent = sum.reference - at.period
  spec half_lives = later.period - at.period
  claim sum.value_times(factor, at) == digits * two_to_the(exponent)
  claim sum.value_times(factor, later) == digits * two_to_the(exponent - half_lives)
}

// Rule 1: an event is exactly the same as one of half its amount a half-life later, and so on.
pub proof fn an_older_event_counts_as_a_smaller_one(
  sum: Sum,
  at: Position,
  amount: Finite,
  later: Position,
  smaller: Finite,
) {
  require amount != 0.0, smaller != 0.0
  require identical(later.weight, at.weight), identical(smaller.frexp().0, amount.frexp().0)
  require smaller.frexp().1 == amount.frexp().1 - (later.period - at.period)

  claim identical(sum.plus(at, amount), sum.plus(later, smaller))
}

// Rule 1: an event counts in full at its own time.
pub proof fn an_event_starts_at_its_amount(at: Position, amount: Finite) {
  require amount != 0.0

  spec sum = Sum().plus(at, amount)
  spec digits = (sum.high + sum.low) / at.weight
  claim sum.reference - at.period == amount.frexp().1
  claim (digits - amount.frexp().0).abs() <= 1e-13
  claim if at.weight == 1.0 { digits == amount.frexp().0 }

  power_has_bits(no_reference - sum.reference)
  prove 0.5 <= amount.frexp().0.abs() <= 1.0
  prove faded(0.0, sum.reference - no_reference) == 0.0
  prove faded(amount.frexp().0 * at.weight, 0) == amount.frexp().0 * at.weight
  prove is_sum_of(sum.high, sum.low, 0.0, 0.0, amount.frexp().0 * at.weight)
  weight_cancels(sum.high, sum.low, amount.frexp().0, at.weight)
}

spec fn total_of(sum: Sum) -> F64 { sum.high + sum.low }

// What rounding is measured against: the sum's parts, and 2 for the most that an event can add.
spec fn size_of(sum: Sum) -> F64 { sum.high.abs() + sum.low.abs() + 2.0 }

// Rule 2: whatever came before them, two events leave the same sum in either order, up to rounding.
pub proof fn two_events_can_swap(
  sum: Sum,
  at: Position,
  amount: Finite,
  other_at: Position,
  other: Finite,
) {
  spec one_way = sum.plus(at, amount).plus(other_at, other)
  spec other_way = sum.plus(other_at, other).plus(at, amount)
  claim one_way.reference == other_way.reference
  claim (total_of(one_way) - total_of(other_way)).abs() <= 1e-12 * size_of(sum)

  if amount != 0.0 and other != 0.0 {
    two_events(sum, at, amount, other_at, other)
    two_events(sum, other_at, other, at, amount)
    reference = one_way.reference
    prove other_way.reference == reference
    both_orders_agree(
      total_of(one_way),
      total_of(other_way),
      rest_of(sum, reference),
      rest_of_event(at, amount, reference),
      rest_of_event(other_at, other, reference),
      size_of(sum),
    )
  } else {
    prove total_of(one_way) == total_of(other_way)
    prove total_of(one_way) - total_of(other_way) == 0.0
    prove 2.0 <= size_of(sum) <= 1e25
  }
}
