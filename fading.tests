fn position(seconds: Int) -> Position { Position(Moment.from_seconds(seconds), 10s) }

test "a term halves exactly with each half-life, on either side of 1970" {
  start = each(-25, -10, -3, 0, 7, 1_800_000_003)
  var sum = Sum()
  sum.add(position(start), 8.0)
  expect sum.value(position(start)) == 8.0
  expect sum.value(position(start + 10)) == 4.0
  expect sum.value(position(start + 40)) == 0.5
  expect sum.value(position(start + 5)).is_near(8.0 / 2.0.sqrt(), 1e-14)
}

test "an empty sum is zero at any time" (time: Moment, half_life: HalfLife) {
  expect Sum().value(Position(time, half_life)) == 0.0
}

test "a very old term vanishes, whether it arrives first or last" {
  var sum = Sum()
  for time in each([0, 100_000], [100_000, 0]) { sum.add(position(time), 3.0) }
  expect sum.value(position(100_000)) == 3.0
  expect sum.value(position(200_000)) == 0.0
}

test "a sum that's too large for a float comes back as it fades" {
  var sum = Sum()
  for _ in 0..4 { sum.add(position(0), F64.max_value()) }
  expect sum.value(position(0)) == F64.infinity()
  expect sum.value(position(20)) == F64.max_value()
}

test "the smallest float survives a zero" {
  smallest = F64.from_bits(1)
  var sum = Sum()
  for amount in [smallest, 0.0, smallest] { sum.add(position(7), amount) }
  expect sum.value(position(7)) == 2.0 * smallest
}

test "terms that are each too small to change a float still add up" {
  var sum = Sum()
  sum.add(position(0), 1e17)
  for _ in 0..1600 { sum.add(position(0), 1.0) }
  expect sum.value(position(0)) == 1e17 + 1600.0
}

test "the shortest half-life works at both ends of time" {
  first = Position(Moment.epoch() - (1 << 59) * 1us, 1us)
  last = Position(Moment.epoch() + (1 << 59) * 1us, 1us)
  var sum = Sum()
  sum.add(first, F64.from_bits(1))
  expect sum.value(first) == F64.from_bits(1)
  sum.add(last, F64.max_value())
  sum.add(first, F64.max_value())
  expect sum.value(last) == F64.max_value()
}

test "scaling in two steps gives ldexp's answer" (number: F64) {
  if not number.abs() < 1.0.ldexp(969) { return }
  for exponent in -2200..=3200 by 11 { expect scaled(number, exponent) == number.ldexp(exponent) }
  expect scaled(number, -(1 << 60)) == 0.0
}

test "a number that's scaled to below the normal floats is rounded once" {
  for number in [0.5, 1.5, 2.5, 0.1, 1.0.nextafter(2.0), 1.5.nextafter(1.0)] {
    for exponent in -1080..=-1020 { expect scaled(number, exponent) == number.ldexp(exponent) }
  }
}

fn sum_of(amount: Finite, doublings: Size) -> Sum {
  var sum = Sum().plus(position(0), amount)
  for _ in 0..doublings { sum = sum.pooled(sum) }
  sum
}

test "a sum that takes in itself doubles exactly, however often" {
  doublings = each(1, 50, 51, 52, 83, 1100, 5000)
  expect sum_of(-0.1, doublings).value(position(10 * doublings)) == -0.1
}

test "pooling goes past the last period of the shortest half-life" {
  last = Position(Moment.epoch() + (1 << 59) * 1us, 1us)
  var sum = Sum().plus(last, 3.0), weight = Sum().plus(last, 1e-300)
  for _ in 0..3000 {
    sum = sum.pooled(sum)
    weight = weight.pooled(weight)
  }

  expect sum.value(last) == F64.infinity() and sum.divided_by(weight) == 3.0 / 1e-300
}

test "a sum at the last reference stays infinite" {
  var sum = Sum { reference: last_reference, high: 1e18, low: 1e24 }
  for _ in 0..100 {
    sum = sum.pooled(sum)
    expect sum.value(position(0)) == F64.infinity()
  }
}

test "what's left when huge pooled sums cancel still halves with each half-life" {
  huge = Sum { reference: 3000, high: 1.0, low: 1.0.ldexp(-1040) }
  rest = huge.pooled(Sum { reference: 3000, high: -1.0 })
  expect rest.value(position(0)) == F64.infinity()
  expect rest.value(position(9360)) == F64.infinity()
  expect rest.value(position(9400)) == 1.0.ldexp(1020)
  expect rest.value(position(19_600)) == 1.0
}

test "pooled terms that are each too small to change a float still add up" {
  var sum = sum_of(1e17, 0)
  for _ in 0..1600 { sum.take_in(sum_of(1.0, 0)) }
  expect sum.value(position(0)) == 1e17 + 1600.0
}

test "it makes no difference which of two sums takes in the other" (one: Sum, other: Sum) {
  expect one.pooled(other) == other.pooled(one)
}

// Restoring refuses a negative weight, so a weight that became negative couldn't be restored. The
// parts of a forged one can be large and all but cancel, where rounding has the most effect.
test "no term or pooling makes a sum negative, if none of them is" (
  drawn: Sum,
  other: Sum,
  seconds: i16,
  steps: List<(Bool, u8)>,
) {
  low = each(drawn.low, -drawn.high, (-drawn.high).nextafter(F64.infinity()))
  var sum = Sum { reference: Int(seconds) / 10, high: drawn.high, low }
  if sum.is_negative() { return }
  for (is_pooled, wait) in steps {
    next = Sum { ..other, reference: Int(seconds) / 10 + Int(wait) - 128 }
    if is_pooled and not next.is_negative() {
      sum.take_in(next)
    } else {
      sum.add(position(Int(seconds) + Int(wait) - 128), 1.0)
    }

    expect not sum.is_negative()
  }
}

test "pooling with a new sum regroups nothing, on either side" (sum: Sum) {
  expect sum.pooled(Sum()) == sum and Sum().pooled(sum) == sum
}
