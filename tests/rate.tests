// A rate's own calls and its plain reading, with rules 1 to 5.
import decay { HalfLife, NotFinite, Rate, TooEarly }
import random
import ./helpers { rate_of }
import ./model { Event, Nearby, at }

test "with no events the rate is zero" {
  expect Rate(10s).per_second() == 0.0 and Rate(10s).per_second_at(at(-5)) == 0.0
}

test "a steady stream settles at its true rate, whatever the half-life" {
  half_life = each(10s, 25s, 1m)
  var rate = Rate(half_life)
  for tick in 0..half_life / 20ms * 20 { rate.add(at(0) + 20ms * tick) }
  expect rate.per_second().is_near(50.0, 0.05)
}

test "a stream reads as half of its rate after one half-life, and 97% after five" {
  (half_lives, expected) = each((1, 50.0), (5, 96.9))
  var rate = Rate(10s)
  for tick in 0..1000 * half_lives { rate.add(at(0) + 10ms * tick) }
  expect rate.per_second().is_near(expected, 0.05)
}

test "the rate halves with each half-life of silence, and ends at zero" {
  var rate = Rate(10s)
  rate.add(at(3))
  expect rate.per_second_at(at(13)) == rate.per_second() / 2.0
  expect rate.per_second_at(at(33)) == rate.per_second() / 8.0
  expect rate.per_second_at(at(100_000)) == 0.0
}

test "an amount counts as that many events" {
  var batch = Rate(10s), singly = Rate(10s)
  batch.add(at(3), 3.0)
  for _ in 0..3 { singly.add(at(3)) }
  expect batch.per_second() == singly.per_second()
}

test "a rate is right even if the sum behind it is too large for a float" {
  var rate = Rate(100s)
  for _ in 0..10 { rate.add(at(0), 1e308) }
  expect rate.per_second().is_near(6.931471805599453e306, 1e292)
}

test "an amount that isn't finite is refused, and changes nothing" {
  var rate = Rate(10s)
  rate.add(at(0))
  before = rate.per_second()
  expect rate.add(at(99), each(F64.nan(), F64.infinity(), -F64.infinity())) fails NotFinite {}
  expect rate.per_second() == before and rate.latest == at(0)
}

test "a read before the latest event is refused" {
  var rate = Rate(10s)
  rate.add(at(9))
  rate.add(at(2))
  expect rate.per_second_at(at(8)) fails TooEarly { time: at(8), latest: at(9) }
  expect rate.per_second_at(at(9)) == rate.per_second()
}

test "a rate that's polled every second agrees with one that's polled once a day" {
  var polled = Rate(6h), unpolled = Rate(6h), last_poll = 0.0
  for second in 0..=86_400 {
    if second % 977 == 0 {
      polled.add(at(second))
      unpolled.add(at(second))
    }

    last_poll = polled.per_second_at(at(second))
  }

  expect last_poll == unpolled.per_second_at(at(86_400))
}

test "it agrees with the model" (
  nearby: List<Nearby>,
  origin: Moment,
  half_life: HalfLife,
  wait: u8,
) {
  events = nearby.map(each => each.event(origin, half_life))
  latest = model.latest(events) else return
  rate = rate_of(events, half_life)
  expect rate.latest == latest and rate.per_second() == rate.per_second_at(latest)

  now = latest + (half_life / 7) * Int(wait)
  mean_life = F64(half_life.micros()) / 1e6 / 0.6931471805599453
  expected = model.total(events, half_life, now) / mean_life
  tolerance = model.tolerance(events, half_life, now) / mean_life
  expect rate.per_second_at(now).is_near(expected, tolerance)
}

test "the order of arrival only changes the last digit" (nearby: List<Nearby>, seed: Int) {
  var events = nearby.map(each => each.event(at(1_800_000_000), 1m))
  for edit event in events { event.value = event.value.abs() }

  expected = rate_of(events, 1m).per_second()
  var rng = random.new(seed)
  rng.shuffle(edit events)
  expect rate_of(events, 1m).per_second().is_near(expected, 1e-15 * expected)
}
