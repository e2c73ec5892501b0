// An average's own calls, with rules 1, 2, 4 and 5.
import decay { Average, HalfLife, NotFinite, TooEarly }
import random
import ./model { Event, Nearby, at }

fn average_of(events: [Event], half_life: HalfLife) -> Average {
  var average = Average(half_life)
  for event in events { average.add(event.time, event.value) }
  average
}

fn value_of(average: Average) -> F64 { average.value() else panic("the average is empty") }

test "an empty average has no value and no weight" {
  average = Average(10s)
  expect average.value() is none and average.value_at(at(-5)) is none
  expect average.weight() == 0.0 and average.weight_at(at(5)) == 0.0
  expect average.latest is none
}

test "a value from one half-life ago counts half as much" {
  var average = Average(10s)
  average.add(at(0), 30.0)
  average.add(at(10), 60.0)
  expect average.value() == 50.0
  expect average.weight() == 1.5 and average.weight_at(at(20)) == 0.75
}

test "values at the same time count equally" {
  var average = Average(10s)
  for value in [1.0, 2.0, 6.0] { average.add(at(3), value) }
  expect value_of(average).is_near(3.0, 1e-15)
}

test "a long silence leaves the average, and the next value replaces it" {
  var average = Average(1ms)
  average.add(at(0), 1e300)
  expect average.value_at(at(1_000_000_000)) == 1e300
  expect average.weight_at(at(1_000_000_000)) == 0.0
  average.add(at(1_000_000_000), 0.0)
  expect average.value() == 0.0
}

test "a steady value is its own average" {
  value = each(0.1, -7.3, 0.0, F64.max_value(), -F64.max_value(), F64.from_bits(1))
  var average = Average(7s)
  for second in 0..100 {
    average.add(at(second), value)
    expect average.value() == value
  }
}

test "huge values are averaged without overflow" {
  var average = Average(10s)
  for value in [1.5e308, 1.5e308, 1.5e308, -0.5e308] { average.add(at(3), value) }
  expect value_of(average).is_near(1e308, 1e293)
}

test "a value that isn't finite is refused, and changes nothing" {
  var average = Average(10s)
  average.add(at(0), 4.0)
  expect average.add(at(99), each(F64.nan(), F64.infinity(), -F64.infinity())) fails NotFinite {}
  expect average.value() == 4.0 and average.weight() == 1.0 and average.latest == at(0)
}

test "a read before the latest event is refused" {
  var average = Average(10s)
  average.add(at(9), 4.0)
  average.add(at(2), 4.0)
  early = at(9) - 1us
  expect average.value_at(early) fails TooEarly { time: early, latest: at(9) }
  expect average.weight_at(early) fails TooEarly { time: early, latest: at(9) }
  expect average.value_at(at(9)) == 4.0
}

test "the failures say what went wrong" {
  expect "{NotFinite {}}" == "the number is NaN or infinite"
  expect "{TooEarly { time: at(1), latest: at(2) }}"
    == "can't read as of "
      + "1970-01-01T00:00:01.000Z, since the latest event was at 1970-01-01T00:00:02.000Z"
}

test "it agrees with the model" (
  nearby: List<Nearby>,
  origin: Moment,
  half_life: HalfLife,
  wait: u8,
) {
  events = nearby.map(each => each.event(origin, half_life))
  latest = model.latest(events) else return
  average = average_of(events, half_life)
  weight = model.weight(events, half_life, latest)
  expected = model.total(events, half_life, latest) / weight
  expect average.latest == latest
  expect value_of(average).is_near(expected, model.tolerance(events, half_life, latest) / weight)
  expect average.weight().is_near(weight, 1e-13 * weight)

  now = latest + (half_life / 7) * Int(wait)
  expect average.value_at(now) == average.value()
  faded = model.weight(events, half_life, now)
  expect average.weight_at(now).is_near(faded, 1e-13 * faded)
}

test "the order of arrival only changes the last digit" (nearby: List<Nearby>, seed: Int) {
  var events = nearby.map(each => each.event(at(1_800_000_000), 1m))
  if events.is_empty() { return }
  for edit event in events { event.value = event.value.abs() }

  expected = value_of(average_of(events, 1m))
  var rng = random.new(seed)
  rng.shuffle(edit events)
  expect value_of(average_of(events, 1m)).is_near(expected, 1e-15 * expected)
}

test "any finite values at any times give an average among them" (
  drawn: List<Event>,
  half_life: HalfLife,
) {
  events = drawn.filter(event => event.value.is_finite())
  if events.is_empty() { return }
  average = average_of(events, half_life)
  value = value_of(average)
  expect events.any(event => event.value <= value) and events.any(event => event.value >= value)
  expect 1.0 <= average.weight() <= F64(events.size) * (1.0 + 1e-15)
}
