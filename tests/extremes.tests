// Rule 4: huge values, long runs, and the shortest and longest half-lives.
import decay { Average, Rate, Scores }
import ./model { Event, Spread, at }

test "values of very different sizes and ages agree with the model" (spread: List<Spread>) {
  events = spread.map(each => each.event())
  latest = model.latest(events) else return
  var average = Average(1m), scores = Scores<Int>.new(1m)
  for event in events {
    average.add(event.time, event.value)
    scores.add(0, event.time, event.value)
  }

  total = model.total(events, 1m, latest)
  weight = model.weight(events, 1m, latest)
  tolerance = model.tolerance(events, 1m, latest)
  expect scores.score(0).is_near(total, tolerance)
  expect average.value() is some(value) and value.is_near(total / weight, tolerance / weight)
}

test "after a million half-lives, the answers are still those of the first hundred" {
  var average = Average(1s), rate = Rate(1s), early: (F64?, F64) = (none, 0.0)
  for step in 0..=100_000 {
    time = at(10 * step) + 300ms
    average.add(time, F64(step % 2))
    rate.add(time)
    if step == 10 { early = (average.value(), rate.per_second()) }
  }

  expect (average.value(), rate.per_second()) == early
}

test "a score doesn't jump where one half-life ends and the next begins" {
  half_life = each(1us, 3us, 1s, 24h, (1 << 53) * 1us + 1us, (1 << 58) * 1us, (1 << 60) * 1us)
  var scores = Scores<Int>.new(half_life)
  scores.add(0, at(0) - 1us)
  expect scores.score(0) == 1.0
  for gap in 1..=3 {
    expected = 0.5.pow(F64(gap) / F64(half_life.micros()))
    expect scores.score_at(0, at(0) + 1us * (gap - 1)).is_near(expected, 1e-15)
  }
}

test "no finite amounts or times give a NaN" (drawn: List<Event>, half_life: decay.HalfLife) {
  var rate = Rate(half_life), scores = Scores<Int>.new(half_life)
  for event in drawn.filter(each => each.value.is_finite()) {
    rate.add(event.time, event.value)
    scores.add(0, event.time, event.value)
    expect not rate.per_second().is_nan() and not scores.score(0).is_nan()
  }
}

test "an event in the far future makes reads fail, and not mislead" {
  var rate = Rate(1m)
  rate.add(at(0))
  rate.add(at(500_000_000_000))
  expect rate.per_second_at(at(1)) fails decay.TooEarly { .. }
}
