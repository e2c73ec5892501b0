// One accumulator taking in another.
import decay { HalfLivesDiffer, Rate, TooEarly }

const midnight = Moment.from_seconds(1_799_971_200)

fn hour(hours: Int) -> Moment { midnight + 1h * hours }

test "a rate counts another's events each time that it takes them in" {
  var rate = Rate(1h), other = Rate(1h)
  rate.add(hour(10), 7200.0)
  other.add(hour(11), 3600.0)
  rate.take_in(other)
  expect rate.per_second_at(hour(11)).is_near(1.386294, 1e-6)
  expect rate.per_second_at(hour(12)).is_near(0.693147, 1e-6)
  expect rate.per_second_at(hour(10) + 30m) fails TooEarly {
    time: hour(10) + 30m,
    latest: hour(11),
  }

  rate.take_in(other)
  before = rate.per_second_at(hour(11))
  expect before.is_near(2.079442, 1e-6)
  expect rate.take_in(Rate(1h + 1us)) fails HalfLivesDiffer { ours: 1h, theirs: 1h + 1us }
  expect rate.per_second_at(hour(11)) == before and rate.latest == hour(11)
}

test "the failure names both half-lives" {
  expect "{HalfLivesDiffer { ours: 10s, theirs: 1500ms }}"
    == "can't take in a half-life of 1.5s, since this one is 10s"
}
