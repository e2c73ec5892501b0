// Rule 10, and the rest of the corrected rate, which counts only the time since a rate's start.
import decay { HalfLife, NotFinite, Rate, TooEarly }
import random
import ./helpers { rate_of, ten }
import ./model { Event, Nearby }

fn shown(plain: F64, corrected: F64?) -> Text {
  "{plain.to_fixed(6)} {corrected?.to_fixed(6) else "none"}"
}

// These give the plain rate, and then the corrected one.
fn readings(rate: Rate) -> Text { shown(rate.per_second(), rate.corrected_per_second()) }

fn readings_at(rate: Rate, time: Moment) -> Text {
  shown(rate.per_second_at(time), rate.corrected_per_second_at(time))
}

test "a steady stream's corrected rate is right from its first second" {
  (count, plain) = each((100, "1.148664"), (1000, "10.910758"), (6000, "50.002888"))
  var rate = Rate(1m)
  rate.add(ten, 0.0)
  for tick in 1..=count { rate.add(ten + 10ms * tick) }
  expect readings(rate) == "{plain} 100.005776"
}

test "there's no corrected rate until time has passed since an event" {
  var rate = Rate(1m)
  expect rate.corrected_per_second() is none and rate.corrected_per_second_at(ten) is none
  rate.add(ten, 60.0)
  expect rate.corrected_per_second() is none and rate.corrected_per_second_at(ten) is none
  expect readings_at(rate, ten + 1m) == "0.346574 0.693147"
  expect readings_at(rate, ten + 2m) == "0.173287 0.231049"
}

test "it's read as of the latest event or later, whichever event arrived first" {
  var events = [Event { time: ten, value: 7200.0 }, Event { time: ten + 1h, value: 3600.0 }]
  if each(false, true) { events.reverse() }

  rate = rate_of(events, 1h)
  expect readings(rate) == "1.386294 2.772589"
  expect readings_at(rate, ten + 2h) == "0.693147 0.924196"
  early = each(ten + 30m, ten, ten - 1h)
  expect rate.corrected_per_second_at(early) fails TooEarly { time, latest }
    and time == early
    and latest == ten + 1h
}

test "a refused event doesn't start a rate or move its start, and a rate can be negative" {
  var rate = Rate(1h)
  expect rate.add(ten - 1h, F64.nan()) fails NotFinite {}
  rate.add(ten, -7200.0)
  rate.add(ten + 1h, -3600.0)
  expect readings(rate) == "-1.386294 -2.772589"
  expect rate.add(ten - 1h, F64.infinity()) fails NotFinite {}
  expect readings(rate) == "-1.386294 -2.772589"
}

test "a long silence doesn't start a rate again" {
  var rate = Rate(1h)
  rate.add(ten)
  rate.add(ten + 100h, 3600.0)
  expect readings(rate) == "0.693147 0.693147"
}

test "it's right after a microsecond, however long the half-life" {
  var rate = Rate(each(1000 * 24h, (1 << 60) * 1us))
  rate.add(ten, 0.0)
  rate.add(ten + 1us)
  expect rate.corrected_per_second()?.to_fixed(6) == "1000000.000000"
}

test "a corrected rate that's too large for a float comes back as time passes" {
  var rate = Rate(1m)
  rate.add(ten, 1e308)
  expect rate.corrected_per_second_at(ten + 1us) == F64.infinity()
  expect rate.corrected_per_second_at(ten + 1m) == 2.0 * rate.per_second_at(ten + 1m)
}

test "it agrees with the model, in any order of arrival" (
  nearby: List<Nearby>,
  origin: Moment,
  half_life: HalfLife,
  wait: u8,
  seed: Int,
) {
  var events = nearby.map(each => each.event(origin, half_life)), rng = random.new(seed)
  start = model.earliest(events) else return
  latest = model.latest(events) else return
  rng.shuffle(edit events)
  rate = rate_of(events, half_life)
  expect rate.corrected_per_second() == rate.corrected_per_second_at(latest)

  now = latest + (half_life / 7) * Int(wait)
  corrected = rate.corrected_per_second_at(now)
  expect (corrected is none) == (now == start)
  if corrected is some(value) {
    seconds = half_life.float_seconds() / 0.6931471805599453 * model.share(now - start, half_life)
    expected = model.total(events, half_life, now) / seconds
    expect value.is_near(expected, model.tolerance(events, half_life, now) / seconds)
  }
}

// Rule 10.
fn expect_rules_hold(rate: Rate, start: Moment, now: Moment) {
  plain = rate.per_second_at(now)
  corrected = rate.corrected_per_second_at(now)
  expect (corrected is none) == (now == start)
  value = corrected else return
  expect if plain < 0.0 { value <= plain } else { value >= plain }
  if (now - start) / rate.half_life >= 60 { expect value == plain }
}

test "no amounts or times make it NaN, smaller than the plain rate, or different for long" (
  drawn: List<Event>,
  half_life: HalfLife,
  later: Moment,
) {
  events = drawn.filter(event => event.value.is_finite())
  start = model.earliest(events) else return
  latest = model.latest(events) else return
  for now in [latest, latest + 1us, start + half_life * 60, later] {
    expect_rules_hold(rate_of(events, half_life), start, max(now, latest))
  }
}

test "nor do the ends of time, of the half-lives and of the floats" {
  first = Moment.epoch() - (1 << 59) * 1us
  half_life = each(1us, 1s, (1 << 60) * 1us)
  value = each(0.0, F64.from_bits(1), -1.0, F64.max_value())
  for elapsed in [1us, half_life * 53, half_life * 60, (1 << 60) * 1us] {
    now = first + elapsed
    events = [Event { time: first, value }, Event { time: now, value }]
    expect_rules_hold(rate_of(events, half_life), first, now)
  }
}

// This ran at 100 a second from 10:00 to 10:10.
fn restored_steady_rate() -> Rate {
  var rate = Rate(1m)
  rate.add(ten, 0.0)
  for tick in 1..=60_000 { rate.add(ten + 10ms * tick) }
  Rate.restore(rate.save())
}

test "a restored rate reads 7% low after a tenth of a half-life, and 50% after a whole one" {
  rate = restored_steady_rate()
  expect [0s, 6s, 1m].map(
    gap => rate.corrected_per_second_at(ten + 10m + gap)?.to_fixed(6) else "none"
  ) == ["100.005776", "93.302581", "49.978461"]
}

test "downtime counts as silence, so a restored rate reads lower than a new one" {
  var rates = [restored_steady_rate(), Rate(1m)]
  for edit rate in rates {
    rate.add(ten + 2h, 0.0)
    for tick in 1..=1000 { rate.add(ten + 2h + 10ms * tick) }
  }

  expect rates.map(readings) == ["10.910758 10.910758", "10.910758 100.005776"]
}
