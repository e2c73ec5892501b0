// A slow model, written from the spec's words. It keeps every event, and calls none of the
// package's code.
import math

pub data Event { time: Moment, value: F64 }

// An event that's generated close enough to the others for all of them to matter.
pub data Nearby { step: i16, tenths: i16 }

// An event of almost any size, up to 1,000 half-lives of 1m old. A huge old value can then matter
// as much as a tiny new one. The ranges keep the model's own floats from overflowing.
pub data Spread { age_ms: AgeMs, digits: i16, exponent: Exponent }
pub type AgeMs = Int where 0 <= it <= 60_000_000
pub type Exponent = Int where -990 <= it <= 990

pub fn at(seconds: Int) -> Moment { Moment.from_seconds(seconds) }

// Spreads events over 65 half-lives or less around `origin`.
pub fn Nearby.event(self, origin: Moment, half_life: Duration) -> Event {
  Event {
    time: origin + (half_life / 1000) * Int(@step) + Int(@step) / 1000 * 1us,
    value: F64(@tenths) / 10.0,
  }
}

pub fn Spread.event(self) -> Event {
  Event { time: at(0) - 1ms * @age_ms, value: F64(@digits).ldexp(@exponent) }
}

pub fn latest(events: [Event]) -> Moment? { events.map(event => event.time).max() }

pub fn earliest(events: [Event]) -> Moment? { events.map(event => event.time).min() }

// What a corrected rate is divided by: 1 - 2^-n, after n half-lives. Under one half-life it's
// summed as a series, since subtracting would lose digits.
pub fn share(elapsed: Duration, half_life: Duration) -> F64 {
  n = F64(elapsed.micros()) / F64(half_life.micros())
  if n >= 1.0 { return 1.0 - 0.5.pow(n) }

  var term = -1.0, terms = List<F64>()
  for power in 1..=20 {
    term *= -0.6931471805599453 * n / F64(power)
    terms.push(term)
  }

  math.exact_sum(terms)
}

// Each event counts half as much for every half-life that has passed since it happened.
pub fn total(events: [Event], half_life: Duration, now: Moment) -> F64 {
  math.exact_sum(events.map(event => {
    event.value * 0.5.pow(F64((now - event.time).micros()) / F64(half_life.micros()))
  }))
}

pub fn weight(events: [Event], half_life: Duration, now: Moment) -> F64 {
  total(events.map(event => Event { ..event, value: 1.0 }), half_life, now)
}

// How far a total may be from the model's. Values can cancel, so rounding is measured against their
// magnitudes. Most of this is for the model, which rounds an age of up to 1,000 half-lives.
pub fn tolerance(events: [Event], half_life: Duration, now: Moment) -> F64 {
  magnitudes = events.map(event => Event { ..event, value: event.value.abs() })
  2e-13 * total(magnitudes, half_life, now) + 1e-300
}
