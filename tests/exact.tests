// Rule 1. On whole half-lives from 1970, small whole amounts need no rounding, so these allow none.
import decay { Average, Rate, Scores }
import ./model { at }

type Age = Int where 0 <= it <= 20

test "whole half-lives give the answers that integers do, in either order" (
  events: List<(Age, i16)>,
  origin: i16,
  wait: u8,
) {
  half_life = each(1us, 7s, 24h)
  now = at(0) + half_life * Int(origin)
  var average = Average(half_life), rate = Rate(half_life), scores = Scores<Int>.new(half_life)
  for (age, amount) in each(events, events.reversed()) {
    average.add(now - half_life * age, F64(amount))
    rate.add(now - half_life * age, F64(amount))
    scores.add(0, now - half_life * age, F64(amount))
  }

  // These are 2^20 times too large, so that they're whole.
  total = F64(events.sum(((age, amount)) => Int(amount) << (20 - age)))
  weight = F64(events.sum(((age, _)) => 1 << (20 - age)))

  later = now + half_life * Int(wait)
  fade = 0.5.powi(20 + Int(wait))
  expect scores.score_at(0, later) == total * fade
  expect average.weight_at(later) == weight * fade
  expect rate.per_second_at(later) == total * fade * (2.0.ln() / half_life.float_seconds())
  expect average.value() == if events.is_empty() { none } else { total / weight }
}
