// Times each accumulator on a long stream, and checks its answer against a closed form, since the
// model in the tests is too slow for this many events. Exits with 1 if an answer is off.
import decay { Average, NotFinite, Ranked, Rate, Scores }

const event_count = 20_000_000
const key_count = 1_000_000
const half_life = 1h
const start = Moment.from_seconds(1_800_000_000)

type Order = oldest_first | newest_first | scattered

// Events are a millisecond apart. The stride shares no factor with their count, so each comes once.
fn tick(order: Order, index: Int) -> Int {
  match order {
    :oldest_first => index
    :newest_first => event_count - 1 - index
    :scattered => index * 7_368_787 % event_count
  }
}

// The total weight of `count` evenly spaced events as of the last one, which is a geometric series.
fn series(count: Int, gap: Duration) -> F64 {
  step = 0.5.ln() * gap.float_seconds() / half_life.float_seconds()
  (step * F64(count)).expm1() / step.expm1()
}

data WrongAnswer {}

fn report_error(title: Str, answer: F64, expected: F64) {
  error = (answer / expected - 1.0).abs()
  Console.print("{title}, relative error {error}")
  if not error <= 2e-15 { fail WrongAnswer {} }
}

fn report(title: Str, began: MonotonicTime, answer: F64, expected: F64) {
  nanoseconds = (Clock.monotonic() - began).micros() * 1000 / event_count
  report_error("{title}: {nanoseconds} ns an event", answer, expected)
}

// The values alternate, and end on the second.
fn run_average(order: Order) {
  began = Clock.monotonic()
  var average = Average(half_life)
  for index in 0..event_count {
    at = tick(order, index)
    average.add(start + 1ms * at, if at % 2 == 0 { 0.1 } else { 0.7 })
  }

  fade = 0.5.pow(0.001 / half_life.float_seconds())
  answer = average.value() else panic("events were added")
  report("average, {order}", began, answer, (0.1 * fade + 0.7) / (fade + 1.0))
}

fn run_rate(order: Order) {
  began = Clock.monotonic()
  var rate = Rate(half_life)
  for index in 0..event_count { rate.add(start + 1ms * tick(order, index)) }

  expected = series(event_count, 1ms) * 2.0.ln() / half_life.float_seconds()
  report("rate, {order}", began, rate.per_second(), expected)

  half_lives = F64(event_count - 1) / F64(half_life.ms())
  corrected = rate.corrected_per_second() else fail WrongAnswer {}
  report_error("  corrected", corrected, expected / (1.0 - 0.5.pow(half_lives)))
}

// The keys take turns, so the last key has the latest events and the highest score.
fn run_scores(order: Order) {
  began = Clock.monotonic()
  var scores = Scores<Int>.new(half_life)
  for index in 0..event_count {
    at = tick(order, index)
    scores.add(at % key_count, start + 1ms * at)
  }

  expected = series(event_count / key_count, 1ms * key_count)
  report("scores, {order}", began, scores.score(key_count - 1), expected)

  for count in [10, key_count] {
    ranking_began = Clock.monotonic()
    best = scores.top(count)
    Console.print("  top {count} of {key_count}: {Clock.monotonic() - ranking_began}")
    if best.map(row => key_count - 1 - row.key) != List.filled_by(count, place => place) {
      fail WrongAnswer {}
    }
  }

  discarding_began = Clock.monotonic()
  discarded = scores.discard_faded(start + 1ms * event_count + 30 * half_life, 1e-6)
  Console.print("  discarding them: {Clock.monotonic() - discarding_began}")
  if discarded != key_count { fail WrongAnswer {} }
}

// One key in a thousand gets an event that's ten years ahead. Key 1's is refused, so it stays.
fn run_recovery() {
  now = start + half_life
  ten_years_on = start + 3653 * 24h
  var scores = Scores<Int>.new(half_life)
  for key in 0..key_count { scores.add(key, start) }
  scores.add(1, ten_years_on, F64.nan()) catch NotFinite(_) {}
  for key in 0..key_count by 1000 { scores.add(key, ten_years_on) }

  began = Clock.monotonic()
  discarded = scores.discard_after(now)
  Console.print("recovering {key_count} keys: {Clock.monotonic() - began}")
  if discarded != 1000 or scores.key_count() != 999_000 { fail WrongAnswer {} }
  if scores.top_at(2, now) != [1, 2].map(key => Ranked { key, score: 0.5 }) { fail WrongAnswer {} }
}

// Returns a ranking of a million keys from `first` on, after saving and restoring it.
fn restarted_ranking(first: Int) -> Scores<Int> {
  var scores = Scores<Int>.new(half_life)
  for key in first..first + key_count { scores.add(key, start) }

  saving_began = Clock.monotonic()
  saved = scores.save()
  Console.print("saving {key_count} keys: {Clock.monotonic() - saving_began}, {saved.size} bytes")
  if saved.size >= 80_000_000 { fail WrongAnswer {} }

  restoring_began = Clock.monotonic()
  restored = Scores<Int>.restore(saved)
  Console.print("  restoring them: {Clock.monotonic() - restoring_began}")
  restored
}

data TooSlow {}

// Two large rankings share half of their keys. Taking in a small one then has to stay cheap.
fn run_pooling() {
  var scores = restarted_ranking(0)
  other = restarted_ranking(500_000)
  began = Clock.monotonic()
  scores.take_in(other)
  Console.print("pooling {key_count} keys: {Clock.monotonic() - began}")
  best = [500_000, 500_001].map(key => Ranked { key, score: 1.0 })
  if scores.key_count() != 1_500_000 { fail WrongAnswer {} }
  if scores.top_at(2, start + half_life) != best { fail WrongAnswer {} }

  var small = Scores<Int>.new(half_life)
  small.add(7, start)
  small_began = Clock.monotonic()
  for _ in 0..100_000 { scores.take_in(small) }
  elapsed = Clock.monotonic() - small_began
  Console.print("  one key, 100,000 times: {elapsed}")
  if scores.score_at(7, start) != 100_001.0 { fail WrongAnswer {} }
  if elapsed >= 1s { fail TooSlow {} }
}

fn main() {
  for order in Order.all {
    run_average(order)
    run_rate(order)
    run_scores(order)
  }

  run_recovery()
  run_pooling()
}
