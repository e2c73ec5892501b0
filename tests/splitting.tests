// Rule 2: events that are split among workers, and pooled in any way.
import decay { HalfLife }
import random
import ./helpers { Song }
import ./model { Event, Nearby, Spread }
import ./worker { Call, Worker }

// Gives each event to any of six workers, and then pools any two until there's only one.
fn split_and_pool(plays: [(Song, Event)], half_life: HalfLife, seed: Int) -> Worker {
  var rng = random.new(seed), workers = List.filled(6, Worker(half_life))
  for (song, event) in plays { workers[rng.below(6)].add(song, event) }
  while workers.size > 1 {
    other = workers.remove(rng.below(workers.size))
    workers[rng.below(workers.size)].take_in(other)
  }

  workers[0]
}

fn expect_as_in_model(plays: [(Song, Event)], half_life: HalfLife, seed: Int) {
  events = plays.map(play => play.1)
  latest = model.latest(events) else return
  Worker { average, rate, scores } = split_and_pool(plays, half_life, seed)
  expect average.latest == latest and rate.latest == latest and scores.latest == latest

  total = model.total(events, half_life, latest)
  weight = model.weight(events, half_life, latest)
  tolerance = model.tolerance(events, half_life, latest)
  per_second = 2.0.ln() / half_life.float_seconds()
  expect average.value() is some(value) and value.is_near(total / weight, tolerance / weight)
  expect average.weight().is_near(weight, 1e-13 * weight)
  expect rate.per_second().is_near(total * per_second, tolerance * per_second)

  start = model.earliest(events) else panic("there's a latest event")
  expect (rate.corrected_per_second() is none) == (start == latest)
  if rate.corrected_per_second() is some(corrected) {
    share = model.share(latest - start, half_life)
    expect (corrected * share).is_near(total * per_second, tolerance * per_second)
  }

  for song in 0..4 {
    own = plays.filter(play => play.0 == song).map(play => play.1)
    expected = model.total(own, half_life, latest)
    expect scores.has(song) == not own.is_empty()
    expect scores.score(song).is_near(expected, model.tolerance(own, half_life, latest))

    // A key's own time shows in whether `discard_after` drops it.
    own_latest = model.latest(own) else continue
    var recovered = copy scores
    recovered.discard_after(own_latest)
    expect recovered.has(song)
    recovered.discard_after(own_latest - 1us)
    expect recovered.has(song) == (own_latest - 1us == own_latest)
  }
}

test "however events are split and pooled, the answers are the model's" (
  drawn: List<(Song, Nearby)>,
  origin: Moment,
  half_life: HalfLife,
  seed: Int,
) {
  plays = drawn.map(((song, nearby)) => (song, nearby.event(origin, half_life)))
  expect_as_in_model(plays, half_life, seed)
}

test "so are those for values of very different sizes and ages" (
  drawn: List<(Song, Spread)>,
  seed: Int,
) {
  plays = drawn.map(((song, spread)) => (song, spread.event()))
  expect_as_in_model(plays, 1m, seed)
}

test "a new, empty accumulator changes no answer on either side, then or later" (
  before: List<Call>,
  after: List<Call>,
  half_life: HalfLife,
) {
  var plain = Worker(half_life)
  plain.make(before)
  var receiver = copy plain, fresh = Worker(half_life)
  receiver.take_in(Worker(half_life))
  fresh.take_in(plain)
  expect receiver.answers() == plain.answers() and fresh.answers() == plain.answers()

  plain.make(after)
  receiver.make(after)
  fresh.make(after)
  expect receiver.answers() == plain.answers() and fresh.answers() == plain.answers()
}
