// Saving and restoring.
import bytes { Bytes }
import decay { Average, HalfLife, Rate, Scores, TooEarly }
import ./helpers { hour, jig_and_reel, ten_years_on, top_ten, top_ten_at }
import ./worker { Call, Worker }

fn restarted(songs: Scores<Text>) -> Scores<Text> { Scores<Text>.restore(songs.save()) }

test "a restored average keeps its weight" {
  var first = Average(1h), second = Average(1h)
  first.add(hour(10), 100.0)
  for _ in 0..2 { second.add(hour(11), 10.0) }
  if each(false, true) { swap(edit first, edit second) }

  first.take_in(second)
  var restored = Average.restore(first.save())
  restored.add(hour(12), 1.0)
  expect restored.value() == 16.0 and restored.weight() == 2.25
}

test "an empty average is restored with no value and no latest time" {
  restored = Average.restore(Average(1h).save())
  expect restored.value() is none and restored.latest is none and restored.half_life == 1h
}

test "a restored rate goes on where the saved one was" {
  var rate = Rate(1h)
  rate.add(hour(10), 7200.0)
  var restored = Rate.restore(rate.save())
  expect restored.half_life == 1h and restored.latest == hour(10)
  restored.add(hour(11), 3600.0)
  expect restored.per_second().is_near(1.386294, 1e-6)
  expect restored.corrected_per_second()?.to_fixed(6) == "2.772589"
}

test "a restored ranking keeps each key's own latest time" {
  var pooled = jig_and_reel(), other = Scores<Text>.new(1h)
  other.add("Jig", hour(11), 2.0)
  other.add("Waltz", hour(12), 3.0)
  pooled.take_in(other)

  var songs = restarted(pooled)
  expect top_ten(songs) == [("Jig", 3.0), ("Waltz", 3.0), ("Reel", 0.5)]
  expect songs.discard_after(hour(11) + 30m) == 1 and songs.latest == hour(11)
  expect top_ten(songs) == [("Jig", 6.0), ("Reel", 1.0)]
  expect songs.discard_after(hour(10) + 30m) == 2
}

test "a restored ranking keeps a forgotten key's time as its latest" {
  var songs = jig_and_reel(), other = Scores<Text>.new(1h)
  other.add("Jig", ten_years_on)
  other.remove("Jig")
  restored = restarted(other)
  expect restored.key_count() == 0 and restored.latest == ten_years_on

  songs.take_in(restored)
  expect songs.top_at(10, hour(12)) fails TooEarly { time: hour(12), latest: ten_years_on }
  expect songs.discard_after(hour(12)) == 0
  expect top_ten_at(songs, hour(12)) == [("Jig", 2.0), ("Reel", 0.5)]
}

test "scores that are too small or too large for a float are restored" {
  var faded = Scores<Text>.new(1h), huge = Scores<Text>.new(1h)
  faded.add("Jig", hour(10), 1.0)
  faded.add("Reel", hour(10), 2.0)
  faded.add("Air", hour(5010), 0.0)
  expect top_ten(restarted(faded)) == [("Reel", 0.0), ("Jig", 0.0), ("Air", 0.0)]

  for _ in 0..2 { huge.add("Jig", hour(10), F64.max_value()) }
  expect restarted(huge).score_at("Jig", hour(10)) == F64.infinity()
  expect restarted(huge).score_at("Jig", hour(12)) == F64.max_value() / 2.0
}

test "accumulators that have doubled 2,000 times are restored" {
  var worker = Worker(1h)
  worker.scores.add(0, hour(12))
  for value in [10.0, 20.0] { worker.average.add(hour(12), value) }
  for _ in 0..2000 { worker.take_in(worker) }

  Worker { average, scores, .. } = worker.restarted()
  expect scores.score_at(0, hour(12)) == F64.infinity() and scores.score_at(0, hour(2012)) == 1.0
  expect average.value() == 15.0
}

test "a restart changes no digit of any answer, at once or after more calls" (
  before: List<Call>,
  after: List<Call>,
  half_life: HalfLife,
) {
  var worker = Worker(half_life)
  worker.make(before)
  var restored = worker.restarted()
  expect restored.answers() == worker.answers()
  for call in after {
    worker.make([call])
    restored.make([call])
    expect restored.answers() == worker.answers()
  }
}

test "a save is within its size, whatever the calls were" (calls: List<Call>, half_life: HalfLife) {
  var worker = Worker(half_life)
  worker.make(calls)
  expect worker.average.save().size <= 256 and worker.rate.save().size <= 256
  expect worker.scores.save().size <= 256 + (64 + 1) * worker.scores.key_count()
}

test "each key adds at most 64 bytes and its own, even with the longest numbers" {
  last = Moment.epoch() + (1 << 59) * 1us
  var songs = Scores<Text>.new(1us)
  for length in [0, 1, 23, 24, 256, 70_000] {
    before = songs.save().size
    songs.add("a".repeat(length), last, 0.1)
    expect songs.save().size - before <= 64 + length
  }
}

data Track { album: Text, number: u8 }
Track is Ordered
Track is Bytes

test "a ranking is saved with any keys that can be written as bytes" {
  var tracks = Scores<Track>.new(1h), routes = Scores<(Text, Int)>.new(1h)
  tracks.add(Track { album: "Blue", number: 2 }, hour(10))
  routes.add(("east", Int.min_value()), hour(10))
  expect Scores<Track>.restore(tracks.save()).top(9) == tracks.top(9)
  expect Scores<(Text, Int)>.restore(routes.save()).top(9) == routes.top(9)
}

type Seat { row: Int }
Seat is Ordered

test "a ranking whose keys can't be written can still be pooled" {
  var seats = Scores<Seat>.new(1h)
  seats.add(Seat { row: 1 }, hour(10))
  seats.take_in(seats)
  expect seats.score(Seat { row: 1 }) == 2.0
}
