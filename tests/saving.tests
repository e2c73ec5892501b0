// Rule 11, and rule 7 for a save's size. pooling.tests also runs its stories with a restart.
import bytes { Bytes }
import decay { Average, HalfLife, Rate, Scores }
import ./helpers { from_hex, hour, restarted, ten, top_ten }
import ./worker { Call, Worker }

// Each of these had 3 at 10:00.
const average_save = """
  64636179010166000000000000008636030b232741c684a685ba8a1e00c8bfd5186506e2000000000000084083d02520
  841ba9e20000000000000000e2000000000000e03f1a23a1071b00a493d6e2000000000000084083d02520841ba9e200
  00000000000000e2000000000000e83f1a24a1070f9e2776
  """

const rate_save = """
  6463617902023b00000000000000843603ed44f461c6841e00c8bfd518650683d02520841ba9e20000000000000000e2
  000000000000e83f1a24a1071e00c8bfd51865061b00a493d695b52844
  """

const songs_save = """
  6463617902034300000000000000823603c6841e00c8bfd51865061b00a493d662434a6967823603e6e71e00c8bfd518
  650683d02520841ba9e20000000000000000e2000000000000e83f1a24a107415f553108a5
  """

test "each kind saves as exactly these bytes" {
  var average = Average(1h), rate = Rate(1h), songs = Scores<Text>.new(1h)
  average.add(ten, 3.0)
  rate.add(ten, 3.0)
  songs.add("Jig", ten, 3.0)
  expect average.save() == from_hex(average_save)
  expect rate.save() == from_hex(rate_save)
  expect songs.save() == from_hex(songs_save)
}

test "an empty average is restored with no value and no latest time" {
  restored = Average.restore(Average(1h).save())
  expect restored.value() is none and restored.latest is none and restored.half_life == 1h
}

test "a restored rate goes on where the saved one was" {
  var rate = Rate(1h)
  rate.add(hour(10), 7200.0)
  var restored = Rate.restore(rate.save())
  expect restored.half_life == 1h and restored.latest == hour(10)
  restored.add(hour(11), 3600.0)
  expect restored.per_second().is_near(1.386294, 1e-6)
  expect restored.corrected_per_second()?.to_fixed(6) == "2.772589"
}

test "scores that are too small or too large for a float are restored" {
  var faded = Scores<Text>.new(1h), huge = Scores<Text>.new(1h)
  faded.add("Jig", hour(10), 1.0)
  faded.add("Reel", hour(10), 2.0)
  faded.add("Air", hour(5010), 0.0)
  expect top_ten(restarted(faded)) == [("Reel", 0.0), ("Jig", 0.0), ("Air", 0.0)]

  for _ in 0..2 { huge.add("Jig", hour(10), F64.max_value()) }
  expect restarted(huge).score_at("Jig", hour(10)) == F64.infinity()
  expect restarted(huge).score_at("Jig", hour(12)) == F64.max_value() / 2.0
}

test "a restart changes no digit of any answer, at once or after more calls" (
  before: List<Call>,
  after: List<Call>,
  half_life: HalfLife,
) {
  var worker = Worker(half_life)
  worker.make(before)
  var restored = worker.restarted()
  expect restored.answers() == worker.answers()
  for call in after {
    worker.make([call])
    restored.make([call])
    expect restored.answers() == worker.answers()
  }
}

test "a save is within its size, whatever the calls were" (calls: List<Call>, half_life: HalfLife) {
  var worker = Worker(half_life)
  worker.make(calls)
  expect worker.average.save().size <= 256 and worker.rate.save().size <= 256
  expect worker.scores.save().size <= 256 + (64 + 1) * worker.scores.key_count()
}

test "each key adds at most 64 bytes and its own, even with the longest numbers" {
  last = Moment.epoch() + (1 << 59) * 1us
  var songs = Scores<Text>.new(1us)
  for length in [0, 1, 23, 24, 256, 70_000] {
    before = songs.save().size
    songs.add("a".repeat(length), last, 0.1)
    expect songs.save().size - before <= 64 + length
  }
}

data Track { album: Text, number: u8 }
Track is Ordered
Track is Bytes

test "a ranking is saved with any keys that can be written as bytes" {
  var tracks = Scores<Track>.new(1h), routes = Scores<(Text, Int)>.new(1h)
  tracks.add(Track { album: "Blue", number: 2 }, hour(10))
  routes.add(("east", Int.min_value()), hour(10))
  expect Scores<Track>.restore(tracks.save()).top(9) == tracks.top(9)
  expect Scores<(Text, Int)>.restore(routes.save()).top(9) == routes.top(9)
}

type Seat { row: Int }
Seat is Ordered

test "a ranking whose keys can't be written can still be pooled" {
  var seats = Scores<Seat>.new(1h)
  seats.add(Seat { row: 1 }, hour(10))
  seats.take_in(seats)
  expect seats.score(Seat { row: 1 }) == 2.0
}
