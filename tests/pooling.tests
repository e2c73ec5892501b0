// One accumulator taking in another, with rules 3 to 5. Where a story restarts halfway in one of
// its runs, it also shows rule 11.
import decay { Average, HalfLivesDiffer, Rate, Scores, TooEarly }
import ./helpers {
  hour, jig_and_reel, jig_and_waltz, midnight, restarted, ten_years_on, top_ten, top_ten_at,
}
import ./model { Event, at }
import ./worker { Worker }

test "pooled averages count each value by its weight, whichever takes in the other" {
  var first = Average(1h), second = Average(1h)
  first.add(hour(10), 100.0)
  for _ in 0..2 { second.add(hour(11), 10.0) }
  if each(false, true) { swap(edit first, edit second) }

  before = (second.value(), second.weight())
  first.take_in(second)
  expect first.value() == 28.0 and first.weight() == 2.5 and first.latest == hour(11)
  expect (second.value(), second.weight()) == before

  if each(false, true) { first = Average.restore(first.save()) }
  first.add(hour(12), 1.0)
  expect first.value() == 16.0 and first.weight() == 2.25
}

test "a rate counts another's events each time that it takes them in" {
  var rate = Rate(1h), other = Rate(1h)
  rate.add(hour(10), 7200.0)
  other.add(hour(11), 3600.0)
  rate.take_in(other)
  expect rate.per_second_at(hour(11)).is_near(1.386294, 1e-6)
  expect rate.per_second_at(hour(12)).is_near(0.693147, 1e-6)
  expect rate.per_second_at(hour(10) + 30m) fails TooEarly {
    time: hour(10) + 30m,
    latest: hour(11),
  }

  rate.take_in(other)
  before = rate.per_second_at(hour(11))
  expect before.is_near(2.079442, 1e-6)
  expect rate.take_in(Rate(1h + 1us)) fails HalfLivesDiffer { ours: 1h, theirs: 1h + 1us }
  expect rate.per_second_at(hour(11)) == before and rate.latest == hour(11)
}

test "a pooled rate starts at the earlier start, whichever takes in the other" {
  var rate = Rate(1h), other = Rate(1h)
  rate.add(hour(10), 0.0)
  other.add(hour(11), 7200.0)
  if each(false, true) { swap(edit rate, edit other) }

  rate.take_in(other)
  expect rate.corrected_per_second()?.to_fixed(6) == "2.772589"
}

test "the failure names both half-lives" {
  expect "{HalfLivesDiffer { ours: 10s, theirs: 1500ms }}"
    == "can't take in a half-life of 1.5s, since this one is 10s"
}

test "a pooled ranking has the keys of both, each with its later time" {
  var songs = jig_and_reel(), other = jig_and_waltz()
  if each(false, true) { swap(edit songs, edit other) }

  songs.take_in(other)
  if each(false, true) { songs = restarted(songs) }
  expect top_ten(songs) == [("Jig", 3.0), ("Waltz", 3.0), ("Reel", 0.5)]
  expect songs.discard_after(hour(11) + 30m) == 1 and songs.latest == hour(11)
  expect top_ten(songs) == [("Jig", 6.0), ("Reel", 1.0)]
  expect songs.discard_after(hour(10) + 30m) == 2
}

test "a forgotten key's time is taken in, and its events aren't" {
  future = each(hour(100), ten_years_on)
  var songs = jig_and_reel(), other = Scores<Text>.new(1h)
  other.add("Jig", future)
  other.remove("Jig")
  if each(false, true) { other = restarted(other) }
  expect other.key_count() == 0 and other.latest == future
  if each(false, true) { swap(edit songs, edit other) }

  songs.take_in(other)
  expect songs.top_at(10, hour(12)) fails TooEarly { time: hour(12), latest: future }
  expect songs.discard_after(hour(12)) == 0
  expect top_ten(songs) == [("Jig", 4.0), ("Reel", 1.0)]
  expect top_ten_at(songs, hour(12)) == [("Jig", 2.0), ("Reel", 0.5)]
}

test "another half-life is refused and changes nothing, even if either side is empty" {
  var average = Average(1h), rate = Rate(1h), songs = Scores<Text>.new(1h)
  if each(false, true) {
    average.add(hour(10), 4.0)
    rate.add(hour(10))
    songs.add("Jig", hour(10))
  }

  theirs = each(1h - 1us, 1h + 1us)
  var other_average = Average(theirs), other_rate = Rate(theirs)
  var other_songs = Scores<Text>.new(theirs)
  if each(false, true) {
    other_average.add(hour(11), 9.0)
    other_rate.add(hour(11))
    other_rate.add(hour(9))
    other_songs.add("Reel", hour(11))
  }

  corrected = rate.corrected_per_second_at(hour(12))
  before = (average.value(), average.latest, rate.per_second(), rate.latest, top_ten(songs))
  expect average.take_in(other_average) fails HalfLivesDiffer { ours: 1h, theirs }
  expect rate.take_in(other_rate) fails HalfLivesDiffer { ours: 1h, theirs }
  expect songs.take_in(other_songs) fails HalfLivesDiffer { ours: 1h, theirs }
  expect (average.value(), average.latest, rate.per_second(), rate.latest, top_ten(songs)) == before
  expect rate.corrected_per_second_at(hour(12)) == corrected
}

test "an accumulator can take in itself" {
  var songs = jig_and_reel()
  songs.take_in(songs)
  expect top_ten(songs) == [("Jig", 8.0), ("Reel", 2.0)]
}

test "pooled scores tie with a single event of their total" (second: u16) {
  time = midnight + 1s * Int(second)
  var songs = Scores<Text>.new(1h), other = Scores<Text>.new(1h)
  songs.add("Jig", time, 2.0)
  other.add("Jig", time, 5.0)
  songs.take_in(other)
  for song in ["Air", "Reel"] { songs.add(song, time, 7.0) }
  expect songs.top(3).map(row => row.key) == ["Air", "Jig", "Reel"]
}

test "2,000 doublings are undone by 2,000 half-lives" {
  noon = each(at(12 * 3600), hour(12))
  var worker = Worker(1h)
  worker.scores.add(0, noon)
  for value in [10.0, 20.0] { worker.average.add(noon, value) }
  for _ in 0..2000 { worker.take_in(worker) }
  if each(false, true) { worker = worker.restarted() }

  later = noon + 2000 * 1h
  expect worker.scores.score_at(0, noon) == F64.infinity()
    and worker.scores.score_at(0, later) == 1.0
  expect worker.average.value() == 15.0 and worker.average.weight_at(later) == 2.0

  worker.add(0, Event { time: later, value: 30.0 })
  expect worker.scores.score(0) == 31.0 and worker.average.value() == 20.0
}

test "scores that pooling has made too large for a float keep their order" {
  var worker = Worker(1h)
  for song in 0..4 { worker.scores.add(song, at(0), F64(song) - 1.0) }
  for _ in 0..5000 { worker.take_in(worker) }
  expect worker.scores.top(4).map(row => (row.key, row.score))
    == [(3, F64.infinity()), (2, F64.infinity()), (1, 0.0), (0, -F64.infinity())]
}

test "a key that a save made infinite survives both discards, until it's removed" {
  var spam = Scores<Text>.new(1h), songs = Scores<Text>.new(1h)
  spam.add("Spam", hour(10))
  for _ in 0..2000 { spam.take_in(spam) }
  songs.add("Jig", hour(10), 8.0)
  songs.take_in(Scores<Text>.restore(spam.save()))
  expect songs.discard_after(hour(12)) == 0 and songs.discard_faded(hour(12), 0.01) == 0
  expect top_ten_at(songs, hour(12)) == [("Spam", F64.infinity()), ("Jig", 2.0)]

  songs.remove("Spam")
  expect top_ten_at(songs, hour(12)) == [("Jig", 2.0)]
}
