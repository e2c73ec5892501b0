// Rules 9 and 2: recovering a ranking from a timestamp in the future, with `discard_after`.
import decay { HalfLife, NotFinite, Scores, TooEarly }
import random
import ./helpers { hour, jig_and_reel, scores_of, ten_years_on, top_ten_at }
import ./model { Event, Nearby }

test "a ranking recovers from a play that's ten years ahead" {
  var songs = jig_and_reel()
  songs.add("Waltz", ten_years_on)
  expect songs.top_at(10, hour(12)) fails TooEarly { time: hour(12), latest: ten_years_on }

  expect songs.discard_after(hour(12)) == 1 and songs.latest == hour(11)
  expect songs.score("Jig") == 4.0 and songs.score("Reel") == 1.0
  expect top_ten_at(songs, hour(12)) == [("Jig", 2.0), ("Reel", 0.5)]
  expect songs.score_at("Jig", hour(10) + 30m) fails TooEarly {
    time: hour(10) + 30m,
    latest: hour(11),
  }

  expect songs.discard_faded(hour(12), 0.01) == 0
}

test "it recovers even if the culprit was removed already" {
  var songs = jig_and_reel()
  songs.add("Waltz", ten_years_on)
  songs.remove("Waltz")
  expect songs.latest == ten_years_on

  expect songs.discard_after(hour(12)) == 0 and songs.latest == hour(11)
  expect top_ten_at(songs, hour(12)) == [("Jig", 2.0), ("Reel", 0.5)]
}

test "a later event counts whatever its amount or its turn, and one at that very time doesn't" {
  var waiting: List<(Text, Moment, F64)> = [
    ("Jig", hour(10), 8.0),
    ("Reel", hour(11), 1.0),
    ("Jig", hour(12) + 1us, 0.0),
    ("Jig", hour(9), 1.0),
    ("Reel", hour(12), 1.0),
  ]

  var songs = Scores<Text>.new(1h)
  while not waiting.is_empty() {
    (song, time, amount) = waiting.remove(each(0..waiting.size))
    songs.add(song, time, amount)
  }

  expect songs.discard_after(hour(12)) == 1 and songs.latest == hour(12)
  expect not songs.has("Jig") and songs.score("Reel") == 1.5
}

test "a removed key's time stays the latest, until it's said not to have happened" {
  var songs = jig_and_reel()
  songs.remove("Reel")
  for time in [hour(12), hour(11)] {
    expect songs.discard_after(time) == 0 and songs.latest == hour(11)
  }

  expect songs.discard_after(hour(10) + 30m) == 0 and songs.latest == hour(10)
  expect songs.score("Jig") == 8.0
}

test "an event that was refused doesn't count against its key" {
  var songs = jig_and_reel()
  expect songs.add("Jig", ten_years_on, F64.nan()) fails NotFinite {}
  songs.add("Waltz", ten_years_on)
  expect songs.discard_after(hour(12)) == 1 and songs.score("Jig") == 4.0
}

type Forgetting = remove | discard_faded | discard_after

test "a key's former times don't count against it, however it was forgotten" {
  var songs = jig_and_reel()
  songs.add("Waltz", ten_years_on)
  match each(Forgetting.all) {
    :remove => expect songs.remove("Waltz")
    :discard_after => expect songs.discard_after(hour(12)) == 1
    :discard_faded => {
      expect songs.discard_faded(ten_years_on, 1.0) == 3
      songs.add("Jig", hour(10), 8.0)
      songs.add("Reel", hour(11), 1.0)
    }
  }

  songs.add("Waltz", hour(12), 3.0)
  expect songs.discard_after(hour(12)) == 0 and songs.latest == hour(12)
  expect top_ten_at(songs, hour(12)) == [("Waltz", 3.0), ("Jig", 2.0), ("Reel", 0.5)]
}

test "with every key discarded there's no latest event, and the ranking starts again" {
  var songs = jig_and_reel()
  expect songs.discard_after(hour(9)) == 2
  expect songs.key_count() == 0 and songs.latest is none and top_ten_at(songs, hour(8)).is_empty()
  expect songs.discard_after(hour(9)) == 0
  songs.add("Jig", hour(7))
  expect songs.score_at("Jig", hour(8)) == 0.5
}

// There are twice as many of these as of `Song`, so that some are left after the stray plays.
type Tune = Int where 0 <= it < 8

// The good plays are recent enough to count. The stray ones have any time and any finite amount.
test "in any order of arrival, what's left is as if the keys with later events had never come" (
  good: List<(Tune, Nearby)>,
  stray: List<(Tune, Event)>,
  time: Moment,
  half_life: HalfLife,
  wait: u8,
  seed: Int,
) {
  var plays = List<(Int, Event)>()
  for (song, event) in stray {
    if event.value.is_finite() { plays.push((song, event)) }
  }

  for (song, nearby) in good {
    event = nearby.event(time, half_life)
    age = max(event.time - time, time - event.time)
    plays.push((song, Event { ..event, time: time - age }))
  }

  culprits = Set.of(plays.filter(play => play.1.time > time).map(play => play.0))
  var rng = random.new(seed)
  for _ in 0..3 {
    rng.shuffle(edit plays)
    var scores = scores_of(plays, half_life)
    unharmed = scores_of(plays.filter(play => not culprits.has(play.0)), half_life)
    expect scores.discard_after(time) == culprits.size
    expect scores.latest == unharmed.latest and scores.top(8) == unharmed.top(8)
    for now in [time, time + (half_life / 7) * Int(wait)] {
      expect scores.top_at(8, now) == unharmed.top_at(8, now)
      for song in 0..8 {
        expect scores.score_at(song, now) == unharmed.score_at(song, now)
      }
    }
  }
}
