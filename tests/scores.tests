// Adding to a ranking and reading one key's score, with rules 1, 2, 5 and 6.
import decay { HalfLife, NotFinite, Scores, TooEarly }
import random
import ./helpers { Song, scores_of }
import ./model { Event, Nearby, at }

test "an unknown key scores zero, and reading it doesn't add it" {
  var scores = Scores<Text>.new(10s)
  expect scores.score("jig") == 0.0 and scores.score_at("jig", at(-5)) == 0.0
  scores.add("reel", at(0))
  expect scores.score("jig") == 0.0 and not scores.has("jig") and scores.key_count() == 1
}

test "each key has its own score, as of the latest event for any key" {
  var scores = Scores<Text>.new(10s)
  scores.add("jig", at(0), 8.0)
  scores.add("reel", at(20))
  scores.add("jig", at(10), -2.0)
  expect scores.score("jig") == 1.0 and scores.score("reel") == 1.0
  expect scores.score_at("jig", at(30)) == 0.5
}

test "a key that has faded to zero is still kept" {
  var scores = Scores<Int>.new(1s)
  scores.add(1, at(0))
  scores.add(2, at(5000))
  expect scores.score(1) == 0.0 and scores.has(1)
}

test "a borrowed string can name a Text key" {
  var scores = Scores<Text>.new(10s)
  line = "jig reel jig"
  for word in line.words() { scores.add(word, at(0)) }
  expect scores.score(line[..3]) == 2.0 and scores.score_at(line[..3], at(10)) == 1.0
  expect scores.has(line[4..8]) and scores.remove(line[4..8])
}

data Track { album: Text, number: Int }
Track is Ordered

test "a key can be a record, a tuple or a float's bits" {
  var tracks = Scores<Track>.new(10s), routes = Scores<(Text, u16)>.new(10s)
  var pitches = Scores<u64>.new(10s)
  tracks.add(Track { album: "Blue", number: 2 }, at(0))
  routes.add(("east", 443), at(0))
  pitches.add(440.0.ordered_bits(), at(0))
  expect tracks.score(Track { album: "Blue", number: 2 }) == 1.0
  expect routes.score(("east", 443)) == 1.0 and routes.score(("east", 80)) == 0.0
  expect pitches.score(440.0.ordered_bits()) == 1.0
}

test "an amount that isn't finite is refused, and doesn't add its key" {
  var scores = Scores<Int>.new(10s)
  expect scores.add(1, at(0), each(F64.nan(), F64.infinity(), -F64.infinity())) fails NotFinite {}
  expect scores.key_count() == 0 and scores.latest is none
}

test "a read before the latest event for any key is refused" {
  var scores = Scores<Int>.new(10s)
  scores.add(1, at(9))
  scores.add(2, at(2))
  expect scores.score_at(each(1, 2, 3), at(8)) fails TooEarly { time: at(8), latest: at(9) }
}

fn plays_near(drawn: [(Song, Nearby)], origin: Moment, half_life: HalfLife) -> List<(Int, Event)> {
  drawn.map(((song, nearby)) => (Int(song), nearby.event(origin, half_life)))
}

test "it agrees with the model" (
  drawn: List<(Song, Nearby)>,
  origin: Moment,
  half_life: HalfLife,
  wait: u8,
) {
  plays = plays_near(drawn, origin, half_life)
  latest = model.latest(plays.map(play => play.1)) else return
  scores = scores_of(plays, half_life)
  expect scores.latest == latest

  now = latest + (half_life / 7) * Int(wait)
  for song in 0..4 {
    events = plays.filter(play => play.0 == song).map(play => play.1)
    expected = model.total(events, half_life, now)
    expect scores.score_at(song, now).is_near(expected, model.tolerance(events, half_life, now))
    expect scores.score(song) == scores.score_at(song, latest)
    expect scores.has(song) == not events.is_empty()
  }
}

test "the order of arrival only changes the last digit" (drawn: List<(Song, Nearby)>, seed: Int) {
  var plays = plays_near(drawn.filter(play => play.1.tenths >= 0), at(1_800_000_000), 1m)
  in_order = scores_of(plays, 1m)
  var rng = random.new(seed)
  rng.shuffle(edit plays)
  shuffled = scores_of(plays, 1m)
  for song in 0..4 {
    expect shuffled.score(song).is_near(in_order.score(song), 1e-15 * in_order.score(song))
  }
}
