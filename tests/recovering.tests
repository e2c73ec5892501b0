// Recovering a ranking from a timestamp in the future, with `discard_after`.
import decay { Ranked, Scores, TooEarly }

const midnight = Moment.from_seconds(1_799_971_200)
const ten_years_on = midnight + 3653 * 24h

fn hour(hours: Int) -> Moment { midnight + 1h * hours }

fn jig_and_reel() -> Scores<Text> {
  var songs = Scores<Text>.new(1h)
  songs.add("Jig", hour(10), 8.0)
  songs.add("Reel", hour(11), 1.0)
  songs
}

// These scores are exact, since each time is the start of a half-life.
fn top_ten(songs: Scores<Text>, time: Moment) -> List<(Text, F64)> {
  songs.top_at(10, time).map(row => (row.key, row.score))
}

test "a ranking recovers from a play that's ten years ahead" {
  var songs = jig_and_reel()
  songs.add("Waltz", ten_years_on)
  expect songs.top_at(10, hour(12)) fails TooEarly { time: hour(12), latest: ten_years_on }

  expect songs.discard_after(hour(12)) == 1 and songs.latest == hour(11)
  expect songs.score("Jig") == 4.0 and songs.score("Reel") == 1.0
  expect top_ten(songs, hour(12)) == [("Jig", 2.0), ("Reel", 0.5)]
  expect songs.score_at("Jig", hour(10) + 30m) fails TooEarly {
    time: hour(10) + 30m,
    latest: hour(11),
  }

  expect songs.discard_faded(hour(12), 0.01) == 0
}

test "it recovers even if the culprit was removed already" {
  var songs = jig_and_reel()
  songs.add("Waltz", ten_years_on)
  songs.remove("Waltz")
  expect songs.latest == ten_years_on

  expect songs.discard_after(hour(12)) == 0 and songs.latest == hour(11)
  expect top_ten(songs, hour(12)) == [("Jig", 2.0), ("Reel", 0.5)]
}
