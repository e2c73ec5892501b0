// The times, key types and small steps that several files of tests share.
import codec
import decay { HalfLife, Rate, Scores }
import ./model { Event }

// Each hour of this day starts a half-life of an hour, so scores at those times are exact.
pub const midnight = Moment.from_seconds(1_799_971_200)
pub const ten = hour(10)
pub const ten_years_on = midnight + 3653 * 24h

pub fn hour(hours: Int) -> Moment { midnight + 1h * hours }

// With so few keys, generated events often share one.
pub type Song = Int where 0 <= it < 4

pub type Cents = Decimal(2)
pub type Mills = Decimal(3)

// Nesting this makes a key type with hundreds of parts.
pub type Four<T> = (T, T, T, T)

pub fn jig_and_reel() -> Scores<Text> {
  var songs = Scores<Text>.new(1h)
  songs.add("Jig", hour(10), 8.0)
  songs.add("Reel", hour(11), 1.0)
  songs
}

pub fn jig_and_waltz() -> Scores<Text> {
  var songs = Scores<Text>.new(1h)
  songs.add("Jig", hour(11), 2.0)
  songs.add("Waltz", hour(12), 3.0)
  songs
}

pub fn ranking_save() -> List<u8> {
  var songs = jig_and_reel()
  songs.take_in(jig_and_waltz())
  songs.save()
}

pub fn restarted(songs: Scores<Text>) -> Scores<Text> { Scores<Text>.restore(songs.save()) }

pub fn top_ten(songs: Scores<Text>) -> List<(Text, F64)> {
  songs.top(10).map(row => (row.key, row.score))
}

pub fn top_ten_at(songs: Scores<Text>, time: Moment) -> List<(Text, F64)> {
  songs.top_at(10, time).map(row => (row.key, row.score))
}

pub fn rate_of(events: [Event], half_life: HalfLife) -> Rate {
  var rate = Rate(half_life)
  for event in events { rate.add(event.time, event.value) }
  rate
}

pub fn scores_of(plays: [(Int, Event)], half_life: HalfLife) -> Scores<Int> {
  var scores = Scores<Int>.new(half_life)
  for (song, event) in plays { scores.add(song, event.time, event.value) }
  scores
}

pub fn from_hex(digits: Str) -> List<u8> {
  codec.from_hex(digits.replace("\n", "")) else panic("these are pairs of hex digits")
}
