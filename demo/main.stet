// Two uses of the package: a load balancer that watches its servers, and a music player that ranks
// songs. The times are made up so that the output is always the same. A real program would pass
// `Clock.now()`, or each event's own timestamp.
import decay { Average, Rate, Scores }

const start = Moment.from_seconds(1_800_000_000)
const day = 24h

// A server answers ten requests a second for two minutes, and slows down after the first.
fn watch_a_server() {
  var latency = Average(10s), requests = Rate(10s)
  for tick in 1..=1200 {
    now = start + 100ms * tick
    latency.add(now, if tick <= 600 { 20.0 } else { 80.0 })
    requests.add(now)
    if tick is 600 | 700 | 1200 { print_server(latency, requests, now) }
  }

  // In silence the rate fades, and the average stays but has less weight behind it.
  print_server(latency, requests, start + 3m)
}

fn print_server(latency: Average, requests: Rate, now: Moment) {
  milliseconds = latency.value_at(now) else return
  weight = latency.weight_at(now).to_fixed(0)
  rate = requests.per_second_at(now).to_fixed(1)
  Console.print(
    "at {now - start}: {milliseconds.to_fixed(0)} ms (weight {weight}), {rate} a second"
  )
}

fn rank_songs() {
  var songs = Scores<Text>.new(7 * day)
  for _ in 0..20 { songs.add("Last Month's Craze", start) }
  for days in 25..=28 { songs.add("New Favourite", start + days * day) }

  // The player restarts. A real one would keep these bytes in a file.
  songs = Scores<Text>.restore(songs.save())

  // A phone that was offline reports its plays late, which makes no difference.
  var phone = Scores<Text>.new(7 * day)
  phone.add("Road Trip Song", start + 21 * day, 4.0)
  phone.add("Heard Once", start + 1 * day)
  songs.take_in(phone)

  today = start + 28 * day
  Console.print("faded songs dropped: {songs.discard_faded(today, 0.1)}")
  for place, song in songs.top_at(3, today) {
    Console.print("{place + 1}. {song.key} ({song.score.to_fixed(2)})")
  }
}

fn main() {
  watch_a_server()
  rank_songs()
}
