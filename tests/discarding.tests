// Rule 6: dropping keys with `remove` and `discard_faded`, and any mix of calls that drop keys.
import decay { NotFinite, Scores, TooEarly }
import ./helpers { Song, ten }
import ./model { Event, at }

fn sample() -> Scores<Text> {
  var scores = Scores<Text>.new(10s)
  scores.add("old", at(0))
  scores.add("new", at(20))
  scores.add("disliked", at(20), -1.0)
  scores
}

test "a removed key starts again from nothing" {
  var scores = sample()
  expect scores.remove("new") and not scores.remove("new")
  expect not scores.has("new") and scores.score("old") == 0.25 and scores.latest == at(20)
  scores.add("new", at(20), 2.0)
  expect scores.score("new") == 2.0
}

test "keys at or under the threshold are discarded, and a strongly negative one is kept" {
  var scores = sample()
  expect scores.discard_faded(at(20), 0.24) == 0
  expect scores.discard_faded(at(20), 0.25) == 1
  expect not scores.has("old") and scores.score("new") == 1.0 and scores.score("disliked") == -1.0
}

test "discarding as of a later time doesn't age the keys that stay" {
  var scores = sample()
  expect scores.discard_faded(at(40), 0.1) == 1
  expect scores.latest == at(20) and scores.score("new") == 1.0
}

test "a threshold of zero discards only what has vanished, and a negative one nothing" {
  var scores = sample()
  expect scores.discard_faded(at(10_000), 0.0) == 0
  expect scores.discard_faded(at(20_000), -1.0) == 0
  expect scores.discard_faded(at(20_000), 0.0) == 3
}

test "a bad threshold or an early time discards nothing" {
  var scores = sample()
  expect scores.discard_faded(at(20), each(F64.nan(), F64.infinity())) fails NotFinite {}
  expect scores.discard_faded(at(19), 5.0) fails TooEarly { time: at(19), latest: at(20) }
  expect scores.key_count() == 3
}

test "a bad threshold at an early time is refused as not finite" {
  var songs = Scores<Text>.new(1h)
  songs.add("Jig", ten, 3.0)
  expect songs.discard_faded(ten - 1h, F64.nan()) fails NotFinite {}
  expect songs.has("Jig")
}

type Step = add(Song, i8, i8) | remove(Song) | discard(u8, u8) | discard_after(i8)

test "any mix of calls agrees with a log of each key's events" (steps: List<Step>) {
  var scores = Scores<Int>.new(37s), logs = Map<Int, List<Event>>()
  var latest: Moment? = none
  for step in steps {
    match step {
      :add(song, second, amount) => {
        event = Event { time: at(second), value: F64(amount) }
        scores.add(song, event.time, event.value)
        logs.get_or_insert(song, []).push(event)
        latest = max(latest else event.time, event.time)
      }
      :remove(song) => expect scores.remove(song) == (logs.swap_remove(song) is not none)
      :discard(wait, level) => {
        // No score is within rounding of such a threshold, so the model can't fairly disagree.
        threshold = F64(level) / 8.0 + 0.0123456789
        now = (latest else at(-128)) + 1s * Int(wait)
        before = logs.size
        logs.retain((_, events) => model.total(events, 37s, now).abs() > threshold)
        expect scores.discard_faded(now, threshold) == before - logs.size
      }
      :discard_after(second) => {
        before = logs.size
        if latest is some(last) and last > at(second) {
          logs.retain((_, events) => not events.any(event => event.time > at(second)))
          latest = model.latest(logs.values().flat_map(events => events))
        }

        expect scores.discard_after(at(second)) == before - logs.size
      }
    }

    expect scores.key_count() == logs.size and scores.latest == latest
    for song, events in logs {
      last = latest else panic("a key has an event")
      expected = model.total(events, 37s, last)
      expect scores.has(song)
      expect scores.score(song).is_near(expected, model.tolerance(events, 37s, last))
    }
  }
}
