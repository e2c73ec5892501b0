// Rule 8: which keys `top` picks, and their order.
import decay { HalfLife, Ranked, Scores, TooEarly }
import ./model { Event, Nearby, at }

fn order_of(scores: Scores<Int>) -> List<Int> { scores.top(scores.key_count()).map(row => row.key) }

fn is_ranked(rows: [Ranked<Int>]) -> Bool { rows.map(row => (-row.score, row.key)).is_sorted() }

test "recent plays outrank more plays from long ago" {
  var songs = Scores<Text>.new(10s)
  for _ in 0..4 { songs.add("jig", at(0)) }
  songs.add("reel", at(30))
  songs.add("air", at(10))
  expect songs.top(2) == [Ranked { key: "reel", score: 1.0 }, Ranked { key: "jig", score: 0.5 }]
  expect songs.top_at(1, at(40)) == [Ranked { key: "reel", score: 0.5 }]
  expect songs.top_at(1, at(29)) fails TooEarly { time: at(29), latest: at(30) }
}

test "the count can be zero, or far more than there are keys" {
  var scores = Scores<Int>.new(10s)
  expect scores.top(3).is_empty() and scores.top_at(3, at(0)).is_empty()
  scores.add(7, at(0))
  expect scores.top(0).is_empty() and scores.top(1 << 48).size == 1
}

test "ties go to the lesser key, whichever arrived first" {
  var scores = Scores<Int>.new(10s)
  for key in each([1, 2, 3], [3, 2, 1], [2, 3, 1]) { scores.add(key, at(4)) }
  scores.add(0, at(-6), 2.0)
  expect order_of(scores) == [0, 1, 2, 3]
}

test "2 and 5 tie with 7, now and later" {
  (split, whole) = each(("a", "b"), ("b", "a"))
  var scores = Scores<Text>.new(1m)
  scores.add(split, at(2), 2.0)
  scores.add(split, at(2), 5.0)
  scores.add(whole, at(2), 7.0)
  expect scores.top(2) == [Ranked { key: "a", score: 7.0 }, Ranked { key: "b", score: 7.0 }]
  for second in 2..200 {
    expect scores.top_at(2, at(second)).map(row => row.key) == ["a", "b"]
  }
}

test "amounts that add up to the same tie, however they're split" (
  parts: List<i16>,
  time: Moment,
  half_life: HalfLife,
  wait: u8,
) {
  var scores = Scores<Int>.new(half_life)
  scores.add(1, time, F64(parts.sum(part => Int(part))))
  for key in [0, 2] { scores.add(key, time, 0.0) }
  for part in parts { scores.add(0, time, F64(part)) }
  for part in parts.reversed() { scores.add(2, time, F64(part)) }

  rows = scores.top_at(3, time + (half_life / 7) * Int(wait))
  expect rows == [0, 1, 2].map(key => Ranked { key, score: rows[0].score })
}

// Three neighboring floats, of which two often read alike. The greater key has the greater amount.
test "scores that read the same tie, even if their amounts differ in the last digit" {
  var ties = 0
  for second in 0..60 {
    var scores = Scores<Int>.new(1m)
    for key in 0..3 {
      scores.add(key, at(second), F64.from_bits(0.3.bits() + u64(key)))
    }

    for rows in [scores.top(3), scores.top_at(3, at(second + 7))] {
      expect is_ranked(rows)
      ties += Int(rows[0].score == rows[1].score)
    }
  }

  expect ties > 0
}

test "zero ranks below every positive score, and above every negative one" {
  var scores = Scores<Int>.new(10s)
  for key, amount in [-100.0, -3.0, -2.0, -1e-300, 0.0, 1e-300, 2.0, 3.0] {
    scores.add(key, at(-5), amount)
  }

  // This one cancels out, and so ties with key 4.
  scores.add(8, at(-5), 9.0)
  scores.add(8, at(-5), -9.0)
  expect order_of(scores) == [7, 6, 5, 4, 8, 3, 2, 1, 0]
}

test "scores that read as zero or as infinity keep their true order" {
  var scores = Scores<Int>.new(1s)
  scores.add(0, at(0))
  scores.add(1, at(1))
  for key in [2, 2, 3, 3, 3] { scores.add(key, at(9000), F64.max_value()) }
  expect scores.top(4).map(row => row.score) == [F64.infinity(), F64.infinity(), 0.0, 0.0]
  expect order_of(scores) == [3, 2, 1, 0]
}

test "no key is left out for a lower one" (
  plays: List<(u8, Nearby)>,
  half_life: HalfLife,
  count: u8,
  wait: u8,
) {
  var scores = Scores<Int>.new(half_life), keys = Set<Int>()
  for (number, nearby) in plays {
    event = nearby.event(at(0), half_life)
    scores.add(number % 16, event.time, event.value)
    keys.add(number % 16)
  }

  latest = scores.latest else at(0)
  now = latest + (half_life / 7) * Int(wait)
  all = scores.top_at(keys.size, now)
  expect all.map(row => row.key).sorted() == keys.keys().sorted()
  expect all.all(row => row.score == scores.score_at(row.key, now))
  expect is_ranked(all)
  expect scores.top_at(count % 16, now) == all.first_items(count % 16)

  // Time alone can only swap scores that are within rounding, and whole half-lives not even those.
  for place, key in order_of(scores) {
    expect scores.score_at(key, now).is_near(all[place].score, 5e-16 * all[place].score.abs())
  }

  // A Moment is clamped to its range, so this waits only for the whole half-lives that fit.
  half_lives = (latest + half_life * Int(wait) - latest) / half_life
  later = latest + half_life * half_lives
  expect scores.top_at(keys.size, later).map(row => row.key) == order_of(scores)
}

test "any finite amounts at any times are ranked by their scores" (
  plays: List<(u8, Event)>,
  half_life: HalfLife,
  count: u8,
) {
  var scores = Scores<Int>.new(half_life)
  for (key, event) in plays {
    if event.value.is_finite() { scores.add(key % 64, event.time, event.value) }
  }

  all = scores.top(scores.key_count())
  expect Set.of(all.map(row => row.key)).size == scores.key_count()
  expect all.map(row => -row.score).is_sorted()
  expect is_ranked(all.filter(row => F64.smallest_normal() < row.score.abs() < F64.infinity()))
  expect scores.top(count % 8) == all.first_items(count % 8)
}
