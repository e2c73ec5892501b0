// Rule 7 for Scores, whose memory has to depend on its keys and not on its events.
import decay { Scores }
import sim
import ./model { at }

// Adds an event for each of the first `count` keys, and returns how many bytes that allocated.
fn fill(edit scores: Scores<Int>, count: Size, time: Moment) -> ignorable Int {
  sim.bytes_allocated(() => {
    for key in 0..count { scores.add(key, time) }
  })
}

test "an event for a known key allocates nothing, in order or not" {
  step = each(1, 0, -1)
  var scores = Scores<Int>.new(10s)
  expect fill(edit scores, 100, at(0)) > 0
  for round in 0..100 { expect fill(edit scores, 100, at(step * round)) == 0 }
}

test "a known Text key allocates nothing, and a borrowed string only its own copy" {
  var scores = Scores<Text>.new(10s)
  song = "la".repeat(each(1, 50, 5000))
  scores.add(song, at(0))
  for second in 0..100 {
    expect sim.bytes_allocated(() => scores.add(song, at(second))) == 0
    expect sim.bytes_allocated(() => scores.add(song[..], at(second))) <= song.size
  }
}

// A test can't see memory being freed. But room that was given back has to be asked for again.
test "discarding keys gives their memory back, however many there were" {
  costs = [17, 10_000].map(peak => {
    var scores = Scores<Int>.new(10s)
    fill(edit scores, peak, at(0))
    fill(edit scores, 16, at(1000))
    expect scores.discard_faded(at(1000), 0.5) == peak - 16
    fill(edit scores, 10_000, at(1000))
  })

  expect costs[1] == costs[0]
}

test "discarding keys with later events gives their memory back too" {
  costs = [17, 10_000].map(peak => {
    var scores = Scores<Int>.new(10s)
    fill(edit scores, peak, at(0))
    for key in 16..peak { scores.add(key, at(1)) }
    expect scores.discard_after(at(0)) == peak - 16
    fill(edit scores, 10_000, at(0))
  })

  expect costs[1] == costs[0]
}

test "keys that come and go cost no more as time goes on" {
  is_discarded = each(false, true)
  var scores = Scores<Int>.new(10s), costs = List<Int>()
  fill(edit scores, 10, at(0))
  for round in 1..=10 {
    cost = sim.bytes_allocated(() => {
      for key in 500 * round..500 * (round + 1) {
        scores.add(key, at(0), 0.25)
        if is_discarded { scores.discard_faded(at(0), 0.5) } else { scores.remove(key) }
      }
    })

    costs.push(cost)
  }

  // The first round may have to make room for one more key.
  expect scores.key_count() == 10
  expect costs[1..].all(cost => cost == costs[1])
}
