// Rule 13: saves that were damaged, or that are of something else.
import decay { Average, Rate, Scores }
import ./forger { body_of, forge }
import ./helpers { ranking_save, ten }
import ./worker { Worker, busy_worker }

fn expect_damage_is_noticed(saved: [u8], restore: fn([u8]) fails decay.BadSave) {
  expect restore(saved) succeeds
  for size in 0..saved.size { expect restore(saved[..size]) fails :damaged }
  expect restore(concat([saved, [0]])) fails :damaged

  var changed = copy saved
  for place, byte in saved {
    for flipped in 1..=255 {
      changed[place] = byte ^ u8(flipped)
      expect restore(changed) fails :damaged
    }

    changed[place] = byte
  }
}

test "a save that's cut short, added to or changed in any one byte is refused" {
  expect_damage_is_noticed(ranking_save(), saved => { _ = Scores<Text>.restore(saved) })
  expect_damage_is_noticed(busy_worker().average.save(), saved => { _ = Average.restore(saved) })
  expect_damage_is_noticed(busy_worker().rate.save(), saved => { _ = Rate.restore(saved) })
}

test "a save of another kind is refused, even an empty one" {
  Worker { average, rate, scores } = each(busy_worker(), Worker(1h))
  for saved in [rate.save(), scores.save(), ranking_save()] {
    expect Average.restore(saved) fails :wrong_kind
  }

  for saved in [average.save(), scores.save(), ranking_save()] {
    expect Rate.restore(saved) fails :wrong_kind
  }

  for saved in [average.save(), rate.save()] { expect Scores<Int>.restore(saved) fails :wrong_kind }
}

fn average_as_version(number: u8) -> List<u8> {
  var average = Average(1h)
  average.add(ten, 3.0)
  forge(1, body_of(average.save()), number)
}

test "a version that no kind has is refused as unknown, even by another kind" {
  number = each(u8(0), u8(3))
  saved = average_as_version(number)
  expect Average.restore(saved) fails :unknown_version(reported) and reported == number
  expect Rate.restore(saved) fails :unknown_version(reported) and reported == number
  expect Scores<Text>.restore(saved) fails :unknown_version(reported) and reported == number
}

test "a version that only other kinds have is unknown to an average, and the wrong kind to them" {
  saved = average_as_version(2)
  expect Average.restore(saved) fails :unknown_version(2)
  expect Rate.restore(saved) fails :wrong_kind
  expect Scores<Text>.restore(saved) fails :wrong_kind
}
