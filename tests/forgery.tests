// Rule 15: saves that were forged, and so have the right size and checksum.
import bytes { Bytes }
import decay { Average, HalfLife, Rate, Scores }
import sim
import ./forger { body_of, forge }
import ./helpers { ranking_save }
import ./model { at }
import ./worker { Call, Worker, busy_worker }

// These have the saved types' fields, and none of their rules.
data RawSum { reference: Int = 1, high: F64 = 0.5, low: F64 = 0.0 }
data RawTally is Bytes { sum: RawSum = RawSum {}, latest: Int = 0 }

data RawRate is Bytes {
  half_life: Int = 1,
  latest: Int? = 0,
  amounts: RawSum = RawSum {},
  start: Int? = none,
}

data RawHeading is Bytes { half_life: Int, latest: Int? }
data RawScores { half_life: Int = 1, latest: Int? = 0, tallies: Map<Int, RawTally> }

data RawAverage is Bytes {
  half_life: Int = 1,
  latest: Int? = 0,
  weighted_values: RawSum = RawSum {},
  weights: RawSum = RawSum {},
  lowest: F64 = 1.0,
  highest: F64 = 1.0,
}

fn RawAverage.restore(self) -> Average { Average.restore(forge(1, bytes.encode(self))) }

fn RawRate.restore(self) -> Rate { Rate.restore(forge(2, bytes.encode(self), 2)) }

fn RawScores.body(self) -> List<u8> {
  bytes.encode(RawHeading { half_life: @half_life, latest: @latest }) + bytes.encode(@tallies)
}

fn RawScores.restore(self) -> Scores<Int> { Scores<Int>.restore(forge(3, @body())) }

fn raw_scores(tally: RawTally) -> RawScores { RawScores { tallies: Map.of_pairs([(0, tally)]) } }

test "a forged sum that's out of range is refused" {
  expect RawRate {}.restore().latest == at(0) and raw_scores(RawTally {}).restore().score(0) == 1.0

  sum = each(
    RawSum { high: F64.nan() },
    RawSum { low: F64.nan() },
    RawSum { high: F64.infinity() },
    RawSum { low: -F64.max_value() },
    RawSum { reference: Int.max_value() },
    RawSum { reference: Int.min_value() },
  )

  expect RawAverage { weighted_values: sum }.restore() fails :wrong_contents
  expect RawAverage { weights: sum }.restore() fails :wrong_contents
  expect RawRate { amounts: sum }.restore() fails :wrong_contents
  expect raw_scores(RawTally { sum }).restore() fails :wrong_contents
}

test "a forged average that breaks a rule is refused" {
  expect RawAverage {}.restore().value() == 1.0

  forged = each(
    RawAverage { half_life: 0 },
    RawAverage { half_life: Int.max_value() },
    RawAverage { latest: Int.max_value() },
    RawAverage { latest: none, lowest: F64.infinity(), highest: -F64.infinity() },
    RawAverage { weights: RawSum { high: -0.5 } },
    RawAverage { weights: RawSum { low: -0.6 } },
    RawAverage { lowest: 2.0 },
    RawAverage { lowest: F64.nan() },
    RawAverage { highest: F64.infinity() },
  )

  expect forged.restore() fails :wrong_contents
}

test "forged events that are after the latest time, or have none, are refused" {
  expect RawRate { latest: none }.restore() fails :wrong_contents
  expect RawScores { ..raw_scores(RawTally {}), latest: none }.restore() fails :wrong_contents
  expect raw_scores(RawTally { latest: 1 }).restore() fails :wrong_contents
}

test "a forged start that's after the latest event, or has none, is refused" {
  expect RawRate { start: -1 }.restore().corrected_per_second() is not none
  expect RawRate { start: each(1, Int.min_value()) }.restore() fails :wrong_contents

  empty = RawRate { latest: none, amounts: RawSum { reference: -(1 << 59) - 1100, high: 0.0 } }
  expect empty.restore().latest is none
  expect RawRate { ..empty, start: 0 }.restore() fails :wrong_contents
}

test "a forged ranking with the same key twice is refused" {
  forged = RawScores { tallies: Map.of_pairs([(0x4141, RawTally {}), (0x4242, RawTally {})]) }
  body = forged.body().replace("BB", "AA")
  expect Scores<Int>.restore(forge(3, body)) fails :wrong_contents
}

test "a forged body with anything after its end is refused" {
  Worker { average, rate, scores } = busy_worker()
  expect Average.restore(forge(1, body_of(average.save()) + [0])) fails :wrong_contents
  expect Rate.restore(forge(2, body_of(rate.save()) + [0])) fails :wrong_contents
  expect Scores<Int>.restore(forge(3, body_of(scores.save()) + [0], 2)) fails :wrong_contents
  expect Scores<Int>.restore(forge(3, raw_scores(RawTally {}).body() + [0])) fails :wrong_contents
}

test "a ranking's body is refused under the other version's number" {
  expect Scores<Text>.restore(forge(3, body_of(ranking_save()), 1)) fails :wrong_contents
  expect Scores<Int>.restore(forge(3, raw_scores(RawTally {}).body(), 2)) fails :wrong_contents
}

test "a forged outline of the key type takes little memory" {
  count = each(1, 100, 199, 100_000)
  outline = concat([each("(", "[", ")", "(w").repeat(count), "w".repeat(each(1, 100))])
  saved = forge(3, raw_scores(RawTally {}).body() + bytes.encode(outline), 2)
  cost = sim.bytes_allocated(() => {
    _ = Scores<Int>.restore(saved) catch _ {}
  })

  expect cost <= 64 * saved.size
}

test "a forged count or length takes no memory" {
  body = body_of(ranking_save())
  for place in 0..body.size {
    // These begin a run of bytes, a list, a record or a list of records, with 2^30 items.
    for kind in [64, 96, 128, 160] {
      saved = forge(3, concat([body[..place], [u8(kind + 27), 0, 0, 0, 64], body[place + 1..]]), 2)
      cost = sim.bytes_allocated(() => {
        _ = Scores<Text>.restore(saved) catch _ {}
      })

      expect cost <= 64 * saved.size
    }
  }
}

fn expect_sound(worker: Worker) {
  Worker { average, rate, scores } = worker
  expect (average.value() else 0.0).is_finite() and average.weight() >= 0.0
  expect not rate.per_second().is_nan()
  if rate.corrected_per_second() is some(corrected) {
    expect corrected.abs() >= rate.per_second().abs()
  }

  top = scores.top(scores.key_count())
  expect top.all(row => not row.score.is_nan()) and top.map(row => -row.score).is_sorted()
  expect worker.restarted().answers() == worker.answers()
}

fn expect_stays_sound(take worker: Worker, calls: [Call]) {
  expect_sound(worker)
  for call in calls + [Call.double(70)] {
    worker.make([call])
    expect_sound(worker)
  }
}

type Reference = Int where -(1 << 59) - 1100 <= it <= 1 << 61
type Part = F64 where it.abs() <= 1e18

test "every call works on any forged sum that's accepted" (
  reference: Reference,
  high: Part,
  low: Part,
  latest: Moment,
  start: Moment?,
  half_life: HalfLife,
  calls: List<Call>,
) {
  sum = RawSum { reference, high, low: each(low, -high, 1e24) }
  weights = if sum.high + sum.low < 0.0 {
    RawSum { reference, high: -high, low: -sum.low }
  } else {
    sum
  }

  (length, time) = (half_life.micros(), latest.micros())
  worker = Worker {
    average: RawAverage {
      half_life: length,
      latest: time,
      weighted_values: sum,
      weights,
    }.restore(),
    rate: RawRate {
      half_life: length,
      latest: time,
      amounts: sum,
      start: start.map(first => min(first, latest).micros()),
    }.restore(),
    scores: RawScores {
      ..raw_scores(RawTally { sum, latest: time }),
      half_life: length,
      latest: time,
    }.restore(),
  }

  expect_stays_sound(worker, calls)
}

fn tampered(saved: [u8], place: u8, byte: u8) -> List<u8> {
  var body = body_of(saved)
  body[Int(place) % body.size] = byte
  forge(saved[5], body, saved[4])
}

test "a save with a forged byte is refused, or else every call works" (
  place: u8,
  byte: u8,
  calls: List<Call>,
) {
  busy = busy_worker()
  average = Average.restore(tampered(busy.average.save(), place, byte)) catch :wrong_contents {
    busy.average
  }

  rate = Rate.restore(tampered(busy.rate.save(), place, byte)) catch :wrong_contents { busy.rate }
  scores = Scores<Int>.restore(tampered(busy.scores.save(), place, byte)) catch :wrong_contents {
    busy.scores
  }

  expect_stays_sound(Worker { ..Worker(average.half_life), average }, calls)
  expect_stays_sound(Worker { ..Worker(rate.half_life), rate }, calls)
  expect_stays_sound(Worker { ..Worker(scores.half_life), scores }, calls)
}
