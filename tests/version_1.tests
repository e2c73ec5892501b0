// Rule 12: saves that version 1 of the format wrote. Never change or remove one of these.
import decay { Average, Rate, Scores }
import ./helpers { Cents, from_hex, restarted, ten, top_ten }

// This had 100.1 at 10:20, and -10 at 11:00.
const average_save = """
  64636179010166000000000000008636030b232741c684a685ba8a1e006c53ac196506e200000000000024c083d02520
  841ba9e200000000000090bce246b9c67c5114ea3f1a24a1071b00a493d6e2666666666606594083d02520841ba9e288
  15843dfb3e833ce2f3a11de78e87ea3f1a29a107737bee78
  """

const empty_average_save = """
  64636179010169000000000000008636030b232741c684a685ba8ae0e2000000000000f07f83d02520841ba9e2000000
  0000000000e200000000000000003f4b040000000000081b00a493d6e2000000000000f0ff83d02520841ba9e2000000
  0000000000e200000000000000003f4b04000000000008ce9e22bb
  """

test "an average that version 1 saved is restored" {
  average = Average.restore(from_hex(average_save))
  expect average.half_life == 1h and average.latest == ten + 1h
  expect average.value() == 32.55235187303045 and average.weight() == 1.6299605249474367

  empty = Average.restore(from_hex(empty_average_save))
  expect empty.half_life == 1h and empty.latest is none and empty.value() is none
}

// This had 7,200.1 at 10:20.
const rate_save = """
  6463617901023100000000000000833603ed44c6841e0054461d19650683d02520841ba9e23cf53d61822f983ce2eab2
  d75dc7b7f13f1a2fa1071b00a493d6bfabefd8
  """

test "a rate that version 1 saved is restored" {
  rate = Rate.restore(from_hex(rate_save))
  expect rate.half_life == 1h and rate.latest == ten + 20m
  expect rate.per_second() == 1.3863136152082394
}

// This has a half-life of a minute, and had 1 every second from 10:00 to 11:40.
const steady_rate_save = """
  6463617901023200000000000000833603ed44c6841e0084603b1a650683d02520841ba9e2faffffffff4f263de2727d
  b6b402c445401b5dc4c9011b008793032803a2eb
  """

test "a rate that was saved with no start isn't inflated, whatever happens to it next" {
  latest = ten + 100m
  var rate = Rate.restore(from_hex(steady_rate_save)), young = Rate(1m)
  expect rate.corrected_per_second() == 1.0057873480774726

  young.add(latest + 1s)
  match each("later event", "late event", "takes in", "is taken in", "is taken in by a new one") {
    "later event" => rate.add(latest + 1s)
    "late event" => rate.add(latest - 1s)
    "takes in" => rate.take_in(young)
    "is taken in" => {
      young.take_in(rate)
      rate = young
    }
    else => {
      var fresh = Rate(1m)
      fresh.take_in(rate)
      rate = fresh
    }
  }

  if each(false, true) { rate = Rate.restore(rate.save()) }
  expect rate.corrected_per_second() == rate.per_second()
  expect rate.corrected_per_second_at(latest + 2s) == rate.per_second_at(latest + 2s)
}

const empty_rate_save = """
  6463617901022f00000000000000833603ed44c684e083d02520841ba9e20000000000000000e200000000000000003f
  4b040000000000081b00a493d614f42639
  """

test "an empty rate that version 1 saved starts at its first event" {
  var rate = Rate.restore(from_hex(empty_rate_save))
  expect rate.corrected_per_second_at(ten) is none
  rate.add(ten)
  expect rate.corrected_per_second() is none
  expect rate.corrected_per_second_at(ten + 1h) == 2.0 * rate.per_second_at(ten + 1h)
}

// This had 8 for Jig at 10:00, 0.1 for Réel at 10:20, 0 for Air at 11:00, and a key at 12:00 that
// was then removed.
const songs_save = """
  646361790103a400000000000000823603c6841e0010e7821a65061b00a493d666434a6967823603e6e71e00c8bfd518
  650683d02520841ba9e20000000000000000e2000000000000e03f1a26a1074552c3a9656c823603e6e71e0054461d19
  650683d02520841ba9e23cf53d618220903ce23cf53d618220f03f1a1fa10743416972823603e6e71e006c53ac196506
  83d02520841ba9e20000000000000000e200000000000000003f4b0400000000000803519c15
  """

// This had 3 for -300 at 10:00, and then took in itself 2,000 times.
const numbers_save = """
  6463617901034000000000000000823603c6841e00c8bfd51865061b00a493d662392b01823603e6e71e00c8bfd51865
  0683d02520841ba9e20000000000000000e2000000000000e8421ac4a8075a9aadac
  """

test "rankings that version 1 saved are restored" {
  var songs = Scores<Text>.restore(from_hex(songs_save))
  expect songs.half_life == 1h and songs.latest == ten + 2h
  expect songs.top(9).map(row => (row.key, row.score))
    == [("Jig", 2.0), ("Réel", 0.03149802624737183), ("Air", 0.0)]
  expect songs.discard_after(ten + 30m) == 1 and songs.latest == ten + 20m

  expect Scores<Int>.restore(from_hex(numbers_save)).score_at(-300, ten + 2000h) == 3.0
}

fn rounded_top_ten(songs: Scores<Text>) -> List<Text> {
  top_ten(songs).map(((song, score)) => "{song} {score.to_fixed(6)}")
}

test "a ranking that version 1 saved keeps its times when it's taken in and saved again" {
  var pooled = Scores<Text>.new(1h)
  pooled.add("Jig", ten + 1h, 2.0)
  pooled.take_in(Scores<Text>.restore(from_hex(songs_save)))

  var songs = restarted(pooled)
  expect songs.latest == ten + 2h
  expect rounded_top_ten(songs) == ["Jig 3.000000", "Réel 0.031498", "Air 0.000000"]
  expect songs.discard_after(ten + 30m) == 2 and songs.latest == ten + 20m
  expect rounded_top_ten(songs) == ["Réel 0.100000"]
}

// This had 3 for 1.25, with two places. One with 3 for the whole number 125 had the same bytes.
const price_save = """
  6463617901033f00000000000000823603c6841e008098281765061b00a493d662187d823603e6e71e00809828176506
  83d02520841ba9e20000000000000000e2000000000000e83f1a22a10741259a00
  """

test "a key that version 1 saved restores as any sort, until it's saved again" {
  prices = Scores<Cents>.restore(from_hex(price_save))
  expect prices.score(1.25) == 3.0
  expect Scores<Int>.restore(from_hex(price_save)).score(125) == 3.0
  expect Scores<Int>.restore(prices.save()) fails :wrong_contents
}
