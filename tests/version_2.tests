// Rule 12 for version 2 of the format, which gave a rate its start, and a ranking its keys' sorts.
// Never change or remove a save.
import decay { Rate, Scores }
import ./helpers { Cents, Four, from_hex, ten }

fn restored(digits: Str) -> Rate { Rate.restore(from_hex(digits)) }

// This had 0 at 10:00, and 7,200.1 at 10:20.
const rate_save = """
  6463617902023b00000000000000843603ed44f461c6841e0054461d19650683d02520841ba9e23cf53d61822f983ce2
  eab2d75dc7b7f13f1a2fa1071e00c8bfd51865061b00a493d6d9416656
  """

test "a rate that version 2 saved is restored with its start" {
  rate = restored(rate_save)
  expect rate.half_life == 1h and rate.latest == ten + 20m
  expect rate.per_second() == 1.3863136152082394
  expect rate.corrected_per_second() == 6.7199086271125985
}

// Version 1 wrote these. The first has a half-life of a minute, and had 1 every second from 10:00
// to 11:40.
const old_save = """
  6463617901023200000000000000833603ed44c6841e0084603b1a650683d02520841ba9e2faffffffff4f263de2727d
  b6b402c445401b5dc4c9011b008793032803a2eb
  """

const old_empty_save = """
  6463617901022f00000000000000833603ed44c684e083d02520841ba9e20000000000000000e200000000000000003f
  4b040000000000081b00a493d614f42639
  """

test "a rate that was saved with no start isn't inflated, whatever happens to it next" {
  latest = ten + 100m
  var rate = restored(old_save), young = Rate(1m)
  expect rate.corrected_per_second() == 1.0057873480774726

  young.add(latest + 1s)
  match each("later event", "late event", "takes in", "is taken in", "is taken in by a new one") {
    "later event" => rate.add(latest + 1s)
    "late event" => rate.add(latest - 1s)
    "takes in" => rate.take_in(young)
    "is taken in" => {
      young.take_in(rate)
      rate = young
    }
    else => {
      var fresh = Rate(1m)
      fresh.take_in(rate)
      rate = fresh
    }
  }

  if each(false, true) { rate = Rate.restore(rate.save()) }
  expect rate.corrected_per_second() == rate.per_second()
  expect rate.corrected_per_second_at(latest + 2s) == rate.per_second_at(latest + 2s)
}

test "an empty rate that version 1 saved starts at its first event" {
  var rate = restored(old_empty_save)
  expect rate.corrected_per_second_at(ten) is none
  rate.add(ten)
  expect rate.corrected_per_second() is none
  expect rate.corrected_per_second_at(ten + 1h) == 2.0 * rate.per_second_at(ten + 1h)
}

// This had 3 for ("tea", [1.25, 2.50]) at 10:00.
const prices_save = """
  6463617902034c00000000000000823603c6841e00c8bfd51865061b00a493d6626243746561427dfa823603e6e71e00
  c8bfd518650683d02520841ba9e20000000000000000e2000000000000e83f1a24a10746285f5b435d29805f1ded
  """

// This had 3 for an empty list, whose type has so many parts that its outline is hashed.
const wide_save = """
  6463617902036100000000000000823603c6841e00c8bfd51865061b00a493d66260823603e6e71e00c8bfd518650683
  d02520841ba9e20000000000000000e2000000000000e83f1a24a107582123f0dc1290e01696bbad50d6e1a8a1d6061a
  0b981220f6785df641d888f8c05fd567341c27
  """

test "rankings that version 2 saved are restored, and only with their own sorts" {
  prices = Scores<(Text, List<Cents>)>.restore(from_hex(prices_save))
  expect prices.half_life == 1h and prices.latest == ten
  expect prices.score(("tea", [1.25, 2.50])) == 3.0
  expect Scores<(Text, List<Int>)>.restore(from_hex(prices_save)) fails :wrong_contents

  expect Scores<List<Four<Four<Four<Four<Int>>>>>>.restore(from_hex(wide_save)).score([]) == 3.0
}
