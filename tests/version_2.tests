// Rule 12: saves that version 2 of the format wrote. Never change or remove one of these.
import decay { Rate, Scores }
import ./helpers { Cents, Four, from_hex, ten }

// This had 0 at 10:00, and 7,200.1 at 10:20.
const rate_save = """
  6463617902023b00000000000000843603ed44f461c6841e0054461d19650683d02520841ba9e23cf53d61822f983ce2
  eab2d75dc7b7f13f1a2fa1071e00c8bfd51865061b00a493d6d9416656
  """

test "a rate that version 2 saved is restored with its start" {
  rate = Rate.restore(from_hex(rate_save))
  expect rate.half_life == 1h and rate.latest == ten + 20m
  expect rate.per_second() == 1.3863136152082394
  expect rate.corrected_per_second() == 6.7199086271125985
}

// This had 3 for ("tea", [1.25, 2.50]) at 10:00.
const prices_save = """
  6463617902034c00000000000000823603c6841e00c8bfd51865061b00a493d6626243746561427dfa823603e6e71e00
  c8bfd518650683d02520841ba9e20000000000000000e2000000000000e83f1a24a10746285f5b435d29805f1ded
  """

// This had 3 for an empty list, whose type has so many parts that its outline is hashed.
const wide_save = """
  6463617902036100000000000000823603c6841e00c8bfd51865061b00a493d66260823603e6e71e00c8bfd518650683
  d02520841ba9e20000000000000000e2000000000000e83f1a24a107582123f0dc1290e01696bbad50d6e1a8a1d6061a
  0b981220f6785df641d888f8c05fd567341c27
  """

test "rankings that version 2 saved are restored, and only with their own sorts" {
  prices = Scores<(Text, List<Cents>)>.restore(from_hex(prices_save))
  expect prices.half_life == 1h and prices.latest == ten
  expect prices.score(("tea", [1.25, 2.50])) == 3.0
  expect Scores<(Text, List<Int>)>.restore(from_hex(prices_save)) fails :wrong_contents

  expect Scores<List<Four<Four<Four<Four<Int>>>>>>.restore(from_hex(wide_save)).score([]) == 3.0
}
