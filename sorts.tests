import time

type Units = Decimal(0)
type Cents = Decimal(2)
type Finest = Decimal(18)

// Rule 12. These are in saves, so never change one.
test "each type has its outline" {
  expect outline<(Int, u8, u64, i128, Size, Ascii)> == "(wwwwww)".bytes
  expect outline<(Units, Cents, Finest)> == "(ACS)".bytes
  expect outline<(Char, Bool, Duration, time.Seconds, Moment, time.Timestamp)> == "(cbddtt)".bytes
  expect outline<(Text, time.Date, ())> == "(__())".bytes
  expect outline<(List<u8>, [u8; 4], List<Char>, [Bool; 2])> == "([w][w][c][b])".bytes
  expect outline<Box<Frozen<Cents>>> == "C".bytes
}

test "a part is compared with the one in its place, whatever comes before it" {
  (ours, theirs) = (each("_", "w", "()", "[[w]]", "(_(ww))"), each("_", "w", "[_]", "((w)_)"))
  expect agree("({ours}cb)", "({theirs}cb)")
  expect not agree("({ours}cb)", "({theirs}bc)")
  expect not agree("({ours}cb)", "({theirs}_c)")
}

test "an outline that's longer than any save's is refused" {
  expect agree("_".repeat(200), "w") and not agree("_".repeat(201), "w")
}
