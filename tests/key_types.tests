// Rule 14: restoring a ranking with another key type than the one that saved it.
import bytes { Anywhere, Bytes }
import decay { Scores }
import u128 { U128 }
import ./helpers { Cents, Four, Mills, ranking_save, ten }

type Tenths = Decimal(1)

fn save_of<K: Key + Ordered + Copy + Owned + Bytes<Anywhere>>(key: K) -> List<u8> {
  var scores = Scores<K>.new(1h)
  scores.add(key, ten, 3.0)
  scores.save()
}

fn key_in<K: Key + Ordered + Copy + Owned + Bytes<Anywhere>>(saved: [u8]) -> K? {
  scores = Scores<K>.restore(saved) catch :wrong_contents { return none }
  scores.top(1)[0].key
}

test "keys are refused unless they all fit the key type" {
  expect Scores<Int>.restore(ranking_save()) fails :wrong_contents

  var numbers = Scores<Int>.new(1h)
  expect Scores<Text>.restore(numbers.save()).key_count() == 0
  numbers.add(255, ten)
  expect Scores<Text>.restore(numbers.save()) fails :wrong_contents
  expect Scores<u8>.restore(numbers.save()).score(255) == 1.0
  numbers.add(each(-1, 256), ten)
  expect Scores<u8>.restore(numbers.save()) fails :wrong_contents

  var raw = Scores<List<u8>>.new(1h)
  raw.add([255], ten)
  expect Scores<Text>.restore(raw.save()) fails :wrong_contents
}

test "a decimal is refused with other places and as a whole number, even if it's zero" {
  price = Cents.units(each(125, 0))
  saved = save_of(price)
  expect Scores<Cents>.restore(saved).score(price) == 3.0
  expect Scores<Mills>.restore(saved) fails :wrong_contents
  expect Scores<Tenths>.restore(saved) fails :wrong_contents
  expect Scores<Int>.restore(saved) fails :wrong_contents
}

fn expect_emptied<K: Key + Ordered + Copy + Owned>(scores: Scores<K>) {
  expect scores.key_count() == 0 and scores.latest == ten
}

test "a ranking whose key was removed restores with any key type" {
  var prices = Scores<Cents>.restore(save_of<Cents>(1.25))
  prices.remove(1.25)
  saved = prices.save()
  expect_emptied(Scores<Cents>.restore(saved))
  expect_emptied(Scores<Mills>.restore(saved))
  expect_emptied(Scores<Tenths>.restore(saved))
  expect_emptied(Scores<Int>.restore(saved))
  expect_emptied(Scores<Text>.restore(saved))
}

test "a whole number restores with another width, and not as another sort" {
  saved = save_of<Int>(125)
  expect Scores<u8>.restore(saved).score(125) == 3.0
  expect Scores<i128>.restore(saved).score(125) == 3.0
  expect Scores<Cents>.restore(saved) fails :wrong_contents
  expect Scores<Char>.restore(saved) fails :wrong_contents
  expect Scores<Duration>.restore(saved) fails :wrong_contents
  expect Scores<Moment>.restore(saved) fails :wrong_contents
  expect Scores<Bool>.restore(save_of<Int>(1)) fails :wrong_contents
}

test "a whole number from 2^63 up may be refused between 64 and 128 bits, but never changes" {
  expect Scores<i128>.restore(save_of<u64>((1 << 63) - 1)).score((1 << 63) - 1) == 3.0

  saved = save_of<u64>(1 << 63)
  expect Scores<u64>.restore(saved).score(1 << 63) == 3.0
  expect Scores<Int>.restore(saved) fails :wrong_contents
  wider = key_in<i128>(saved)
  expect wider is none or wider == i128(1 << 63)
}

test "a smaller whole number restores as exactly the types that it fits" (number: Int) {
  saved = each(save_of(number), save_of(i128(number)))
  expect key_in<Int>(saved) == number and key_in<i128>(saved) == i128(number)
  expect key_in<i8>(saved) == i8.of(number) and key_in<u8>(saved) == u8.of(number)
  expect key_in<i16>(saved) == i16.of(number) and key_in<u16>(saved) == u16.of(number)
  expect key_in<i32>(saved) == i32.of(number) and key_in<u32>(saved) == u32.of(number)
  expect key_in<u64>(saved) == u64.of(number)
}

test "even a small number is refused where std writes the 128-bit type in another form" {
  expect key_in<U128>(save_of<Int>(1)) is none and key_in<Int>(save_of(U128 { low: 1 })) is none
  expect key_in<List<i128>>(save_of<List<Int>>([1])) is none
  expect key_in<List<Int>>(save_of<List<i128>>([1])) is none
}

test "a duration is refused as a time" {
  expect Scores<Moment>.restore(save_of(125us)) fails :wrong_contents
}

test "a part of a tuple or a list is refused as another sort" {
  priced = save_of<(Text, Cents)>(("tea", 1.25))
  expect Scores<(Text, Cents)>.restore(priced).score(("tea", 1.25)) == 3.0
  expect Scores<(Text, Mills)>.restore(priced) fails :wrong_contents
  expect Scores<(Text, Int)>.restore(priced) fails :wrong_contents

  counted = save_of<(Text, Int)>(("tea", 125))
  expect Scores<(Text, u8)>.restore(counted).score(("tea", 125)) == 3.0

  listed = save_of<List<Cents>>([1.25, 2.50])
  expect Scores<List<Cents>>.restore(listed).score([1.25, 2.50]) == 3.0
  expect Scores<List<Mills>>.restore(listed) fails :wrong_contents
  expect Scores<List<Int>>.restore(listed) fails :wrong_contents
}

test "it's the types' parts that count, even in an empty list" {
  expect Scores<List<Int>>.restore(save_of<List<Cents>>([])) fails :wrong_contents
}

test "sorts are kept where a tuple, an array and a list have the same bytes" {
  list = save_of<List<Int>>([1, 2])
  expect Scores<[Int; 2]>.restore(list).score([1, 2]) == 3.0
  expect Scores<[Cents; 2]>.restore(list) fails :wrong_contents

  expect Scores<List<i128>>.restore(save_of<(Int, Int)>((1, 2))).score([1, 2]) == 3.0
  expect Scores<List<i128>>.restore(save_of<(Int, Cents)>((1, 1.25))) fails :wrong_contents

  rows = save_of<List<List<Int>>>([[1], [2]])
  expect Scores<(List<Int>, List<u8>)>.restore(rows).score(([1], [2])) == 3.0
  expect Scores<(List<Int>, List<Char>)>.restore(rows) fails :wrong_contents
}

test "a pair has no sort itself, so it still restores as a number that's written as one" {
  expect key_in<i128>(save_of<(Cents, Cents)>((0.01, 0.02))) == (i128(1) << 64) + 2
}

test "bytes are whole numbers, and text has no sort" {
  raw = save_of<List<u8>>([125])
  expect Scores<List<Cents>>.restore(raw) fails :wrong_contents
  expect Scores<Text>.restore(raw).score("}") == 3.0
  expect Scores<List<u8>>.restore(save_of<Text>("}")).score([125]) == 3.0
}

type Price = distinct Cents
Price is Bytes

test "a distinct type has the sort beneath it, even with its own line for Bytes" {
  saved = save_of(Price(Cents.units(125)))
  expect key_in<Cents>(saved) == Cents.units(125)
  expect key_in<Mills>(saved) is none and key_in<Int>(saved) is none
}

data Count is Bytes, Ordered { amount: Int }
data Cost is Bytes, Ordered { amount: Cents, is_taxed: Bool = false }

test "a record's fields are left to its author, but the parts beside it aren't" {
  saved = save_of((Count { amount: 125 }, 1))
  expect Scores<(Cost, Int)>.restore(saved).score((Cost { amount: 1.25 }, 1)) == 3.0
  expect Scores<(Cost, Bool)>.restore(saved) fails :wrong_contents
}

// The first one's outline is the longest that's saved in full, and the second's is hashed.
type Wide<T> =
  List<(Four<Four<Four<Int>>>, Four<(Four<Int>, Four<Int>, Four<Int>)>, Four<Int>, Int, T)>

type Wider<T> = List<(Four<Four<Four<Four<Int>>>>, T)>

test "a key type with hundreds of parts keeps its sorts, and its save keeps to its size" {
  expect Scores<Wide<Int>>.new(1h).save().size <= 256
  expect Scores<Wider<Int>>.new(1h).save().size <= 256

  wide = save_of<Wide<Int>>([])
  expect Scores<Wide<Text>>.restore(wide).score([]) == 3.0
  expect Scores<Wide<Cents>>.restore(wide) fails :wrong_contents

  wider = save_of<Wider<Int>>([])
  expect Scores<Wider<u8>>.restore(wider).score([]) == 3.0
  expect Scores<List<Text>>.restore(wider).score([]) == 3.0
  expect Scores<Wider<Cents>>.restore(wider) fails :wrong_contents
  expect Scores<List<(Text, Cents)>>.restore(wider) fails :wrong_contents
  expect Scores<Wider<Int>>.restore(save_of<List<(Text, Cents)>>([])) fails :wrong_contents
  expect max(wide.size, wider.size) <= 256 + 64 + 1
}
