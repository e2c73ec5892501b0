test "a body comes back as it was wrapped, and only as its own kind" (kind: Kind, body: List<u8>) {
  saved = wrap(kind, body)
  expect unwrap(kind, saved) == body
  for other in Kind.all.filter(other => other != kind) {
    expect unwrap(other, saved) fails :wrong_kind
  }
}

test "an intact save of any other version is refused by its number" (number: u8) {
  if number == 1 { return }
  var saved = wrap(:rate, "body")
  saved.truncate(saved.size - 4)
  saved[4] = number
  saved.put_le32(crc.crc32(0, saved))
  expect unwrap(:rate, saved) fails :unknown_version(reported) and reported == number
}

test "a cut is noticed even if what's left ends in its own checksum" {
  var saved = wrap(:rate, "a longer body")
  saved.truncate(saved.size - 8)
  saved.put_le32(crc.crc32(0, saved))
  expect unwrap(:rate, saved) fails :damaged
}

test "the failures say what went wrong" {
  expect "{BadSave.damaged}" == "the bytes aren't a whole, undamaged save"
  expect "{BadSave.unknown_version(2)}" == "the save's format is version 2, which isn't known"
  expect "{BadSave.wrong_kind}" == "the save is of another kind of accumulator"
  expect "{BadSave.wrong_contents}"
    == "the save has keys of another type, or values that can't be right"
}
