test "a body comes back as it was wrapped, and only as its own kind" (kind: Kind, body: List<u8>) {
  saved = wrap(kind, body)
  expect unwrap(kind, saved).body == body and unwrap(kind, saved).version == kind.version
  for other in Kind.all.filter(other => other != kind) {
    expect unwrap(other, saved) fails :wrong_kind
  }
}

test "an average is written as version 1, and the other kinds as version 2" {
  expect [Kind.average, Kind.rate, Kind.scores].map(kind => wrap(kind, "body")[4]) == [1, 2, 2]
}

test "an intact save of any other version is refused by its number" {
  kind = each(Kind.all)
  for number in 0..=255 {
    var saved = wrap(kind, "body")
    saved.truncate(saved.size - 4)
    saved[4] = u8(number)
    saved.put_le32(crc.crc32(0, saved))
    if number == 1 or (number == 2 and kind != :average) {
      Contents { version, body } = unwrap(kind, saved)
      expect body == "body".bytes and version.number == number
    } else {
      expect unwrap(kind, saved) fails :unknown_version(reported) and reported == number
    }
  }
}

test "a cut is noticed even if what's left ends in its own checksum" {
  var saved = wrap(:rate, "a longer body")
  saved.truncate(saved.size - 8)
  saved.put_le32(crc.crc32(0, saved))
  expect unwrap(:rate, saved) fails :damaged
}

test "the failures say what went wrong" {
  expect "{BadSave.damaged}" == "the bytes aren't a whole, undamaged save"
  expect "{BadSave.unknown_version(2)}" == "the save's format is version 2, which isn't known"
  expect "{BadSave.wrong_kind}" == "the save is of another kind of accumulator"
  expect "{BadSave.wrong_contents}"
    == "the save has keys of another type, or values that can't be right"
}
