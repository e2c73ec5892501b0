// What's around every save, so that a damaged or foreign one is refused before its body is read.
//
//     "dcay"      4 bytes
//     version     1 byte
//     kind        1 byte
//     body size   8 bytes, least significant first
//     body
//     CRC-32      4 bytes, least significant first, of all that comes before it
//
// A later version has to keep this layout, so that earlier ones can tell its saves from damage.

import crc

const mark = "dcay"
const header_size = 14
const checksum_size = 4

// What a body holds in each version of the format:
//
//     1   An average's is an `Average`, and a rate's is a `Rate` with no start. A ranking's is a
//         `Heading`, and then its tallies.
//     2   A rate's has its start too. A ranking's ends with its key type's outline (sorts.stet).
//         Averages didn't change, so none has this version.
//
// A rate's start needs no column, since a field that wasn't saved is read as its default.
// Every version has to go on restoring (rule 12), so each has its saves in tests/version_N.tests.
pub table Version | number: u8 | has_outline: Bool {
  one             | 1          | false
  two             | 2          | true
}

// Each kind is written as the last version that changed it, so that older packages can read it.
pub table Kind | code: u8 | version: Version {
  average      | 1        | :one
  rate         | 2        | :two
  scores       | 3        | :two
}

pub data Contents { version: Version, body: [u8] }

// Why some bytes couldn't be restored.
pub type BadSave =
  | damaged  // They were cut short, added to or changed, or were never a save.
  | unknown_version(Int)
  | wrong_kind
  | wrong_contents  // The keys are of another sort or don't fit the key type, or it was forged.

BadSave is Shown {
  fn text(self) -> Text {
    match self {
      :damaged => "the bytes aren't a whole, undamaged save"
      :unknown_version(number) => "the save's format is version {number}, which isn't known"
      :wrong_kind => "the save is of another kind of accumulator"
      :wrong_contents => "the save has keys of another type, or values that can't be right"
    }
  }
}

pub fn wrap(kind: Kind, body: [u8]) -> List<u8> {
  claim result.size == body.size + 18
  claim is_wrapped(result, kind) and result[14..result.size - 4] == body
  claim result[4] == kind.version.number

  var saved = List<u8>()
  saved.reserve(header_size + body.size + checksum_size)
  saved.extend(mark)
  saved.push(kind.version.number)
  saved.push(kind.code)
  saved.put_le64(u64(body.size))
  saved.extend(body)
  saved.put_le32(crc.crc32(0, saved))
  saved
}

// Returns the body that was wrapped, and the version to read it as.
pub fn unwrap(kind: Kind, saved: [u8]) -> Contents fails BadSave {
  claim succeeds == is_wrapped(saved, kind)
  claim if succeeds { result.body == saved[14..saved.size - 4] }
  claim if succeeds { result.version.number == saved[4] }
  claim never panics

  if not is_intact(saved) { fail :damaged }

  // The version is judged before the kind, since a later one may have kinds that this one doesn't.
  is_right_kind = saved[5] == kind.code
  version = known_version(saved[4], if is_right_kind { kind } else { none })
    else fail :unknown_version(saved[4])
  if not is_right_kind { fail :wrong_kind }
  Contents { version, body: saved[header_size..saved.size - checksum_size] }
}

// Returns the version with this number, if the format has one. Given a kind, it also has to be no
// later than the one that kind is written as, since nothing says what a later body would hold.
fn known_version(number: u8, kind: Kind?) -> Version? {
  if kind is some(given) and number > given.version.number { return none }
  Version.all.first_where(version => version.number == number)
}

// The size catches every cut or addition, and the checksum every change to one byte.
fn is_intact(saved: [u8]) -> Bool {
  claim if result { saved.size >= header_size + checksum_size }

  end = saved.size - checksum_size
  end >= header_size
    and saved.starts_with(mark)
    and saved.le64(6) == u64(end - header_size)
    and saved.le32(end) == crc.crc32(0, saved[..end])
}

// The layout at the top of this file, for the claims.
pub spec fn is_wrapped(saved: [u8], kind: Kind) -> Bool {
  saved.size >= 18
    and saved[..4] == "dcay".bytes
    and (saved[4] == 1 or (saved[4] == 2 and kind != :average))
    and saved[5] == kind.code
    and saved.le64(6) is some(size)
    and size == saved.size - 18
    and saved.le32(saved.size - 4) == crc.crc32_of(0, saved[..saved.size - 4])
}

// Rule 13: no shorter start of a save is a save, of any kind.
pub proof fn a_cut_is_noticed(saved: [u8], kind: Kind, size: Size, expected: Kind) {
  require is_wrapped(saved, kind), size < saved.size

  claim not is_wrapped(saved[..size], expected)
}

pub proof fn an_addition_is_noticed(saved: [u8], kind: Kind, more: [u8], expected: Kind) {
  require is_wrapped(saved, kind), more.size > 0

  claim not is_wrapped(saved + more, expected)
}

pub proof fn a_changed_byte_is_noticed(
  saved: [u8],
  kind: Kind,
  at: Size,
  byte: u8,
  expected: Kind,
) {
  require is_wrapped(saved, kind), at < saved.size, byte != saved[at]

  claim not is_wrapped(saved.with_item_at(at, byte), expected)

  end = saved.size - 4
  if at < end { crc.crc32_shows_change(0, saved[..end], at, byte) }
}
