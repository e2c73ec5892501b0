// Bytes hold the whole number 125, the decimal 1.25 and the character "}" alike. So a ranking's
// save has an outline of its key type, which gives the sort of each part:
//
//     w         a whole number, of any width
//     A to S    a decimal with 0 to 18 places
//     c         a character
//     b         a truth value
//     d         a duration
//     t         a time
//     _         anything else, such as text or a record, which has no sort
//     (…)       a tuple, around its parts
//     […]       a list or an array, around its item
//
// So `(Text, List<Int>)` is "(_[w])". An outline that's too long for a save is replaced by "#" and
// its SHA-256. Saves hold these, so a type's outline can never change.

import bytes { Anywhere, Bytes }
import format { Layout, Written }
import sha256

// The rest of a save takes at most 52 of its 256 bytes, apart from what's there for each key.
const longest_outline = 200

// This is worked out when the program is built.
pub const outline<K: Bytes<Anywhere>>: List<u8> = outline_of(bytes.layout<K, Anywhere>)

fn outline_of(layout: Layout) -> List<u8> {
  full = spelled(layout.root, layout)
  if full.size <= longest_outline { full.into_bytes() } else { concat(["#", sha256.sha256(full)]) }
}

// allow(may-not-terminate): it only runs in a build, and a type that holds itself can't be saved.
fn spelled(written: Written, layout: Layout) -> Text {
  match written {
    :int | :uint | :within(_, _) => "w"
    :decimal(places) => "{Char(u8(Int('A') + places))}"
    :char => "c"
    :bool => "b"
    :duration => "d"
    :moment => "t"
    :bytes | :byte_array(_) => "[w]"
    :list(item, _) | :array(item, _, _) => "[{spelled(item, layout)}]"
    :tuple(parts) => "({parts.map(part => spelled(part, layout)).join("")})"
    :boxed(inner) | :frozen(inner) => spelled(inner, layout)
    :named(place) => {
      declared = layout.types[place]
      if sort_by_name(declared.full_name) is some(sort) { return sort }
      if declared.laid is :wrapper(beneath, _, _) { spelled(beneath, layout) } else { "_" }
    }
    else => "_"
  }
}

// These types of std's are written as plain integers, so their layouts don't show what they are.
table sort_by_name(full_name: Str) -> Str? {
  "i128" or "std/u128.U128" => "w"
  "std/time.UnixSeconds" or "std/time.UnixMilliseconds" => "t"
  "std/time.Timestamp" or "std/time.TimeOfDay" or "std/system.FileTime" => "t"
  else                      => none
}

// Returns whether keys that were saved with one outline may be restored with another. They may if
// the sorts that are in the same place are equal.
pub fn agree(saved: [u8], wanted: [u8]) -> Bool {
  claim if saved == wanted { result }
  claim never panics

  if saved == wanted { return true }

  // A real save would have a hash in place of this. Reading a forged one that's deeply nested could
  // take time and memory out of proportion to its length (rule 15).
  if saved.size > longest_outline { return false }

  // A hash doesn't say where two outlines differ, so any sort in the other might be the wrong one.
  if saved.starts_with("#") or wanted.starts_with("#") {
    return not saved.any(is_sort) or not wanted.any(is_sort)
  }

  // Each place is worked out as its letter is reached, since a list of them all could take far more
  // memory than a forged outline does.
  var our_place = List<Step>(), their_place = List<Step>()
  for at, ours in wanted {
    invariant is_within(our_place, at)

    move_on(edit our_place, ours)
    if not is_sort(ours) { continue }

    their_place.clear()
    for their_at, theirs in saved {
      invariant is_within(their_place, their_at)

      move_on(edit their_place, theirs)
      if is_sort(theirs) and ours != theirs and is_same_place(our_place, their_place) {
        return false
      }
    }
  }

  true
}

fn is_sort(letter: u8) -> Bool { letter is not ('(' | ')' | '[' | ']' | '_') }

// The way from a tuple to one of its parts, counted from 1, or from a list to all of its items.
type Step = part(Int) | items

// A tuple can be read as a list, and a list as a tuple, so a list's items are in the same place as
// each of a tuple's parts.
fn is_same_place(one: [Step], other: [Step]) -> Bool {
  if one.size != other.size { return false }
  for depth, step in one {
    if step is :part(ours) and other[depth] is :part(theirs) and ours != theirs { return false }
  }

  true
}

// Moves a place on to an outline's next letter.
inline fn move_on(edit place: List<Step>, letter: u8) {
  if letter is ')' | ']' {
    _ = place.pop()
    return
  }

  // Any other letter begins the next part of the tuple that it's in.
  if edit place.last() is some(:part(count)) { count += 1 }
  if letter == '(' { place.push(:part(0)) }
  if letter == '[' { place.push(:items) }
}

// No tuple has more parts than there have been letters, so counting them can't overflow.
spec fn is_within(place: [Step], letter_count: Int) -> Bool {
  every step in place {
    if step is :part(count) { count <= letter_count }
  }
}
