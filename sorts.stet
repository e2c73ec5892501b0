// Bytes hold the whole number 125, the decimal 1.25 and the character "}" alike. So a ranking's
// save has an outline of its key type, which gives the sort of each part:
//
//     w         a whole number, of any width
//     A to S    a decimal with 0 to 18 places
//     c         a character
//     b         a truth value
//     d         a duration
//     t         a time
//     _         anything else, such as text or a record, which has no sort
//     (…)       a tuple, around its parts
//     […]       a list or an array, around its item
//
// So `(Text, List<Int>)` is "(_[w])". An outline that's too long for a save is replaced by "#" and
// its SHA-256. Saves hold these, so a type's outline can never change.

import bytes { Anywhere, Bytes }
import format { Layout, Written }
import sha256

// The rest of a save takes at most 52 of its 256 bytes, apart from what's there for each key.
const longest_outline = 200

// This is worked out when the program is built.
pub const outline<K: Bytes<Anywhere>>: List<u8> = outline_of(bytes.layout<K, Anywhere>)

fn outline_of(layout: Layout) -> List<u8> {
  full = spelled(layout.root, layout)
  if full.size <= longest_outline { full.into_bytes() } else { concat(["#", sha256.sha256(full)]) }
}

// allow(may-not-terminate): it only runs in a build, and a type that holds itself can't be saved.
fn spelled(written: Written, layout: Layout) -> Text {
  match written {
    :int | :uint | :within(_, _) => "w"
    :decimal(places) => "{Char(u8(Int('A') + places))}"
    :char => "c"
    :bool => "b"
    :duration => "d"
    :moment => "t"
    :bytes | :byte_array(_) => "[w]"
    :list(item, _) | :array(item, _, _) => "[{spelled(item, layout)}]"
    :tuple(parts) => "({parts.map(part => spelled(part, layout)).join("")})"
    :boxed(inner) | :frozen(inner) => spelled(inner, layout)
    :named(place) => {
      declared = layout.types[place]
      if sort_by_name(declared.full_name) is some(sort) { return sort }
      if declared.laid is :wrapper(beneath, _, _) { spelled(beneath, layout) } else { "_" }
    }
    else => "_"
  }
}

// These types of std's are written as plain integers, so their layouts don't show what they are.
table sort_by_name(full_name: Str) -> Str? {
  "i128" or "std/u128.U128" => "w"
  "std/time.UnixSeconds" or "std/time.UnixMilliseconds" => "t"
  "std/time.Timestamp" or "std/time.TimeOfDay" or "std/system.FileTime" => "t"
  else                      => none
}

// Returns whether keys that were saved with one outline may be restored with another.
pub fn agree(saved: [u8], wanted: [u8]) -> Bool {
  claim if saved == wanted { result }
  claim never panics

  if saved == wanted { return true }
  if saved.size > longest_outline { return false }

  // A hash doesn't say where two outlines differ, so any sort in the other might be the wrong one.
  if saved.starts_with("#") or wanted.starts_with("#") {
    return has_no_sort(saved) or has_no_sort(wanted)
  }

  every_sort(wanted, (place, sort) => {
    every_sort(
      saved,
      (saved_place, saved_sort) => sort == saved_sort or not meet(place, saved_place),
    )
  })
}

fn has_no_sort(letters: [u8]) -> Bool { every_sort(letters, (_, _) => false) }

// The way from a tuple to one of its parts, or from a list to all of its items.
type Step = part(Int) | items

// Returns whether `holds` is true of each sort in an outline, and the steps that lead to it.
fn every_sort(letters: [u8], holds: fn([Step], u8) -> Bool) -> Bool {
  var place = List<Step>()
  for at, letter in letters {
    invariant every step in place {
      if step is :part(index) { index <= at }
    }

    match letter {
      '(' | '[' => {
        place.push(if letter == '(' { :part(0) } else { :items })
        continue
      }
      ')' | ']' => { _ = place.pop() }
      '_' => {}
      else => if not holds(place, letter) { return false }
    }

    if place.last() is some(:part(index)) { place[place.size - 1] = :part(index + 1) }
  }

  true
}

// A tuple can be read as a list, and a list as a tuple, so a list's items meet each of its parts.
fn meet(one: [Step], other: [Step]) -> Bool {
  if one.size != other.size { return false }
  for depth, step in one {
    if step is :part(ours) and other[depth] is :part(theirs) and ours != theirs { return false }
  }

  true
}
