#!/bin/sh
# Tests README.md's own lines in a new project, since users copy them.
set -e
package=$PWD
user=$(mktemp -d)
trap 'rm -rf "$user"' EXIT
cd "$user"
stet new . tool empty

# Adding the package checks its generic code in a way that `stet prove` doesn't.
stet add "$package" local/decay

example=$(sed -n '/^## Recovering/,/^```$/p' "$package/README.md" | sed '1,/^```stet$/d; $d; s/^/  /')
cat > src/main.tests <<END
import local/decay { Scores }

const now = Moment.from_seconds(1_799_971_200) + 12h

fn recovered(edit songs: Scores<Text>) -> List<Text> {
$example
  best.map(song => "{song.key} {song.score.to_fixed(6)}")
}

test "a clock that's a millisecond ahead doesn't cost the best song" {
  var songs = Scores<Text>.new(1h)
  songs.add("Jig", now - 1h, 10_000.0)
  songs.add("Jig", now + 1ms)
  songs.add("Reel", now)
  songs.add("Waltz", now + 365 * 24h)
  expect recovered(edit songs) == ["Jig 5000.999037", "Reel 1.000000"]
}

type Micros = Int where -300_000_000 <= it <= 300_000_000

test "it keeps exactly the songs that are at most five minutes ahead" (lead: Micros, more: u32) {
  var songs = Scores<Text>.new(1h)
  songs.add("Waltz", now + 5m + 1us)
  expect recovered(edit songs).is_empty()

  songs.add("Jig", now + each(1us * lead, 5m))
  songs.add("Waltz", now + 5m + 1us * (Int(more) + 1))
  expect recovered(edit songs).size == 1 and songs.has("Jig")
}
END
stet test
