#!/bin/sh
# Tests README.md's own lines in a new project, since users copy them.
set -e
package=$PWD
user=$(mktemp -d)
trap 'rm -rf "$user"' EXIT
cd "$user"
stet new . tool empty

# Adding the package checks its generic code in a way that `stet prove` doesn't.
stet add "$package" local/decay

# Prints the first block in the language $2 under the heading that begins with $1.
example() {
  awk -v heading="^#+ $1" -v fence="\`\`\`$2" '
    $0 ~ heading { is_under = 1 }
    is_inside && $0 == "```" { exit }
    is_inside { print }
    is_under && $0 == fence { is_inside = 1 }
  ' "$package/README.md"
}

cat > src/main.tests <<END
import local/decay { Average, Scores }

const now = Moment.from_seconds(1_799_971_200) + 12h

fn recovered(edit songs: Scores<Text>) -> List<Text> {
$(example Recovering stet | sed 's/^/  /')
  best.map(song => "{song.key} {song.score.to_fixed(6)}")
}

test "a clock that's a millisecond ahead doesn't cost the best song" {
  var songs = Scores<Text>.new(1h)
  songs.add("Jig", now - 1h, 10_000.0)
  songs.add("Jig", now + 1ms)
  songs.add("Reel", now)
  songs.add("Waltz", now + 365 * 24h)
  expect recovered(edit songs) == ["Jig 5000.999037", "Reel 1.000000"]
}

type Micros = Int where -300_000_000 <= it <= 300_000_000

test "it keeps exactly the songs that are at most five minutes ahead" (lead: Micros, more: u32) {
  var songs = Scores<Text>.new(1h)
  songs.add("Waltz", now + 5m + 1us)
  expect recovered(edit songs).is_empty()

  songs.add("Jig", now + each(1us * lead, 5m))
  songs.add("Waltz", now + 5m + 1us * (Int(more) + 1))
  expect recovered(edit songs).size == 1 and songs.has("Jig")
}

$(example Pooling stet)

fn readings(average: Average) -> Text {
  "{average.value()?.to_fixed(6) else "none"} {average.weight().to_fixed(6)}"
}

test "each round's pool counts each value once, and a running pool doesn't" {
  ten = now - 2h
  var workers = List.filled(3, Average(10s))
  workers[0].add(ten, 30.0)
  workers[1].add(ten + 10s, 60.0)
  var first_pool = pooled_latency(workers.map(worker => worker.save()))
  expect readings(first_pool) == "50.000000 1.500000"

  workers[0].add(ten + 20s, 20.0)
  saves = workers.map(worker => worker.save())
  expect readings(pooled_latency(saves)) == "32.857143 1.750000"

  for saved in saves { first_pool.take_in(Average.restore(saved)) }
  expect readings(first_pool) == "38.000000 2.500000"
}
END
stet test
