#!/bin/sh
# Runs each of README.md's examples in a new project, just as it's shown, since users copy them.
set -e
package=$PWD
user=$(mktemp -d)
trap 'rm -rf "$user"' EXIT
cd "$user"

# Prints the first block in the language $2 under the heading that begins with $1.
example() {
  awk -v heading="^#+ $1" -v fence="\`\`\`$2" '
    $0 ~ heading { is_under = 1 }
    is_inside && $0 == "```" { exit }
    is_inside { print }
    is_under && $0 == fence { is_inside = 1 }
  ' "$package/README.md"
}

# Runs the program under a heading, which has to print what's shown after it.
expect_output() {
  example "$1" stet > src/main.stet
  stet run > printed
  example "$1" text | diff - printed
}

# There are four programs below, so a fifth in README.md needs its own lines here.
test "$(grep -c '^```stet$' "$package/README.md")" = 4

# This adds the package, which checks its generic code in a way that `stet prove` doesn't.
eval "$(example Getting sh | sed 's|PATH/TO/THIS/FOLDER|"$package"|')"
expect_output Getting

expect_output Pooling
cat > src/main.tests <<'END'
fn readings(average: Average) -> Text {
  "{average.value()?.to_fixed(6) else "none"} {average.weight().to_fixed(6)}"
}

test "each round's pool counts each value once, and a running pool doesn't" {
  ten = Moment.from_seconds(1_800_007_200)
  var workers = List.filled(3, Average(10s))
  workers[0].add(ten, 30.0)
  workers[1].add(ten + 10s, 60.0)
  var first_pool = pooled_latency(workers.map(worker => worker.save()))
  expect readings(first_pool) == "50.000000 1.500000"

  workers[0].add(ten + 20s, 20.0)
  saves = workers.map(worker => worker.save())
  expect readings(pooled_latency(saves)) == "32.857143 1.750000"

  for saved in saves { first_pool.take_in(Average.restore(saved)) }
  expect readings(first_pool) == "38.000000 2.500000"
}
END
stet test
rm src/main.tests

expect_output Recovering
cat > src/main.tests <<'END'
const now = Moment.from_seconds(1_799_971_200) + 12h

fn recovered(edit songs: Scores<Text>) -> List<Text> {
  recovered_top_ten(edit songs, now).map(song => "{song.key} {song.score.to_fixed(6)}")
}

test "a clock that's a millisecond ahead doesn't cost the best song" {
  var songs = Scores<Text>.new(1h)
  songs.add("Jig", now - 1h, 10_000.0)
  songs.add("Jig", now + 1ms)
  songs.add("Reel", now)
  songs.add("Waltz", now + 365 * 24h)
  expect recovered(edit songs) == ["Jig 5000.999037", "Reel 1.000000"]
}

type Micros = Int where -300_000_000 <= it <= 300_000_000

test "it keeps exactly the songs that are at most five minutes ahead" (lead: Micros, more: u32) {
  var songs = Scores<Text>.new(1h)
  songs.add("Waltz", now + 5m + 1us)
  expect recovered(edit songs).is_empty()

  songs.add("Jig", now + each(1us * lead, 5m))
  songs.add("Waltz", now + 5m + 1us * (Int(more) + 1))
  expect recovered(edit songs).size == 1 and songs.has("Jig")
}
END
stet test
rm src/main.tests

# The restart example runs twice, and then another program reads the save that it left.
example Saving stet > src/main.stet
example Saving text > permission
sed -i '/^limits src\/main.stet$/r permission' package.stet
stet build -o restart
./restart
./restart
cat > src/main.stet <<'END'
import io
import local/decay { Scores }

fn main() -> u8 {
  songs = Scores<Text>.restore(io.read("songs.save"))
  Console.print("keys: {songs.key_count()}, Jig: {songs.score("Jig")}")
  if songs.key_count() == 1 and 1.999 < songs.score("Jig") <= 2.0 + 1e-15 { 0 } else { 1 }
}
END
stet run
