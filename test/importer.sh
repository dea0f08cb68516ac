#!/bin/sh
# A program that imports the package proves its types' claims again, for its own items. So a claim
# that's too hard for that search would pass here, and stop a user's release.
set -eu

package=$(pwd)
work=$(mktemp -d)
trap 'rm -rf "$work"' EXIT
cd "$work"
stet new user tool empty
cd user
stet add "$package" local/together
rm -f src/*.tests

cat > src/main.stet <<'END'
import local/together { Counter }

data Place { aisle: u16, shelf: Text? }
type Weather = rain | fog | wind | frost

fn report<Item: Key + Copy + Owned>(basket: [Item]) {
  var counter = Counter<Item>.new(0.1)
  for _ in 0..25 { counter.add(basket) }
  companions = counter.suggest(basket[0]).companions
  Console.print("{counter.frequent(0.5).size} {companions.size} {counter.survivor_count()}")
  Console.print("{counter.suggest_for_pair(basket[0], basket[1]).companions.size}")
  counter.set_error(0.5)
  Console.print("{counter.triple_count(basket[0], basket[1], basket[1])}")
}

fn main() {
  report([Place { aisle: 1, shelf: none }, Place { aisle: 1, shelf: "top" }])
  report([Weather.rain, :wind])
  report([(1, true), (1, false)])
}
END

stet prove
test "$(stet run src/main.stet)" = "$(printf '1 1 3\n0\n25\n1 1 3\n0\n25\n1 1 3\n0\n25')"
