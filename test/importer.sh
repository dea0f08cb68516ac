#!/bin/sh
# A program that imports the package proves its types' claims again, for its own items. So a claim
# that's too hard for that search would pass here, and stop a user's release.
set -eu

package=$(pwd)
work=$(mktemp -d)
trap 'rm -rf "$work"' EXIT
cd "$work"
stet new user tool empty
cd user
stet add "$package" local/together
rm -f src/*.tests

cat > src/main.stet <<'END'
import local/together { Combination, Companion, Counter }

data Place { aisle: u16, shelf: Text? }
type Weather = rain | fog | wind | frost

// A user's own claims rely on those of the package's functions, which are then proved again too.
fn common<Item: Key + Copy + Owned>(counter: Counter<Item>) -> List<Combination<Item>> {
  claim fails == (counter.error >= 0.5)

  counter.frequent(0.5)
}

fn usual<Item: Key + Copy + Owned>(counter: Counter<Item>, item: Item) -> List<Companion<Item>> {
  claim every found in result { found.item != item }

  counter.suggest(item).companions
}

fn report<Item: Key + Copy + Owned>(basket: [Item]) {
  var counter = Counter<Item>.new(0.1)
  for _ in 0..25 { counter.add(basket) }
  companions = usual(counter, basket[0])
  Console.print("{common(counter).size} {companions.size} {counter.survivor_count()}")
}

fn main() {
  report([Place { aisle: 1, shelf: none }, Place { aisle: 1, shelf: "top" }])
  report([Weather.rain, :wind])
  report([(1, true), (1, false)])

  // Optional items have taken the longest to prove.
  brands: List<Text?> = [none, "acme"]
  report(brands)
}
END

stet prove
test "$(stet run src/main.stet)" = "$(printf '1 1 3\n1 1 3\n1 1 3\n1 1 3')"
