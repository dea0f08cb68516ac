#!/bin/sh
# A program that imports the package proves its types' claims again, for its own items. So a claim
# that's too hard for that search would pass here, and stop a user's release.
. test/support/importer.sh

cat > src/main.stet <<'END'
import local/together { Counter }

data Place { aisle: u16, shelf: Text? }
type Weather = rain | fog | wind | frost

fn report<Item: Key + Copy + Owned>(basket: [Item]) {
  var counter = Counter<Item>.new(0.1)
  for _ in 0..25 { counter.add(basket) }
  companions = counter.suggest(basket[0]).companions
  Console.print("{counter.frequent(0.5).size} {companions.size} {counter.survivor_count()}")
  Console.print("{counter.suggest_for_pair(basket[0], basket[1]).companions.size}")
  counter.set_error(0.5)
  Console.print("{counter.triple_count(basket[0], basket[1], basket[1])}")
}

fn main() {
  report([Place { aisle: 1, shelf: none }, Place { aisle: 1, shelf: "top" }])
  report([Weather.rain, :wind])
  report([(1, true), (1, false)])
}
END

stet prove
stet release
prints "1 1 3" 0 25 "1 1 3" 0 25 "1 1 3" 0 25
