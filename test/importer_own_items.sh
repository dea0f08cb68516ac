#!/bin/sh
# A program whose items are a record, a variant and a tuple can be proved and released. It proves the
# claims on the package's types again for each of those, so one that's too hard for that search would
# pass the package's own proof, and still stop a user's release.
. test/support/importer.sh

prove_and_release <<'END'
import local/together { Counter }

data Place { aisle: u16, shelf: Text? }
type Weather = rain | fog | wind | frost

fn report<Item: Key + Copy + Owned>(basket: [Item]) {
  var counter = Counter<Item>.new(0.1)
  for _ in 0..25 { counter.add(basket) }
  companions = counter.suggest(basket[0]).companions
  Console.print("{counter.frequent(0.5).size} {companions.size} {counter.survivor_count()}")
  Console.print("{counter.suggest_for_pair(basket[0], basket[1]).companions.size}")
  counter.set_error(0.5)
  Console.print("{counter.triple_count(basket[0], basket[1], basket[1])}")
}

fn main() {
  report([Place { aisle: 1, shelf: none }, Place { aisle: 1, shelf: "top" }])
  report([Weather.rain, :wind])
  report([(1, true), (1, false)])
}
END

prints "1 1 3" 0 25 "1 1 3" 0 25 "1 1 3" 0 25
