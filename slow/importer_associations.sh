#!/bin/sh
# As the scripts in test/, for an importer that finds associations and has claims about them. With an
# empty cache, even one type of item takes over a minute. Run it from the project's top.
. test/support/importer.sh

prove_and_release <<'END'
import local/together { Association, Counter }

data Place { aisle: u16, shelf: Text? }
type Weather = rain | fog | wind | frost

fn striking<Item: Key + Copy + Owned>(counter: Counter<Item>) -> List<Association<Item>> {
  claim fails == (counter.error >= 0.2)
  claim if succeeds {
    every found in result { not found.given.has(found.companion) }
  }

  counter.associations(0.2)
}

fn report<Item: Key + Copy + Owned>(basket: [Item]) {
  var counter = Counter<Item>.new(0.1)
  for _ in 0..25 {
    counter.add(basket)
    counter.add([])
  }

  Console.print("{striking(counter).size}")
}

fn main() {
  report([Place { aisle: 1, shelf: none }, Place { aisle: 1, shelf: "top" }])
  report([Weather.rain, :wind])
  report([(1, true), (1, false)])
  report<Text?>([none, "acme"])
}
END

prints 2 2 2 2
