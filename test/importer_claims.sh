#!/bin/sh
# An importer's own claims rely on those of the package's functions, which are then proved again for
# its items, without this package's saved proofs. Optional items have taken the longest.
. test/support/importer.sh

prove_and_release <<'END'
import local/together { Combination, Companion, Counter }

fn common(brands: Counter<Text?>) -> List<Combination<Text?>> {
  claim fails == (brands.error >= 0.5)

  brands.frequent(0.5)
}

fn usual(brands: Counter<Text?>, brand: Text?) -> List<Companion<Text?>> {
  claim every found in result { found.item != brand }

  brands.suggest(brand).companions
}

fn save_memory(edit brands: Counter<Text?>) {
  claim brands.baskets == old brands.baskets
  claim if old brands.error <= 0.2 { succeeds and brands.error == 0.2 }

  brands.set_error(0.2)
}

fn main() {
  var brands = Counter<Text?>.new(0.1)
  for _ in 0..25 { brands.add([none, "acme"]) }
  brands.add(["rare"])
  save_memory(edit brands)
  Console.print("{common(brands).size} {usual(brands, none).size} {brands.survivor_count()}")
}
END

prints "1 1 3"
