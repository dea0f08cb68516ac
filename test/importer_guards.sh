#!/bin/sh
# An importer can use the package's claims to prove that its own code doesn't panic. One proof in the
# package that has to assume that some code returns would stop that, for every call in the program.
. test/support/importer.sh

release <<'END'
must only panic explicitly

import local/together { Counter }

fn main() {
  var tags = Counter<Text>.new(0.01)
  tags.add(["baking", "bread"])
  tags.add([])
  tags.set_error(0.02) catch _ { never }
  for found in tags.frequent(0.4) { Console.print("{found.items[0] != found.items[1]}") }
  associations = tags.associations(0.4) catch _ { never }
  Console.print("{tags.suggest("bread").companions.size} {associations.size}")
}
END

prints true "1 2"
