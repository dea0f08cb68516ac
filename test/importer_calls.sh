#!/bin/sh
# What a release has to prove of the package depends on which calls the program makes. So this
# releases each of the larger calls alone, and then all of them together.
. test/support/every_call.sh

release_one_call() {
  release <<END
import local/together { Counter }

fn main() {
  var counter = Counter<Int>.new(0.01)
  counter.add([1, 2, 3])
  counter.add([])
  $1
}
END
}

release_one_call 'Console.print("{counter.frequent(0.3).size}")'
prints 4
release_one_call 'Console.print("{counter.suggest(1).companions.size}")'
prints 2
release_one_call 'Console.print("{counter.suggest_for_pair(1, 2).companions.size}")'
prints 1
release_one_call 'Console.print("{counter.associations(0.3).size}")'
prints 6
release_one_call 'counter.set_error(0.5); Console.print("{F64(counter.error)}")'
prints 0.5

release_every_call Int '1, 2, 3, 4'
