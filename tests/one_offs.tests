// A stream that the tests of both memory and time use.

import together { Counter, ErrorShare }

// Each basket has item -1, and one that's in no other basket.
pub fn counter_with_one_offs(error: ErrorShare, baskets: Int) -> Counter<Int> {
  var counter = Counter<Int>.new(error)
  for n in 0..baskets { counter.add([-1, n]) }
  counter
}
