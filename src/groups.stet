// The groups of one, two and three items that a basket holds.

import ./ids { Id }
import ./lossy { LossyCounts }

// A group's ids are in rising order. Single items are counted too, since a pair's strength is
// measured against them.
pub type Group = single(Id) | pair(Id, Id) | triple(Id, Id, Id)

// The group of these ids, which may be in any order, and may repeat.
pub fn Group.of(a: Id, b: Id, c: Id) -> Group {
  low = min(a, min(b, c))
  middle = max(min(a, b), min(max(a, b), c))
  high = max(a, max(b, c))
  if low == high { return :single(low) }
  if low < middle < high { :triple(low, middle, high) } else { :pair(low, high) }
}

pub spec fn is_rising(ids: [Id]) -> Bool {
  every j in 0..ids.size {
    every i in 0..j { ids[i] < ids[j] }
  }
}

// Counts one appearance of each group in the basket.
pub fn record_groups(edit counts: LossyCounts<Group>, basket: [Id]) {
  proved require is_rising(basket)

  for i, a in basket {
    counts.record(:single(a))
    for j in i + 1..basket.size {
      b = basket[j]
      counts.record(:pair(a, b))
      for k in j + 1..basket.size { counts.record(:triple(a, b, basket[k])) }
    }
  }
}
