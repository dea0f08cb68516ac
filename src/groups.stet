// The groups of one, two and three items that a basket holds.

import ./ids { Id, is_rising }
import ./lossy { Count, LossyCounts }

// A group's ids are in rising order. Single items are counted too, since a pair's strength is
// measured against them.
pub type Group = single(Id) | pair(Id, Id) | triple(Id, Id, Id)

// The group of these ids, which may be in any order, and may repeat.
pub fn Group.of(a: Id, b: Id, c: Id) -> Group {
  claim result.has(a) and result.has(b) and result.has(c)

  low = min(a, min(b, c))
  middle = max(min(a, b), min(max(a, b), c))
  high = max(a, max(b, c))
  if low == high { return :single(low) }
  if low < middle < high { :triple(low, middle, high) } else { :pair(low, high) }
}

// The same, for a `proved require`, which mustn't call ordinary code (see together.stet).
pub spec fn group_of(a: Id, b: Id, c: Id) -> Group {
  low = min(a, min(b, c))
  middle = max(min(a, b), min(max(a, b), c))
  high = max(a, max(b, c))
  if low == high { return :single(low) }
  if low < middle < high { :triple(low, middle, high) } else { :pair(low, high) }
}

pub spec fn Group.has(self, id: Id) -> Bool {
  match self {
    :single(a) => id == a
    :pair(a, b) => id == a or id == b
    :triple(a, b, c) => id == a or id == b or id == c
  }
}

// Whether the group's ids are in rising order, and are all in the basket.
pub spec fn Group.is_in(self, basket: [Id]) -> Bool {
  match self {
    :single(a) => basket.has(a)
    :pair(a, b) => a < b and basket.has(a) and basket.has(b)
    :triple(a, b, c) => a < b < c and basket.has(a) and basket.has(b) and basket.has(c)
  }
}

// Whether each survivor's ids are in rising order, and the smaller groups in it have upper bounds
// at least as high as its.
pub spec fn parts_outlast_groups(counts: LossyCounts<Group>) -> Bool {
  every group, count in counts.survivors {
    match group {
      :single(_) => true
      :pair(a, b) =>
        a < b and outlasts(counts, :single(a), count) and outlasts(counts, :single(b), count)
      :triple(a, b, c) => a < b < c
        and outlasts(counts, :single(a), count)
        and outlasts(counts, :single(b), count)
        and outlasts(counts, :single(c), count)
        and outlasts(counts, :pair(a, b), count)
        and outlasts(counts, :pair(a, c), count)
        and outlasts(counts, :pair(b, c), count)
    }
  }
}

spec fn outlasts(counts: LossyCounts<Group>, part: Group, count: Count) -> Bool {
  counts.survivors.get(part) is some(of_part) and of_part.upper_bound() >= count.upper_bound()
}

spec fn pairs_among(items: Int) -> Int { items * (items - 1) / 2 }

// The number of singles, pairs and triples in a basket of this many different items.
pub spec fn groups_among(items: Int) -> Int {
  opaque
  items + pairs_among(items) + items * (items - 1) * (items - 2) / 6
}

proof fn one_more_item(items: Int) {
  require items >= 0

  claim pairs_among(items + 1) == pairs_among(items) + items
  claim groups_among(items + 1) == groups_among(items) + 1 + items + pairs_among(items)
  claim pairs_among(items) * 2 == items * (items - 1)

  if items > 0 { one_more_item(items - 1) }
}

pub proof fn more_items_have_more_groups(fewer: Int, more: Int) {
  require 0 <= fewer <= more

  claim groups_among(fewer) <= groups_among(more)

  if fewer < more { more_items_have_more_groups(fewer, more - 1) }
}

// Counts one appearance of each group in the basket.
pub fn record_groups(edit counts: LossyCounts<Group>, basket: [Id]) {
  proved require is_rising(basket)
  claim if parts_outlast_groups(old counts) { parts_outlast_groups(counts) }
  claim counts.grew_by_at_most(old counts, groups_among(basket.size))
  claim counts.cutoff == old counts.cutoff
  claim every group: Group {
    counts.count(group).follows((old counts).count(group), group.is_in(basket))
  }

  for i, a in basket {
    invariant every group: Group {
      is_done = group.is_in(basket) and not group.is_in(basket[i..])
      counts.count(group).follows((old counts).count(group), is_done)
    }

    invariant counts.grew_by_at_most(
      old counts,
      groups_among(basket.size) - groups_among(basket.size - i),
    )

    proof one_more_item(basket.size - i - 1)
    record_groups_from(edit counts, a, basket[i + 1..])
  }
}

// Counts the groups that begin with `a`, and take any other ids from `later`.
fn record_groups_from(edit counts: LossyCounts<Group>, a: Id, later: [Id]) {
  proved require is_rising(later)
  claim counts.grew_by_at_most(old counts, 1 + later.size + pairs_among(later.size))
  claim counts.cutoff == old counts.cutoff
  claim every group: Group {
    is_counted = match group {
      :single(x) => x == a
      :pair(x, y) => x == a and later.has(y)
      :triple(x, y, z) => x == a and y < z and later.has(y) and later.has(z)
    }

    counts.count(group).follows((old counts).count(group), is_counted)
  }

  counts.record(:single(a))
  for j, b in later {
    invariant every group: Group {
      is_done = match group {
        :single(x) => x == a
        :pair(x, y) => x == a and later[..j].has(y)
        :triple(x, y, z) => x == a and y < z and later[..j].has(y) and later.has(z)
      }

      counts.count(group).follows((old counts).count(group), is_done)
    }

    invariant counts.grew_by_at_most(
      old counts,
      1 + j + pairs_among(later.size) - pairs_among(later.size - j),
    )

    counts.record(:pair(a, b))
    record_triples(edit counts, a, b, later[j + 1..])
  }
}

fn record_triples(edit counts: LossyCounts<Group>, a: Id, b: Id, later: [Id]) {
  proved require is_rising(later)
  claim counts.grew_by_at_most(old counts, later.size)
  claim counts.cutoff == old counts.cutoff
  claim every group: Group {
    is_counted = group is :triple(x, y, z) and x == a and y == b and later.has(z)
    counts.count(group).follows((old counts).count(group), is_counted)
  }

  for c in later { counts.record(:triple(a, b, c)) }
}
