// The lemmas that show that `Counter.add` keeps a counter's claims. In both, `recorded` is the
// counts once the basket has been recorded, and before any sweep.

part of together

proof fn recording_keeps_bounds<Item: Key + Copy + Owned>(
  before: Counter<Item>,
  basket: [Item],
  recorded: Combinations<Item>,
  accepted: History<Item>,
) {
  require accepted.baskets == before.accepted.baskets + [basket]
  require every a: Item, b: Item, c: Item {
    has_appeared = basket.has(a) and basket.has(b) and basket.has(c)
    recorded.count(a, b, c).follows(before.combinations.count(a, b, c), has_appeared)
  }

  claim every a: Item, b: Item, c: Item {
    count = recorded.count(a, b, c)
    count.seen <= accepted.true_count(a, b, c) <= count.at_most()
  }

  claim every a: Item, b: Item, c: Item {
    recorded.count(a, b, c).at_most() - accepted.true_count(a, b, c)
      >= recorded.count(a, b, b).at_most() - accepted.true_count(a, b, b)
  }

  prove every a: Item, b: Item, c: Item {
    has_appeared = basket.has(a) and basket.has(b) and basket.has(c)
    accepted.true_count(a, b, c)
      == before.accepted.true_count(a, b, c) + (if has_appeared { 1 } else { 0 })
  }
}

proof fn recording_is_accounted_for<Item: Key + Copy + Owned>(
  before: Counter<Item>,
  basket: [Item],
  recorded: Combinations<Item>,
  work: Workload,
) {
  spec size = count_different(basket)
  spec largest = max(before.accepted.largest_basket(), size)

  require size >= 0, recorded.counts.cutoff == before.combinations.counts.cutoff
  require recorded.counts.grew_by_at_most(before.combinations.counts, groups_among(size))
  require work == Workload {
    ..before.workload(),
    baskets: before.baskets + 1,
    per_basket: groups_among(largest),
  }

  claim work.accounts_for(recorded.counts)

  groups.more_items_have_more_groups(before.accepted.largest_basket(), largest)
  groups.more_items_have_more_groups(size, largest)
  memory.basket_is_accounted_for(
    before.workload(),
    before.combinations.counts,
    work,
    recorded.counts,
  )
}
