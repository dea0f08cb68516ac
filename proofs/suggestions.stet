// The lemmas behind the claims in suggestions.stet.

part of together

// The range covers both / given, for any true counts that fit their bounds.
proof fn range_holds(count: Count, given_at_most: Int, both: Int, given: Int) {
  require count.at_most() <= given_at_most, 0 < given_at_most <= Int.max_value()
  require count.seen <= both, 0 <= given_at_most - given <= count.at_most() - both

  spec range = Reliability.of(count, given_at_most)
  claim range.at_least.units * given <= both * shares.whole <= range.at_most.units * given
}

// The range spans no more of the given items' baskets than the combination may have missed.
proof fn range_is_narrow(count: Count, given_at_most: Int, given: Int) {
  require count.at_most() <= given_at_most, 0 < given_at_most <= Int.max_value()
  require 0 <= given <= given_at_most

  spec width = Reliability.of(count, given_at_most).inner_width()
  claim width * given <= count.maybe_missed * shares.whole
}

// A true reliability is within any limit that the upper end of its range is.
proof fn higher_limit_holds<Item: Key + Copy + Owned>(
  counter: Counter<Item>,
  a: Item,
  b: Item,
  other: Item,
  limit: Share,
) {
  spec kept = counter.combinations

  require kept.count(a, b, other).at_most() * shares.whole
    <= limit.units * kept.count(a, b, b).at_most()

  claim counter.accepted.accompanies_at_most(a, b, other, limit)
}
