// Counts the pairs and triples of items that occur together in a stream of baskets. Rare ones are
// dropped as the stream goes on, so each answer comes with bounds on what was forgotten.

pub module

part associations, error_setting, reliability, schedule, suggestions
part proofs/associations, proofs/suggestions, proofs/together

// An importer's release proves this again for its own items. It can't if a `proved require` calls
// our ordinary functions, even through a spec function, since it won't assume that those return.
must only panic explicitly

import ./src/combinations { Combinations }
import ./src/evidence { End, Thresholds, lift_is_reportable, portion_is_between_ends }
import ./src/findings { Finding, Link }
import ./src/groups { groups_among }
import ./src/history { History, count_different }
import ./src/ids { Id }
import ./src/lossy
import ./src/measures { Measures, Portion }
import ./src/memory { Workload, binary_digits }
import ./src/shares

// Two or three `items`, and the `count` of the baskets that had them all.
pub type Combination<Item: Owned> = combinations.Combination<Item>

// The true count is from `seen` to `at_most()`, which is `seen` plus `maybe_missed`.
pub type Count = lossy.Count

// An exact decimal with nine places.
pub type Fraction = shares.Fraction

// A Fraction from 0 to 1, so 0.05 is 5%.
pub type Share = shares.Share

// A Fraction between 0 and 1, which can't be either of them.
pub type ErrorShare = shares.ErrorShare

// A Fraction of 0 or more. A lift of 1 is no better than chance, and 2 is twice as good.
pub type Lift = shares.Lift

// A smaller limit would refuse every basket that has a pair.
pub type BasketLimit = Int where it >= 2

// A basket had more different items than the counter allows.
pub data Oversized { max_basket_size: Int }

pub Oversized is Shown {
  fn text(self) -> LogLine {
    "the basket has more different items than max_basket_size, which is {@max_basket_size}"
  }
}

// A share was asked for that doesn't exceed the error setting. A combination above it may have been
// dropped, so an answer could look complete when it wasn't.
pub data ShareTooSmall { share: Share, error: ErrorShare }

pub ShareTooSmall is Shown {
  fn text(self) -> LogLine {
    "the share {@share} doesn't exceed the error setting, {@error}"
  }
}

// An item can be of any type that a Map could keep as its key.
pub type Counter<Item: Key + Copy + Owned> {
  pub readonly error: ErrorShare,
  pub readonly max_basket_size: BasketLimit,
  pub readonly baskets: Size,  // How many have been accepted.
  combinations: Combinations<Item>,
  longest_interval: Int,  // A setting with a longer one is refused. See schedule.stet.
  accepted: ProofOnly<History<Item>>,
  was_lowered_late: ProofOnly<Bool>,  // Whether the setting has been lowered since the first sweep.
}
  claim @baskets == @accepted.baskets.size
  claim @combinations.counts.cutoff >= @baskets / @interval()
  claim @was_lowered_late or @combinations.counts.cutoff == @baskets / @interval()
  claim @combinations.counts.cutoff * shares.whole <= @error.units * @baskets
  // Every true count lies within its bounds, even if it has been dropped.
  claim every a: Item, b: Item, c: Item {
    count = @combinations.count(a, b, c)
    count.seen <= @accepted.true_count(a, b, c) <= count.at_most()
  }
  // A triple's upper bound overstates at least as much as that of a pair in it. With `a` and `b`
  // the same, that's a pair and one of its items.
  claim every a: Item, b: Item, c: Item {
    @combinations.count(a, b, c).at_most() - @accepted.true_count(a, b, c)
      >= @combinations.count(a, b, b).at_most() - @accepted.true_count(a, b, b)
  }
  // The limit on memory follows from these.
  claim @interval() <= @longest_interval
  claim @combinations.counts.cutoff > 1 or @longest_interval == longest_possible_interval
  claim @workload().accounts_for(@combinations.counts)
  claim @accepted.largest_basket() <= @max_basket_size
  claim @combinations.has_no_unused_ids()

spec fn Counter.workload(self) -> Workload {
  Workload {
    baskets: @baskets,
    per_basket: groups_among(@accepted.largest_basket()),
    interval: @interval(),
    longest_interval: @longest_interval,
    was_lowered_late: @was_lowered_late,
  }
}

// A count's bounds are never further apart than `error` times the number of baskets. Memory grows
// with 1 / error, and both time and memory grow with the cube of a basket's size.
pub fn Counter.new(error: ErrorShare, max_basket_size: BasketLimit = 20) -> Counter<Item> {
  claim result.baskets == 0 and result.error == error and result.max_basket_size == max_basket_size
  claim not result.was_lowered_late

  Counter {
    error,
    max_basket_size,
    baskets: 0,
    combinations: Combinations.new(),
    longest_interval: longest_possible_interval,
    accepted: proof_only(History { baskets: [] }),
    was_lowered_late: proof_only(false),
  }
}

// Counts each combination in the basket once, whatever the order of its items and their repeats.
// A basket that's refused changes nothing.
pub fn Counter.add(edit self, basket: [Item]) fails Oversized {
  claim fails == (count_different(basket) > @max_basket_size)
  claim if fails { identical(self, old self) }
  claim if succeeds { @accepted.baskets == old @accepted.baskets + [basket] }
  claim @error == old @error and @max_basket_size == old @max_basket_size
  claim @was_lowered_late == old @was_lowered_late

  // A count goes up by one if the basket has its items, and is else unchanged. It's forgotten
  // exactly when its upper bound is then no more than the cutoff.
  claim if succeeds {
    every a: Item, b: Item, c: Item {
      before = (old self).triple_count(a, b, c)
      count = @triple_count(a, b, c)
      has_appeared = basket.has(a) and basket.has(b) and basket.has(c)
      cutoff = max(old @combinations.counts.cutoff, @baskets / @interval())
      if before.at_most() + (if has_appeared { 1 } else { 0 }) > cutoff {
        count.follows(before, has_appeared)
      } else {
        count.seen == 0 and count.maybe_missed == cutoff
      }
    }
  }

  @combinations.record(different_items(basket, @max_basket_size))
  @baskets += 1
  @accepted = proof_only(History { baskets: @accepted.baskets + [basket] })
  spec recorded = @combinations
  sweep_if_due(edit @combinations, edit @longest_interval, @baskets, @error)

  // Recording keeps the bounds and the limit on memory, and a sweep only widens and drops counts.
  proof {
    recording_keeps_bounds(old self, basket, recorded, @accepted)
    combinations.parts_outlast_combinations(recorded)
    work = Workload { ..@workload(), longest_interval: old @longest_interval }
    recording_is_accounted_for(old self, basket, recorded, work)
    memory.sweep_is_accounted_for(work, recorded.counts, @workload(), @combinations.counts)
  }

  // An importer's proof, for its own item type, is much quicker with these steps.
  proof {
    prove @combinations.counts.cutoff
      == max(old @combinations.counts.cutoff, @baskets / @interval())
    combinations.rare_counts_are_forgotten(@combinations)
  }
}

// It stops at the first item too many, so that a huge basket takes no more memory than a full one.
fn different_items<Item: Key + Copy>(basket: [Item], limit: BasketLimit) -> Set<Item> {
  claim fails == (count_different(basket) > limit)
  claim if succeeds { result.size == count_different(basket) }
  claim if succeeds {
    every item: Item { result.has(item) == basket.has(item) }
  }

  var items = Set<Item>()
  for at, item in basket {
    invariant items.size == count_different(basket[..at]) and items.size <= limit
    invariant every other: Item { items.has(other) == basket[..at].has(other) }

    items.add(item)
    if items.size > limit { fail Oversized { max_basket_size: limit } }
  }

  items
}

// Bounds on the number of baskets that had the item.
pub fn Counter.item_count(self, item: Item) -> Count {
  claim result == @combinations.count(item, item, item)
  claim result.seen <= @accepted.true_count(item, item, item) <= result.at_most()
  claim result.maybe_missed * shares.whole <= @error.units * @baskets

  @triple_count(item, item, item)
}

// Bounds on the number of baskets that had both items.
pub fn Counter.pair_count(self, a: Item, b: Item) -> Count {
  claim result == @combinations.count(a, b, b)
  claim result.seen <= @accepted.true_count(a, b, b) <= result.at_most()
  claim result.maybe_missed * shares.whole <= @error.units * @baskets

  @triple_count(a, b, b)
}

// Bounds on the number of baskets that had all three items, which needn't be different.
pub fn Counter.triple_count(self, a: Item, b: Item, c: Item) -> Count {
  claim result.seen <= @accepted.true_count(a, b, c) <= result.at_most()
  claim result.maybe_missed * shares.whole <= @error.units * @baskets

  @combinations.count(a, b, c)
}

// Returns every pair and triple that may be in more than this share of the baskets, most seen
// first. Each of them is certainly in more than that share less the error setting.
pub fn Counter.frequent(self, share: Share) -> List<Combination<Item>> fails ShareTooSmall {
  claim fails == (share <= @error)

  // No pair or triple that's truly above the share is left out.
  claim if succeeds {
    every a: Item, b: Item, c: Item {
      if a != b and @accepted.true_count(a, b, c) * shares.whole > share.units * @baskets {
        any found in result { found.is_of(a, b, c) }
      }
    }
  }

  // Nothing is made up, or is rarer than the error setting allows.
  claim if succeeds {
    every found in result {
      items = found.items
      @combinations.agrees_with(found)
        and @accepted.true_count(items[0], items[1], items[items.size - 1]) * shares.whole
          > (share.units - @error.units) * @baskets
    }
  }

  // A combination that can at best tie with the share isn't above it.
  claim if succeeds {
    every found in result {
      found.count.at_most() * shares.whole > share.units * @baskets
    }
  }

  // None is listed twice, and the most seen come first.
  claim if succeeds { combinations.all_differ(result) }
  claim if succeeds {
    every i in 1..result.size { result[i - 1].count.seen >= result[i].count.seen }
  }

  if share <= @error { fail ShareTooSmall { share, error: @error } }

  threshold = shares.part_of(@baskets, share)

  // Whatever was dropped is at or under the threshold.
  prove @combinations.counts.cutoff <= threshold
  var found = @combinations.above(threshold)

  found.sort_by(combination => -combination.count.seen)
  found
}

// The number of items, pairs and triples that are held in memory.
pub fn Counter.survivor_count(self) -> Size {
  spec interval = @interval()
  spec per_interval = groups_among(@accepted.largest_basket()) * interval

  // Memory grows only with the logarithm of the stream's length, and one-offs don't build up at
  // all.
  claim @combinations.counts.survivors.size
    <= result
    <= per_interval * (1 + binary_digits(@baskets / interval))
  claim result
    <= per_interval * (if @was_lowered_late { 2 } else { 1 }) + @combinations.counts.repeated()

  // Nothing else that a counter stores can grow any larger.
  claim @combinations.ids.by_item.size <= @combinations.ids.items.size <= result

  proof combinations.items_are_no_more_than_counts(@combinations)
  proof memory.is_limited(@workload(), @combinations.counts)
  @combinations.counts.survivors.size
}
