// Lossy counts of single items, pairs and triples.

import ./groups { Group }
import ./ids { Id, Ids }
import ./lossy { Count, LossyCounts }

// Two or three different items, in no particular order, and how many baskets had them all.
pub data Combination<Item: Owned> { items: List<Item>, count: Count }

// Whether it has these items and no others. They may repeat.
pub spec fn Combination.is_of<Item: Key + Owned>(self, a: Item, b: Item, c: Item) -> Bool {
  @items.has(a)
    and @items.has(b)
    and @items.has(c)
    and every item in @items { item == a or item == b or item == c }
}

spec fn Combination.has_same_items<Item: Key + Owned>(self, other: Combination<Item>) -> Bool {
  (every item in @items { other.items.has(item) })
    and every item in other.items { @items.has(item) }
}

// Whether no two of them have the same items, in any order.
pub spec fn all_differ<Item: Key + Owned>(found: [Combination<Item>]) -> Bool {
  every j in 0..found.size {
    every i in 0..j { not found[i].has_same_items(found[j]) }
  }
}

pub type Combinations<Item: Key + Copy + Owned> {
  pub readonly ids: Ids<Item>,
  pub readonly counts: LossyCounts<Group>,
  // The most counts that a sweep has found or a raise has left, going back to the last one of
  // them that freed memory.
  peak: Size,
}
  // So that a survivor's items all have ids, none of them is dropped before it is.
  claim groups.parts_outlast_groups(@counts)
  claim every id: Id {
    if @counts.survivors.has(:single(id)) { @ids.items.has(id) }
  }

pub fn Combinations.new() -> Combinations<Item> {
  Combinations { ids: Ids.new(), counts: LossyCounts.new(), peak: 0 }
}

// Whether an item is only stored while it has a count.
pub spec fn Combinations.has_no_unused_ids(self) -> Bool {
  opaque
  every id, _ in @ids.items { @counts.survivors.has(:single(id)) }
}

// The items needn't be different, so this gives the count of a pair or a single item too.
pub fn Combinations.count(self, a: Item, b: Item, c: Item) -> Count {
  group = @find_group(a, b, c) else return @counts.forgotten()
  @counts.count(group)
}

// The count of the items with these ids, which needn't be different.
pub fn Combinations.count_by_ids(self, a: Id, b: Id, c: Id) -> Count {
  proved require @ids.items.has(a) and @ids.items.has(b) and @ids.items.has(c)
  claim result == @count(@ids.items[a], @ids.items[b], @ids.items[c])

  @counts.count(Group.of(a, b, c))
}

// Looks up the items' ids. Returns none if one of them has been dropped, or was never seen.
fn Combinations.find_group(self, a: Item, b: Item, c: Item) -> Group? {
  Group.of(try @ids.by_item.get(a), try @ids.by_item.get(b), try @ids.by_item.get(c))
}

// The upper bound of a pair, or of an item, is at least that of the same with one more item.
pub proof fn parts_outlast_combinations<Item: Key + Copy + Owned>(kept: Combinations<Item>) {
  claim every a: Item, b: Item, c: Item {
    kept.counts.cutoff <= kept.count(a, b, c).at_most() <= kept.count(a, b, b).at_most()
  }
}

pub proof fn parts_of_survivors_survive<Item: Key + Copy + Owned>(
  kept: Combinations<Item>,
  a: Item,
  b: Item,
  c: Item,
) {
  require kept.count(a, b, c).seen > 0

  claim kept.count(a, a, c).seen > 0 and kept.count(b, b, c).seen > 0
  claim kept.count(c, c, c).seen > 0
}

// No count is held unless its upper bound is more than the cutoff.
pub proof fn rare_counts_are_forgotten<Item: Key + Copy + Owned>(kept: Combinations<Item>) {
  claim every a: Item, b: Item, c: Item {
    count = kept.count(a, b, c)
    count.at_most() > kept.counts.cutoff or count == kept.counts.forgotten()
  }
}

// Counts one appearance of each combination in the basket.
pub fn Combinations.record(edit self, basket: Set<Item>) {
  claim @counts.cutoff == old @counts.cutoff
  claim @counts.grew_by_at_most(old @counts, groups.groups_among(basket.size))
  claim if (old self).has_no_unused_ids() { @has_no_unused_ids() }
  claim every a: Item, b: Item, c: Item {
    has_appeared = basket.has(a) and basket.has(b) and basket.has(c)
    @count(a, b, c).follows((old self).count(a, b, c), has_appeared)
  }

  basket_ids = @ids.assign_all(basket)

  // A group with a new id starts out forgotten, and a group is in the basket if its items are.
  prove every a: Item, b: Item, c: Item {
    if @find_group(a, b, c) is some(group) {
      @counts.count(group) == (old self).count(a, b, c)
        and group.is_in(basket_ids) == (basket.has(a) and basket.has(b) and basket.has(c))
    }
  }

  groups.record_groups(edit @counts, basket_ids)
}

// Raises the cutoff, and drops the combinations and the items that can't be above it.
pub fn Combinations.sweep_to(edit self, cutoff: Size) {
  proved require cutoff > @counts.cutoff
  claim @counts.cutoff == cutoff
  claim @counts.grew_by_at_most(old @counts, 0)
  claim @has_no_unused_ids()
  claim every a: Item, b: Item, c: Item {
    before = (old self).count(a, b, c)
    @count(a, b, c) == if before.at_most() > @counts.cutoff { before } else { @counts.forgotten() }
  }

  found = @counts.survivors.size
  @counts.sweep_to(cutoff)
  @drop_unused_ids()
  @free_spare_room(after: :sweep(found))
}

fn Combinations.drop_unused_ids(edit self) {
  claim identical(@counts, old @counts) and @has_no_unused_ids()
  claim every a: Item, b: Item, c: Item { @count(a, b, c) == (old self).count(a, b, c) } by {
    items_survive(old self, a, b, c)
  }

  @ids.retain(id => @counts.survivors.has(:single(id)))
}

// What has just happened: a sweep that found this many counts, or a raise of the error setting.
pub type Occasion = sweep(Size) | raise

// What's dropped leaves its room behind. Only this frees it, and only on these two occasions:
// - After a sweep that found under a quarter of the peak, which means that a burst has passed. A
//   steady stream would only fill its room again.
// - After a raise that leaves fewer counts than the peak, since the user wants that memory now.
pub fn Combinations.free_spare_room(edit self, after: Occasion) {
  claim @counts.cutoff == old @counts.cutoff
  claim @counts.survivors.values() == (old @counts).survivors.values()
  claim if (old self).has_no_unused_ids() { @has_no_unused_ids() }
  claim every a: Item, b: Item, c: Item { @count(a, b, c) == (old self).count(a, b, c) }

  (needed, should_free) = match after {
    :sweep(found) => (found, found < @peak / 4)
    :raise => (@counts.survivors.size, @counts.survivors.size < @peak)
  }

  if should_free {
    @counts.shrink_to_fit()
    @ids.shrink_to_fit()
    @peak = needed
  } else {
    @peak = max(@peak, needed)
  }
}

// A limit on the counts is also one on the items that are stored.
pub proof fn items_are_no_more_than_counts<Item: Key + Copy + Owned>(kept: Combinations<Item>) {
  claim if kept.has_no_unused_ids() {
    kept.ids.by_item.size <= kept.ids.items.size <= kept.counts.survivors.size
  }

  if kept.has_no_unused_ids() {
    pigeonhole(kept.ids.by_item.values(), id => id, kept.ids.items.keys())
    pigeonhole(kept.ids.items.keys(), id => Group.single(id), kept.counts.survivors.keys())
  }
}

// A surviving combination's items have all survived too.
proof fn items_survive<Item: Key + Copy + Owned>(
  kept: Combinations<Item>,
  a: Item,
  b: Item,
  c: Item,
) {
  spec survivors = kept.counts.survivors
  claim if kept.find_group(a, b, c) is some(group) and survivors.has(group) {
    survivors.has(:single(kept.ids.by_item[a]))
      and survivors.has(:single(kept.ids.by_item[b]))
      and survivors.has(:single(kept.ids.by_item[c]))
  }
}

// Whether the combination has two or three different items, and the count that's kept for them.
pub spec fn Combinations.agrees_with(self, combination: Combination<Item>) -> Bool {
  match combination.items {
    [a, b] => a != b and combination.count == @count(a, b, b)
    [a, b, c] => a != b and a != c and b != c and combination.count == @count(a, b, c)
    else => false
  }
}

// The surviving pairs and triples that may have appeared more than `threshold` times.
pub fn Combinations.above(self, threshold: Int) -> List<Combination<Item>> {
  claim every found in result { @agrees_with(found) and found.count.at_most() > threshold }
  claim all_differ(result)
  claim every a: Item, b: Item, c: Item {
    if a != b and @count(a, b, c).at_most() > threshold >= @counts.cutoff {
      any found in result { found.is_of(a, b, c) }
    }
  }

  var combinations = List<Combination<Item>>()
  for group, count in @counts.survivors {
    invariant every found in combinations {
      @agrees_with(found) and found.count.at_most() > threshold
    }

    invariant every a: Item, b: Item, c: Item {
      if a != b
          and @count(a, b, c).at_most() > threshold >= @counts.cutoff
          and @find_group(a, b, c) is some(theirs) {
        _rest.has(theirs) or any found in combinations { found.is_of(a, b, c) }
      }
    }

    invariant all_differ(combinations)
    invariant every found in combinations {
      @find_group(found.items[0], found.items[1], found.items[found.items.size - 1]) is some(theirs)
        and not _rest.has(theirs)
    }

    if group is :single(_) or count.at_most() <= threshold { continue }
    combinations.push(Combination { items: @items_of(group), count })
  }

  combinations
}

fn Combinations.items_of(self, group: Group) -> List<Item> {
  proved require @counts.survivors.has(group)

  match group {
    :single(a) => [@ids.items[a]]
    :pair(a, b) => [@ids.items[a], @ids.items[b]]
    :triple(a, b, c) => [@ids.items[a], @ids.items[b], @ids.items[c]]
  }
}
