// The lemmas behind the claims in associations.stet.

part of together

// Returns none if one of the items isn't held.
spec fn Counter.link_of(self, a: Item, b: Item, c: Item) -> Link? {
  by_item = @combinations.ids.by_item
  a_id = try by_item.get(a)
  b_id = try by_item.get(b)
  Link { a: min(a_id, b_id), b: max(a_id, b_id), companion: try by_item.get(c) }
}

spec fn Counter.is_named_by(self, found: Association<Item>, link: Link) -> Bool {
  by_item = @combinations.ids.by_item
  by_item.get(found.a()) == link.a
    and by_item.get(found.b()) == link.b
    and by_item.get(found.companion) == link.companion
    and link.a <= link.b
}

proof fn what_truly_passes_may_pass<Item: Key + Copy + Owned>(
  counter: Counter<Item>,
  a: Item,
  b: Item,
  c: Item,
  asked: Thresholds,
) {
  require asked.share > counter.error, counter.accepted.passes(a, b, c, asked)

  claim counter.may_pass(a, b, c, asked)

  truth_is_between_ends(counter, a, b, c)
  measures.improving_still_passes(
    counter.accepted.measures(a, b, c),
    counter.measures(a, b, c, :upper),
    asked,
  )
}

proof fn what_agrees_is_true<Item: Key + Copy + Owned>(
  counter: Counter<Item>,
  found: Association<Item>,
  asked: Thresholds,
) {
  require asked.share > counter.error, counter.agrees_with(found, asked)

  claim counter.is_true_association(found, asked)

  lower = counter.measures_of(found, :lower)
  truth = counter.accepted.measures(found.a(), found.b(), found.companion)
  upper = counter.measures_of(found, :upper)
  prove counter.may_pass(found.a(), found.b(), found.companion, asked)
  prove found.count.seen > 0
  truth_is_between_ends(counter, found.a(), found.b(), found.companion)
  measures.improving_still_passes(lower, truth, asked)
  measures.improving_still_passes(truth, upper, asked)
  measures.rounded_range_holds(
    lower.reliability, truth.reliability, upper.reliability, found.reliability.at_least,
    found.reliability.at_most,
  )
  measures.rounded_range_holds(
    lower.lift(),
    truth.lift(),
    upper.lift(),
    found.lift.at_least,
    found.lift.at_most,
  )
}

proof fn truth_is_between_ends<Item: Key + Copy + Owned>(
  counter: Counter<Item>,
  a: Item,
  b: Item,
  c: Item,
) {
  require counter.combinations.count(a, b, c).seen > 0

  spec truth = counter.accepted.measures(a, b, c)
  claim counter.measures(a, b, c, :lower).improves_to(truth)
  claim truth.improves_to(counter.measures(a, b, c, :upper))

  kept = counter.combinations
  combinations.parts_of_survivors_survive(kept, a, b, c)
  reliability_is_between_ends(counter, a, b, c)
  reliability_is_between_ends(counter, a, a, c)
  reliability_is_between_ends(counter, b, b, c)
  portion_is_between_ends(kept.count(a, b, c), counter.baskets, truth.frequency)

  // The number of baskets is exact, so the companion's share is just as easy.
  portion_is_between_ends(kept.count(c, c, c), counter.baskets, truth.chance)
}

proof fn reliability_is_between_ends<Item: Key + Copy + Owned>(
  counter: Counter<Item>,
  a: Item,
  b: Item,
  c: Item,
) {
  require counter.combinations.count(a, b, c).seen > 0

  spec truth = counter.accepted.reliability(a, b, c)
  claim counter.reliability(a, b, c, :lower).rises_to(truth)
  claim truth.rises_to(counter.reliability(a, b, c, :upper))

  kept = counter.combinations
  portion_is_between_ends(kept.count(a, b, c), kept.count(a, b, b).at_most(), truth)
}

// Whatever was dropped is under the share, so an association that may pass is among those searched.
proof fn passing_link_is_held<Item: Key + Copy + Owned>(
  counter: Counter<Item>,
  a: Item,
  b: Item,
  c: Item,
  asked: Thresholds,
) {
  require asked.share > counter.error, counter.baskets > 0, counter.may_pass(a, b, c, asked)

  spec counts = counter.combinations.counts
  claim counter.link_of(a, b, c) is some(link)
    and link.is_held(counts)
    and link.evidence(counts, counter.baskets).measures(:upper).passes(asked)

  prove counter.combinations.count(a, b, c).seen > 0
  order_of_given_is_ignored(counter, a, b, c, asked)
  if counter.link_of(a, b, c) is some(link) { evidence_agrees(counter, link, :upper) }
}

proof fn order_of_given_is_ignored<Item: Key + Copy + Owned>(
  counter: Counter<Item>,
  a: Item,
  b: Item,
  c: Item,
  asked: Thresholds,
) {
  claim counter.measures(a, b, c, :upper).passes(asked)
    == counter.measures(b, a, c, :upper).passes(asked)

  prove counter.combinations.count(a, b, c) == counter.combinations.count(b, a, c)
  prove counter.combinations.count(a, b, b) == counter.combinations.count(b, a, a)
}

proof fn found_link_is_listed<Item: Key + Copy + Owned>(
  counter: Counter<Item>,
  passing: [Finding],
  listed: [Association<Item>],
  a: Item,
  b: Item,
  c: Item,
) {
  require listed.size == passing.size
  require every i in 0..listed.size { counter.is_named_by(listed[i], passing[i].link) }
  require any finding in passing { counter.link_of(a, b, c) == finding.link }

  claim any found in listed { found.is_of(a, b, c) }
}

proof fn exact_order_is_enough<Item: Key + Copy + Owned>(
  counter: Counter<Item>,
  earlier: Association<Item>,
  later: Association<Item>,
  asked: Thresholds,
) {
  spec high = counter.measures_of(earlier, :lower).lift()
  spec low = counter.measures_of(later, :lower).lift()

  require counter.agrees_with(earlier, asked),
    counter.agrees_with(later, asked),
    low.is_at_most(high)

  claim counter.is_in_order(earlier, later)

  measures.rounding_keeps_order(low, high)
}

// Going by ids gives the same measures as going by items.
proof fn evidence_agrees<Item: Key + Copy + Owned>(counter: Counter<Item>, link: Link, end: End) {
  require link.is_held(counter.combinations.counts), counter.baskets > 0

  spec items = counter.combinations.ids.items
  claim items.has(link.a) and items.has(link.b) and items.has(link.companion)
  claim link.evidence(counter.combinations.counts, counter.baskets).measures(end)
    == counter.measures(items[link.a], items[link.b], items[link.companion], end)
}
