// The associations that beat chance. In the claims, the given items are `a` and `b`, which are the
// same if there's only one, and the companion is `c`.

part of together

// Bounds on a reliability divided by the companion's share of all the baskets.
pub data LiftRange { at_least: Lift, at_most: Lift }

// One or two items, and a different one that accompanies them.
pub data Association<Item: Owned> {
  given: List<Item>,  // In no particular order.
  companion: Item,
  count: Count,  // Of the baskets that had them all.
  reliability: Reliability,
  lift: LiftRange,
  is_certain: Bool,  // Whether it passes even at the least favorable end of each range.
} where 1 <= given.size <= 2

// Returns every association that may pass, with the highest lower end of lift first. To pass:
// 1. Its combination is in more than `share` of the baskets.
// 2. Its reliability is above `reliability`.
// 3. Its lift is above `lift`.
// 4. If it has two given items, it's more than `lift` times as reliable as each of them alone.
pub fn Counter.associations(
  self,
  share: Share,
  reliability: Share = 0.5,
  lift: Lift = 1.1,
) -> List<Association<Item>> fails ShareTooSmall {
  spec asked = Thresholds { share, reliability, lift }

  claim fails == (share <= @error)

  // Whatever has been forgotten, none that truly passes is left out, and none is misreported.
  claim if succeeds {
    every a: Item, b: Item, c: Item {
      if @accepted.passes(a, b, c, asked) {
        any found in result { found.is_of(a, b, c) }
      }
    }
  }

  claim if succeeds {
    every found in result { @is_true_association(found, asked) }
  }

  // It lists just those that pass at the most favorable ends, with the ranges that the counts give.
  claim if succeeds {
    every found in result { @agrees_with(found, asked) }
  }

  claim if succeeds {
    every a: Item, b: Item, c: Item {
      if @may_pass(a, b, c, asked) {
        any found in result { found.is_of(a, b, c) }
      }
    }
  }

  // None is listed twice, and the highest lower end of lift comes first, even before it's rounded.
  claim if succeeds {
    every j in 0..result.size {
      every i in 0..j {
        not result[i].is_of(result[j].a(), result[j].b(), result[j].companion)
      }
    }
  }

  claim if succeeds {
    every i in 1..result.size { @is_in_order(result[i - 1], result[i]) }
  }

  if share <= @error { fail ShareTooSmall { share, error: @error } }
  prove every a: Item, b: Item, c: Item {
    if @accepted.passes(a, b, c, asked) { @may_pass(a, b, c, asked) }
  } by {
    what_truly_passes_may_pass(self, a, b, c, asked)
  }

  if @baskets == 0 {
    prove every a: Item, b: Item, c: Item { not @may_pass(a, b, c, asked) }
    return []
  }

  thresholds = Thresholds { share, reliability, lift }
  passing = findings.find(@combinations.counts, @baskets, thresholds)
  listed = passing.map(finding => @association(finding, thresholds))

  prove listed.size == passing.size
  prove every i in 0..listed.size {
    @is_named_by(listed[i], passing[i].link) and @agrees_with(listed[i], asked)
  }

  prove every i in 0..listed.size {
    @measures_of(listed[i], :lower) == passing[i].evidence.measures(:lower)
  }

  prove every a: Item, b: Item, c: Item {
    if @may_pass(a, b, c, asked) {
      any finding in passing { @link_of(a, b, c) == finding.link }
    }
  } by {
    passing_link_is_held(self, a, b, c, asked)
  }

  prove every a: Item, b: Item, c: Item {
    if @may_pass(a, b, c, asked) {
      any found in listed { found.is_of(a, b, c) }
    }
  } by {
    found_link_is_listed(self, passing, listed, a, b, c)
  }

  prove every i in 1..listed.size { @is_in_order(listed[i - 1], listed[i]) } by {
    exact_order_is_enough(self, listed[i - 1], listed[i], asked)
  }

  prove every found in listed { @is_true_association(found, asked) } by {
    what_agrees_is_true(self, found, asked)
  }

  listed
}

spec fn Association.a(self) -> Item { @given[0] }
spec fn Association.b(self) -> Item { @given[@given.size - 1] }

spec fn Association.is_of<Item: Key + Owned>(self, a: Item, b: Item, c: Item) -> Bool {
  @companion == c and (@a() == a and @b() == b or @a() == b and @b() == a)
}

// What the counts say at this end. A share that the reliability is compared with is at its other
// end.
spec fn Counter.measures(self, a: Item, b: Item, c: Item, end: End) -> Measures {
  Measures {
    frequency: end.portion(@combinations.count(a, b, c), @baskets),
    reliability: @reliability(a, b, c, end),
    chance: end.opposite().portion(@combinations.count(c, c, c), @baskets),
    alone: if a == b {
      none
    } else {
      (@reliability(a, a, c, end.opposite()), @reliability(b, b, c, end.opposite()))
    },
  }
}

spec fn Counter.reliability(self, a: Item, b: Item, c: Item, end: End) -> Portion {
  end.portion(@combinations.count(a, b, c), @combinations.count(a, b, b).at_most())
}

spec fn Counter.measures_of(self, found: Association<Item>, end: End) -> Measures {
  @measures(found.a(), found.b(), found.companion, end)
}

spec fn Counter.may_pass(self, a: Item, b: Item, c: Item, asked: Thresholds) -> Bool {
  opaque
  c != a and c != b and @measures(a, b, c, :upper).passes(asked)
}

// Whether it may pass, and has the count, the ranges and the mark that the counts give it.
spec fn Counter.agrees_with(self, found: Association<Item>, asked: Thresholds) -> Bool {
  opaque
  lower = @measures_of(found, :lower)
  upper = @measures_of(found, :upper)
  found.given.size == (if found.a() == found.b() { 1 } else { 2 })
    and @may_pass(found.a(), found.b(), found.companion, asked)
    and found.is_certain == lower.passes(asked)
    and found.count == @combinations.count(found.a(), found.b(), found.companion)
    and lower.reliability.rounds_down_to(found.reliability.at_least)
    and upper.reliability.rounds_up_to(found.reliability.at_most)
    and lower.lift().rounds_down_to(found.lift.at_least)
    and upper.lift().rounds_up_to(found.lift.at_most)
}

// Whether the true reliability and lift are in their ranges, and it truly passes if it's certain.
spec fn Counter.is_true_association(self, found: Association<Item>, asked: Thresholds) -> Bool {
  opaque
  truth = @accepted.measures(found.a(), found.b(), found.companion)
  truth.reliability.is_within(found.reliability.at_least, found.reliability.at_most)
    and truth.lift().is_within(found.lift.at_least, found.lift.at_most)
    and if found.is_certain {
      @accepted.passes(found.a(), found.b(), found.companion, asked)
    }
}

spec fn Counter.is_in_order(self, earlier: Association<Item>, later: Association<Item>) -> Bool {
  opaque
  @measures_of(later, :lower).lift().is_at_most(@measures_of(earlier, :lower).lift())
    and later.lift.at_least <= earlier.lift.at_least
}

fn Counter.association(self, finding: Finding, thresholds: Thresholds) -> Association<Item> {
  proved require finding.qualifies(@combinations.counts, @baskets, thresholds)
  proved require thresholds.share > @error

  claim @is_named_by(result, finding.link) and @agrees_with(result, thresholds)
  claim @measures_of(result, :lower) == finding.evidence.measures(:lower)

  Finding { link, evidence } = finding
  items = @combinations.ids.items

  // The share exceeds the error setting, so the companion was seen in over a billionth of the
  // baskets.
  prove @baskets <= shares.whole * evidence.chance.count.seen
  proof lift_is_reportable(evidence)
  proof evidence_agrees(self, link, :lower)
  proof evidence_agrees(self, link, :upper)

  Association {
    given: if link.a == link.b { [items[link.a]] } else { [items[link.a], items[link.b]] },
    companion: items[link.companion],
    count: evidence.reliability.count,
    reliability: Reliability.of(evidence.reliability.count, evidence.reliability.out_of),
    lift: LiftRange {
      at_least: evidence.lift(:lower).rounded_down(),
      at_most: evidence.lift(:upper).rounded_up(),
    },
    is_certain: evidence.passes(thresholds, :lower),
  }
}
