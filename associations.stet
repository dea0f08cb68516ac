// The associations that beat chance.

part of together

// Bounds on a reliability divided by the companion's share of all the baskets.
pub data LiftRange { at_least: Lift, at_most: Lift }

// One or two items, and a different one that accompanies them.
pub data Association<Item: Owned> {
  given: List<Item>,  // In no particular order.
  companion: Item,
  count: Count,  // Of the baskets that had them all.
  reliability: Reliability,
  lift: LiftRange,
  is_certain: Bool,  // Whether it passes even at the least favorable end of each range.
}

// Returns every association that may pass, with the highest lower end of lift first. To pass:
// 1. Its combination is in more than `share` of the baskets.
// 2. Its reliability is above `reliability`.
// 3. Its lift is above `lift`.
// 4. If it has two given items, it's more than `lift` times as reliable as each of them alone.
pub fn Counter.associations(
  self,
  share: Share,
  reliability: Share = 0.5,
  lift: Lift = 1,
) -> List<Association<Item>> fails ShareTooSmall {
  if share <= @error { fail ShareTooSmall { share, error: @error } }
  if @baskets == 0 { return [] }

  thresholds = Thresholds { share, reliability, lift }
  findings.find(@combinations.counts, @baskets, thresholds)
    .map(finding => @association(finding, thresholds))
}

fn Counter.association(self, finding: Finding, thresholds: Thresholds) -> Association<Item> {
  Finding { link, evidence } = finding
  items = @combinations.ids.items
  Association {
    given: if link.a == link.b { [items[link.a]] } else { [items[link.a], items[link.b]] },
    companion: items[link.companion],
    count: evidence.reliability.count,
    reliability: Reliability.of(evidence.reliability.count, evidence.reliability.out_of),
    lift: LiftRange {
      at_least: evidence.lift(:lower).rounded_down(),
      at_most: evidence.lift(:upper).rounded_up(),
    },
    is_certain: evidence.passes(thresholds, :lower),
  }
}
