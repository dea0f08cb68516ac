// How reliably one item accompanies others, as both suggestions and associations report it.

part of together

// Bounds on the share of the given items' baskets that also had another item. Association rules
// call that share the confidence.
pub data Reliability { at_least: Share, at_most: Share }

// Both ends divide by the given items' upper bound. That's right for the upper end too, because
// whatever their bound overstates, the combination's bound overstates as well.
fn Reliability.of(count: Count, given_at_most: Int) -> Reliability {
  require count.at_most() <= given_at_most, given_at_most > 0

  claim every share: Share {
    (result.at_most <= share) == (count.at_most() * shares.whole <= share.units * given_at_most)
  }

  Reliability {
    at_least: shares.rounded_down(count.seen, given_at_most),
    at_most: shares.rounded_up(count.at_most(), given_at_most),
  }
}

// The range's width in a share's units, less the one that rounding may have added at each end.
spec fn Reliability.inner_width(self) -> Int { @at_most.units - @at_least.units - 2 }
