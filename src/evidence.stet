// What the counts say about one association, and whether that's enough for it to pass.

import ./lossy { Count }
import ./measures { Measures, Portion }
import ./ratios { Ratio }
import ./shares { Lift, Share }

// What an association has to be above.
pub data Thresholds { share: Share, reliability: Share, lift: Lift }

// An end of a range. The upper one is the most favorable.
pub type End = lower | upper

// One end of the range of count / total.
pub spec fn End.portion(self, count: Count, total: Int) -> Portion {
  Portion { part: if self is :lower { count.seen } else { count.upper_bound() }, total }
}

pub spec fn End.opposite(self) -> End {
  if self is :lower { :upper } else { :lower }
}

// How many of some baskets had something. If their number is uncertain, `out_of` is its upper
// bound.
pub data Rate { count: Count, out_of: Int } where count.seen > 0 and out_of > 0

fn Rate.at(self, end: End) -> Ratio {
  match end {
    :lower => Ratio { numerator: @count.seen, denominator: @out_of }
    :upper => Ratio { numerator: @count.at_most(), denominator: @out_of }
  }
}

// How many times as high this rate is as the base. That's lowest where the base is highest.
fn Rate.over(self, base: Rate, end: End) -> Ratio {
  (part, base_part) = match end {
    :lower => (@count.seen, base.count.at_most())
    :upper => (@count.at_most(), base.count.seen)
  }

  Ratio { numerator: i128(part) * base.out_of, denominator: i128(@out_of) * base_part }
}

pub data Evidence {
  frequency: Rate,       // The combination, in all the baskets.
  reliability: Rate,     // The companion, in the given items' baskets.
  chance: Rate,          // The companion, in all the baskets.
  alone: (Rate, Rate)?,  // The companion, in each given item's baskets, if there are two of those.
}

pub spec fn Evidence.measures(self, end: End) -> Measures {
  other_end = end.opposite()
  Measures {
    frequency: end.portion(@frequency.count, @frequency.out_of),
    reliability: end.portion(@reliability.count, @reliability.out_of),
    chance: other_end.portion(@chance.count, @chance.out_of),
    alone: if @alone is some((a, b)) {
      (other_end.portion(a.count, a.out_of), other_end.portion(b.count, b.out_of))
    } else {
      none
    },
  }
}

pub fn Evidence.lift(self, end: End) -> Ratio {
  claim @measures(end).lift() == Portion { part: result.numerator, total: result.denominator }

  @reliability.over(@chance, end)
}

// Whether it meets all four tests at this end of each range.
pub fn Evidence.passes(self, thresholds: Thresholds, end: End) -> Bool {
  claim result == @measures(end).passes(thresholds)

  lift = Ratio.of(thresholds.lift)
  @frequency.at(end).is_above(Ratio.of(thresholds.share))
    and @reliability.at(end).is_above(Ratio.of(thresholds.reliability))
    and @lift(end).is_above(lift)
    and match @alone {
      none => true
      some((a, b)) =>
        @reliability.over(a, end).is_above(lift) and @reliability.over(b, end).is_above(lift)
    }
}

// A lift is at most one over the companion's share of the baskets.
pub proof fn lift_is_reportable(evidence: Evidence) {
  require evidence.reliability.count.at_most() <= evidence.reliability.out_of
  require evidence.chance.out_of <= shares.whole * evidence.chance.count.seen

  claim evidence.lift(:lower).is_reportable() and evidence.lift(:upper).is_reportable()
}

// The upper end holds too, so long as the count's bound overstates as much as the total's does.
pub proof fn portion_is_between_ends(count: Count, out_of: Int, truth: Portion) {
  require 0 < count.seen <= truth.part <= truth.total
  require 0 <= out_of - truth.total <= count.at_most() - truth.part

  claim End.lower.portion(count, out_of).rises_to(truth)
  claim truth.rises_to(End.upper.portion(count, out_of))
}
