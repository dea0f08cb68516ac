// What it means for an association to pass, in exact arithmetic. Only claims use this, and they
// apply it both to the true counts and to the ends of the ranges.

import ./evidence { Thresholds }
import ./shares { Fraction }

// The fraction part / total.
pub spec data Portion { part: Int, total: Int }

pub spec fn Portion.is_positive(self) -> Bool { @part > 0 and @total > 0 }

pub spec fn Portion.is_above(self, limit: Fraction) -> Bool {
  @part * shares.whole > limit.units * @total
}

pub spec fn Portion.is_at_most(self, other: Portion) -> Bool {
  @part * other.total <= other.part * @total
}

pub spec fn Portion.rounds_down_to(self, rounded: Fraction) -> Bool {
  shares.is_rounded_down(rounded, @part, @total)
}

pub spec fn Portion.rounds_up_to(self, rounded: Fraction) -> Bool {
  shares.is_rounded_up(rounded, @part, @total)
}

pub spec fn Portion.divided_by(self, base: Portion) -> Portion {
  Portion { part: @part * base.total, total: @total * base.part }
}

pub spec data Measures {
  frequency: Portion,          // The combination's share of all the baskets.
  reliability: Portion,        // The companion's share of the given items' baskets.
  chance: Portion,             // The companion's share of all the baskets.
  alone: (Portion, Portion)?,  // The reliability of each given item, if there are two.
}

pub spec fn Measures.lift(self) -> Portion { @reliability.divided_by(@chance) }

pub spec fn Measures.passes(self, thresholds: Thresholds) -> Bool {
  @frequency.is_above(thresholds.share)
    and @reliability.is_above(thresholds.reliability)
    and @lift().is_above(thresholds.lift)
    and if @alone is some((a, b)) {
      @reliability.divided_by(a).is_above(thresholds.lift)
        and @reliability.divided_by(b).is_above(thresholds.lift)
    }
}

pub proof fn order_is_transitive(low: Portion, middle: Portion, high: Portion) {
  require low.total >= 0, middle.total > 0, high.total >= 0

  claim if low.is_at_most(middle) and middle.is_at_most(high) { low.is_at_most(high) }
}

pub proof fn rounding_keeps_order(low: Portion, high: Portion) {
  claim every a: Fraction, b: Fraction {
    if low.is_at_most(high) and low.rounds_down_to(a) and high.rounds_down_to(b) { a <= b }
  }
}
