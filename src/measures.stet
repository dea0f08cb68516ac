// What it means for an association to pass, in exact arithmetic. Only claims use this, and they
// apply it both to the true counts and to the ends of the ranges.

import ./evidence { Thresholds }
import ./shares { Fraction }

// The fraction part / total.
pub spec data Portion { part: Int, total: Int }

pub spec fn Portion.is_positive(self) -> Bool { @part > 0 and @total > 0 }

pub spec fn Portion.is_above(self, limit: Fraction) -> Bool {
  @part * shares.whole > limit.units * @total
}

pub spec fn Portion.is_at_most(self, other: Portion) -> Bool {
  @part * other.total <= other.part * @total
}

pub spec fn Portion.rounds_down_to(self, rounded: Fraction) -> Bool {
  shares.is_rounded_down(rounded, @part, @total)
}

pub spec fn Portion.rounds_up_to(self, rounded: Fraction) -> Bool {
  shares.is_rounded_up(rounded, @part, @total)
}

pub spec fn Portion.is_within(self, at_least: Fraction, at_most: Fraction) -> Bool {
  @total > 0 and at_least.units * @total <= @part * shares.whole <= at_most.units * @total
}

pub spec fn Portion.divided_by(self, base: Portion) -> Portion {
  Portion { part: @part * base.total, total: @total * base.part }
}

pub spec data Measures {
  frequency: Portion,          // The combination's share of all the baskets.
  reliability: Portion,        // The companion's share of the given items' baskets.
  chance: Portion,             // The companion's share of all the baskets.
  alone: (Portion, Portion)?,  // The reliability of each given item, if there are two.
}

pub spec fn Measures.lift(self) -> Portion { @reliability.divided_by(@chance) }

pub spec fn Measures.passes(self, thresholds: Thresholds) -> Bool {
  @frequency.is_above(thresholds.share)
    and @reliability.is_above(thresholds.reliability)
    and @lift().is_above(thresholds.lift)
    and if @alone is some((a, b)) {
      @reliability.divided_by(a).is_above(thresholds.lift)
        and @reliability.divided_by(b).is_above(thresholds.lift)
    }
}

// Whether both are positive, and the other is at least as large.
pub spec fn Portion.rises_to(self, other: Portion) -> Bool {
  @is_positive() and other.is_positive() and @is_at_most(other)
}

// Whether each of the other's measures is at least as favorable.
pub spec fn Measures.improves_to(self, other: Measures) -> Bool {
  @frequency.rises_to(other.frequency)
    and @reliability.rises_to(other.reliability)
    and other.chance.rises_to(@chance)
    and match (@alone, other.alone) {
      (none, none) => true
      (some((a, b)), some((other_a, other_b))) => other_a.rises_to(a) and other_b.rises_to(b)
      else => false
    }
}

proof fn order_is_transitive(low: Portion, middle: Portion, high: Portion) {
  require low.total >= 0, middle.total > 0, high.total >= 0

  claim if low.is_at_most(middle) and middle.is_at_most(high) { low.is_at_most(high) }
}

pub proof fn rounding_keeps_order(low: Portion, high: Portion) {
  claim every a: Fraction, b: Fraction {
    if low.is_at_most(high) and low.rounds_down_to(a) and high.rounds_down_to(b) { a <= b }
  }
}

pub proof fn rounded_range_holds(
  low: Portion,
  truth: Portion,
  high: Portion,
  at_least: Fraction,
  at_most: Fraction,
) {
  require low.rises_to(truth), truth.rises_to(high)
  require low.rounds_down_to(at_least), high.rounds_up_to(at_most)

  claim truth.is_within(at_least, at_most)

  // Each end was rounded away from the truth.
  order_is_transitive(Portion { part: at_least.units, total: shares.whole }, low, truth)
  order_is_transitive(truth, high, Portion { part: at_most.units, total: shares.whole })
}

proof fn rising_stays_above(low: Portion, high: Portion, limit: Fraction) {
  require low.rises_to(high)

  claim if low.is_above(limit) { high.is_above(limit) }
}

proof fn quotient_rises(
  low: Portion,
  high: Portion,
  high_base: Portion,
  low_base: Portion,
  limit: Fraction,
) {
  require low.rises_to(high), low_base.rises_to(high_base)

  claim low.divided_by(high_base).rises_to(high.divided_by(low_base))
  claim if low.divided_by(high_base).is_above(limit) { high.divided_by(low_base).is_above(limit) }

  rising_stays_above(low.divided_by(high_base), high.divided_by(low_base), limit)
}

pub proof fn improving_still_passes(worse: Measures, better: Measures, thresholds: Thresholds) {
  require worse.improves_to(better)

  claim if worse.passes(thresholds) { better.passes(thresholds) }
  claim worse.lift().rises_to(better.lift())

  rising_stays_above(worse.frequency, better.frequency, thresholds.share)

  // The second test goes just as the first did, and the others divide by a base that has fallen.
  rising_stays_above(worse.reliability, better.reliability, thresholds.reliability)
  quotient_rises(
    worse.reliability, better.reliability, worse.chance, better.chance, thresholds.lift,
  )
  if worse.alone is some((a, b)) and better.alone is some((better_a, better_b)) {
    quotient_rises(worse.reliability, better.reliability, a, better_a, thresholds.lift)
    quotient_rises(worse.reliability, better.reliability, b, better_b, thresholds.lift)
  }
}
