// Exact ratios, for quotients of two shares. Each side is a product of two counts, so it may not
// fit in an Int, and the cross products that compare two ratios may not even fit in an i128.

import ./shares { Fraction, Lift }

pub data Ratio { numerator: i128, denominator: i128 } where numerator >= 0 and denominator > 0

pub fn Ratio.of(lift: Lift) -> Ratio { Ratio { numerator: lift.units, denominator: shares.whole } }

pub fn Ratio.is_above(self, other: Ratio) -> Bool {
  claim result == (@numerator * other.denominator > other.numerator * @denominator)

  // Scaling to the smaller denominator can't overflow.
  if @denominator <= other.denominator {
    @numerator > (other.numerator.mul_div(@denominator, other.denominator, :floor) else never)
  } else {
    (@numerator.mul_div(other.denominator, @denominator, :ceiling) else never) > other.numerator
  }
}

// Whether it's at most a billion, which a Fraction can hold.
pub spec fn Ratio.is_reportable(self) -> Bool { @numerator <= shares.whole * @denominator }

// The largest Fraction that's no more than this.
pub fn Ratio.rounded_down(self) -> Lift {
  proved require @is_reportable()
  claim shares.is_rounded_down(result, @numerator, @denominator)

  Fraction.units(Int(@numerator.mul_div(shares.whole, @denominator, :floor) else never))
}

// The smallest Fraction that's no less than this.
pub fn Ratio.rounded_up(self) -> Lift {
  proved require @is_reportable()
  claim shares.is_rounded_up(result, @numerator, @denominator)

  Fraction.units(Int(@numerator.mul_div(shares.whole, @denominator, :ceiling) else never))
}
