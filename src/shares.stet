// Shares of a number of baskets. They're exact decimals, since a float's rounding could put a
// count on the wrong side of a threshold.

pub type Fraction = Decimal(9)

// From 0 for none to 1 for all, so 0.05 is 5%.
pub type Share = Fraction where 0 <= it <= 1

// The share of the baskets by which a count may be uncertain. With 0 nothing could be dropped, and
// with 1 no share could be asked for.
pub type ErrorShare = Fraction where 0 < it < 1

// How many times as large one share is as another, so 1 means that they're the same.
pub type Lift = Fraction where it >= 0

// The `units` of a share of 1.
pub const whole = 1_000_000_000

// The largest count that's no more than this share of the total.
pub fn part_of(total: Int, share: Share) -> Int {
  require total >= 0

  claim result * whole <= total * share.units < (result + 1) * whole

  total.mul_div(share.units, whole, :floor) else never
}

pub spec fn is_rounded_down(share: Fraction, part: Int, total: Int) -> Bool {
  share.units * total <= part * whole < (share.units + 1) * total
}

pub spec fn is_rounded_up(share: Fraction, part: Int, total: Int) -> Bool {
  (share.units - 1) * total < part * whole <= share.units * total
}

// The largest share that's no more than part / total.
pub fn rounded_down(part: Int, total: Int) -> Share {
  require 0 <= part <= total, total > 0

  claim is_rounded_down(result, part, total)

  Fraction.units(whole.mul_div(part, total, :floor) else never)
}

// The smallest share that's no less than part / total.
pub fn rounded_up(part: Int, total: Int) -> Share {
  require 0 <= part <= total, total > 0

  claim is_rounded_up(result, part, total)

  1 - rounded_down(total - part, total)
}

pub proof fn rounding_keeps_order(smaller: Int, larger: Int, total: Int) {
  require smaller <= larger

  claim every a: Share, b: Share {
    if is_rounded_down(a, smaller, total) and is_rounded_down(b, larger, total) { a <= b }
  }
}
