import big { Integer }

fn ratio(numerator: i128, denominator: i128) -> Ratio { Ratio { numerator, denominator } }

const huge = i128.max_value()

// A tie isn't above.
expect not ratio(3, 2).is_above(Ratio.of(1.5)) and ratio(3, 2).is_above(Ratio.of(1.499999999))
expect not ratio(huge, huge).is_above(ratio(huge - 1, huge - 1))

expect ratio(huge - 1, huge).is_above(ratio(huge - 2, huge - 1))
expect not ratio(1, huge).is_above(ratio(huge, 1)) and ratio(huge, 1).is_above(ratio(1, huge))

expect ratio(7, 3).rounded_down() == 2.333333333 and ratio(7, 3).rounded_up() == 2.333333334
expect ratio(3, 2).rounded_down() == 1.5 and ratio(3, 2).rounded_up() == 1.5

expect ratio(huge, huge - 1).rounded_down() == 1
  and ratio(huge, huge - 1).rounded_up() == 1.000000001

expect ratio(1_000_000_000, 1).rounded_up() == 1_000_000_000

test "ratios compare as their cross products do" (a: Ratio, b: Ratio) {
  left = Integer.from_i128(a.numerator).mul(Integer.from_i128(b.denominator))
  right = Integer.from_i128(b.numerator).mul(Integer.from_i128(a.denominator))
  expect a.is_above(b) == (left.compare(right) > 0)
}
