// In floats, 0.57 * 100 is just under 57.
expect part_of(100, 0.57) == 57
expect part_of(100, 0.569999999) == 56
expect part_of(Int.max_value(), 0.5) == Int.max_value() / 2

expect rounded_down(2, 3) == 0.666666666 and rounded_up(2, 3) == 0.666666667
expect rounded_down(1, 4) == 0.25 and rounded_up(1, 4) == 0.25
expect rounded_down(1, Int.max_value()) == 0 and rounded_up(1, Int.max_value()) == 0.000000001
