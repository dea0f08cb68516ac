expect interval_of(0.001) == 1000
expect interval_of(0.3) == 4
expect interval_of(0.000000001) == 1_000_000_000
expect interval_of(0.999999999) == 2
