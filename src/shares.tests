expect baskets_per_miss(0.001) == 1000
expect baskets_per_miss(0.3) == 4
expect baskets_per_miss(0.000000001) == 1_000_000_000
expect baskets_per_miss(0.999999999) == 2
