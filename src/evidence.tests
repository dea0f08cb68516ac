// The counts are multiples of a scale. The largest makes a stream of nearly 2^56 baskets, which is
// as long as a counter allows, and far longer than a test could feed in.
const scales: List<Int> = [1, 1_000_003, (1 << 56) / 100]

fn rate(seen: Int, maybe_missed: Int, out_of: Int, scale: Int) -> Rate {
  Rate {
    count: Count { seen: seen * scale, maybe_missed: maybe_missed * scale },
    out_of: out_of * scale,
  }
}

// Its frequency is 0.3 to 0.4, its reliability 0.6 to 0.8, and its lift 1.5 to 2.5.
fn with_one_given(scale: Int) -> Evidence {
  Evidence {
    frequency: rate(30, 10, 100, scale),
    reliability: rate(30, 10, 50, scale),
    chance: rate(32, 8, 100, scale),
    alone: none,
  }
}

const least: Lift = 0.000000001
const lenient = Thresholds { share: 0, reliability: 0, lift: 0 }

test "each threshold is passed by the least margin, and not by a tie" {
  evidence = with_one_given(each(scales))
  ends: List<(End, Thresholds)> = [
    (:lower, Thresholds { share: 0.3, reliability: 0.6, lift: 1.5 }),
    (:upper, Thresholds { share: 0.4, reliability: 0.8, lift: 2.5 }),
  ]

  for (end, tie) in ends {
    under = Thresholds {
      share: tie.share - least,
      reliability: tie.reliability - least,
      lift: tie.lift - least,
    }

    expect evidence.passes(under, end)
    expect not evidence.passes(Thresholds { ..under, share: tie.share }, end)
    expect not evidence.passes(Thresholds { ..under, reliability: tie.reliability }, end)
    expect not evidence.passes(Thresholds { ..under, lift: tie.lift }, end)
  }
}

test "two given items have to beat the more reliable of them alone" {
  scale = each(scales)
  strong = rate(40, 10, 100, scale)
  weak = rate(30, 10, 100, scale)
  evidence = Evidence { ..with_one_given(scale), alone: each((strong, weak), (weak, strong)) }
  expect evidence.passes(Thresholds { ..lenient, lift: 1.199999999 }, :lower)
  expect not evidence.passes(Thresholds { ..lenient, lift: 1.2 }, :lower)
  expect evidence.passes(Thresholds { ..lenient, lift: 1.999999999 }, :upper)
  expect not evidence.passes(Thresholds { ..lenient, lift: 2 }, :upper)
}

test "one basket in the longest stream breaks a tie" {
  tied = with_one_given(scales[2])
  evidence = Evidence { ..tied, chance: Rate { ..tied.chance, out_of: tied.chance.out_of + 1 } }
  expect evidence.passes(Thresholds { ..lenient, lift: 1.5 }, :lower)
  expect evidence.lift(:lower).is_above(tied.lift(:lower))
  expect evidence.lift(:lower).rounded_down() == 1.5
  expect evidence.lift(:upper).rounded_up() == 2.500000001
}

test "the largest lift that can be asked for is too much" {
  thresholds = Thresholds { ..lenient, lift: shares.Fraction.units(Int.max_value()) }
  expect not with_one_given(each(scales)).passes(thresholds, :upper)
}
