// When a counter sweeps, and how far its past sweeps let the setting be lowered.
//
// A sweep brings the cutoff up to the number of whole intervals in the stream. So one is due at the
// end of each interval, and a raise, which shortens the interval, can move the cutoff far at once.
// A lowering lengthens the interval, and since the cutoff can't fall, that puts off the next sweep.

part of together

// The baskets from one sweep to the next. They're the fewest of which one is within this share.
fn interval_of(error: ErrorShare) -> Int {
  claim (result - 1) * error.units < shares.whole <= result * error.units

  shares.whole.ceil_div(error.units)
}

spec fn Counter.interval(self) -> Int { interval_of(@error) }

// No setting has a longer interval, so as a counter's `longest_interval` it means "no limit yet".
const longest_possible_interval = interval_of(0.000000001)

// It takes a counter's fields, since a whole Counter can't be passed on until its claims hold
// again, and they don't while a sweep is due.
fn sweep_if_due<Item: Key + Copy + Owned>(
  edit kept: Combinations<Item>,
  edit longest_interval: Int,
  baskets: Size,
  error: ErrorShare,
) {
  spec interval = interval_of(error)

  claim kept.counts.cutoff == max(old kept.counts.cutoff, baskets / interval)
  claim if baskets / interval <= old kept.counts.cutoff {
    identical(kept, old kept) and longest_interval == old longest_interval
  }

  claim kept.counts.cutoff == old kept.counts.cutoff
    or kept.counts.cutoff * shares.whole <= error.units * baskets
      and kept.counts.cutoff * interval <= baskets
      and (kept.counts.cutoff - 1) * longest_interval <= baskets
  claim min(interval, old longest_interval) <= longest_interval <= old longest_interval
  claim kept.counts.cutoff > 1 or longest_interval == old longest_interval
  claim kept.counts.grew_by_at_most(old kept.counts, 0)
  claim if (old kept).has_no_unused_ids() { kept.has_no_unused_ids() }
  claim every a: Item, b: Item, c: Item {
    before = (old kept).count(a, b, c)
    kept.count(a, b, c)
      == if before.at_most() > kept.counts.cutoff { before } else { kept.counts.forgotten() }
  }

  due = baskets / interval_of(error)
  if due <= kept.counts.cutoff { return }
  kept.sweep_to(due)

  // With an interval of n, this sweep would have come at `due` × n baskets. The limit on memory
  // lets it be one interval early, so from now on `smallest_error` refuses a setting unless
  // (`due` - 1) × n is at most `baskets`. Any n meets that if `due` is 1.
  if due > 1 {
    longest_interval = min(longest_interval, baskets / (due - 1))
  }
}

// Whether what's forgotten is within this setting's share, and no sweep came too early for it.
spec fn Counter.allows(self, error: ErrorShare) -> Bool {
  @combinations.counts.cutoff * shares.whole <= error.units * @baskets
    and interval_of(error) <= @longest_interval
}

fn Counter.smallest_error(self) -> ErrorShare {
  claim every error: ErrorShare { (error >= result) == @allows(error) }

  // With less, a forgotten count's bounds would be too far apart, and it might be a frequent one.
  cutoff = @combinations.counts.cutoff
  for_bounds = if cutoff == 0 { 0 } else { shares.rounded_up(cutoff, @baskets) }

  // Each lowering puts off the next sweep, so a series of them could let one-offs pile up forever.
  for_memory = shares.rounded_up(1, @longest_interval)
  max(for_bounds, for_memory)
}

proof fn smaller_error_has_fewer_intervals(smaller: ErrorShare, larger: ErrorShare, baskets: Int) {
  require smaller <= larger, baskets >= 0

  claim baskets / interval_of(smaller) <= baskets / interval_of(larger)
}
