// Why lossy counting needs little memory. This file is only for proofs.
//
// A count that has lasted while the cutoff rose by n has been seen more than n times. An interval
// supplies only so many appearances, so the older the counts, the fewer of them there can be.
//
// Below, `start` is a value of the cutoff. A count's `maybe_missed` is the one that it started at.

import ./groups { Group }
import ./lossy { Count, LossyCounts, seen_since }

// `baskets` have been counted, and none of them updated more than `per_basket` counts.
pub spec data Workload {
  baskets: Int,
  per_basket: Int,
  interval: Int,           // A sweep is due after each of these.
  longest_interval: Int,   // No sweep has come more than one interval early, even for this one.
  was_lowered_late: Bool,  // If not, no sweep has come early at all for `interval`.
}

// The fewest baskets that there can have been when the cutoff reached `start`.
pub spec fn Workload.earliest(self, start: Int) -> Int {
  max((start - 1) * @longest_interval, if @was_lowered_late { 0 } else { start * @interval })
}

// The most appearances that can be counted in one interval.
pub spec fn Workload.supply(self) -> Int { @per_basket * @interval }

// Whether the counts since any `start` hold no more than the baskets since then gave.
pub spec fn Workload.accounts_for(self, counts: LossyCounts<Group>) -> Bool {
  opaque
  @per_basket >= 0
    and 0 < @interval <= @longest_interval
    and @earliest(counts.cutoff) <= @baskets
    and every start in 0..=counts.cutoff {
      counts.seen_since(start) <= @per_basket * (@baskets - @earliest(start))
    }
}

pub proof fn basket_is_accounted_for(
  earlier: Workload,
  before: LossyCounts<Group>,
  later: Workload,
  after: LossyCounts<Group>,
) {
  require earlier.accounts_for(before), after.cutoff == before.cutoff
  require later
    == Workload { ..earlier, baskets: earlier.baskets + 1, per_basket: later.per_basket }
  require later.per_basket >= earlier.per_basket, after.grew_by_at_most(before, later.per_basket)

  claim later.accounts_for(after)
}

// This covers a change of interval too, however far it moves the cutoff.
pub proof fn sweep_is_accounted_for(
  earlier: Workload,
  before: LossyCounts<Group>,
  later: Workload,
  after: LossyCounts<Group>,
) {
  require earlier.accounts_for(before), after.grew_by_at_most(before, 0)
  require later.baskets == earlier.baskets, later.per_basket == earlier.per_basket
  require 0 < later.interval <= later.longest_interval <= earlier.longest_interval
  require later.was_lowered_late
    or not earlier.was_lowered_late and (later.interval <= earlier.interval or before.cutoff == 0)
  require after.cutoff == before.cutoff
    or after.cutoff > before.cutoff and later.earliest(after.cutoff) <= later.baskets

  claim later.accounts_for(after)

  prove every start: Int { start <= before.cutoff or before.seen_since(start) == 0 }
}

pub proof fn is_limited(work: Workload, counts: LossyCounts<Group>) {
  spec due = work.baskets / work.interval

  require work.accounts_for(counts), counts.cutoff >= due

  claim counts.survivors.size <= work.supply() * (1 + binary_digits(due))
  claim counts.survivors.size
    <= work.supply() * (if work.was_lowered_late { 2 } else { 1 }) + counts.repeated()

  // Whatever has been seen only once has come since the last sweep.
  prove counts.survivors.size <= counts.seen_since(counts.cutoff) + counts.repeated()

  prove every start in 1..=due + 1 {
    counts.seen_since(start) <= work.supply() * (due + 2 - start)
  } by {
    one_interval_is_spare(work, counts, start)
  }

  each_doubling_adds_an_interval(counts.survivors.values(), due, work.supply(), 1, 0)
}

// The counts since any `start` have had at most one interval more than was due.
proof fn one_interval_is_spare(work: Workload, counts: LossyCounts<Group>, start: Int) {
  spec due = work.baskets / work.interval

  require work.accounts_for(counts), 1 <= start <= due + 1

  claim counts.seen_since(start) <= work.supply() * (due + 2 - start)

  prove work.baskets - work.earliest(start) <= work.interval * (due + 2 - start)
}

spec fn started_since(counts: [Count], start: Int) -> Int {
  counts.count(count => count.maybe_missed >= start)
}

// The number of binary digits in n, which is log2(n + 1), rounded up.
pub spec fn binary_digits(n: Int) -> Int {
  claim result >= 0

  if n <= 0 { 0 } else { 1 + binary_digits(n / 2) }
}

// Whether these counts have survived this cutoff, with at most `supply` appearances for each
// interval. Any sweep may have come an interval early.
spec fn are_survivors(counts: [Count], cutoff: Int, supply: Int) -> Bool {
  cutoff >= 0
    and supply >= 0
    and (every count in counts { count.seen > 0 and count.at_most() > cutoff })
    and seen_since(counts, 0) <= supply * (cutoff + 1)
    and every start in 1..=cutoff + 1 { seen_since(counts, start) <= supply * (cutoff + 2 - start) }
}

// Looking back over twice as many intervals adds at most one interval's supply to the limit. The
// counts of the latest `intervals` number at most `spent`, plus one for each `intervals`
// appearances.
proof fn each_doubling_adds_an_interval(
  counts: [Count],
  cutoff: Int,
  supply: Int,
  intervals: Int,
  spent: Int,
) {
  require are_survivors(counts, cutoff, supply), intervals >= 1
  require (started_since(counts, cutoff + 2 - intervals) - spent) * intervals
    <= seen_since(counts, cutoff + 2 - intervals)

  claim counts.size <= spent + supply * (1 + binary_digits(cutoff / intervals))
  decreases max(0, cutoff + 1 - intervals)

  start = cutoff + 2 - intervals
  if intervals > cutoff {
    older_were_seen_more(counts, min(0, start), start, intervals)
  } else {
    recent_supply(counts, cutoff, supply, 2 * intervals)
    older_were_seen_more(counts, start - intervals, start, intervals)
    each_doubling_adds_an_interval(counts, cutoff, supply, 2 * intervals, spent + supply)
    prove cutoff / (2 * intervals) == cutoff / intervals / 2
  }
}

// The supply limits any number of latest intervals, even more than there have been.
proof fn recent_supply(counts: [Count], cutoff: Int, supply: Int, intervals: Int) {
  require are_survivors(counts, cutoff, supply), intervals >= 1

  claim seen_since(counts, cutoff + 2 - intervals) <= supply * intervals
}

proof fn older_were_seen_more(counts: [Count], from: Int, to: Int, times: Int) {
  require from <= to, every count in counts { count.maybe_missed >= to or count.seen >= times }

  claim (started_since(counts, from) - started_since(counts, to)) * times
    <= seen_since(counts, from) - seen_since(counts, to)

  if counts.size > 0 {
    older_were_seen_more(counts[..counts.size - 1], from, to, times)
  }
}
