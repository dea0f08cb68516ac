// Why lossy counting needs little memory. This file is only for proofs.
//
// A count that has lasted through n sweeps has been seen more than n times. The baskets between two
// sweeps supply only so many appearances, so the older the counts, the fewer of them there can be.

import ./groups { Group }
import ./lossy { Count, LossyCounts, seen_since }

// `baskets` have been counted, and none of them updated more than `per_basket` counts.
pub spec data Workload {
  baskets: Int,
  per_basket: Int,
  interval: Int,           // A sweep is due after each of these.
  longest_interval: Int,   // No sweep has come more than one interval early, even for this one.
  was_lowered_late: Bool,  // If not, no sweep has come early at all for `interval`.
}

// The fewest baskets that there can have been at this sweep.
pub spec fn Workload.earliest(self, sweep: Int) -> Int {
  max((sweep - 1) * @longest_interval, if @was_lowered_late { 0 } else { sweep * @interval })
}

// The most appearances that can be counted in one interval.
pub spec fn Workload.supply(self) -> Int { @per_basket * @interval }

// Whether the counts that were started since any sweep hold no more than the baskets since then
// gave.
pub spec fn Workload.accounts_for(self, counts: LossyCounts<Group>) -> Bool {
  opaque
  @per_basket >= 0
    and 0 < @interval <= @longest_interval
    and @earliest(counts.sweeps) <= @baskets
    and every sweep in 0..=counts.sweeps {
      counts.seen_since(sweep) <= @per_basket * (@baskets - @earliest(sweep))
    }
}

pub proof fn basket_is_accounted_for(
  earlier: Workload,
  before: LossyCounts<Group>,
  later: Workload,
  after: LossyCounts<Group>,
) {
  require earlier.accounts_for(before), after.sweeps == before.sweeps
  require later
    == Workload { ..earlier, baskets: earlier.baskets + 1, per_basket: later.per_basket }
  require later.per_basket >= earlier.per_basket, after.grew_by_at_most(before, later.per_basket)

  claim later.accounts_for(after)
}

// This covers a change of interval too, with any number of sweeps.
pub proof fn sweep_is_accounted_for(
  earlier: Workload,
  before: LossyCounts<Group>,
  later: Workload,
  after: LossyCounts<Group>,
) {
  require earlier.accounts_for(before), after.grew_by_at_most(before, 0)
  require later.baskets == earlier.baskets, later.per_basket == earlier.per_basket
  require 0 < later.interval <= later.longest_interval <= earlier.longest_interval
  require later.was_lowered_late
    or not earlier.was_lowered_late and (later.interval <= earlier.interval or before.sweeps == 0)
  require after.sweeps == before.sweeps
    or after.sweeps > before.sweeps and later.earliest(after.sweeps) <= later.baskets

  claim later.accounts_for(after)

  prove every sweep: Int { sweep <= before.sweeps or before.seen_since(sweep) == 0 }
}

pub proof fn is_limited(work: Workload, counts: LossyCounts<Group>) {
  spec due = work.baskets / work.interval

  require work.accounts_for(counts), counts.sweeps >= due

  claim counts.survivors.size <= work.supply() * (1 + binary_digits(due))
  claim counts.survivors.size
    <= work.supply() * (if work.was_lowered_late { 2 } else { 1 }) + counts.repeated()

  // Whatever has been seen only once has come since the last sweep.
  prove counts.survivors.size <= counts.seen_since(counts.sweeps) + counts.repeated()

  prove every sweep in 1..=due + 1 {
    counts.seen_since(sweep) <= work.supply() * (due + 2 - sweep)
  } by {
    one_interval_is_spare(work, counts, sweep)
  }

  each_doubling_adds_an_interval(counts.survivors.values(), due, work.supply(), 1, 0)
}

// The counts that were started since a sweep have had at most one interval more than was due.
proof fn one_interval_is_spare(work: Workload, counts: LossyCounts<Group>, sweep: Int) {
  spec due = work.baskets / work.interval

  require work.accounts_for(counts), 1 <= sweep <= due + 1

  claim counts.seen_since(sweep) <= work.supply() * (due + 2 - sweep)

  prove work.baskets - work.earliest(sweep) <= work.interval * (due + 2 - sweep)
}

spec fn started_since(counts: [Count], sweep: Int) -> Int {
  counts.count(count => count.maybe_missed >= sweep)
}

// The number of binary digits in n, which is log2(n + 1), rounded up.
pub spec fn binary_digits(n: Int) -> Int {
  claim result >= 0

  if n <= 0 { 0 } else { 1 + binary_digits(n / 2) }
}

// Whether these counts have survived this many sweeps, with at most `supply` appearances for each
// interval. Any sweep may have come an interval early.
spec fn are_survivors(counts: [Count], sweeps: Int, supply: Int) -> Bool {
  sweeps >= 0
    and supply >= 0
    and (every count in counts { count.seen > 0 and count.at_most() > sweeps })
    and seen_since(counts, 0) <= supply * (sweeps + 1)
    and every sweep in 1..=sweeps + 1 { seen_since(counts, sweep) <= supply * (sweeps + 2 - sweep) }
}

// Looking back over twice as many intervals adds at most one interval's supply to the limit. The
// counts of the latest `intervals` number at most `spent`, plus one for each `intervals`
// appearances.
proof fn each_doubling_adds_an_interval(
  counts: [Count],
  sweeps: Int,
  supply: Int,
  intervals: Int,
  spent: Int,
) {
  require are_survivors(counts, sweeps, supply), intervals >= 1
  require (started_since(counts, sweeps + 2 - intervals) - spent) * intervals
    <= seen_since(counts, sweeps + 2 - intervals)

  claim counts.size <= spent + supply * (1 + binary_digits(sweeps / intervals))
  decreases max(0, sweeps + 1 - intervals)

  start = sweeps + 2 - intervals
  if intervals > sweeps {
    older_were_seen_more(counts, min(0, start), start, intervals)
  } else {
    recent_supply(counts, sweeps, supply, 2 * intervals)
    older_were_seen_more(counts, start - intervals, start, intervals)
    each_doubling_adds_an_interval(counts, sweeps, supply, 2 * intervals, spent + supply)
    prove sweeps / (2 * intervals) == sweeps / intervals / 2
  }
}

// The supply limits any number of latest intervals, even more than there have been.
proof fn recent_supply(counts: [Count], sweeps: Int, supply: Int, intervals: Int) {
  require are_survivors(counts, sweeps, supply), intervals >= 1

  claim seen_since(counts, sweeps + 2 - intervals) <= supply * intervals
}

proof fn older_were_seen_more(counts: [Count], from: Int, to: Int, times: Int) {
  require from <= to, every count in counts { count.maybe_missed >= to or count.seen >= times }

  claim (started_since(counts, from) - started_since(counts, to)) * times
    <= seen_since(counts, from) - seen_since(counts, to)

  if counts.size > 0 {
    older_were_seen_more(counts[..counts.size - 1], from, to, times)
  }
}
