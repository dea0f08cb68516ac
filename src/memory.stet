// Why lossy counting needs little memory. This file is only for proofs.
//
// A count that has lasted through n sweeps has been seen more than n times. The baskets between two
// sweeps supply only so many appearances, so the older the counts, the fewer of them there can be.

import ./groups { Group }
import ./lossy { Count, LossyCounts, seen_since }

// `baskets` have been counted, with a sweep after every `window` of them, and none of them updated
// more than `per_basket` counts.
pub spec data Workload { baskets: Int, window: Int, per_basket: Int }

// The most appearances that can be counted between two sweeps.
pub spec fn Workload.supply(self) -> Int { @per_basket * @window }

// Whether the counts that were started since any sweep hold no more than the baskets since then
// gave.
pub spec fn Workload.accounts_for(self, counts: LossyCounts<Group>) -> Bool {
  opaque
  @per_basket >= 0
    and @window > 0
    and counts.sweeps * @window <= @baskets
    and every sweep in 0..=counts.sweeps {
      counts.seen_since(sweep) <= @per_basket * (@baskets - sweep * @window)
    }
}

pub proof fn basket_is_accounted_for(
  earlier: Workload,
  before: LossyCounts<Group>,
  later: Workload,
  after: LossyCounts<Group>,
) {
  require earlier.accounts_for(before), after.sweeps == before.sweeps
  require later.baskets == earlier.baskets + 1, later.window == earlier.window
  require later.per_basket >= earlier.per_basket, after.grew_by_at_most(before, later.per_basket)

  claim later.accounts_for(after)
}

pub proof fn sweep_is_accounted_for(
  work: Workload,
  before: LossyCounts<Group>,
  after: LossyCounts<Group>,
) {
  require work.accounts_for(before), after.grew_by_at_most(before, 0)
  require after.sweeps == before.sweeps + 1, after.sweeps * work.window <= work.baskets
  require after.seen_since(after.sweeps) == 0

  claim work.accounts_for(after)
}

pub proof fn is_limited(work: Workload, counts: LossyCounts<Group>) {
  require work.accounts_for(counts), work.baskets <= (counts.sweeps + 1) * work.window

  claim counts.survivors.size <= work.supply() * (1 + binary_digits(counts.sweeps))
  claim counts.survivors.size <= work.supply() + counts.repeated()

  survivors_are_few(counts.survivors.values(), counts.sweeps, work.supply())
}

spec fn started_since(counts: [Count], sweep: Int) -> Int {
  counts.count(count => count.maybe_missed >= sweep)
}

// The number of binary digits in n, which is log2(n + 1), rounded up.
pub spec fn binary_digits(n: Int) -> Int {
  claim result >= 0

  if n <= 0 { 0 } else { 1 + binary_digits(n / 2) }
}

// Whether these counts have survived their sweeps, with at most `supply` appearances for each
// window.
spec fn are_survivors(counts: [Count], sweeps: Int, supply: Int) -> Bool {
  sweeps >= 0
    and supply >= 0
    and (every count in counts { count.maybe_missed <= sweeps < count.at_most() })
    and every sweep in 0..=sweeps { seen_since(counts, sweep) <= supply * (sweeps + 1 - sweep) }
}

proof fn survivors_are_few(counts: [Count], sweeps: Int, supply: Int) {
  require are_survivors(counts, sweeps, supply)

  claim counts.size <= supply * (1 + binary_digits(sweeps))
  claim counts.size <= supply + counts.count(count => count.seen > 1)

  // Whatever has been seen only once has come since the last sweep.
  prove counts.size <= started_since(counts, sweeps) + counts.count(count => count.seen > 1)

  each_doubling_adds_a_window(counts, sweeps, supply, 1, 0)
}

// Looking back over twice as many windows adds at most one window's supply to the limit. The
// counts of the latest `windows` number at most `spent`, plus one for each `windows` appearances.
proof fn each_doubling_adds_a_window(
  counts: [Count],
  sweeps: Int,
  supply: Int,
  windows: Int,
  spent: Int,
) {
  require are_survivors(counts, sweeps, supply), windows >= 1
  require (started_since(counts, sweeps + 1 - windows) - spent) * windows
    <= seen_since(counts, sweeps + 1 - windows)

  claim counts.size <= spent + supply * (1 + binary_digits(sweeps / windows))
  decreases max(0, sweeps + 1 - windows)

  start = sweeps + 1 - windows
  if start <= 0 {
    recent_supply(counts, sweeps, supply, windows)
  } else {
    recent_supply(counts, sweeps, supply, 2 * windows)
    older_were_seen_more(counts, start - windows, start, windows)
    each_doubling_adds_a_window(counts, sweeps, supply, 2 * windows, spent + supply)
    prove sweeps / (2 * windows) == sweeps / windows / 2
  }
}

// The supply limits any number of latest windows, even more than there have been.
proof fn recent_supply(counts: [Count], sweeps: Int, supply: Int, windows: Int) {
  require are_survivors(counts, sweeps, supply), windows >= 1

  claim seen_since(counts, sweeps + 1 - windows) <= supply * windows
}

proof fn older_were_seen_more(counts: [Count], from: Int, to: Int, times: Int) {
  require from <= to, every count in counts { count.maybe_missed >= to or count.seen >= times }

  claim (started_since(counts, from) - started_since(counts, to)) * times
    <= seen_since(counts, from) - seen_since(counts, to)

  if counts.size > 0 {
    older_were_seen_more(counts[..counts.size - 1], from, to, times)
  }
}
