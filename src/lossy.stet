// Lossy counting (Manku and Motwani, 2002) of any kind of key. The caller decides when to sweep.

// Bounds on how often something appeared: at least `seen` times, and at most `at_most()`.
pub data Count {
  seen: Int,          // The appearances since it was last dropped.
  maybe_missed: Int,  // The most that it can have had before that.
} where seen >= 0 and maybe_missed >= 0 and seen <= Int.max_value() - maybe_missed

pub fn Count.at_most(self) -> Int { @seen + @maybe_missed }

// The same, for a `proved require`, which mustn't call ordinary code (see together.stet).
pub spec fn Count.upper_bound(self) -> Int { @seen + @maybe_missed }

// Whether this is the earlier count with one more appearance if there was one, and else unchanged.
pub spec fn Count.follows(self, earlier: Count, has_appeared: Bool) -> Bool {
  @maybe_missed == earlier.maybe_missed and @seen == earlier.seen + if has_appeared { 1 } else { 0 }
}

pub Count is Shown {
  fn text(self) -> Text {
    if @maybe_missed == 0 { "{@seen}" } else { "{@seen} to {@at_most()}" }
  }
}

// The appearances in the counts that were started once the cutoff had reached `start`.
pub spec fn seen_since(counts: [Count], start: Int) -> Int {
  counts.sum(count => if count.maybe_missed >= start { count.seen } else { 0 })
}

pub type LossyCounts<K: Key + Plain> {
  pub readonly survivors: Map<K, Count>,
  // A key that isn't a survivor has appeared at most this many times.
  pub readonly cutoff: Size,
}
  claim every _, count in @survivors {
    count.seen > 0 and count.maybe_missed <= @cutoff < count.at_most()
  }

pub fn LossyCounts.new() -> LossyCounts<K> { LossyCounts { survivors: Map(), cutoff: 0 } }

// The bounds of any key that isn't a survivor.
pub fn LossyCounts.forgotten(self) -> Count { Count { seen: 0, maybe_missed: @cutoff } }

pub fn LossyCounts.count(self, key: K) -> Count { @survivors.get(key) else @forgotten() }

pub spec fn LossyCounts.seen_since(self, start: Int) -> Int {
  seen_since(@survivors.values(), start)
}

// The number of survivors that have been seen more than once.
pub spec fn LossyCounts.repeated(self) -> Int { @survivors.values().count(count => count.seen > 1) }

pub spec fn LossyCounts.grew_by_at_most(self, earlier: LossyCounts<K>, appearances: Int) -> Bool {
  every start: Int {
    @seen_since(start) <= earlier.seen_since(start) + appearances
  }
}

// Counts one appearance.
pub fn LossyCounts.record(edit self, key: K) {
  claim @cutoff == old @cutoff
  claim every other: K { @count(other).follows((old self).count(other), other == key) }
  claim @grew_by_at_most(old self, 1)

  edit count = @survivors.get_or_insert(key, @forgotten())
  if count.at_most() == Int.max_value() { panic("no key appears 2^63 times") }
  count.seen += 1
}

// Raises the cutoff, however far, and in one pass drops the keys that can't be above it.
pub fn LossyCounts.sweep_to(edit self, cutoff: Size) {
  proved require cutoff > @cutoff
  claim @cutoff == cutoff
  claim @grew_by_at_most(old self, 0)
  claim every key: K {
    before = (old self).count(key)
    @count(key) == if before.at_most() > @cutoff { before } else { @forgotten() }
  }

  @cutoff = cutoff
  @survivors.retain((_, count) => count.at_most() > @cutoff)
}

// Frees the room that dropped keys have left.
pub fn LossyCounts.shrink_to_fit(edit self) {
  claim @cutoff == old @cutoff and @survivors == old @survivors
  claim @survivors.values() == (old @survivors).values()

  @survivors.shrink_to_fit()
}
