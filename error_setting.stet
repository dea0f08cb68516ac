// Changes the error setting of a counter that's in use.

part of together

// An error setting was asked for that's too fine for what the counter may have forgotten. It could
// have taken any from `at_least` up.
pub data ErrorTooSmall { error: ErrorShare, at_least: ErrorShare }

pub ErrorTooSmall is Shown {
  fn text(self) -> LogLine {
    "an error of {@error} is too fine for what may have been dropped, so use {@at_least} or more"
  }
}

// Raising the setting always succeeds. It at once drops the counts that are then too rare, and
// frees their memory. Lowering it can't bring any back, so each sweep limits how far it can go.
pub fn Counter.set_error(edit self, error: ErrorShare) fails ErrorTooSmall {
  spec old_cutoff = old @combinations.counts.cutoff
  spec interval = interval_of(error)

  claim fails == not (old self).allows(error)
  claim if error >= old @error or old_cutoff == 0 { succeeds }
  claim if fails or error == old @error { identical(self, old self) }
  claim if succeeds { @error == error }
  claim @baskets == old @baskets and @max_basket_size == old @max_basket_size
  claim @accepted.baskets == old @accepted.baskets
  claim @was_lowered_late == (old @was_lowered_late or @error < old @error and old_cutoff > 0)

  // A count that's still held is as it was, and lowering the setting drops none.
  claim every a: Item, b: Item, c: Item {
    count = @triple_count(a, b, c)
    if count.seen > 0 or error < old @error { count == (old self).triple_count(a, b, c) }
  }

  // A count is forgotten exactly when its upper bound is no more than the cutoff.
  claim if succeeds {
    every a: Item, b: Item, c: Item {
      before = (old self).triple_count(a, b, c)
      count = @triple_count(a, b, c)
      cutoff = max(old_cutoff, @baskets / interval)
      if before.at_most() > cutoff {
        count == before
      } else {
        count.seen == 0 and count.maybe_missed == cutoff
      }
    }
  }

  at_least = @smallest_error()
  if error < at_least { fail ErrorTooSmall { error, at_least } }

  proof if error < @error { smaller_error_has_fewer_intervals(error, @error, @baskets) }

  @was_lowered_late = proof_only(@was_lowered_late or error < @error and old_cutoff > 0)
  is_raise = error > @error
  @error = error
  sweep_if_due(edit @combinations, edit @longest_interval, @baskets, error)
  if is_raise { @combinations.free_spare_room(after: :raise) }
  proof memory.sweep_is_accounted_for(
    (old self).workload(),
    old @combinations.counts,
    @workload(),
    @combinations.counts,
  )
}
