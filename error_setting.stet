// Changes the error setting of a counter that's in use.

part of together

// An error setting was asked for that's too fine for what the counter may have forgotten. It could
// have taken any from `at_least` up.
pub data ErrorTooSmall { error: ErrorShare, at_least: ErrorShare }

pub ErrorTooSmall is Shown {
  fn text(self) -> LogLine {
    "an error of {@error} is too fine for what may have been dropped, so use {@at_least} or more"
  }
}

// Raising the setting always succeeds, and at once drops the counts that are then too rare.
// Lowering it can't bring any back, so after the first sweep it can only go a little way.
pub fn Counter.set_error(edit self, error: ErrorShare) fails ErrorTooSmall {
  at_least = @smallest_error()
  if error < at_least { fail ErrorTooSmall { error, at_least } }

  @error = error
  sweep_if_due(edit @combinations, edit @longest_interval, @baskets, error)
}

fn Counter.smallest_error(self) -> ErrorShare {
  // With less, a forgotten count's bounds would be too far apart, and it might be a frequent one.
  sweeps = @combinations.counts.sweeps
  for_bounds = if sweeps == 0 { 0 } else { shares.rounded_up(sweeps, @baskets) }

  // Each lowering puts off the next sweep, so a series of them could let one-offs pile up forever.
  for_memory = shares.rounded_up(1, @longest_interval)
  max(for_bounds, for_memory)
}
