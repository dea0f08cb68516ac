// Changes the error setting of a counter that's in use.

part of together

// An error setting was asked for that's too fine for what the counter may have forgotten. It could
// have taken any from `at_least` up.
pub data ErrorTooSmall { error: ErrorShare, at_least: ErrorShare }

pub ErrorTooSmall is Shown {
  fn text(self) -> LogLine {
    "an error of {@error} is too fine for what may have been dropped, so use {@at_least} or more"
  }
}

// Raising the setting always succeeds, and at once drops the counts that are then too rare.
// Lowering it can't bring any back, so after the first sweep it can only go a little way.
pub fn Counter.set_error(edit self, error: ErrorShare) fails ErrorTooSmall {
  at_least = @smallest_error()
  if error < at_least { fail ErrorTooSmall { error, at_least } }

  @error = error
  due = @baskets / shares.baskets_per_miss(error)
  if due > @combinations.counts.sweeps { @combinations.sweep_to(due) }
}

// With less, a forgotten count's bounds would be too far apart, and it might be a frequent one.
fn Counter.smallest_error(self) -> ErrorShare {
  sweeps = @combinations.counts.sweeps
  if sweeps == 0 { Fraction.units(1) } else { shares.rounded_up(sweeps, @baskets) }
}
