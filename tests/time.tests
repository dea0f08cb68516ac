// Checks that a call's time doesn't grow much faster than what it's given and what's held.

import tasks
import together { Counter }

test "a long item doesn't slow down a suggestion for each other item that's held" {
  var counter = Counter<Text>.new(0.0001)
  for n in 0..5000 { counter.add(["tag-{n}"]) }
  stack_trace = "x".repeat(1_000_000)
  limits = tasks.Limits { cpu: :total(100ms) }
  expect tasks.isolated(limits, () => counter.suggest(stack_trace)).companions.is_empty()
}
