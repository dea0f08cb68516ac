// Finds the symptoms that travel together in a stream of made-up crash reports.

import random
import together { Counter, Share }

// Two bugs cause half of the crashes. Every report also names a device, which hardly ever repeats.
fn crash_report(edit rng: random.Rng, has_new_driver: Bool) -> List<Text> {
  var symptoms: List<Text> = ["device-{rng.below(1_000_000)}"]
  cause = rng.below(10)
  if cause < 2 {
    symptoms.push("low-memory")
    if rng.below(10) < 7 { symptoms.push("freeze") }
  } else if cause < 5 and has_new_driver {
    symptoms.push("black-screen")
    if rng.below(10) < 9 { symptoms.push("gpu-reset") }
    if rng.below(10) < 6 { symptoms.push("freeze") }
  } else {
    symptoms.push("error-{rng.below(500)}")
  }

  symptoms
}

fn percent(share: Share) -> Text { "{(F64(share) * 100.0).to_fixed(1)}%" }

fn main() {
  var rng = random.new(7), crashes = Counter<Text>.new(error: 0.001)
  for number in 0..20_000 {
    crashes.add(crash_report(edit rng, has_new_driver: number >= 15_000)) catch oversized {
      Log.line("skipped report {number}: {oversized}")
    }
  }

  Console.print("{crashes.baskets} reports, {crashes.survivor_count()} counts kept")
  Console.print("In more than 2% of the reports:")
  for found in crashes.frequent(0.02) {
    Console.print("  {found.items.sorted().join(" + ")}: {found.count}")
  }

  Console.print("What usually comes with black-screen:")
  suggestions = crashes.suggest("black-screen")
  for companion in suggestions.companions {
    range = companion.reliability
    Console.print("  {companion.item}: {percent(range.at_least)} to {percent(range.at_most)}")
  }

  Console.print("  anything else: at most {percent(suggestions.others_at_most)}")

  Console.print("What's over twice as likely as chance:")
  for found in crashes.associations(0.02, reliability: 0.6, lift: 2) {
    items = "{found.given.sorted().join(" + ")} -> {found.companion}"
    lift = "{F64(found.lift.at_least).to_fixed(1)} to {F64(found.lift.at_most).to_fixed(1)} times"
    Console.print("  {items}: {lift}{if found.is_certain { "" } else { ", but may not pass" }}")
  }
}
