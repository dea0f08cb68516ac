// Checks that a call's time doesn't grow much faster than what it's given and what's held. A test
// measures CPU time in steps, so these limits don't depend on the machine.

import tasks
import together { Count, Counter, ErrorShare, Oversized }
import ./one_offs { counter_with_one_offs }

test "a long item doesn't slow down a suggestion for each other item that's held" {
  var counter = Counter<Text>.new(0.0001)
  for n in 0..5000 { counter.add(["tag-{n}"]) }
  stack_trace = "x".repeat(1_000_000)
  limits = tasks.Limits { cpu: :total(100ms) }
  expect tasks.isolated(limits, () => counter.suggest(stack_trace)).companions.is_empty()
}

// What the long item has been in a basket with.
type Company = never_seen | alone | one_tag | every_tag

// The next basket will bring a sweep.
fn counter_with(long: Text, company: Company) -> Counter<Text> {
  var counter = Counter<Text>.new(0.002)
  for n in 0..499 {
    counter.add(match company {
      :alone if n < 2 => [long]
      :one_tag if n < 2 => [long, "tag-0"]
      :every_tag => [long, "tag-{n}"]
      else => ["tag-{n}"]
    })
  }

  counter
}

type Call =
  | add
  | refuse
  | counts
  | frequent
  | suggest_for_long
  | suggest_for_tag
  | suggest_for_pair
  | associations
  | set_error

fn Call.run(self, edit counter: Counter<Text>, long: Text) {
  match self {
    :add => counter.add([long] + List.filled_by(9, n => "tag-{n}"))
    :refuse => {
      expect counter.add([long] + List.filled_by(999, n => "tag-{n}")) fails Oversized { .. }
    }
    :counts => {
      _ = counter.item_count(long)
      _ = counter.pair_count(long, "tag-0")
      _ = counter.triple_count("tag-0", long, "tag-1")
    }
    :frequent => _ = counter.frequent(0.003)
    :associations => _ = counter.associations(0.003, lift: 1)
    :set_error => counter.set_error(0.5)
    :suggest_for_long => _ = counter.suggest(long, 0)
    :suggest_for_tag => _ = counter.suggest("tag-0", 0)
    :suggest_for_pair => {
      _ = counter.suggest_for_pair(long, "tag-0", 0)
      _ = counter.suggest_for_pair("tag-0", long, 0)
    }
  }
}

test "a call's time is an item's size plus the counts that are held, and never their product" {
  long = "x".repeat(each(10, 3000, 100_000))
  counter = counter_with(long, each(Company.all))
  limits = tasks.Limits { cpu: :total(20us * (long.size / 1000) + 5us * counter.survivor_count()) }
  for call in Call.all {
    tasks.isolated(limits, () => {
      var own = copy counter
      call.run(edit own, long)
    })
  }
}

test "a long item isn't read for the associations that aren't listed" {
  var counter = Counter<Text>.new(0.0001)
  long = "x".repeat(100_000)
  for n in 0..500 { counter.add([long, "tag-{n}"]) }
  limits = tasks.Limits { cpu: :total(2us * counter.survivor_count()) }
  expect tasks.isolated(limits, () => counter.associations(0.001, lift: 1)).is_empty()
}

test "the time to find associations grows little faster than the counts that are held" {
  var counter = Counter<Int>.new(0.000001)
  baskets = each(100, 5000)
  for n in 0..baskets { counter.add([-1, n, baskets + n / 2, 2 * baskets + n % 7]) }
  limits = tasks.Limits { cpu: :total(10us * counter.survivor_count()) }
  found = tasks.isolated(limits, () => counter.associations(0.000002, reliability: 0, lift: 0))
  expect found.size > counter.survivor_count()
}

test "raising the setting by a hundred thousand sweeps takes under a second" {
  set_time_limit(120s)
  before = counter_with_one_offs(0.000000001, 200_000)
  expect before.survivor_count() == 400_001
  counter = tasks.isolated(tasks.Limits { cpu: :total(1s) }, () => {
    var own = copy before
    own.set_error(0.5)
    own
  })

  expect counter.survivor_count() == 1 and "{counter.item_count(-1)}" == "200000"
  for n in 0..200_000 {
    expect counter.item_count(n) == Count { seen: 0, maybe_missed: 100_000 }
  }
}

// For an ordinary sweep, the counter has to be one basket short of its interval.
type Step = ordinary_sweep | set_error(ErrorShare)

// The counts that a copy of the counter has after a step, which is given the time of one sweep.
fn left_after(counter: Counter<Int>, step: Step) -> Int {
  tasks.isolated(tasks.Limits { cpu: :total(1us * counter.survivor_count() / 10) }, () => {
    var own = copy counter
    match step {
      :ordinary_sweep => own.add([])
      :set_error(error) => own.set_error(error)
    }

    own.survivor_count()
  })
}

test "a change fits in the time of an ordinary sweep, however far the setting moves" {
  counter = counter_with_one_offs(0.0002, 4999)
  expect left_after(counter, :ordinary_sweep) == 1
  expect left_after(counter, :set_error(0.000000001)) == counter.survivor_count()
  expect left_after(counter, :set_error(each(0.0003, 0.01, 0.999999999))) == 1
}

test "a raise that keeps nearly every count frees the rest in about the time of a sweep" {
  var counter = Counter<Int>.new(0.0002)
  for n in 0..4999 { counter.add([-1, n / 2]) }
  expect left_after(counter, :ordinary_sweep) == counter.survivor_count() - 2
  expect left_after(counter, :set_error(0.0003)) == counter.survivor_count() - 2
}
