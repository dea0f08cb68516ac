// Compares the package, as a user sees it, with a list of all the calls that it should accept.
// Each answer has to hold for the true counts, and to be just what plain lossy counting gives, so
// that one which is true but needlessly vague fails too.

import random
import together {
  Association, Count, Counter, ErrorShare, ErrorTooSmall, Fraction, Lift, Oversized, Share,
  Suggestions,
}

// With so few items, generated baskets often overlap.
type Item = tea | milk | jam | bread | soap | rice

const billion = 1_000_000_000
const max_basket_size = 4
const errors: List<ErrorShare> = [0.03, 0.1, 0.3, 0.5]
const usual_shares: List<Share> = [0, 0.5, 1]

// What a counter has accepted. The first step gives it its first setting.
type Step = add(List<Item>) | set_error(ErrorShare)

fn true_count(past: [Step], items: [Item]) -> Int {
  past.count(step => step is :add(basket) and items.all(item => basket.has(item)))
}

fn baskets_in(past: [Step]) -> Int { true_count(past, []) }

fn interval_of(error: ErrorShare) -> Int { billion.ceil_div(error.units) }

// Lossy counting of one combination alone, from the start of the stream.
fn plain_count(past: [Step], items: [Item]) -> Count {
  var seen = 0, maybe_missed = 0, baskets = 0, cutoff = 0, error: ErrorShare = 0.5
  for step in past {
    match step {
      :add(basket) => {
        if items.all(item => basket.has(item)) { seen += 1 }
        baskets += 1
        if baskets % interval_of(error) != 0 { continue }
      }
      :set_error(new) => if new <= replace(edit error, new) { continue }
    }

    cutoff = max(cutoff, baskets / interval_of(error))
    if seen + maybe_missed <= cutoff {
      seen = 0
      maybe_missed = cutoff
    }
  }

  Count { seen, maybe_missed }
}

// No accepted basket has every item, so this is the upper bound of whatever isn't held.
fn forgotten(past: [Step]) -> Int { plain_count(past, Item.all).at_most() }

// Whether what's forgotten is within the setting's share, and was never more than one sweep ahead
// of it.
fn allows(past: [Step], error: ErrorShare) -> Bool {
  for steps in 0..=past.size {
    earlier = past[..steps]
    if forgotten(earlier) > baskets_in(earlier) / interval_of(error) + 1 { return false }
  }

  forgotten(past) * billion <= error.units * baskets_in(past)
}

// Every set of one, two or three items.
fn small_sets() -> List<List<Item>> {
  List
    .filled_by(64, bits => Item.all.filter(item => ((bits >> Int(item)) & 1) == 1))
    .filter(items => 1 <= items.size <= 3)
}

fn reported_count(counter: Counter<Item>, items: [Item]) -> Count {
  match items {
    [a] => counter.item_count(a)
    [a, b] => counter.pair_count(a, b)
    [a, b, c] => counter.triple_count(a, b, c)
    else => panic("not a small set")
  }
}

fn check_counts(counter: Counter<Item>, past: [Step]) {
  expect counter.baskets == baskets_in(past)
  var survivors = 0
  for items in small_sets() {
    count = reported_count(counter, items)
    expect count.seen <= true_count(past, items) <= count.at_most()
    expect count.maybe_missed * billion <= counter.error.units * baskets_in(past)
    expect count == plain_count(past, items)
    if count.seen > 0 { survivors += 1 }
  }

  expect counter.survivor_count() == survivors
}

fn check_frequent(counter: Counter<Item>, past: [Step], share: Share) {
  found = counter.frequent(share)
  expect found.map(combination => -combination.count.seen).is_sorted()
  for combination in found {
    items = combination.items
    expect 2 <= items.size <= 3 and Set.of(items).size == items.size
    expect combination.count == reported_count(counter, items)
    expect true_count(past, items) * billion > (share - counter.error).units * baskets_in(past)
  }

  for items in small_sets().filter(set => set.size > 1) {
    times_found = found.count(combination => Set.of(combination.items) == Set.of(items))
    is_frequent = true_count(past, items) * billion > share.units * baskets_in(past)
    expect if is_frequent { times_found == 1 } else { times_found <= 1 }

    at_most = plain_count(past, items).at_most()
    expect (times_found == 1) == (at_most * billion > share.units * baskets_in(past))
  }
}

fn reported_suggestions(counter: Counter<Item>, given: [Item], share: Share) -> Suggestions<Item> {
  match given {
    [a] => {
      expect counter.suggest_for_pair(a, a, share) == counter.suggest(a, share)
      counter.suggest(a, share)
    }
    [a, b] => {
      expect counter.suggest_for_pair(b, a, share) == counter.suggest_for_pair(a, b, share)
      counter.suggest_for_pair(a, b, share)
    }
    else => panic("not one or two items")
  }
}

fn check_suggestions(counter: Counter<Item>, past: [Step], given: [Item], share: Share) {
  suggestions = reported_suggestions(counter, given, share)
  companions = suggestions.companions
  expect companions.map(companion => -companion.reliability.at_least.units).is_sorted()
  expect companions.all(companion => not given.has(companion.item))

  given_count = true_count(past, given)
  for other in Item.all.filter(item => not given.has(item)) {
    both = true_count(past, given + [other]) * billion
    match companions.filter(companion => companion.item == other) {
      [] => expect both <= suggestions.others_at_most.units * given_count
      [found] => {
        range = found.reliability
        expect range.at_least.units * given_count <= both <= range.at_most.units * given_count
        expect range.at_most > share and found.count == reported_count(counter, given + [other])
      }
      else => panic("{other} was suggested twice")
    }
  }
}

fn check_precision(counter: Counter<Item>, past: [Step], given: [Item], share: Share) {
  suggestions = reported_suggestions(counter, given, share)
  total = plain_count(past, given).at_most()
  if total == 0 {
    expect suggestions.companions.is_empty() and suggestions.others_at_most == share
    return
  }

  for other in Item.all.filter(item => not given.has(item)) {
    count = plain_count(past, given + [other])
    found = suggestions.companions.first_where(companion => companion.item == other)
    expect (found is not none)
      == (count.seen > 0 and count.at_most() * billion > share.units * total)
    if found?.reliability is some(range) {
      expect range.at_least.units == count.seen * billion / total
      expect range.at_most.units == (count.at_most() * billion).ceil_div(total)
    }
  }

  reach = (forgotten(past) * billion).ceil_div(total)
  expect suggestions.others_at_most.units == max(share.units, reach)
}

// A fraction from `low` / `total` to `high` / `total`.
data Span { low: Int, high: Int, total: Int }

// The ranges that an association is judged by. `alone` has the reliability of each of two items.
data Spans { frequency: Span, reliability: Span, chance: Span, alone: List<Span> }

fn spans_of(given: [Item], companion: Item, baskets: Int, count: fn([Item]) -> Count) -> Spans {
  var alone = List<Span>()
  if given.size == 2 {
    for item in given {
      alone.push(span(count([item, companion]), count([item]).at_most()))
    }
  }

  all = count(given + [companion])
  Spans {
    frequency: span(all, baskets),
    reliability: span(all, count(given).at_most()),
    chance: span(count([companion]), baskets),
    alone,
  }
}

fn span(count: Count, total: Int) -> Span { Span { low: count.seen, high: count.at_most(), total } }

data Asked { share: Share, reliability: Share, lift: Lift }

fn Spans.passes(self, asked: Asked, at_best: Bool) -> Bool {
  part = billion * if at_best { @reliability.high } else { @reliability.low }
  part > asked.share.units * @frequency.total
    and part > asked.reliability.units * @reliability.total
    and ([@chance] + @alone).all(base => {
      base_part = if at_best { base.low } else { base.high }
      part * base.total > asked.lift.units * base_part * @reliability.total
    })
}

fn check_ranges(found: Association<Item>, plain: Spans, truth: Spans) {
  Span { low, high, total } = plain.reliability
  expect found.count == Count { seen: low, maybe_missed: high - low }
  expect found.reliability.at_least.units == low * billion / total
  expect found.reliability.at_most.units == (high * billion).ceil_div(total)

  chance = plain.chance
  expect found.lift.at_least.units == low * chance.total * billion / (total * chance.high)
  expect found.lift.at_most.units == (high * chance.total * billion).ceil_div(total * chance.low)

  both = truth.reliability.low * billion
  given = truth.reliability.total
  expect found.reliability.at_least.units * given <= both <= found.reliability.at_most.units * given
  expect found.lift.at_least.units * given * truth.chance.low
    <= both * chance.total
    <= found.lift.at_most.units * given * truth.chance.low
}

fn check_associations(counter: Counter<Item>, past: [Step]) {
  plain_counts = Map.of(small_sets(), set => (bits_of(set), plain_count(past, set)))
  true_counts = Map.of(small_sets(), set => (bits_of(set), true_count(past, set)))
  baskets = baskets_in(past)
  for asked in questions(counter.error) {
    listed = counter.associations(asked.share, asked.reliability, asked.lift)
    var lowest_lifts = Map<Int, (Int, Int)>()
    for given in small_sets().filter(set => set.size < 3) {
      for companion in Item.all.filter(item => not given.has(item)) {
        plain = spans_of(given, companion, baskets, set => plain_counts[bits_of(set)])
        truth = spans_of(given, companion, baskets, set => {
          Count { seen: true_counts[bits_of(set)], maybe_missed: 0 }
        })

        place = listed.find_where(found => {
          found.companion == companion
            and found.given.size == given.size
            and given.all(item => found.given.has(item))
        })

        expect (place is not none) == plain.passes(asked, at_best: true)
        expect place is not none or not truth.passes(asked, at_best: true)
        at = place else continue
        expect listed[at].is_certain == plain.passes(asked, at_best: false)
        expect not listed[at].is_certain or truth.passes(asked, at_best: false)
        check_ranges(listed[at], plain, truth)
        lowest_lifts[at] = (plain.reliability.low, plain.reliability.total * plain.chance.high)
      }
    }

    // Nothing else is listed, and the order is by exact values.
    expect lowest_lifts.size == listed.size
    for at in 1..listed.size {
      expect lowest_lifts[at - 1].0 * lowest_lifts[at].1
        >= lowest_lifts[at].0 * lowest_lifts[at - 1].1
    }
  }
}

fn bits_of(items: [Item]) -> Int { items.sum(item => 1 << Int(item)) }

fn questions(error: ErrorShare) -> List<Asked> {
  [
    Asked { share: error + 0.000000001, reliability: 0, lift: 0 },
    Asked { share: error + 0.000000001, reliability: 0.5, lift: 1 },
    Asked { share: error + 0.05, reliability: 0.25, lift: 1.25 },
    Asked { share: error * 2, reliability: 0.75, lift: 0.8 },
  ]
}

fn check_all_but_associations(counter: Counter<Item>, past: [Step]) {
  check_counts(counter, past)
  check_frequent(counter, past, counter.error + 0.000000001)
  check_frequent(counter, past, counter.error * 2)
  for given in small_sets().filter(set => set.size < 3) {
    for share in usual_shares {
      check_suggestions(counter, past, given, share)
      check_precision(counter, past, given, share)
    }
  }
}

fn check_all_answers(counter: Counter<Item>, past: [Step]) {
  check_all_but_associations(counter, past)
  check_associations(counter, past)
}

// What a user may ask of a counter. `lower_fully` takes the finest setting that it will.
type Call = add(List<Item>) | set_error(Percent) | lower_fully
type Percent = Int where 1 <= it <= 50
type Calls = List<Call> where it.size <= 64

fn Call.make(self, edit counter: Counter<Item>, edit past: List<Step>) {
  match self {
    :add(basket)
      if Item.all.count(item => basket.has(item)) > max_basket_size => expect counter.add(
        basket
      ) fails Oversized { .. }
    :add(basket) => {
      counter.add(basket)
      past.push(:add(basket))
    }
    :set_error(percent) =>
      try_setting(edit counter, edit past, Fraction.units(percent * billion / 100))
    :lower_fully => {
      var error: ErrorShare = 0.000000001
      counter.set_error(error) catch ErrorTooSmall { at_least, .. } { error = at_least }
      expect allows(past, error)
      if error > 0.000000001 { expect not allows(past, error - 0.000000001) }
      try_setting(edit counter, edit past, error)
    }
  }
}

fn try_setting(edit counter: Counter<Item>, edit past: List<Step>, error: ErrorShare) {
  before = counter.error
  if error >= before or allows(past, error) {
    counter.set_error(error)
    past.push(:set_error(error))
    expect counter.error == error
  } else {
    expect counter.set_error(error) fails ErrorTooSmall { .. }
    expect counter.error == before
  }
}

// Makes the calls, and checks the answers after each `period` of them.
fn check_calls(
  calls: [Call],
  error: ErrorShare,
  period: Int,
  check: fn(Counter<Item>, [Step]) fails together.ShareTooSmall,
) {
  var counter = Counter<Item>.new(error, max_basket_size), past: List<Step> = [:set_error(error)]
  for at, call in calls {
    call.make(edit counter, edit past)
    if at % period == 0 { check(counter, past) }
  }
}

fn check_stream(
  stream: [List<Item>],
  error: ErrorShare,
  period: Int,
  check: fn(Counter<Item>, [Step]) fails together.ShareTooSmall,
) {
  check_calls(stream.map(basket => Call.add(basket)), error, period, check)
}

fn changing_fashions(seed: Int) -> List<List<Item>> {
  var rng = random.new(seed), stream = List<List<Item>>()
  for _ in 0..10 {
    rarities = Item.all.map(_ => 1 << rng.below(7))
    for _ in 0..60 {
      stream.push(Item.all.filter(item => rng.below(rarities[Int(item)]) == 0))
    }
  }

  stream
}

// The settings drift upward, since a counter that has been at the coarsest can hardly be changed.
fn fashions_and_changes(seed: Int) -> List<Call> {
  var rng = random.new(seed), calls = List<Call>()
  for at, basket in changing_fashions(seed)[..300] {
    calls.push(:add(basket))
    match rng.below(12) {
      0 => calls.push(:set_error(1 + rng.below(2 + at / 8)))
      1 | 2 => calls.push(:lower_fully)
      else => {}
    }
  }

  calls
}

test "answers agree with the true counts after every basket" (stream: List<List<Item>>) {
  set_time_limit(120s)
  for error in errors { check_stream(stream, error, 1, check_all_but_associations) }
}

test "answers agree with the true counts as items go in and out of fashion" {
  check_stream(changing_fashions(each(0..5)), each(errors), 7, check_all_but_associations)
}

test "associations agree with the true counts after every basket" (stream: List<List<Item>>) {
  set_time_limit(120s)
  for error in errors { check_stream(stream, error, 1, check_associations) }
}

test "associations agree with the true counts as items go in and out of fashion" {
  check_stream(changing_fashions(each(0..5)), each(errors), 7, check_associations)
}

test "answers agree with the true counts after every change of setting" (calls: Calls) {
  set_time_limit(120s)
  for error in errors { check_calls(calls, error, 1, check_all_answers) }
}

test "answers agree with the true counts as both fashions and the setting change" {
  set_time_limit(120s)
  calls = fashions_and_changes(each(0..10))
  check_calls(calls, 0.03, 1, check_counts)
  check_calls(calls, 0.03, 7, check_all_answers)
}
