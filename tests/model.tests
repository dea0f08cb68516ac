// Compares the package, as a user sees it, with a list of all the baskets that it should accept.
// Each answer has to hold for the true counts, and to be just what plain lossy counting gives, so
// that one which is true but needlessly vague fails too.

import random
import together { Count, Counter, ErrorShare, Oversized, Share, Suggestions }

// With so few items, generated baskets often overlap.
type Item = tea | milk | jam | bread | soap | rice

const billion = 1_000_000_000
const max_basket_size = 4
const errors: List<ErrorShare> = [0.03, 0.1, 0.3, 0.5]
const usual_shares: List<Share> = [0, 0.5, 1]

fn true_count(baskets: [List<Item>], items: [Item]) -> Int {
  baskets.count(basket => items.all(item => basket.has(item)))
}

// Lossy counting of one combination alone, from the start of the stream.
fn plain_count(baskets: [List<Item>], error: ErrorShare, items: [Item]) -> Count {
  var seen = 0, maybe_missed = 0, sweeps = 0, since_sweep = 0
  for basket in baskets {
    if items.all(item => basket.has(item)) { seen += 1 }
    since_sweep += 1
    if since_sweep * error.units < billion { continue }
    since_sweep = 0
    sweeps += 1
    if seen + maybe_missed <= sweeps {
      seen = 0
      maybe_missed = sweeps
    }
  }

  Count { seen, maybe_missed }
}

// Every set of one, two or three items.
fn small_sets() -> List<List<Item>> {
  List
    .filled_by(64, bits => Item.all.filter(item => ((bits >> Int(item)) & 1) == 1))
    .filter(items => 1 <= items.size <= 3)
}

fn reported_count(counter: Counter<Item>, items: [Item]) -> Count {
  match items {
    [a] => counter.item_count(a)
    [a, b] => counter.pair_count(a, b)
    [a, b, c] => counter.triple_count(a, b, c)
    else => panic("not a small set")
  }
}

fn check_counts(counter: Counter<Item>, baskets: [List<Item>]) {
  expect counter.baskets == baskets.size
  var survivors = 0
  for items in small_sets() {
    count = reported_count(counter, items)
    expect count.seen <= true_count(baskets, items) <= count.at_most()
    expect count.maybe_missed * billion <= counter.error.units * baskets.size
    expect count == plain_count(baskets, counter.error, items)
    if count.seen > 0 { survivors += 1 }
  }

  expect counter.survivor_count() == survivors
}

fn check_frequent(counter: Counter<Item>, baskets: [List<Item>], share: Share) {
  found = counter.frequent(share)
  expect found.map(combination => -combination.count.seen).is_sorted()
  for combination in found {
    items = combination.items
    expect 2 <= items.size <= 3 and Set.of(items).size == items.size
    expect combination.count == reported_count(counter, items)
    expect true_count(baskets, items) * billion > (share - counter.error).units * baskets.size
  }

  for items in small_sets().filter(set => set.size > 1) {
    times_found = found.count(combination => Set.of(combination.items) == Set.of(items))
    is_frequent = true_count(baskets, items) * billion > share.units * baskets.size
    expect if is_frequent { times_found == 1 } else { times_found <= 1 }

    at_most = plain_count(baskets, counter.error, items).at_most()
    expect (times_found == 1) == (at_most * billion > share.units * baskets.size)
  }
}

fn reported_suggestions(counter: Counter<Item>, given: [Item], share: Share) -> Suggestions<Item> {
  match given {
    [a] => {
      expect counter.suggest_for_pair(a, a, share) == counter.suggest(a, share)
      counter.suggest(a, share)
    }
    [a, b] => {
      expect counter.suggest_for_pair(b, a, share) == counter.suggest_for_pair(a, b, share)
      counter.suggest_for_pair(a, b, share)
    }
    else => panic("not one or two items")
  }
}

fn check_suggestions(counter: Counter<Item>, baskets: [List<Item>], given: [Item], share: Share) {
  suggestions = reported_suggestions(counter, given, share)
  companions = suggestions.companions
  expect companions.map(companion => -companion.reliability.at_least.units).is_sorted()
  expect companions.all(companion => not given.has(companion.item))

  given_count = true_count(baskets, given)
  for other in Item.all.filter(item => not given.has(item)) {
    both = true_count(baskets, given + [other]) * billion
    match companions.filter(companion => companion.item == other) {
      [] => expect both <= suggestions.others_at_most.units * given_count
      [found] => {
        range = found.reliability
        expect range.at_least.units * given_count <= both <= range.at_most.units * given_count
        expect range.at_most > share and found.count == reported_count(counter, given + [other])
      }
      else => panic("{other} was suggested twice")
    }
  }
}

fn check_precision(counter: Counter<Item>, baskets: [List<Item>], given: [Item], share: Share) {
  suggestions = reported_suggestions(counter, given, share)
  total = plain_count(baskets, counter.error, given).at_most()
  if total == 0 {
    expect suggestions.companions.is_empty() and suggestions.others_at_most == share
    return
  }

  for other in Item.all.filter(item => not given.has(item)) {
    count = plain_count(baskets, counter.error, given + [other])
    found = suggestions.companions.first_where(companion => companion.item == other)
    expect (found is not none)
      == (count.seen > 0 and count.at_most() * billion > share.units * total)
    if found?.reliability is some(range) {
      expect range.at_least.units == count.seen * billion / total
      expect range.at_most.units == (count.at_most() * billion).ceil_div(total)
    }
  }

  // No accepted basket has every item, so this is the upper bound of whatever isn't held.
  forgotten = plain_count(baskets, counter.error, Item.all).at_most()
  expect suggestions.others_at_most.units == max(share.units, (forgotten * billion).ceil_div(total))
}

// Feeds in the stream, and checks every kind of answer after each `interval` baskets.
fn check_stream(stream: [List<Item>], error: ErrorShare, interval: Int) {
  var counter = Counter<Item>.new(error, max_basket_size), accepted = List<List<Item>>()
  for at, basket in stream {
    if Item.all.count(item => basket.has(item)) > max_basket_size {
      expect counter.add(basket) fails Oversized { .. }
    } else {
      counter.add(basket)
      accepted.push(basket)
    }

    if at % interval != 0 { continue }
    check_counts(counter, accepted)
    check_frequent(counter, accepted, error + 0.000000001)
    check_frequent(counter, accepted, error * 2)
    for given in small_sets().filter(set => set.size < 3) {
      for share in usual_shares {
        check_suggestions(counter, accepted, given, share)
        check_precision(counter, accepted, given, share)
      }
    }
  }
}

test "answers agree with the true counts after every basket" (stream: List<List<Item>>) {
  set_time_limit(120s)
  for error in errors { check_stream(stream, error, 1) }
}

test "answers agree with the true counts as items go in and out of fashion" {
  var rng = random.new(each(0..5)), stream = List<List<Item>>()
  for _ in 0..10 {
    rarities = Item.all.map(_ => 1 << rng.below(7))
    for _ in 0..60 {
      stream.push(Item.all.filter(item => rng.below(rarities[Int(item)]) == 0))
    }
  }

  check_stream(stream, each(errors), 7)
}
