// A generic function is only proved for the types that it's called with. This file calls the whole
// package with several kinds of item, and is only here for those proofs.

import ./together { Counter, ErrorShare, Lift, Share }

pub data Product { number: Int, brand: Text }
pub type Color = red | green | blue
pub type Symptom = hang | signal(Int) | in_module(Text)

pub fn with_numbers(basket: [Int], error: ErrorShare, share: Share, lift: Lift) {
  call_all(basket, error, share, lift)
}

pub fn with_texts(basket: [Text], error: ErrorShare, share: Share, lift: Lift) {
  call_all(basket, error, share, lift)
}

pub fn with_records(basket: [Product], error: ErrorShare, share: Share, lift: Lift) {
  call_all(basket, error, share, lift)
}

pub fn with_variants(basket: [Symptom], error: ErrorShare, share: Share, lift: Lift) {
  call_all(basket, error, share, lift)
}

pub fn with_cases(basket: [Color], error: ErrorShare, share: Share, lift: Lift) {
  call_all(basket, error, share, lift)
}

fn call_all<Item: Key + Copy + Owned>(basket: [Item], error: ErrorShare, share: Share, lift: Lift) {
  var counter = Counter<Item>.new(error)
  counter.add(basket)
  counter.set_error(error)
  _ = counter.frequent(share)
  _ = counter.associations(share, share, lift)
  _ = counter.survivor_count()
  for item in basket {
    _ = counter.pair_count(item, item)
    _ = counter.suggest(item, share)
    _ = counter.suggest_for_pair(basket[0], item, share)
  }
}
