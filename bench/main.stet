// Times a counter on a made-up stream of tags, in which a few are common and most are rare.

import random
import together { BasketLimit, Counter }

fn main() -> u8 {
  [first, second] = Env.args() else return usage()
  baskets = first.to_int() else return usage()
  size = BasketLimit.of(second.to_int() else return usage()) else return usage()

  var rng = random.new(1), tags = Counter<Text>.new(error: 0.001, max_basket_size: size)
  start = Clock.monotonic()
  for _ in 0..baskets {
    tags.add(List.filled_by(size, _ => "tag-{rng.below(2 << rng.below(20))}"))
  }

  fed = Clock.monotonic()
  Console.print("add: {tags.baskets} baskets in {fed - start}, {tags.survivor_count()} survivors")
  answers = tags.frequent(0.002).size + tags.suggest("tag-0", 0).companions.size
  Console.print("frequent and suggest: {answers} answers in {Clock.monotonic() - fed}")

  answered = Clock.monotonic()
  associations = tags.associations(0.002, reliability: 0, lift: 1).size
  Console.print("associations: {associations} answers in {Clock.monotonic() - answered}")
  0
}

fn usage() -> u8 {
  Log.line("usage: bench BASKETS TAGS_PER_BASKET")
  2
}
