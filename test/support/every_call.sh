# For the scripts that release one program that makes every call in the README.
. test/support/importer.sh

# Takes a type of item, four different items of it, and any declarations that those need. The
# program prints the items as 1 to 4, so its answers are the same for every type.
release_every_call() {
  release <<END
import local/together { Counter, Suggestions }

${3-}

type Item = $1

fn all_items() -> List<Item> { [$2] }
fn item(number: Int) -> Item { all_items()[number - 1] }
fn name(of: Item) -> Text { "{(all_items().find(of) else panic("an item was made up")) + 1}" }
fn names(items: [Item]) -> Text { items.map(name).sorted().join("+") }

// Answers that tie come in no promised order.
fn show(title: Str, answers: [Text]) { Console.print("{title}: {answers.sorted().join(", ")}") }

fn companions(suggestions: Suggestions<Item>) -> List<Text> {
  suggestions.companions.map(found => {
    "{name(found.item)} at {F64(found.reliability.at_least)} to {F64(found.reliability.at_most)}"
  })
}

fn main() {
  var counter = Counter<Item>.new(error: 0.01, max_basket_size: 3)
  for _ in 0..4 { counter.add([item(1), item(2), item(3)]) }
  for _ in 0..2 { counter.add([item(1)]) }
  counter.add([item(4)])
  for _ in 0..3 { counter.add([]) }
  counter.add(all_items()) catch refusal { Console.print("over {refusal.max_basket_size}") }

  Console.print("{counter.baskets} baskets, {counter.survivor_count()} counts")
  Console.print("1: {counter.item_count(item(1))}")
  Console.print("1+2: {counter.pair_count(item(1), item(2))}")
  Console.print("1+2+3: {counter.triple_count(item(1), item(2), item(3))}")

  show("frequent", counter.frequent(0.3).map(found => "{names(found.items)} in {found.count}"))
  _ = counter.frequent(0.01) catch refusal { Console.print("{F64(refusal.share)} is too small") }
  show("with 1", companions(counter.suggest(item(1))))
  show("with 1+2", companions(counter.suggest_for_pair(item(1), item(2))))
  show("associations", counter.associations(0.3, lift: 2).map(found => {
    lift = "{F64(found.lift.at_least)} to {F64(found.lift.at_most)}"
    mark = if found.is_certain { "certain" } else { "possible" }
    "{names(found.given)} -> {name(found.companion)} {mark} at {lift}"
  }))

  counter.set_error(0.2)
  Console.print("error {F64(counter.error)}, {counter.survivor_count()} counts")
  Console.print("4: {counter.item_count(item(4))}")
  counter.set_error(0.01) catch refusal { Console.print("can't go below {F64(refusal.at_least)}") }
}
END

  prints "over 3" \
    "10 baskets, 8 counts" \
    "1: 6" \
    "1+2: 4" \
    "1+2+3: 4" \
    "frequent: 1+2 in 4, 1+2+3 in 4, 1+3 in 4, 2+3 in 4" \
    "0.01 is too small" \
    "with 1: 2 at 0.666666666 to 0.666666667, 3 at 0.666666666 to 0.666666667" \
    "with 1+2: 3 at 1 to 1" \
    "associations: 2 -> 3 certain at 2.5 to 2.5, 3 -> 2 certain at 2.5 to 2.5" \
    "error 0.2, 7 counts" \
    "4: 0 to 2" \
    "can't go below 0.2"
}
