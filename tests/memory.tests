// Tries to fill a counter's memory, with several kinds of stream and at several settings.

import random
import tasks
import together { Counter, ErrorShare, ErrorTooSmall }
import ./one_offs { counter_with_one_offs }

// The error, how many baskets come between two sweeps, and the counts that one basket updates.
table Setting | error: ErrorShare | interval: Int | basket_size: Int | groups: Int {
  coarsest    | 0.999999999       | 2             | 2                | 3
  uneven      | 0.3               | 4             | 7                | 63
  coarse      | 0.1               | 10            | 5                | 25
  fine        | 0.01              | 100           | 3                | 7
}

const intervals = 64

// Baskets with different numbers have no item in common.
fn Setting.basket(self, number: Int) -> List<Int> {
  List.filled_by(@basket_size, i => number * @basket_size + i)
}

fn Setting.limit(self, baskets: Int) -> Int {
  @groups * @interval * (1 + (baskets / @interval).bit_width())
}

// Checks the limit after every basket, and returns the most counts that were ever held.
fn Setting.peak(self, stream: [List<Int>]) -> Int {
  var counter = Counter<Int>.new(@error), peak = 0
  for basket in stream {
    counter.add(basket)
    expect counter.survivor_count() <= @limit(counter.baskets)
    peak = max(peak, counter.survivor_count())
  }

  peak
}

// Takes the finest setting that the counter will.
fn lower_fully(edit counter: Counter<Int>) {
  counter.set_error(0.000000001) catch ErrorTooSmall { at_least, .. } {
    counter.set_error(at_least)
  }
}

// The limit on memory at the counter's current setting, if each basket has one item.
fn limit_for_singles(counter: Counter<Int>) -> Int {
  interval = 1_000_000_000.ceil_div(counter.error.units)
  interval * (1 + (counter.baskets / interval).bit_width())
}

// Adds baskets of new items, each of them `repeats` times in a row. Returns the most counts that
// were held meanwhile.
fn add_new_items(edit counter: Counter<Int>, baskets: Int, basket_size: Int, repeats: Int) -> Int {
  var peak = 0
  for at in 0..baskets {
    number = counter.baskets - at % repeats
    counter.add(List.filled_by(basket_size, i => number * 10 + i))
    peak = max(peak, counter.survivor_count())
  }

  peak
}

// The burst takes about 10 MB, and three counts are left in the end.
fn counter_after_burst() -> Counter<Int> {
  var counter = Counter<Int>.new(0.01)
  for number in 0..100 { counter.add(List.filled_by(20, i => number * 20 + i)) }
  for _ in 0..200 { counter.add([1, 2]) }
  counter
}

const memory_limit = 20_000_000

// A task with that limit is stopped here, unless all the rest of it is free.
fn expect_at_most_in_use(bytes: Int) {
  rest = List.filled(memory_limit - bytes, u8(0))
  expect rest.size > 0
}

// The number of counts.

test "one-off baskets are only held until the next sweep" {
  setting = each(Setting.all)
  stream = List.filled_by(intervals * setting.interval, number => setting.basket(number))
  expect setting.peak(stream) == setting.groups * (setting.interval - 1)
}

test "baskets that come back too slowly never build up" {
  setting = each(Setting.all)
  stream = List.filled_by(intervals * setting.interval, at => setting.basket(at % setting.interval))
  expect setting.peak(stream) == setting.groups * (setting.interval - 1)
}

test "baskets that repeat just enough to last until the end come near the limit" {
  setting = each(Setting.all)
  length = intervals * setting.interval - 1
  var stream = List<List<Int>>()
  while stream.size < length {
    intervals_left = intervals - stream.size / setting.interval
    stream.grow_by(intervals_left, setting.basket(stream.size))
  }

  expect setting.peak(stream[..length]) > setting.limit(length) / 3
}

test "a few common items among many rare ones stay within the limit" {
  setting = each(Setting.all)
  var rng = random.new(each(0..3)), stream = List<List<Int>>()
  for _ in 0..intervals * setting.interval {
    stream.push(List.filled_by(setting.basket_size, _ => rng.below(2 << rng.below(12))))
  }

  _ = setting.peak(stream)
}

test "lowering the setting again and again can't put off sweeps until one-offs pass the limit" {
  setting = each(Setting.all)
  var counter = Counter<Int>.new(setting.error)
  for _ in 0..each(1, 3, 7, 100) * setting.interval { counter.add([]) }
  for item in 0..2000 {
    lower_fully(edit counter)
    counter.add([item])
    expect counter.survivor_count() <= limit_for_singles(counter)
  }
}

test "a raised setting's limit holds at once, for the stream that was hardest on the old one" {
  error: ErrorShare = each(0.011, 0.02, 0.3, 0.999999999)
  var counter = Counter<Int>.new(0.01)
  while counter.baskets < 3100 {
    item = counter.baskets
    for _ in 0..32 - counter.baskets / 100 { counter.add([item]) }
    var raised = copy counter
    raised.set_error(error)
    expect raised.survivor_count() <= limit_for_singles(raised)
  }
}

// The bytes that are held after a burst.

test "counters whose bursts have passed fit in the memory of one burst and a bit" {
  survivors = tasks.isolated(tasks.Limits { memory: 30_000_000 }, () => {
    counters = List.filled_by(6, _ => counter_after_burst())
    counters.sum(counter => counter.survivor_count())
  })

  expect survivors == 6 * 3
}

test "the bytes that are held follow the counts of the last interval, whatever came before it" {
  earlier_size = each(1, 4, 8)
  later_size = each(0, 1, 2, 4)
  repeats = each(1, 2)
  tasks.isolated(tasks.Limits { memory: memory_limit }, () => {
    var counter = Counter<Int>.new(0.002)
    interval = 500
    _ = add_new_items(edit counter, 3 * interval, earlier_size, repeats)
    _ = add_new_items(edit counter, 2 * interval, later_size, repeats)
    latest_peak = add_new_items(edit counter, interval, later_size, repeats)
    expect_at_most_in_use(20_000 + 1000 * latest_peak)
    expect counter.baskets == 3000  // This keeps the counter until it has been measured.
  })
}

// The bytes that are held after a raise.

test "the memory of what a raise has dropped is back when it returns" {
  tasks.isolated(tasks.Limits { memory: memory_limit }, () => {
    var counter = counter_with_one_offs(0.000001, 20_000)
    expect counter.survivor_count() == 40_001
    counter.set_error(0.1)
    expect_at_most_in_use(21_000)
    expect counter.survivor_count() == 1
    expect "{counter.item_count(-1)}" == "20000" and "{counter.item_count(5)}" == "0 to 2000"

    counter.add([-1, 5])
    expect "{counter.item_count(-1)}" == "20001" and "{counter.item_count(5)}" == "1 to 2001"
    expect "{counter.pair_count(-1, 5)}" == "1 to 2001"
  })
}

test "the memory that a raise has freed stays free as the stream goes on" {
  tasks.isolated(tasks.Limits { memory: memory_limit }, () => {
    var counter = counter_with_one_offs(0.000001, 20_000)
    counter.set_error(0.1)
    for _ in 0..10 { counter.add([-1]) }
    expect_at_most_in_use(21_000)
    expect counter.survivor_count() == 1
  })
}

test "a raise that drops nothing frees what the last sweep dropped" {
  tasks.isolated(tasks.Limits { memory: memory_limit }, () => {
    var counter = counter_with_one_offs(0.001, 1000)
    expect counter.survivor_count() == 1
    counter.set_error(0.0011)
    expect_at_most_in_use(21_000)
    expect counter.survivor_count() == 1
  })
}

type PhaseLength = Int where 0 <= it <= 8
type PhaseBasketSize = Int where 0 <= it <= 3
type Repeats = Int where 1 <= it <= 4

// Some hundreds of baskets with new items, and then a change of setting.
data Phase { hundreds: PhaseLength, basket_size: PhaseBasketSize, repeats: Repeats, change: Change }
type Change = keep | lower | raise_slightly | double | raise_tenfold

test "after any raise, the bytes that are held follow the counts that are left" (
  phases: [Phase; 3],
) {
  tasks.isolated(tasks.Limits { memory: memory_limit }, () => {
    var counter = Counter<Int>.new(0.0009)
    for phase in phases {
      _ = add_new_items(edit counter, 100 * phase.hundreds, phase.basket_size, phase.repeats)
      before = counter.error
      match phase.change {
        :keep => {}
        :lower => lower_fully(edit counter)
        :raise_slightly => counter.set_error(before + 0.000000001)
        :double => counter.set_error(before * 2)
        :raise_tenfold => counter.set_error(before * 10)
      }

      if counter.error > before {
        expect_at_most_in_use(20_000 + 1000 * counter.survivor_count())
      }
    }

    expect counter.baskets == 100 * phases.sum(phase => phase.hundreds)
  })
}
