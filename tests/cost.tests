// Counts the comparisons that each call makes.
import flatsorted { Entry, FlatMap, FlatSet }
import random
import ./model { ascending }

type Counter { calls: Int = 0 }

fn Counter.before(edit self, a: Int, b: Int) -> Bool {
  @calls += 1
  a < b
}

fn halvings(size: Int) -> Int { u64(size).bit_width() }

fn multiples(count: Int, step: Int, start: Int = 0) -> FlatSet<Int> {
  FlatSet.of(List.filled_by(count, i => start + i * step), ascending)
}

fn entries_of(keys: [Int]) -> List<Entry<Int, Int>> { keys.map(key => Entry { key, value: key }) }

test "a lookup, or finding one end of a range, takes one binary search" {
  size = each(0, 1, 2, 1000, 20_000)
  set = multiples(size, 2)
  map = FlatMap.of(entries_of(set.keys), ascending)
  for key in [-1, 0, 1, size, size + 1, 2 * size - 2, 2 * size] {
    var counters = [Counter {}; 6]
    _ = set.has(key, (a, b) => counters[0].before(a, b))
    _ = map.get(key, (a, b) => counters[1].before(a, b))
    _ = set.range(0, key, (a, b) => counters[2].before(a, b))
    _ = map.range(0, key, (a, b) => counters[3].before(a, b))
    _ = set.range_inclusive(0, key, (a, b) => counters[4].before(a, b))
    _ = map.range_inclusive(0, key, (a, b) => counters[5].before(a, b))
    expect counters[..2].all(counter => counter.calls <= halvings(size) + 2)
    expect counters[2..].all(counter => counter.calls <= 2 * (halvings(size) + 1))
  }
}

// Returns how many more comparisons it takes to insert a batch than only to sort it.
fn merge_cost(take set: FlatSet<Int>, batch: List<Int>) -> Int {
  var sorting = Counter {}, inserting = Counter {}, sorted = copy batch
  sorted.sort_with((a, b) => sorting.before(a, b))
  set.insert_batch(batch, (a, b) => inserting.before(a, b))
  inserting.calls - sorting.calls
}

test "a batch costs its sort and one merge" {
  size = each(0, 10, 5000)
  batch_size = each(1, 10, 5000)
  var rng = random.new(1)
  batch = List.filled_by(batch_size, _ => rng.below(10_000))
  expect merge_cost(multiples(size, 2), batch) <= halvings(size) + 1 + size + 2 * batch_size
}

test "a batch of later keys doesn't visit the earlier ones" {
  expect merge_cost(multiples(20_000, 1), [20_002, 20_000, 20_001]) <= halvings(20_000) + 1 + 3
}

// Returns the most that any kind of intersection takes, with the operands in either order.
fn intersection_cost(one: FlatSet<Int>, other: FlatSet<Int>) -> Int {
  max(cost_in_order(one, other), cost_in_order(other, one))
}

fn cost_in_order(first: FlatSet<Int>, second: FlatSet<Int>) -> Int {
  first_map = FlatMap.of(entries_of(first.keys), ascending)
  second_map = FlatMap.of(entries_of(second.keys), ascending)
  var sets = Counter {}, maps = Counter {}, mixed = Counter {}
  _ = first.intersection(second, (a, b) => sets.before(a, b))
  _ = first_map.intersection(second_map, (a, b) => maps.before(a, b), (x, y) => x + y)
  _ = first_map.restricted_to(second, (a, b) => mixed.before(a, b))
  max(sets.calls, max(maps.calls, mixed.calls))
}

type Layout = all_hits | all_misses | scattered | at_the_start | at_the_end | beyond_the_end

test "an intersection is linear in the smaller side and logarithmic in the larger" {
  large_size = each(1024, 16_384)
  small_size = each(1, 16, 256, 1024)
  gap = large_size / small_size
  var rng = random.new(1)
  small = match each(Layout.all) {
    :all_hits => multiples(small_size, 2 * gap, start: 2 * gap - 2)
    :all_misses => multiples(small_size, 2 * gap, start: 2 * gap - 3)
    :scattered => FlatSet.of(List.filled_by(small_size, _ => rng.below(2 * large_size)), ascending)
    :at_the_start => multiples(small_size, 1)
    :at_the_end => multiples(small_size, 1, start: 2 * large_size - small_size)
    :beyond_the_end => multiples(small_size, 1, start: 2 * large_size)
  }

  expect intersection_cost(small, multiples(large_size, 2)) <= small_size * (2 * halvings(gap) + 5)
}

test "two large sets that hardly overlap are cheap to intersect" {
  expect intersection_cost(multiples(10_000, 1), multiples(10_000, 1, start: 9999))
    <= 2 * halvings(10_000) + 5
}
