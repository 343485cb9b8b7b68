// Counts the comparisons that each call makes, and the memory that a batch asks for.
import flatsorted { Entry, FlatMap, FlatSet }
import random
import sim
import ./helpers { ascending, entries_of, map_of, multiples }

type Counter { calls: Int = 0 }

fn Counter.before(edit self, a: Int, b: Int) -> Bool {
  @calls += 1
  a < b
}

fn halvings(size: Int) -> Int { u64(size).bit_width() }

// From 524,288 keys on, a search ends in a window of a fixed size.
test "a lookup, or finding one end of a range, takes one binary search" {
  size = each(0, 1, 2, 1000, 20_000, 2_000_000)
  set = multiples(size, 2)
  map = map_of(set.keys)
  for key in [-1, 0, 1, size, size + 1, 2 * size - 2, 2 * size] {
    var counters = [Counter {}; 6]
    _ = set.has(key, (a, b) => counters[0].before(a, b))
    _ = map.get(key, (a, b) => counters[1].before(a, b))
    _ = set.range(0, key, (a, b) => counters[2].before(a, b))
    _ = map.range(0, key, (a, b) => counters[3].before(a, b))
    _ = set.range_inclusive(0, key, (a, b) => counters[4].before(a, b))
    _ = map.range_inclusive(0, key, (a, b) => counters[5].before(a, b))
    expect counters[..2].all(counter => counter.calls <= halvings(size) + 2)
    expect counters[2..].all(counter => counter.calls <= 2 * (halvings(size) + 1))
  }
}

// Returns how many more comparisons it takes to insert a batch than only to sort it.
fn merge_cost(take set: FlatSet<Int>, batch: List<Int>) -> Int {
  var sorting = Counter {}, inserting = Counter {}, sorted = copy batch
  sorted.sort_with((a, b) => sorting.before(a, b))
  set.insert_batch(batch, (a, b) => inserting.before(a, b))
  inserting.calls - sorting.calls
}

test "a batch costs its sort and one merge" {
  size = each(0, 10, 5000)
  batch_size = each(1, 10, 5000)
  var rng = random.new(1)
  batch = List.filled_by(batch_size, _ => rng.below(10_000))
  expect merge_cost(multiples(size, 2), batch) <= halvings(size) + 1 + size + 2 * batch_size
}

test "a batch of later keys doesn't visit the earlier ones" {
  expect merge_cost(multiples(20_000, 1), [20_002, 20_000, 20_001]) <= halvings(20_000) + 1 + 3
}

// `of` leaves no spare room, so making any would move every entry to a new array.
test "a correction doesn't move the entries to a new array" {
  var map = map_of(multiples(20_000, 2).keys)
  batch = entries_of(each([0], [20_000], [39_998], [39_998, 39_998], [39_998, 0]))
  expect sim.bytes_allocated(() => map.insert_batch(batch, ascending)) <= 256
}

// Returns the most that any intersection or difference takes, with the operands in either order.
fn intersection_cost(one: FlatSet<Int>, other: FlatSet<Int>) -> Int {
  max(cost_in_order(one, other), cost_in_order(other, one))
}

fn cost_in_order(first: FlatSet<Int>, second: FlatSet<Int>) -> Int {
  first_map = map_of(first.keys)
  second_map = map_of(second.keys)
  var sets = Counter {}, maps = Counter {}, mixed = Counter {}
  _ = first.intersection(second, (a, b) => sets.before(a, b))
  _ = first_map.intersection(second_map, (a, b) => maps.before(a, b), (x, y) => x + y)
  _ = first_map.restricted_to(second, (a, b) => mixed.before(a, b))

  var set_minus = Counter {}, map_minus = Counter {}
  _ = first.difference(second, (a, b) => set_minus.before(a, b))
  _ = first_map.difference(second, (a, b) => map_minus.before(a, b))
  max(max(sets.calls, max(maps.calls, mixed.calls)), max(set_minus.calls, map_minus.calls))
}

type Layout =
  | all_hits
  | all_misses
  | scattered
  | bunched
  | at_the_start
  | at_the_end
  | beyond_the_end

// The large side has the even numbers, and is `gap` times the size of the small one.
fn expect_cheap_intersection(small_size: Int, gap: Int, layout: Layout) {
  large_size = small_size * gap
  var rng = random.new(1)
  small = match layout {
    :all_hits => multiples(small_size, 2 * gap, start: 2 * gap - 2)
    :all_misses => multiples(small_size, 2 * gap, start: 2 * gap - 3)
    :scattered => FlatSet.of(List.filled_by(small_size, _ => rng.below(2 * large_size)), ascending)
    :bunched => {
      keys = List.filled_by(small_size, i => (i / 300) * 600 * gap + i % 300)
      FlatSet.of(keys, ascending)
    }
    :at_the_start => multiples(small_size, 1)
    :at_the_end => multiples(small_size, 1, start: 2 * large_size - small_size)
    :beyond_the_end => multiples(small_size, 1, start: 2 * large_size)
  }

  expect intersection_cost(small, multiples(large_size, 2)) <= small_size * (2 * halvings(gap) + 5)
}

test "an intersection is linear in the smaller side and logarithmic in the larger" {
  large_size = each(1024, 16_384)
  small_size = each(1, 16, 256, 1024)
  expect_cheap_intersection(small_size, large_size / small_size, each(Layout.all))
}

// Blocks give way to gallops after 8,192 keys, and from 65,536 keys on the first part is a sample.
// From a gap of 32 on, the keys are searched for in groups.
test "an intersection keeps to that cost when its smaller side is long" {
  expect_cheap_intersection(each(20_000, 70_000), each(1, 4, 31, 64), each(Layout.all))
}

test "two large sets that hardly overlap are cheap to intersect" {
  expect intersection_cost(multiples(10_000, 1), multiples(10_000, 1, start: 9999))
    <= 2 * halvings(10_000) + 5
}

test "taking a sample of such sets adds one binary search" {
  expect intersection_cost(multiples(70_000, 1), multiples(70_000, 1, start: 69_999))
    <= 3 * halvings(70_000) + 5
}

// The sides take turns, and then each has a long run to itself. The last block may take in the
// start of a run, but the rest has to be galloped over.
test "long runs are still skipped after a long mixed stretch" {
  mixed = each(1000, 8192, 20_000)
  run = each(20_000, 70_000)
  (small_start, large_start) = each((1_000_000, 2_000_000), (2_000_000, 1_000_000))
  var small = multiples(mixed, 2), large = multiples(mixed, 2, start: 1)
  small.insert_batch(multiples(run, 1, start: small_start).keys + [3_000_000], ascending)
  large.insert_batch(multiples(8 * run, 1, start: large_start).keys + [3_000_000], ascending)
  expect intersection_cost(small, large) <= 7 * (mixed + 512)
}

test "a difference of two keys and 10 million takes under 200 comparisons, either way round" {
  (small, large) = (FlatSet<Int>.of([5, 20_000_000], ascending), multiples(10_000_000, 1))
  var one = Counter {}, other = Counter {}
  expect small.difference(large, (a, b) => one.before(a, b)).keys == [20_000_000]
  expect large.difference(small, (a, b) => other.before(a, b)).size() == 9_999_999
  expect one.calls < 200 and other.calls < 200
}

test "removing a batch takes its sort, a look for repeats, and an intersection" {
  var rng = random.new(1), set = multiples(each(0, 10, 100_000), 2)
  batch = List.filled_by(each(1, 10, 5000), _ => rng.below(200_000))
  var sorting = Counter {}, intersecting = Counter {}, sorted = copy batch
  sorted.sort_with((a, b) => sorting.before(a, b))
  _ = set.intersection(FlatSet.of(batch, ascending), (a, b) => intersecting.before(a, b))

  var map = map_of(set.keys), counters = [Counter {}; 2]
  set.remove_batch(batch, (a, b) => counters[0].before(a, b))
  map.remove_batch(batch, (a, b) => counters[1].before(a, b))
  expect counters.all(
    counter => counter.calls <= sorting.calls + 2 * batch.size + intersecting.calls
  )
}

test "a day's readings, and then a batch, come out of 10 million" {
  var map = map_of(multiples(10_000_000, 1).keys), counter = Counter {}
  expect map.remove_before(86_400, (a, b) => counter.before(a, b)).size() == 86_400
  expect counter.calls < 100 and map.size() == 9_913_600

  var rng = random.new(1), batch = List.filled_by(100_000, i => 100 * i)
  rng.shuffle(edit batch)
  expect map.remove_batch(batch, ascending).size() == 99_136
  expect map.size() == 9_814_464
}

test "removing a range takes one binary search for each end" {
  var set = multiples(20_000, 1), map = map_of(set.keys)
  var counter = Counter {}
  set.remove_range(5000, 6000, (a, b) => counter.before(a, b))
  map.remove_range(5000, 6000, (a, b) => counter.before(a, b))
  set.remove_range_inclusive(7000, 8000, (a, b) => counter.before(a, b))
  map.remove_range_inclusive(7000, 8000, (a, b) => counter.before(a, b))
  set.remove_before(1000, (a, b) => counter.before(a, b))
  map.remove_before(1000, (a, b) => counter.before(a, b))
  set.remove_from(19_000, (a, b) => counter.before(a, b))
  map.remove_from(19_000, (a, b) => counter.before(a, b))
  expect counter.calls <= 12 * halvings(20_000)
}

test "10 million times move by an hour, with one comparison each and no memory" {
  var map = map_of(multiples(10_000_000, 1).keys), counter = Counter {}
  bytes = sim.bytes_allocated(() => {
    _ = map.change_keys((a, b) => counter.before(a, b), time => time + 3600)
  })

  expect bytes == 0 and counter.calls < 10_000_000
  expect map.entries[0].key == 3600 and map.entries.last()?.key == 10_003_599
  expect map.get(86_400, ascending) == 82_800
  expect map.remove_before(86_400, ascending).size() == 82_800
  expect map.size() == 9_917_200
}

test "a set's keys move as cheaply" {
  var set = multiples(20_000, 1), counter = Counter {}
  bytes = sim.bytes_allocated(() => {
    _ = set.change_keys((a, b) => counter.before(a, b), time => time + 3600)
  })

  expect bytes == 0 and counter.calls < 20_000
}

test "new keys that are out of order cost their sort, and two looks at each" {
  var rng = random.new(1), set = multiples(5000, 1)
  limit = each(10, 5000, 1_000_000_000)
  keys = List.filled_by(5000, _ => rng.below(limit))
  var sorting = Counter {}, changing = Counter {}, sorted = copy keys
  sorted.sort_with((a, b) => sorting.before(a, b))
  _ = set.change_keys((a, b) => changing.before(a, b), key => keys[key])
  expect changing.calls <= sorting.calls + 2 * 5000
}
