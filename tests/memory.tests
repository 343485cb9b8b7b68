// Limits the memory that a map or a set still holds once a call has returned.
import flatsorted { Entry, FlatMap, FlatSet }
import random
import sim
import tasks
import ./helpers { ascending, entries_of, map_of }

test "a hundred sets of five keys fit in a megabyte, however often the keys were repeated" {
  keys = List.filled_by(10_000, i => i % 5)
  sizes = tasks.isolated(limits: tasks.Limits { memory: 1 << 20 }, () => {
    List.filled_by(100, _ => FlatSet.of(keys, ascending)).map(set => set.size())
  })

  expect sizes == List.filled(100, 5)
}

// A list doesn't show its spare room, so this keeps many results at once under a limit. Each may
// have twice the room that it needs, as a list that grew by pushes may, and one call at a time has
// temporary memory in proportion to its input.
fn expect_little_spare_room<T>(needed_bytes: Int, input_bytes: Int, make: concurrent fn() -> T) {
  count = 50
  memory = (count + 1) * (2 * needed_bytes + 128) + 6 * input_bytes + 4096
  kept = tasks.isolated(limits: tasks.Limits { memory }, () => {
    List.filled_by(count, _ => make()).size
  })

  expect kept == count
}

test "a batch leaves memory in proportion to the keys, wherever they go and however they repeat" (
  seed: u64,
) {
  var rng = random.new(seed)
  stored = List.filled_by(rng.below(1 << rng.below(8)), i => 10 * i)
  low = rng.between(-100, 10 * stored.size + 100)
  width = 1 << rng.below(13)
  batch = List.filled_by(rng.below(1000), _ => low + rng.below(width))
  size = Set.of(stored + batch).size

  expect_little_spare_room(8 * size, 8 * batch.size, () => {
    var set = FlatSet.of(stored, ascending)
    set.insert_batch(batch, ascending)
    set
  })

  expect_little_spare_room(16 * size, 16 * batch.size, () => {
    var map = map_of(stored)
    map.insert_batch(entries_of(batch), ascending)
    map
  })
}

// The keys in common come first, where a long intersection takes its sample.
test "an intersection leaves memory in proportion to the keys that it found" {
  size = each(1000, 70_000)
  common = size / each(1, 3, 16, 1000)
  first = FlatSet.of(List.filled_by(size, i => i), ascending)
  second = FlatSet.of(List.filled_by(size, i => if i < common { i } else { size + i }), ascending)
  expect_little_spare_room(8 * common, 8 * size, () => first.intersection(second, ascending))
}

test "a difference leaves memory in proportion to the keys that it has" {
  (first, second) = (set_below(1000), set_below(each(0, 5, 600, 995, 1000)))
  expect_little_spare_room(
    8 * (1000 - second.size()),
    8000,
    () => first.difference(second, ascending),
  )
}

// The ways to take out the keys from `low` up to `high`.
type Kind = range | range_inclusive | batch | by_test

fn Kind.cut_set(self, edit set: FlatSet<Int>, low: Int, high: Int) -> ignorable FlatSet<Int> {
  match self {
    :range => set.remove_range(low, high, ascending)
    :range_inclusive => set.remove_range_inclusive(low, high - 1, ascending)
    :batch => set.remove_batch(List.filled_by(high - low, i => low + i), ascending)
    :by_test => set.remove_where(key => low <= key < high)
  }
}

fn Kind.cut_map(
  self,
  edit map: FlatMap<Int, Int>,
  low: Int,
  high: Int,
) -> ignorable FlatMap<Int, Int> {
  match self {
    :range => map.remove_range(low, high, ascending)
    :range_inclusive => map.remove_range_inclusive(low, high - 1, ascending)
    :batch => map.remove_batch(List.filled_by(high - low, i => low + i), ascending)
    :by_test => map.remove_where((key, _) => low <= key < high)
  }
}

fn set_below(size: Int) -> FlatSet<Int> { FlatSet.of(List.filled_by(size, key => key), ascending) }

fn map_below(size: Int) -> FlatMap<Int, Int> {
  FlatMap.of(List.filled_by(size, key => Entry<Int, Int> { key, value: key }), ascending)
}

test "what stays and what's handed back each keep memory in proportion to their own keys" {
  kind = each(Kind.all)
  (low, high) = each((5, 1000), (0, 5), (0, 995), (995, 1000), (0, 1000), (200, 800), (300, 700))
  taken = high - low
  expect_little_spare_room(8 * (1000 - taken), 8000, () => {
    var set = set_below(1000)
    kind.cut_set(edit set, low, high)
    set
  })

  expect_little_spare_room(8 * taken, 8000, () => {
    var set = set_below(1000)
    kind.cut_set(edit set, low, high)
  })

  expect_little_spare_room(16 * (1000 - taken), 16_000, () => {
    var map = map_below(1000)
    kind.cut_map(edit map, low, high)
    map
  })

  expect_little_spare_room(16 * taken, 16_000, () => {
    var map = map_below(1000)
    kind.cut_map(edit map, low, high)
  })
}

// The keys from `singly_from` on go by `remove`, which keeps their room.
test "room is given back even if the keys went one at a time" {
  kind = each(Kind.all)
  singly_from = each(6, 300)
  expect_little_spare_room(8 * 5, 8 * 300, () => {
    var set = set_below(300)
    for key in reverse singly_from..300 { set.remove(key, ascending) }
    for key in reverse 5..singly_from { kind.cut_set(edit set, key, key + 1) }
    set
  })

  expect_little_spare_room(16 * 5, 16 * 300, () => {
    var map = map_below(300)
    for key in reverse singly_from..300 { map.remove(key, ascending) }
    for key in reverse 5..singly_from { kind.cut_map(edit map, key, key + 1) }
    map
  })
}

test "`remove` keeps its room, and so does a removal that finds nothing" {
  kind = each(Kind.all)
  var set = set_below(1000), map = map_below(1000)
  bytes = sim.bytes_allocated(() => {
    for key in reverse 200..1000 {
      set.remove(key, ascending)
      map.remove(key, ascending)
    }

    kind.cut_set(edit set, 200, 201)
    kind.cut_map(edit map, 200, 201)
    for key in 200..1000 {
      set.insert(key, ascending)
      map.insert(key, key, ascending)
    }
  })

  expect bytes <= 256
}

test "once room has been given back, keys come and go without moving the rest to a new array" {
  kind = each(Kind.all)
  var set = set_below(20_000)
  kind.cut_set(edit set, 4096, 20_000)
  set.insert(4096, ascending)
  for _ in 0..3 {
    expect sim.bytes_allocated(() => { kind.cut_set(edit set, 4095, 4097) }) <= 512
    expect sim.bytes_allocated(() => set.insert_batch([4095, 4096], ascending)) <= 512
  }
}

type Step = insert_singly | remove_singly | insert_batch | cut(Kind) | merge_keys

// The keys that a step adds or takes out are those from `low` up to `high`.
fn Step.apply(self, edit set: FlatSet<Int>, edit map: FlatMap<Int, Int>, low: Int, high: Int) {
  keys = List.filled_by(high - low, i => low + i)
  match self {
    :insert_singly => for key in keys {
      set.insert(key, ascending)
      map.insert(key, key, ascending)
    }
    :remove_singly => for key in reverse keys {
      set.remove(key, ascending)
      map.remove(key, ascending)
    }
    :insert_batch => {
      map.insert_batch(entries_of(keys), ascending)
      set.insert_batch(keys, ascending)
    }
    :cut(kind) => {
      kind.cut_set(edit set, low, high)
      kind.cut_map(edit map, low, high)
    }
    :merge_keys => {
      _ = set.change_keys(ascending, key => min(key, low))
      _ = map.change_keys(ascending, key => min(key, low))
    }
  }
}

// Takes the steps, each of which reaches most of the keys or all of them, and then a batch.
fn after_history(seed: u64, steps: [Step]) -> (FlatSet<Int>, FlatMap<Int, Int>) {
  var rng = random.new(seed), set = set_below(200), map = map_below(200)
  for step in steps {
    step.apply(edit set, edit map, rng.below(1 << rng.below(8)), 200)
  }

  keys = List.filled_by(rng.below(1 << rng.below(5)), _ => rng.below(20) - 5)
  set.insert_batch(keys, ascending)
  batch = entries_of(keys)
  if rng.below(2) == 0 {
    map.insert_batch(batch, ascending)
  } else {
    map.insert_batch_with(batch, ascending, (edit sum, take more) => { sum += more })
  }

  (set, map)
}

// Room is kept for up to twice the keys, and a list that grew may have twice that.
test "after any batch, memory is in proportion to the keys, whatever came before" (
  seed: u64,
  steps: [Step; 3],
) {
  size = after_history(seed, steps).0.size()
  expect_little_spare_room(2 * (8 + 16) * size, 16 * 200, () => after_history(seed, steps))
}

test "a batch gives room back just when it leaves at most half of the most keys" {
  (left, batch_size) = each((500, 0), (501, 0), (499, 1), (500, 1), (490, 10), (490, 11))
  var set = set_below(1000), map = map_below(1000)
  Step.remove_singly.apply(edit set, edit map, left, 1000)
  Step.insert_batch.apply(edit set, edit map, left, left + batch_size)

  // One more key only needs a new array if the room is gone.
  is_given_back = left + batch_size <= 500
  expect (sim.bytes_allocated(() => { set.insert(1000, ascending) }) > 0) == is_given_back
  expect (sim.bytes_allocated(() => { map.insert(1000, 0, ascending) }) > 0) == is_given_back
}

test "when keys become the same, what stays and what's handed back keep little spare room" {
  kept = each(1, 5, 600, 995)
  expect_little_spare_room(8 * kept, 8000, () => {
    var set = set_below(1000)
    _ = set.change_keys(ascending, key => key % kept)
    set
  })

  expect_little_spare_room(16 * kept, 16_000, () => {
    var map = map_below(1000)
    _ = map.change_keys(ascending, key => key % kept)
    map
  })

  expect_little_spare_room(16 * (1000 - kept), 16_000, () => {
    var map = map_below(1000)
    map.change_keys(ascending, key => key % kept)
  })
}

test "giving up a map copies nothing" {
  var maps = [map_below(1000)].list(), entries = List<Entry<Int, Int>>()
  expect sim.bytes_allocated(() => { entries = maps.remove(0).into_entries() }) == 0
  expect entries == map_below(1000).entries
}

test "maps and sets are equal by their entries, whatever room they have" {
  var set = set_below(10), map = map_below(10)
  set.remove(9, ascending)
  map.remove(9, ascending)
  expect set == set_below(9) and map == map_below(9)

  set.remove_from(8, ascending)
  map.remove_from(8, ascending)
  expect set == set_below(8) and map == map_below(8)

  map.insert(0, -1, ascending)
  expect set != set_below(9) and map != map_below(8)
}
