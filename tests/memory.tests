// Limits the memory that a map or a set still holds once a call has returned.
import flatsorted { Entry, FlatMap, FlatSet }
import random
import tasks
import ./model { ascending }

test "a hundred sets of five keys fit in a megabyte, however often the keys were repeated" {
  keys = List.filled_by(10_000, i => i % 5)
  sizes = tasks.isolated(limits: tasks.Limits { memory: 1 << 20 }, () => {
    List.filled_by(100, _ => FlatSet.of(keys, ascending)).map(set => set.size())
  })

  expect sizes == List.filled(100, 5)
}

// A list doesn't show its spare room, so this keeps many results at once under a limit. Each may
// have twice the room that it needs, as a list that grew by pushes may, and one call at a time has
// temporary memory in proportion to its input.
fn expect_little_spare_room<T>(needed_bytes: Int, input_bytes: Int, make: concurrent fn() -> T) {
  count = 50
  memory = (count + 1) * (2 * needed_bytes + 128) + 6 * input_bytes + 4096
  kept = tasks.isolated(limits: tasks.Limits { memory }, () => {
    List.filled_by(count, _ => make()).size
  })

  expect kept == count
}

test "a batch leaves memory in proportion to the keys, wherever they go and however they repeat" (
  seed: u64,
) {
  var rng = random.new(seed)
  stored = List.filled_by(rng.below(1 << rng.below(8)), i => 10 * i)
  low = rng.between(-100, 10 * stored.size + 100)
  width = 1 << rng.below(13)
  batch = List.filled_by(rng.below(1000), _ => low + rng.below(width))
  size = Set.of(stored + batch).size

  expect_little_spare_room(8 * size, 8 * batch.size, () => {
    var set = FlatSet.of(stored, ascending)
    set.insert_batch(batch, ascending)
    set
  })

  expect_little_spare_room(16 * size, 16 * batch.size, () => {
    var map = FlatMap.of(stored.map(key => Entry { key, value: key }), ascending)
    map.insert_batch(batch.map(key => Entry { key, value: key }), ascending)
    map
  })
}

// The keys in common come first, where a long intersection takes its sample.
test "an intersection leaves memory in proportion to the keys that it found" {
  size = each(1000, 70_000)
  common = size / each(1, 3, 16, 1000)
  first = FlatSet.of(List.filled_by(size, i => i), ascending)
  second = FlatSet.of(List.filled_by(size, i => if i < common { i } else { size + i }), ascending)
  expect_little_spare_room(8 * common, 8 * size, () => first.intersection(second, ascending))
}
