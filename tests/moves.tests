// The cases whose work test/moves.sh measures.
import flatsorted { Entry, FlatMap, FlatSet }
import ./helpers { ascending }

const size = 400_000

// Makes a map of the even numbers, and a batch of `count` keys that start at `first`. With
// `is_inserted` false it does no more, which shows how much of the work is only that.
fn run(first: Int, step: Int, count: Int, is_inserted: Bool) -> Int {
  var map = FlatMap.of(entries(0, 2, size), ascending)
  batch = entries(first, step, count)
  if is_inserted { map.insert_batch(batch, ascending) }
  map.size() - size
}

fn entries(first: Int, step: Int, count: Int) -> List<Entry<Int, Int>> {
  List.filled_by(count, i => Entry<Int, Int> { key: first + i * step, value: i })
}

test "odd keys are new, and even ones are corrections" {
  expect run(1, 2, 3, is_inserted: true) == 3 and run(0, 2, 3, is_inserted: true) == 0
}

type Kind = range | batch | by_test

// The same for a removal of those keys, and returns how many it took out. A range also has the keys
// between them.
fn run_removal(kind: Kind, first: Int, step: Int, count: Int, is_removed: Bool) -> Int {
  var map = FlatMap.of(entries(0, 2, size), ascending)
  (keys, last) = (List.filled_by(count, i => first + i * step), first + (count - 1) * step)
  for key in keys {
    if edit map.get(key, ascending) is some(value) { value = -1 }
  }

  // Asking a test about each entry doesn't count as moving it.
  if not is_removed {
    return if kind is :by_test { map.entries.count(entry => entry.value < 0) } else { 0 }
  }

  taken = match kind {
    :range => map.remove_range_inclusive(first, last, ascending)
    :batch => map.remove_batch(keys, ascending)
    :by_test => map.remove_where((_, value) => value < 0)
  }

  taken.size()
}

test "only the even keys are there to remove" {
  expect run_removal(each(Kind.all), 0, 1, 5, is_removed: true) == 3
}

// The ways to take out one key. `before` only suits the first.
type Single = nothing | key | range | range_inclusive | before | batch | loose_batch

// Takes one key out of a map of the even numbers, and returns how many went.
fn run_single_on_map(way: Single, key: Int) -> Int {
  var map = FlatMap.of(entries(0, 2, size / 10), ascending)
  match way {
    :nothing => {}
    :key => map.remove(key, ascending)
    :range => map.remove_range(key, key + 1, ascending)
    :range_inclusive => map.remove_range_inclusive(key, key, ascending)
    :before => map.remove_before(key + 1, ascending)
    :batch => map.remove_batch([key], ascending)
    :loose_batch => map.remove_batch([key + 1, key, -1, key], ascending)
  }

  size / 10 - map.size()
}

fn run_single_on_set(way: Single, key: Int) -> Int {
  var set = FlatSet.of(List.filled_by(size / 10, i => 2 * i), ascending)
  match way {
    :nothing => {}
    :key => set.remove(key, ascending)
    :range => set.remove_range(key, key + 1, ascending)
    :range_inclusive => set.remove_range_inclusive(key, key, ascending)
    :before => set.remove_before(key + 1, ascending)
    :batch => set.remove_batch([key], ascending)
    :loose_batch => set.remove_batch([key + 1, key, -1, key], ascending)
  }

  size / 10 - set.size()
}

test "each way takes out just the first key" {
  way = each(Single.all)
  expect run_single_on_map(way, 0) == Int(way is not :nothing)
  expect run_single_on_set(way, 0) == Int(way is not :nothing)
}

// The same for moving every key up by `step`, and returns the first one.
fn run_change(step: Int, is_changed: Bool) -> Int {
  var map = FlatMap.of(entries(0, 2, size), ascending)
  if is_changed { _ = map.change_keys(ascending, key => key + step) }
  map.entries[0].key
}

test "the first key moves up" { expect run_change(3600, is_changed: true) == 3600 }
