import flatsorted { FlatSet }
import ./helpers { ascending, descending, keys_of_bits }
import ./model { Change, Key, Model, Removal, by_rank }

test "a set sorts its keys and drops the repeats" {
  expect FlatSet<Int>.of([3, 1, 3, 2, 1], ascending).keys == [1, 2, 3]
  expect FlatSet<Int>.of([], ascending).is_empty()
}

fn by_bits(a: F64, b: F64) -> Bool { a.ordered_bits() < b.ordered_bits() }

// `==` can't tell the two zeros apart or find a NaN, so this looks at the bits.
fn bits_of(keys: [F64]) -> List<u64> { keys.map(key => key.bits()) }

test "floats that are compared by their bits may be NaN, and have two zeros" {
  nan = F64.nan()
  set = FlatSet<F64>.of([1.5, nan, 0.0, -0.0, 1.5, -2.0], by_bits)
  expect set.size() == 5 and set.keys[4].is_nan()
  expect bits_of(set.keys[..4]) == bits_of([-2.0, -0.0, 0.0, 1.5])
  expect set.has(nan, by_bits)
  expect set.find(-0.0, by_bits) == 1 and set.find(0.0, by_bits) == 2
}

test "by `<` the two zeros are one key, and the first stays" {
  expect bits_of(FlatSet<F64>.of([-0.0, 0.0], (a, b) => a < b).keys) == bits_of([-0.0])
}

test "bounds, intersections and differences follow a descending order" {
  set = FlatSet<Int>.of([40, 19, 7], descending)
  expect set.lower_bound(19, descending) == 1 and set.upper_bound(19, descending) == 2
  expect set.lower_bound(20, descending) == 1 and set.upper_bound(20, descending) == 1
  expect not set.has(20, descending)

  other = FlatSet<Int>.of([40, 25, 7, 3], descending)
  expect set.intersection(other, descending).keys == [40, 7]
  expect set.difference(other, descending).keys == [19]
}

test "a set's keys can be a key of std's Map, whatever the set had before" {
  var words = Map<List<Int>, Text>(), set = FlatSet<Int>.of([3, 7, 19, 40], ascending)
  words[FlatSet<Int>.of([19, 7, 19], ascending).keys] = "rain"
  set.remove_batch([40, 3], ascending)
  expect words.get(set.keys) == "rain"
}

type Step =
  | insert(Key)
  | insert_batch(List<Key>)
  | remove(Key)
  | remove_many(Removal)
  | change_keys(Change)

test "a set agrees with the model after every step" (steps: List<Step>) {
  var set = FlatSet<Key>.new(), model = Model.new()
  for step in steps {
    match step {
      :insert(key) => {
        expect set.insert(key, by_rank) == (model.get(key) is none)
        model.insert(key, "")
      }
      :insert_batch(batch) => {
        set.insert_batch(batch, by_rank)
        for key in batch { model.insert(key, "") }
      }
      :remove(key) => {
        expect set.remove(key, by_rank) == (model.get(key) is not none)
        model.remove(key)
      }
      :remove_many(removal) => {
        taken = match removal {
          :range(low, high) => set.remove_range(low, high, by_rank)
          :range_inclusive(low, high) => set.remove_range_inclusive(low, high, by_rank)
          :before(high) => set.remove_before(high, by_rank)
          :from(low) => set.remove_from(low, by_rank)
          :batch(keys) => set.remove_batch(keys, by_rank)
          :by_test(_) => set.remove_where(key => removal.asks_for(key))
        }

        expect taken.keys == model.remove_many(removal).map(entry => entry.key)
      }
      :change_keys(change) => {
        expect set.change_keys(by_rank, key => change.of(key))
          == model.change_keys(change).map(entry => entry.key)
      }
    }

    expect set.keys == model.entries().map(entry => entry.key)
  }

  expect set.size() == model.entries().size and set.is_empty() == model.entries().is_empty()
  for rank in 0..24 {
    key = Key { rank }
    expect set.has(key, by_rank) == (model.get(key) is not none)
    expect set.find(key, by_rank) == set.keys.find_where(stored => stored.rank == rank)
    expect set.lower_bound(key, by_rank) == set.keys.count(stored => stored.rank < rank)
    expect set.upper_bound(key, by_rank) == set.keys.count(stored => stored.rank <= rank)
  }
}

test "a range has the keys between its ends, for every small set" {
  set = FlatSet.of(keys_of_bits(each(0..32)), ascending)
  for low in -1..=5 {
    for high in -1..=5 {
      expect set.range(low, high, ascending) == set.keys.filter(key => low <= key < high)
      expect set.range_inclusive(low, high, ascending) == set.keys.filter(key => low <= key <= high)
    }
  }
}
