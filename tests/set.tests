import flatsorted { FlatSet }
import ./helpers { ascending, keys_of_bits }
import ./model { Change, Key, Model, Removal, by_rank }

test "a set sorts its keys and drops the repeats" {
  expect FlatSet<Int>.of([3, 1, 3, 2, 1], ascending).keys == [1, 2, 3]
  expect FlatSet<Int>.of([], ascending).is_empty()
}

type Step =
  | insert(Key)
  | insert_batch(List<Key>)
  | remove(Key)
  | remove_many(Removal)
  | change_keys(Change)

test "a set agrees with the model after every step" (steps: List<Step>) {
  var set = FlatSet<Key>.new(), model = Model.new()
  for step in steps {
    match step {
      :insert(key) => {
        expect set.insert(key, by_rank) == (model.get(key) is none)
        model.insert(key, "")
      }
      :insert_batch(batch) => {
        set.insert_batch(batch, by_rank)
        for key in batch { model.insert(key, "") }
      }
      :remove(key) => {
        expect set.remove(key, by_rank) == (model.get(key) is not none)
        model.remove(key)
      }
      :remove_many(removal) => {
        taken = match removal {
          :range(low, high) => set.remove_range(low, high, by_rank)
          :range_inclusive(low, high) => set.remove_range_inclusive(low, high, by_rank)
          :before(high) => set.remove_before(high, by_rank)
          :from(low) => set.remove_from(low, by_rank)
          :batch(keys) => set.remove_batch(keys, by_rank)
          :by_test(_) => set.remove_where(key => removal.asks_for(key))
        }

        expect taken.keys == model.remove_many(removal).map(entry => entry.key)
      }
      :change_keys(change) => {
        expect set.change_keys(by_rank, key => change.of(key))
          == model.change_keys(change).map(entry => entry.key)
      }
    }

    expect set.keys == model.entries().map(entry => entry.key)
  }

  expect set.size() == model.entries().size and set.is_empty() == model.entries().is_empty()
  for rank in 0..24 {
    key = Key { rank }
    expect set.has(key, by_rank) == (model.get(key) is not none)
    expect set.find(key, by_rank) == set.keys.find_where(stored => stored.rank == rank)
    expect set.lower_bound(key, by_rank) == set.keys.count(stored => stored.rank < rank)
    expect set.upper_bound(key, by_rank) == set.keys.count(stored => stored.rank <= rank)
  }
}

test "a range has the keys between its ends, for every small set" {
  set = FlatSet.of(keys_of_bits(each(0..32)), ascending)
  for low in -1..=5 {
    for high in -1..=5 {
      expect set.range(low, high, ascending) == set.keys.filter(key => low <= key < high)
      expect set.range_inclusive(low, high, ascending) == set.keys.filter(key => low <= key <= high)
    }
  }
}
