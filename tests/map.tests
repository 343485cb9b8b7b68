import flatsorted { Entry, FlatMap }
import random
import ./helpers { Ticket, ascending, by_number, ignoring_case, join }
import ./model { Change, Key, Model, Removal, by_rank }

test "an empty map has nothing to find or remove" {
  var map = FlatMap<Int, Text>.new()
  expect map.is_empty() and map.size() == 0
  expect map.get(1, ascending) is none and map.remove(1, ascending) is none
}

test "a repeated key keeps its first spelling and its last value" {
  var map = FlatMap<Text, Int>.new()
  expect map.insert("Oslo", 1, ignoring_case) is none
  expect map.insert("bergen", 2, ignoring_case) is none
  expect map.insert("OSLO", 3, ignoring_case) == 1
  expect map.entries == [Entry { key: "bergen", value: 2 }, Entry { key: "Oslo", value: 3 }]
}

test "the comparison decides the order" {
  var map = FlatMap<Int, Bool>.new()
  for key in [0, Int.min_value(), Int.max_value()] { map.insert(key, true, (a, b) => a > b) }
  expect map.entries.map(entry => entry.key) == [Int.max_value(), 0, Int.min_value()]
}

test "a value that is none isn't the same as no value" {
  var map =
    FlatMap<Int, Int?>.of([Entry { key: 6, value: none }, Entry { key: 9, value: 4 }], ascending)
  expect map.size() == 2 and map.has(6, ascending)
  expect map.get(6, ascending) is some(none) and map.get(7, ascending) is none
  expect map.remove(6, ascending) is some(none)
  expect map.remove(6, ascending) is none
  expect map.size() == 1
}

type Step =
  | insert(Key, Text)
  | insert_joined(Key, Text)
  | insert_batch(List<Entry<Key, Text>>)
  | insert_batch_joined(List<Entry<Key, Text>>)
  | edit_value(Key)
  | remove(Key)
  | remove_many(Removal)
  | change_keys(Change)

test "a map agrees with the model after every step" (steps: List<Step>) {
  var map = FlatMap<Key, Text>.new(), model = Model.new()
  for step in steps {
    match step {
      :insert(key, value) => {
        expect map.insert(key, value, by_rank) == model.get(key)
        model.insert(key, value)
      }
      :insert_joined(key, value) => {
        map.insert_with(key, value, by_rank, join)
        model.insert_joined(key, value)
      }
      :insert_batch(batch) => {
        map.insert_batch(batch, by_rank)
        for entry in batch { model.insert(entry.key, entry.value) }
      }
      :insert_batch_joined(batch) => {
        map.insert_batch_with(batch, by_rank, join)
        for entry in batch { model.insert_joined(entry.key, entry.value) }
      }
      :edit_value(key) => {
        if edit map.get(key, by_rank) is some(value) { value.add("!") }
        if model.get(key) is some(value) { model.insert(key, "{value}!") }
      }
      :remove(key) => {
        expect map.remove(key, by_rank) == model.get(key)
        model.remove(key)
      }
      :remove_many(removal) => {
        taken = match removal {
          :range(low, high) => map.remove_range(low, high, by_rank)
          :range_inclusive(low, high) => map.remove_range_inclusive(low, high, by_rank)
          :before(high) => map.remove_before(high, by_rank)
          :from(low) => map.remove_from(low, by_rank)
          :batch(keys) => map.remove_batch(keys, by_rank)
          :by_test(_) => map.remove_where((key, _) => removal.asks_for(key))
        }

        expect taken.entries == model.remove_many(removal)
      }
      :change_keys(change) => {
        expect map.change_keys(by_rank, key => change.of(key)) == model.change_keys(change)
      }
    }

    expect map.entries == model.entries()
  }

  expect_same_lookups(map, model)
}

fn expect_same_lookups(map: FlatMap<Key, Text>, model: Model) {
  entries = model.entries()
  expect map.size() == entries.size and map.is_empty() == entries.is_empty()
  for rank in 0..24 {
    key = Key { rank }
    expect map.get(key, by_rank) == model.get(key)
    expect map.has(key, by_rank) == (model.get(key) is not none)
    expect map.find(key, by_rank) == entries.find_where(entry => entry.key.rank == rank)
    expect map.lower_bound(key, by_rank) == entries.count(entry => entry.key.rank < rank)
    expect map.upper_bound(key, by_rank) == entries.count(entry => entry.key.rank <= rank)
  }
}

test "a range has the entries between its ends, for every small map" {
  present = each(0..32)
  low = each(-1..=5)
  high = each(-1..=5)
  var map = FlatMap<Int, Int>.new()
  for key in 0..5 {
    if (present >> key) & 1 == 1 { map.insert(key, key * 10, ascending) }
  }

  expect map.range(low, high, ascending) == map.entries.filter(entry => low <= entry.key < high)
  expect map.range_inclusive(low, high, ascending)
    == map.entries.filter(entry => low <= entry.key <= high)
}

test "an inclusive range reaches the largest key that there can be" {
  var map = FlatMap<Int, Int>.new()
  for key in [Int.min_value(), Int.max_value()] { map.insert(key, 0, ascending) }
  expect map.range(Int.min_value(), Int.max_value(), ascending).size == 1
  expect map.range_inclusive(Int.min_value(), Int.max_value(), ascending).size == 2
}

test "a batch's values are folded into the stored one, from left to right" {
  var map = FlatMap.of([Entry<Int, Text> { key: 1, value: "a" }], ascending)
  batch: List<Entry<Int, Text>> = [
    Entry { key: 1, value: "b" },
    Entry { key: 0, value: "x" },
    Entry { key: 1, value: "c" },
  ]
  map.insert_batch_with(batch, ascending, join)
  expect map.entries == [Entry { key: 0, value: "x" }, Entry { key: 1, value: "((a b) c)" }]
}

// Generated lists are short, and std sorts a short list in another way.
test "long batches give the same map as single insertions" {
  var rng = random.new(each(1, 2, 3))
  key_count = each(5, 300, 100_000)
  var batched = FlatMap<Int, Text>.new(), one_by_one = FlatMap<Int, Text>.new()
  for size in [500, 1, 0, 2000, 30] {
    batch = List.filled_by(size, i => Entry<Int, Text> { key: rng.below(key_count), value: "{i}" })
    for entry in batch {
      one_by_one.insert_with(entry.key, entry.value, ascending, join)
    }

    batched.insert_batch_with(batch, ascending, join)
    expect batched.entries == one_by_one.entries
  }
}

test "keys and values needn't be copyable" {
  tickets =
    List.filled_by(4, i => Entry { key: Ticket { number: i % 2 }, value: Ticket { number: i } })
  var map = FlatMap.of(tickets, by_number)
  expect map.insert(Ticket { number: 1 }, Ticket { number: 9 }, by_number)?.number == 3
  expect map.remove(Ticket { number: 0 }, by_number)?.number == 2
  expect map.get(Ticket { number: 1 }, by_number)?.number == 9
}

test "keys can borrow from a text" {
  text: Text = "to be or not to be"
  var counts = FlatMap<Str, Int>.new()
  counts.insert_batch_with(
    text.words().map(word => Entry { key: word, value: 1 }),
    (a, b) => a < b,
    (edit count, take more) => { count += more },
  )
  expect counts.entries.map(entry => "{entry.key}={entry.value}").join(" ")
    == "be=2 not=1 or=1 to=2"
}
