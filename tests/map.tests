import flatsorted { Entry, FlatMap }
import ./model { Key, Model, ascending, by_rank, join }

test "an empty map has nothing to find or remove" {
  var map = FlatMap<Int, Text>.new()
  expect map.is_empty() and map.size() == 0
  expect map.get(1, ascending) is none and map.remove(1, ascending) is none
}

test "a repeated key keeps its first spelling and its last value" {
  var map = FlatMap<Text, Int>.new()
  expect map.insert("Oslo", 1, ignoring_case) is none
  expect map.insert("bergen", 2, ignoring_case) is none
  expect map.insert("OSLO", 3, ignoring_case) == 1
  expect map.entries == [Entry { key: "bergen", value: 2 }, Entry { key: "Oslo", value: 3 }]
}

fn ignoring_case(a: Text, b: Text) -> Bool { a.lower_ascii() < b.lower_ascii() }

test "the comparison decides the order" {
  var map = FlatMap<Int, Bool>.new()
  for key in [0, Int.min_value(), Int.max_value()] { map.insert(key, true, (a, b) => a > b) }
  expect map.entries.map(entry => entry.key) == [Int.max_value(), 0, Int.min_value()]
}

type Step = insert(Key, Text) | insert_joined(Key, Text) | edit_value(Key) | remove(Key)

test "a map agrees with the model after every step" (steps: List<Step>) {
  var map = FlatMap<Key, Text>.new(), model = Model.new()
  for step in steps {
    match step {
      :insert(key, value) => {
        expect map.insert(key, value, by_rank) == model.get(key)
        model.insert(key, value)
      }
      :insert_joined(key, value) => {
        map.insert_with(key, value, by_rank, join)
        model.insert_joined(key, value)
      }
      :edit_value(key) => {
        if edit map.get(key, by_rank) is some(value) { value.add("!") }
        if model.get(key) is some(value) { model.insert(key, "{value}!") }
      }
      :remove(key) => {
        expect map.remove(key, by_rank) == model.get(key)
        model.remove(key)
      }
    }

    expect map.entries == model.entries()
  }

  expect_same_lookups(map, model)
}

fn expect_same_lookups(map: FlatMap<Key, Text>, model: Model) {
  entries = model.entries()
  expect map.size() == entries.size and map.is_empty() == entries.is_empty()
  for rank in 0..24 {
    key = Key { rank }
    expect map.get(key, by_rank) == model.get(key)
    expect map.has(key, by_rank) == (model.get(key) is not none)
    expect map.find(key, by_rank) == entries.find_where(entry => entry.key.rank == rank)
    expect map.lower_bound(key, by_rank) == entries.count(entry => entry.key.rank < rank)
    expect map.upper_bound(key, by_rank) == entries.count(entry => entry.key.rank <= rank)
  }
}

test "a range has the entries between its ends, for every small map" {
  present = each(0..32)
  low = each(-1..=5)
  high = each(-1..=5)
  var map = FlatMap<Int, Int>.new()
  for key in 0..5 {
    if (present >> key) & 1 == 1 { map.insert(key, key * 10, ascending) }
  }

  expect map.range(low, high, ascending) == map.entries.filter(entry => low <= entry.key < high)
  expect map.range_inclusive(low, high, ascending)
    == map.entries.filter(entry => low <= entry.key <= high)
}

test "an inclusive range reaches the largest key that there can be" {
  var map = FlatMap<Int, Int>.new()
  for key in [Int.min_value(), Int.max_value()] { map.insert(key, 0, ascending) }
  expect map.range(Int.min_value(), Int.max_value(), ascending).size == 1
  expect map.range_inclusive(Int.min_value(), Int.max_value(), ascending).size == 2
}
