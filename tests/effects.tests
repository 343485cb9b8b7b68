// The claims leave out closures that have side effects, which can tell when they're called.
import flatsorted { Entry, FlatMap, FlatSet }
import random
import ./helpers { ascending, map_of }
import ./plain

fn any_keys(edit rng: random.Rng) -> List<Int> {
  limit = 1 << rng.below(14)
  List.filled_by(rng.below(3000), _ => rng.below(limit))
}

test "`combine` is called once for each repeat, by key and then in the batch's order" (seed: u64) {
  var rng = random.new(seed)
  stored = any_keys(edit rng)
  keys = any_keys(edit rng)
  batch = List.filled_by(keys.size, i => Entry<Int, Int> { key: keys[i], value: i })

  var seen = Set.of(stored), repeats = List<Entry<Int, Int>>()
  for entry in batch {
    if seen.has(entry.key) { repeats.push(entry) }
    seen.add(entry.key)
  }

  var map = FlatMap.of(stored.map(key => Entry { key, value: -1 }), ascending), calls = List<Int>()
  map.insert_batch_with(batch, ascending, (edit _stored, take added) => calls.push(added))
  expect calls == repeats.sorted_by(entry => entry.key).map(entry => entry.value)
}

test "`make` is called once for each common key, in ascending order" (seed: u64) {
  var rng = random.new(seed), calls = List<Int>()
  first = FlatSet.of(any_keys(edit rng), ascending)
  second = FlatSet.of(any_keys(edit rng), ascending)
  made = first.map_common(second, ascending, (key, _) => {
    calls.push(key)
    key
  })

  expect calls == plain.common(first.keys, second.keys) and made == calls
}

test "a removal's test is asked once about each key, in ascending order, and each answer counts" (
  seed: u64,
) {
  var rng = random.new(seed), answers = List<(Int, Bool)>()
  var set = FlatSet.of(any_keys(edit rng), ascending)
  (keys, odds) = (set.keys, rng.below(101))
  taken = set.remove_where(key => {
    answer = rng.below(100) < odds
    answers.push((key, answer))
    answer
  })

  expect answers.map(answer => answer.0) == keys
  expect taken.keys == answers.filter(answer => answer.1).map(answer => answer.0)
  expect set.keys == answers.filter(answer => not answer.1).map(answer => answer.0)
}

// The lists are long enough for std's other way of sorting.
test "each key is asked about once, in order, and the answers give the map that `of` would" (
  seed: u64,
) {
  var rng = random.new(seed), answers = List<Entry<Int, Int>>()
  var set = FlatSet.of(any_keys(edit rng), ascending)
  var map = map_of(set.keys)
  (keys, spread) = (set.keys, 1 << rng.below(20))
  left_over = map.change_keys(ascending, key => {
    answer = key + rng.below(spread)
    answers.push(Entry { key: answer, value: key })
    answer
  })

  expect answers.map(answer => answer.value) == keys
  expect map == FlatMap.of(answers, ascending)
  expect (map.entries + left_over).sorted_by(entry => entry.value) == answers

  var asked = List<Int>()
  _ = set.change_keys(ascending, key => {
    asked.push(key)
    answers[asked.size - 1].key
  })

  expect asked == keys and set.keys == map.entries.map(entry => entry.key)
}
