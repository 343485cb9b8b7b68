// Removals of many keys. map.tests and set.tests also compare them with the model.
import flatsorted { Entry, FlatMap, FlatSet }
import ./helpers {
  Ticket, ascending, by_number, descending, ignoring_case, keys_of_bits, new_log, pairs, shown,
}

type Log = FlatMap<Int, Text>

fn expect_of_log(remove: fn(edit Log) -> Log, taken: Str, left: Str) {
  var log = new_log()
  expect shown(remove(edit log).entries) == taken
  expect shown(log.entries) == left

  var empty = FlatMap<Int, Text>.new()
  expect remove(edit empty).is_empty()
  expect empty.is_empty()
}

test "a range's high end is left out or included" {
  expect_of_log((edit log) => log.remove_range(9, 15, ascending), "9=b 12=c", "6=a 15=d")
  expect_of_log((edit log) => log.remove_range_inclusive(9, 15, ascending), "9=b 12=c 15=d", "6=a")
  expect_of_log((edit log) => log.remove_range(9, 9, ascending), "", shown(new_log().entries))
  expect_of_log((edit log) => log.remove_range_inclusive(9, 9, ascending), "9=b", "6=a 12=c 15=d")
}

test "ends that are the wrong way round take out nothing" {
  expect_of_log((edit log) => log.remove_range(15, 9, ascending), "", shown(new_log().entries))
  expect_of_log(
    (edit log) => log.remove_range_inclusive(15, 9, ascending),
    "",
    shown(new_log().entries),
  )
}

test "a range may be open, and its end needn't be a stored key" {
  expect_of_log((edit log) => log.remove_before(12, ascending), "6=a 9=b", "12=c 15=d")
  expect_of_log((edit log) => log.remove_from(12, ascending), "12=c 15=d", "6=a 9=b")
  expect_of_log((edit log) => log.remove_from(10, ascending), "12=c 15=d", "6=a 9=b")
}

test "the comparison decides which end is the low one" {
  var set = FlatSet<Int>.of([3, 7, 19, 40], descending), other = copy set
  expect set.remove_range(19, 3, descending).keys == [19, 7]
  expect set.keys == [40, 3]
  expect other.remove_before(7, descending).keys == [40, 19]
  expect other.keys == [7, 3]
}

test "a removal takes out what the range shows, for every small set" {
  set = FlatSet.of(keys_of_bits(each(0..32)), ascending)
  for low in -1..=5 {
    for high in -1..=5 {
      var open = copy set, closed = copy set
      expect open.remove_range(low, high, ascending).keys == set.range(low, high, ascending)
      expect open.keys == set.keys.filter(key => not low <= key < high)
      expect closed.remove_range_inclusive(low, high, ascending).keys
        == set.range_inclusive(low, high, ascending)
      expect closed.keys == set.keys.filter(key => not low <= key <= high)
    }
  }
}

test "a batch's keys may be in any order, repeat or be absent, and can be put back" {
  expect_of_log((edit log) => log.remove_batch([15, 7, 6, 15], ascending), "6=a 15=d", "9=b 12=c")
  expect_of_log((edit log) => log.remove_batch([], ascending), "", shown(new_log().entries))

  var log = new_log()
  taken = log.remove_batch([15, 7, 6, 15], ascending)
  log.insert_batch(taken.entries, ascending)
  expect log == new_log()
}

test "the stored keys are handed back, and not the batch's" {
  var set = FlatSet<Text>.of(["Fog", "rain", "Wind"], ignoring_case)
  expect set.remove_batch(["WIND", "fog"], ignoring_case).keys == ["Fog", "Wind"]
  expect set.keys == ["rain"]
}

test "a batch of one key hands back the stored key, or nothing if it's absent" {
  var set = FlatSet<Text>.of(["Fog", "rain", "Wind"], ignoring_case)
  expect set.remove_batch(["WIND"], ignoring_case).keys == ["Wind"]
  expect set.remove_batch(["WIND"], ignoring_case).is_empty()
  expect set.remove_batch(["hail"], ignoring_case).is_empty()
  expect set.keys == ["Fog", "rain"]
}

fn faulty_readings() -> FlatMap<Int, Int> {
  readings = [(1, 5), (2, -999), (3, 7), (4, -999)]
  FlatMap.of(readings.map(((key, value)) => Entry { key, value }), ascending)
}

test "a test sees each key and value" {
  var map = faulty_readings(), asked = List<Int>()
  taken = map.remove_where((key, value) => {
    asked.push(key)
    value == -999
  })

  expect asked == [1, 2, 3, 4]
  expect pairs(taken.entries) == [(2, -999), (4, -999)] and pairs(map.entries) == [(1, 5), (3, 7)]

  var batched = faulty_readings()
  expect batched.remove_batch([4, 2], ascending) == taken
  expect batched == map
}

test "any of nine keys can be taken out" {
  all = FlatSet.of(keys_of_bits(511), ascending)
  for bits in 0..512 {
    (taken, left) = (keys_of_bits(bits), keys_of_bits(511 - bits))
    var tested = copy all, batched = copy all
    expect tested.remove_where(key => taken.has(key)).keys == taken
    expect batched.remove_batch(taken, ascending).keys == taken
    expect tested.keys == left and batched.keys == left
  }
}

fn tickets() -> FlatMap<Ticket, Ticket> {
  entries = faulty_readings().entries.map(entry => {
    Entry { key: Ticket { number: entry.key }, value: Ticket { number: entry.value } }
  })

  FlatMap.of(entries, by_number)
}

fn numbers(map: FlatMap<Ticket, Ticket>) -> List<(Int, Int)> {
  map.entries.map(entry => (entry.key.number, entry.value.number))
}

test "keys and values needn't be copyable" {
  var tested = tickets(), batched = tickets(), cut = tickets()
  expect numbers(tested.remove_where((_, value) => value.number == -999)) == [(2, -999), (4, -999)]
  expect numbers(batched.remove_batch([Ticket { number: 4 }, Ticket { number: 2 }], by_number))
    == [(2, -999), (4, -999)]
  expect numbers(tested) == [(1, 5), (3, 7)] and numbers(batched) == numbers(tested)
  expect numbers(cut.remove_before(Ticket { number: 3 }, by_number)) == [(1, 5), (2, -999)]
  expect numbers(cut) == [(3, 7), (4, -999)]
}

test "keys that can't be copied are only lent to a batch" {
  var map = tickets()
  set = FlatSet.of([4, 2].map(number => Ticket { number }), by_number)
  expect numbers(map.remove_batch(set.keys, by_number)) == [(2, -999), (4, -999)]
  expect set.size() == 2
}
