import flatsorted { Entry, FlatMap, FlatSet }
import random
import ./helpers { Ticket, alphabetical, ascending, by_number, keys_of_bits }
import ./model { Key, by_rank }

fn expect_same_as_scan(a: FlatSet<Int>, b: FlatSet<Int>) {
  members = Set.of(b.keys)
  scanned = a.keys.filter(key => members.has(key))
  expect a.intersection(b, ascending).keys == scanned
  expect b.intersection(a, ascending).keys == scanned

  common = Set.of(scanned)
  expect_others(a, b, a.keys.filter(key => not common.has(key)), scanned)
  expect_others(b, a, b.keys.filter(key => not common.has(key)), scanned)
}

// A difference and the removal of a batch find their keys as an intersection does.
fn expect_others(first: FlatSet<Int>, second: FlatSet<Int>, others: [Int], common: [Int]) {
  expect first.difference(second, ascending).keys == others

  var left = copy first
  expect left.remove_batch(second.keys, ascending).keys == common
  expect left.keys == others
}

test "every two small sets intersect as a scan says" {
  sets = List.filled_by(128, bits => FlatSet.of(keys_of_bits(bits), ascending))
  for a in sets {
    for b in sets { expect_same_as_scan(a, b) }
  }
}

// The large set has the even numbers, so the gallops end on, between and beyond its keys.
test "a gallop lands in the right place from every distance" {
  size = each(1, 2, 15, 16, 17, 33, 128)
  large = FlatSet.of(List.filled_by(size, i => 2 * i), ascending)
  for first in -1..=2 * size {
    for second in first..=2 * size {
      expect_same_as_scan(FlatSet.of([first, second], ascending), large)
    }
  }
}

test "a large set intersects with one of any size" {
  var rng = random.new(each(1, 2))
  size = each(0, 1, 10, 300, 5000)
  large = FlatSet.of(List.filled_by(5000, _ => rng.below(10_000)), ascending)
  expect_same_as_scan(FlatSet.of(List.filled_by(size, _ => rng.below(10_000)), ascending), large)
}

// From 32 times the size on, the small side's keys are searched for in groups of 64.
test "a lopsided intersection works for every size of the last group, wherever the keys bunch" {
  var rng = random.new(1)
  large = FlatSet.of(List.filled_by(4200, i => 2 * i), ascending)
  (low, high) = each((-10, 8410), (-70, 70), (8330, 8470), (4000, 4140))
  for size in 0..=132 {
    var keys = Set<Int>()
    while keys.size < size { keys.add(low + rng.below(high - low)) }
    expect_same_as_scan(FlatSet.of(keys.keys(), ascending), large)
  }
}

test "a lopsided intersection passes each side's value in its own place" {
  small = FlatMap.of([Entry<Int, Text> { key: 7, value: "small" }], ascending)
  large =
    FlatMap.of(List.filled_by(100, key => Entry<Int, Text> { key, value: "large" }), ascending)
  expect small.map_common(large, ascending, (a, b) => "{a.value} {b.value}") == ["small large"]
  expect large.map_common(small, ascending, (a, b) => "{a.value} {b.value}") == ["large small"]
}

test "the keys come from the first set" (first: List<Key>, second: List<Key>) {
  a = FlatSet.of(first, by_rank)
  b = FlatSet.of(second, by_rank)
  pairs = a.keys.flat_map(mine => {
    b.keys.filter(theirs => theirs.rank == mine.rank).map(theirs => (mine, theirs))
  })

  expect a.map_common(b, by_rank, (mine, theirs) => (mine, theirs)) == pairs
  expect a.intersection(b, by_rank).keys == pairs.map(pair => pair.0)
}

test "maps intersect as a scan says" (first: List<Entry<Key, Text>>, second: List<Entry<Key, u8>>) {
  a = FlatMap.of(first, by_rank)
  b = FlatMap.of(second, by_rank)
  pairs = a.entries.flat_map(mine => {
    b.entries.filter(theirs => theirs.key.rank == mine.key.rank).map(theirs => (mine, theirs))
  })

  expect a.map_common(b, by_rank, (mine, theirs) => (mine, theirs)) == pairs
  expect a.intersection(b, by_rank, (text, number) => "{text}/{number}").entries
    == pairs.map(((mine, theirs)) => Entry { key: mine.key, value: "{mine.value}/{theirs.value}" })

  set = FlatSet.of(second.map(entry => entry.key), by_rank)
  expect a.restricted_to(set, by_rank).entries == pairs.map(pair => pair.0)
  expect a.map_common_with_set(set, by_rank, (entry, key) => (entry, key))
    == pairs.map(((mine, theirs)) => (mine, theirs.key))
}

test "keys that can't be copied can still be matched" {
  a = FlatSet.of([1, 2, 3].map(number => Ticket { number }), by_number)
  b = FlatSet.of([4, 3, 1].map(number => Ticket { number }), by_number)
  expect a.map_common(b, by_number, (mine, _) => mine.number) == [1, 3]
}

test "keys that borrow from a text can be intersected" {
  text: Text = "the cat sat|on the cat"
  [a, b] = text.split('|').map(line => FlatSet.of(line.words().list(), alphabetical))
    else panic("two lines")
  expect a.intersection(b, alphabetical).keys.join(" ") == "cat the"

  map = FlatMap.of(a.keys.map(word => Entry { key: word, value: word[..1] }), alphabetical)
  expect map.restricted_to(b, alphabetical).entries.map(entry => entry.value).join("") == "ct"
  expect map.intersection(map, alphabetical, (x, y) => x + y).get("sat", alphabetical) == "ss"
}
