// intersection.tests also takes the differences of the sets that it compares with a scan.
import flatsorted { Entry, FlatMap, FlatSet }
import ./helpers { ascending, ignoring_case, new_log, shown }
import ./model { Key, by_rank }

test "a map minus a set has the other entries, and changes neither" {
  (log, set) = (new_log(), FlatSet<Int>.of([9, 10, 15], ascending))
  expect shown(log.difference(set, ascending).entries) == "6=a 12=c"
  expect shown(log.entries) == "6=a 9=b 12=c 15=d" and set.keys == [9, 10, 15]
}

test "a set minus itself is empty, and minus an empty set is the same" (keys: List<Key>) {
  set = FlatSet.of(keys, by_rank)
  expect set.difference(set, by_rank).is_empty()
  expect set.difference(FlatSet.new(), by_rank) == set
}

test "the comparison decides which keys are the same" {
  first = FlatSet<Text>.of(["Fog", "rain", "Wind"], ignoring_case)
  second = FlatSet<Text>.of(["RAIN", "sun"], ignoring_case)
  expect first.difference(second, ignoring_case).keys == ["Fog", "Wind"]
  expect second.difference(first, ignoring_case).keys == ["sun"]
}

test "a difference has just what an intersection leaves out" (
  entries: List<Entry<Key, Text>>,
  keys: List<Key>,
) {
  (map, set) = (FlatMap.of(entries, by_rank), FlatSet.of(keys, by_rank))
  common = map.restricted_to(set, by_rank).entries
  expect map.difference(set, by_rank).entries == map.entries.filter(entry => not common.has(entry))
}
