// The intersections and differences whose work test/intersection_work.sh measures.
import flatsorted { Entry, FlatMap, FlatSet }
import ./model { ascending }

const large_size = 400_000

// Intersects the even numbers with `count` multiples of `step`, in each of the six ways, and
// returns how many keys those found. With `is_intersected` false it only makes the two sides, which
// shows how much of the work is that.
fn run(step: Int, count: Int, is_intersected: Bool) -> Int {
  (large, small) = (multiples(2, large_size), multiples(step, count))
  if is_intersected { intersect(large, small) + intersect(small, large) } else { 0 }
}

// The same for the smaller side minus the larger, as a set and as a map.
fn run_differences(step: Int, count: Int, is_subtracted: Bool) -> Int {
  (large, small) = (multiples(2, large_size), multiples(step, count))
  if not is_subtracted { return 0 }
  small.set.difference(large.set, ascending).size()
    + small.map.difference(large.set, ascending).size()
}

type Side { set: FlatSet<Int>, map: FlatMap<Int, Int> }

fn multiples(step: Int, count: Int) -> Side {
  keys = List.filled_by(count, i => i * step)
  Side {
    map: FlatMap.of(keys.map(key => Entry { key, value: key }), ascending),
    set: FlatSet.of(keys, ascending),
  }
}

fn intersect(first: Side, second: Side) -> Int {
  first.set.intersection(second.set, ascending).size()
    + first.map.intersection(second.map, ascending, (a, b) => a + b).size()
    + first.map.restricted_to(second.set, ascending).size()
}

test "each way finds the even multiples" { expect run(3, 10, is_intersected: true) == 6 * 5 }

test "each difference has the odd multiples" {
  expect run_differences(3, 9, is_subtracted: true) == 2 * 4
}
