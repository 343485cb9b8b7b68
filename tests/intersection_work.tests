// The intersections and differences whose work test/intersection_work.sh measures.
import flatsorted { FlatMap, FlatSet }
import ./helpers { ascending, map_of, multiples }

const large_size = 400_000

// Intersects the even numbers with `count` multiples of `step`, in each of the six ways, and
// returns how many keys those found. With `is_intersected` false it only makes the two sides, which
// shows how much of the work is that.
fn run(count: Int, step: Int, is_intersected: Bool) -> Int {
  (large, small) = (side_of(multiples(large_size, 2)), side_of(multiples(count, step)))
  if is_intersected { intersect(large, small) + intersect(small, large) } else { 0 }
}

// The same for the smaller side minus the larger, as a set and as a map.
fn run_differences(count: Int, step: Int, is_subtracted: Bool) -> Int {
  (large, small) = (side_of(multiples(large_size, 2)), side_of(multiples(count, step)))
  if not is_subtracted { return 0 }
  small.set.difference(large.set, ascending).size()
    + small.map.difference(large.set, ascending).size()
}

type Side { set: FlatSet<Int>, map: FlatMap<Int, Int> }

fn side_of(take set: FlatSet<Int>) -> Side { Side { map: map_of(set.keys), set } }

fn intersect(first: Side, second: Side) -> Int {
  first.set.intersection(second.set, ascending).size()
    + first.map.intersection(second.map, ascending, (a, b) => a + b).size()
    + first.map.restricted_to(second.set, ascending).size()
}

test "each way finds the even multiples" { expect run(10, 3, is_intersected: true) == 6 * 5 }

test "each difference has the odd multiples" {
  expect run_differences(9, 3, is_subtracted: true) == 2 * 4
}
