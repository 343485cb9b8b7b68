// The cases whose work test/moves.sh measures.
import flatsorted { Entry, FlatMap }
import ./model { ascending }

const size = 400_000

// Makes a map of the even numbers, and a batch of `count` keys that start at `first`. With
// `is_inserted` false it does no more, which shows how much of the work is only that.
fn run(first: Int, step: Int, count: Int, is_inserted: Bool) -> Int {
  var map = FlatMap.of(entries(0, 2, size), ascending)
  batch = entries(first, step, count)
  if is_inserted { map.insert_batch(batch, ascending) }
  map.size() - size
}

fn entries(first: Int, step: Int, count: Int) -> List<Entry<Int, Int>> {
  List.filled_by(count, i => Entry<Int, Int> { key: first + i * step, value: i })
}

test "odd keys are new, and even ones are corrections" {
  expect run(1, 2, 3, is_inserted: true) == 3 and run(0, 2, 3, is_inserted: true) == 0
}
