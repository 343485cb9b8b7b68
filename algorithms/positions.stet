// Some of a list's items, given by their positions.

must not panic

// Whether the positions strictly ascend, and are all in a list of this size.
pub inline spec fn are_positions(positions: [Int], size: Int) -> Bool {
  (every at in positions { 0 <= at < size }) and every j in 0..positions.size {
    every i in 0..j { positions[i] < positions[j] }
  }
}

// Asks `test` once about each item, in order, and returns the positions of those that it accepts.
pub fn positions_where<T>(items: [T], test: fn(T) -> Bool) -> List<Int> {
  claim are_positions(result, items.size)

  var positions = List<Int>()
  for at, item in items {
    if test(item) { positions.push(at) }
  }

  positions
}

// Copies all the other items.
pub fn copy_except<T: Copy>(items: [T], positions: [Int]) -> List<T> {
  proved require are_positions(positions, items.size)

  var others = List<T>(), start = 0
  others.reserve_exact(items.size - positions.size)
  for at in positions {
    others.extend(items[start..at])
    start = at + 1
  }

  others.extend(items[start..])
  others
}
