// Some of a list's items, given by their positions.

must not panic

// Whether the positions strictly ascend, and are all in a list of this size.
pub inline spec fn are_positions(positions: [Int], size: Int) -> Bool {
  (every at in positions { 0 <= at < size }) and every j in 0..positions.size {
    every i in 0..j { positions[i] < positions[j] }
  }
}

// The items at the positions.
pub spec fn picked<T: Any>(items: [T], positions: [Int]) -> [T] {
  require are_positions(positions, items.size)
  decreases positions.size
  claim result.size == positions.size
    and every n, at in positions { identical(result[n], items[at]) }

  last = positions.last() else return []
  picked(items[..last], positions[..positions.size - 1]) + [items[last]]
}

// All the other items.
pub spec fn others<T: Any>(items: [T], positions: [Int]) -> [T] {
  require are_positions(positions, items.size)
  decreases positions.size
  claim result.size == items.size - positions.size

  last = positions.last() else return items
  others(items[..last], positions[..positions.size - 1]) + items[last + 1..]
}

// Whether the positions are of just the items that pass a test.
pub inline spec fn marks<T: Any>(positions: [Int], items: [T], test: fn(T) -> Bool) -> Bool {
  every at, item in items { positions.has(at) == test(item) }
}

// Asks `test` once about each item, in order, and returns the positions of those that it accepts.
pub fn positions_where<T: Any>(items: [T], test: fn(T) -> Bool) -> List<Int> {
  claim are_positions(result, items.size)
  claim marks(result, items, test)

  var positions = List<Int>()
  for at, item in items {
    if test(item) { positions.push(at) }
  }

  positions
}

// Copies all the other items.
pub fn copy_except<T: Copy>(items: [T], positions: [Int]) -> List<T> {
  spec is_valid = are_positions(positions, items.size)

  claim if is_valid { identical(result, others(items, positions)) }

  var copied = List<T>(), start = 0
  copied.reserve_exact(items.size - positions.size)
  for done, at in positions {
    invariant if is_valid {
      start == if done == 0 { 0 } else { positions[done - 1] + 1 }
    }

    invariant if is_valid { identical(copied, others(items[..start], positions[..done])) }

    // A wrong comparison can give positions that repeat or are out of order.
    if not start <= at < items.size { continue }
    copied.extend(items[start..at])
    start = at + 1
  }

  copied.extend(items[start..])
  copied
}

// There can't be more positions than items, so each is at least its own number.
pub proof fn are_spread(positions: [Int], size: Int) {
  require size >= 0, are_positions(positions, size)
  decreases positions.size
  claim positions.size <= size and every n, at in positions { n <= at }

  if positions.last() is some(last) { are_spread(positions[..positions.size - 1], last) }
}

// Splitting a list by the positions that mark a test is the same as filtering it both ways.
pub proof fn splits_by_test<T: Any>(items: [T], positions: [Int], test: fn(T) -> Bool) {
  require are_positions(positions, items.size), marks(positions, items, test)
  decreases positions.size
  claim identical(picked(items, positions), items.filter(test))
  claim identical(others(items, positions), items.filter(item => not test(item)))

  if positions.last() is some(last) {
    earlier = positions[..positions.size - 1]
    (front, back) = (items[..last], items[last + 1..])
    splits_by_test(front, earlier, test)
    prove identical(items, front + [items[last]] + back)
    filter_none(back, test)
    filter_all(back, item => not test(item))
  }
}
