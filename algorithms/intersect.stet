// Galloping intersection of two strictly ascending lists.

must not panic

// Calls `make` on each pair of items whose keys tie, in ascending order, and returns what it made.
//
// Whichever side is behind gallops until it has caught up, so the two are treated alike. At least
// every other pass uses up an item of the smaller side, and the gallops over the larger side never
// overlap. For sizes m <= n that comes to O(m log(1 + n / m)) comparisons.
pub fn map_common<A, B, K, R>(
  left: [A],
  right: [B],
  left_key: fn(A) -> read K,
  right_key: fn(B) -> read K,
  before: fn(K, K) -> Bool,
  make: fn(A, B) -> R,
) -> List<R> {
  var made = List<R>(), i: Size = 0, j: Size = 0
  while i < left.size and j < right.size {
    a = left_key(left[i])
    b = right_key(right[j])
    if before(a, b) {
      i = gallop(left, i + 1, item => before(left_key(item), b))
    } else if before(b, a) {
      j = gallop(right, j + 1, item => before(right_key(item), a))
    } else {
      made.push(make(left[i], right[j]))
      i += 1
      j += 1
    }
  }

  made
}

// Returns the position of the first item from `start` on that isn't behind, or else the size. Its
// stride doubles until it overshoots, so the cost is logarithmic in the distance that it covers.
inline fn gallop<T>(items: [T], start: Size, is_behind: fn(T) -> Bool) -> Size {
  require start <= items.size

  var low = start, stride = 1
  while stride <= items.size - low and is_behind(items[low + stride - 1]) {
    low += stride
    stride *= 2
  }

  low + items[low..min(low + stride - 1, items.size)].partition_point(is_behind)
}
