// Galloping intersection of two strictly ascending lists. For sizes m <= n, in either order, it
// takes O(m log(1 + n / m)) comparisons.

must not panic

import ./order { ascends, is_order, ties }
import ./scan { finds_common_keys, scan, skip_left, skip_right, swap_sides, take_first }

// At about this ratio of sizes, `search_in_groups` becomes faster than `leapfrog`.
const lopsided_ratio = 64

// About as many cache misses as a processor can wait for at once.
const group_size = 16

// Calls `make` on each pair of items whose keys tie, in ascending order, and returns what it made.
pub fn map_common<A, B, K, R>(
  left: [A],
  right: [B],
  left_key: fn(A) -> read K,
  right_key: fn(B) -> read K,
  before: fn(K, K) -> Bool,
  make: fn(A, B) -> R,
) -> List<R> {
  spec is_valid =
    is_order(before) and ascends(left, left_key, before) and ascends(right, right_key, before)
  spec scanned = scan(left, right, left_key, right_key, before)
  spec common = left.filter(a => right.any(b => ties(left_key(a), right_key(b), before)))

  claim if is_valid { identical(result, scanned.map(pair => make(pair.0, pair.1))) }
  claim if is_valid {
    result.size == common.size and every i, a in common {
      any b in right {
        ties(left_key(a), right_key(b), before) and identical(result[i], make(a, b))
      }
    }
  }

  claim terminates

  proof if is_valid { finds_common_keys(left, right, left_key, right_key, before) }
  if left.size <= right.size / lopsided_ratio {
    search_in_groups(left, right, left_key, right_key, before, make)
  } else if right.size <= left.size / lopsided_ratio {
    proof if is_valid { swap_sides(left, right, left_key, right_key, before) }
    search_in_groups(right, left, right_key, left_key, before, (b, a) => make(a, b))
  } else {
    leapfrog(left, right, left_key, right_key, before, make)
  }
}

// Whichever side is behind gallops until it has caught up. At least every other pass uses up an
// item of the smaller side, and the gallops over the larger side never overlap.
fn leapfrog<A, B, K, R>(
  left: [A],
  right: [B],
  left_key: fn(A) -> read K,
  right_key: fn(B) -> read K,
  before: fn(K, K) -> Bool,
  make: fn(A, B) -> R,
) -> List<R> {
  spec is_valid =
    is_order(before) and ascends(left, left_key, before) and ascends(right, right_key, before)
  spec scanned = scan(left, right, left_key, right_key, before)

  claim if is_valid { identical(result, scanned.map(pair => make(pair.0, pair.1))) }

  var made = List<R>(), i: Size = 0, j: Size = 0
  while i < left.size and j < right.size {
    invariant if is_valid { is_made_from(made, scanned, make) }
    invariant if is_valid {
      identical(scanned[made.size..], scan(left[i..], right[j..], left_key, right_key, before))
    }

    a = left_key(left[i])
    b = right_key(right[j])
    if before(a, b) {
      next = catch_up(left, i + 1, item => before(left_key(item), b))
      proof if is_valid {
        skip_left(left[i..], right[j..], next - i, left_key, right_key, before)
      }

      i = next
    } else if before(b, a) {
      next = catch_up(right, j + 1, item => before(right_key(item), a))
      proof if is_valid {
        skip_right(left[i..], right[j..], next - j, left_key, right_key, before)
      }

      j = next
    } else {
      made.push(make(left[i], right[j]))
      i += 1
      j += 1
    }
  }

  made
}

// When the keys are far apart in the large side, nearly every probe misses the cache. So this
// gallops past a whole group of keys, and then runs their binary searches side by side, which lets
// their misses overlap.
fn search_in_groups<A, B, K, R>(
  small: [A],
  large: [B],
  small_key: fn(A) -> read K,
  large_key: fn(B) -> read K,
  before: fn(K, K) -> Bool,
  make: fn(A, B) -> R,
) -> List<R> {
  spec is_valid =
    is_order(before) and ascends(small, small_key, before) and ascends(large, large_key, before)
  spec scanned = scan(small, large, small_key, large_key, before)

  claim if is_valid { identical(result, scanned.map(pair => make(pair.0, pair.1))) }

  var made = List<R>(), done: Size = 0, start: Size = 0
  while done < small.size and start < large.size {
    invariant done <= small.size and start <= large.size
    invariant if is_valid { is_made_from(made, scanned, make) }
    invariant if is_valid {
      identical(
        scanned[made.size..],
        scan(small[done..], large[start..], small_key, large_key, before),
      )
    }

    group = small[done..min(done + group_size, small.size)]
    last = small_key(group[group.size - 1])
    stride = max(1, large.size / small.size) * group.size
    (_, end) = gallop(large, start, stride, item => before(large_key(item), last))

    // Each key belongs at its position, or at most `span` places after it.
    var positions = [start; group_size], span = end - start
    while span > 0 {
      invariant every n in 0..group.size { start <= positions[n] and positions[n] + span <= end }
      invariant if is_valid {
        every n in 0..group.size {
          belongs_within(large, start, positions[n], span, small_key(group[n]), large_key, before)
        }
      }

      half = (span + 1) / 2
      for k, item in group {
        invariant every n in 0..group.size {
          start <= positions[n] and positions[n] + span - (if n < k { half } else { 0 }) <= end
        }

        invariant if is_valid {
          every n in 0..group.size {
            belongs_within(
              large,
              start,
              positions[n],
              if n < k { span - half } else { span },
              small_key(group[n]),
              large_key,
              before,
            )
          }
        }

        positions[k] += half
          * Int(before(large_key(large[positions[k] + half - 1]), small_key(item)))
      }

      span -= half
    }

    for k, item in group {
      invariant if is_valid { is_made_from(made, scanned, make) }
      invariant if is_valid {
        identical(
          scanned[made.size..],
          scan(small[done + k..], large[start..], small_key, large_key, before),
        )
      }

      at = positions[k]
      proof if is_valid {
        take_first(small[done + k..], large[start..], at - start, small_key, large_key, before)
      }

      if at < large.size and not before(small_key(item), large_key(large[at])) {
        made.push(make(item, large[at]))
      }
    }

    done += group.size
    next = positions[group.size - 1]
    proof if is_valid {
      skip_right(small[done..], large[start..], next - start, small_key, large_key, before)
    }

    start = next
  }

  made
}

// Returns the position of the first item from `start` on that isn't behind, or else the size.
inline fn catch_up<T>(items: [T], start: Size, is_behind: fn(T) -> Bool) -> Size {
  require start <= items.size
  claim start <= result <= items.size
  claim result == start or is_behind(items[result - 1])

  (low, high) = gallop(items, start, 1, is_behind)
  low + items[low..high].partition_point(is_behind)
}

// Returns the lowest and the highest position that `catch_up` could then return. The stride doubles
// until it overshoots, so the cost is logarithmic in the distance that it covers.
inline fn gallop<T>(
  items: [T],
  start: Size,
  first_stride: Int,
  is_behind: fn(T) -> Bool,
) -> (Size, Size) {
  require start <= items.size, first_stride >= 1
  claim start <= result.0 <= result.1 <= items.size
  claim result.0 == start or is_behind(items[result.0 - 1])
  claim result.1 == items.size or not is_behind(items[result.1])

  var low = start, stride = first_stride
  while stride <= items.size - low and is_behind(items[low + stride - 1]) {
    low += stride
    stride *= 2
  }

  (low, low + min(stride - 1, items.size - low))
}

// Whether a search from `start` for this key ends at `low`, or at most `span` places after it.
inline spec fn belongs_within<T, K>(
  items: [T],
  start: Int,
  low: Int,
  span: Int,
  key: K,
  key_of: fn(T) -> read K,
  before: fn(K, K) -> Bool,
) -> Bool {
  0 <= start <= low <= low + span <= items.size
    and (low == start or before(key_of(items[low - 1]), key))
    and (low + span == items.size or not before(key_of(items[low + span]), key))
}

// Whether `made` has what `make` gives for each of the first few pairs.
inline spec fn is_made_from<A, B, R>(made: [R], pairs: [(A, B)], make: fn(A, B) -> R) -> Bool {
  made.size <= pairs.size
    and every n in 0..made.size { identical(made[n], make(pairs[n].0, pairs[n].1)) }
}
