// Galloping intersection of two strictly ascending lists. For sizes m <= n, in either order, it
// takes O(m log(1 + n / m)) comparisons.

must not panic

import ./blocks
import ./order { belongs_within, both_ascend, has_key, ties }
import ./positions { are_positions, marks }
import ./room { give_back_unused }
import ./scan {
  finds_common_keys, finds_positions, scanned, skip_left, skip_right, split_at, swap_sides,
  take_first,
}
import ./search { catch_up, gallop }

// At about this ratio of sizes, `search_in_groups` becomes faster than `leapfrog`.
const lopsided_ratio = 32

// Enough searches to keep the processor waiting for as many cache misses at once as it can.
const group_size = 64

// A gallop's mispredicted branches take about as long as this many keys of a block.
const gallop_cost = 8

// Each side may need one gallop just to reach the other, so that many aren't held against them.
const free_gallops = 2

// From this size of the smaller side on, it pays to estimate the size of the result. The sample is
// the first of this many equal parts.
const sampled_size = 1 << 16
const sample_parts = 16

// Calls `make` on each pair of items whose keys tie, in ascending order, and returns what it made.
pub fn map_common<A: Any, B: Any, K, R: Any>(
  left: [A],
  right: [B],
  left_key: fn(A) -> read K,
  right_key: fn(B) -> read K,
  before: fn(K, K) -> Bool,
  make: fn(A, B) -> R,
) -> List<R> {
  spec is_valid = both_ascend(left, right, left_key, right_key, before)
  spec common = left.filter(a => right.any(b => ties(left_key(a), right_key(b), before)))

  claim if is_valid {
    identical(
      result,
      scanned(left, right, 0, 0, left_key, right_key, before, (i, j) => make(left[i], right[j])),
    )
  }

  claim if is_valid {
    result.size == common.size and every i, a in common {
      any b in right {
        ties(left_key(a), right_key(b), before) and identical(result[i], make(a, b))
      }
    }
  }

  claim terminates

  proof if is_valid {
    finds_common_keys(left, right, 0, 0, left_key, right_key, before)
  }

  map_matches(left, right, left_key, right_key, before, (i, j) => make(left[i], right[j]))
}

// Copies the items of `left` whose keys `right` has too. Unlike what `map_common` returns, they can
// outlive `right`.
pub fn copy_common<A: Copy, B, K>(
  left: [A],
  right: [B],
  left_key: fn(A) -> read K,
  right_key: fn(B) -> read K,
  before: fn(K, K) -> Bool,
) -> List<A> {
  from left

  spec is_valid = both_ascend(left, right, left_key, right_key, before)

  claim if is_valid {
    identical(result, left.filter(a => right.any(b => ties(left_key(a), right_key(b), before))))
  }

  claim terminates

  proof if is_valid {
    finds_common_keys(left, right, 0, 0, left_key, right_key, before)
  }

  map_matches(left, right, left_key, right_key, before, (i, _) => left[i])
}

// Returns the positions in `left` of the keys that `right` has too.
pub fn common_positions<A: Any, B: Any, K>(
  left: [A],
  right: [B],
  left_key: fn(A) -> read K,
  right_key: fn(B) -> read K,
  before: fn(K, K) -> Bool,
) -> List<Int> {
  spec is_valid = both_ascend(left, right, left_key, right_key, before)

  claim if is_valid { are_positions(result, left.size) }
  claim if is_valid {
    marks(result, left, a => has_key(right, left_key(a), right_key, before))
  }

  claim terminates

  proof if is_valid {
    finds_positions(left, right, 0, 0, left_key, right_key, before)
  }

  map_matches(left, right, left_key, right_key, before, (i, _) => i)
}

// Like `map_common`, but `make` is given the two items' positions. It gets no borrow from here, so
// the result only keeps alive the sides that it reads for itself.
//
// This is inline all the way down to `search_in_groups`, so that the compiler sees when `make`
// copies the item that was just compared. It then adds that to the result without a branch, which
// would be a coin toss. Otherwise a large side takes a quarter longer when it comes first.
inline fn map_matches<A: Any, B: Any, K, R: Any>(
  left: [A],
  right: [B],
  left_key: fn(A) -> read K,
  right_key: fn(B) -> read K,
  before: fn(K, K) -> Bool,
  make: fn(Int, Int) -> R,
) -> List<R> {
  from make

  spec is_valid = both_ascend(left, right, left_key, right_key, before)

  claim if is_valid {
    identical(result, scanned(left, right, 0, 0, left_key, right_key, before, make))
  }

  claim terminates

  if left.size <= right.size {
    search_for_each(left, right, left_key, right_key, before, make)
  } else {
    proof if is_valid { swap_sides(left, right, 0, 0, left_key, right_key, before) }
    search_for_each(right, left, right_key, left_key, before, (j, i) => make(i, j))
  }
}

inline fn search_for_each<A: Any, B: Any, K, R: Any>(
  small: [A],
  large: [B],
  small_key: fn(A) -> read K,
  large_key: fn(B) -> read K,
  before: fn(K, K) -> Bool,
  make: fn(Int, Int) -> R,
) -> List<R> {
  from make
  claim if both_ascend(small, large, small_key, large_key, before) {
    identical(result, scanned(small, large, 0, 0, small_key, large_key, before, make))
  }

  if small.size <= large.size / lopsided_ratio {
    return search_in_groups(small, large, small_key, large_key, before, make)
  }

  if small.size < sampled_size {
    return leapfrog(small, large, 0, 0, [], small_key, large_key, before, make)
  }

  // A long result would be copied each time that it outgrew its list. So the first part is a
  // sample, and every part gets room for as many keys as that had, with one part to spare.
  cut = small.size / sample_parts
  large_cut = large.partition_point(item => before(large_key(item), small_key(small[cut])))
  proof if both_ascend(small, large, small_key, large_key, before) {
    split_at(small, large, 0, 0, cut, large_cut, small_key, large_key, before)
  }

  var made =
    leapfrog(small[..cut], large[..large_cut], 0, 0, [], small_key, large_key, before, make)
  reserved = min((sample_parts + 1) * made.size, small.size)
  made.reserve_exact(reserved - made.size)
  made = leapfrog(small, large, cut, large_cut, made, small_key, large_key, before, make)
  give_back_unused(edit made, reserved)
  made
}

// Adds to `made`. Whichever side is behind gallops until it has caught up. At least every other
// pass uses up an item of the smaller side, and the gallops over the larger side never overlap.
//
// That's quick over long runs of ties, or of keys that only one side has. Where the sides keep
// taking turns, the gallops don't earn their cost, and a whole block of keys is matched at once.
fn leapfrog<A: Any, B: Any, K, R: Any>(
  small: [A],
  large: [B],
  small_start: Size,
  large_start: Size,
  take made: List<R>,
  small_key: fn(A) -> read K,
  large_key: fn(B) -> read K,
  before: fn(K, K) -> Bool,
  make: fn(Int, Int) -> R,
) -> List<R> {
  from make, made

  spec is_valid = both_ascend(small, large, small_key, large_key, before)
    and (small_start >= small.size
      or belongs_within(
        large,
        large_start,
        large.size,
        small_key(small[small_start]),
        large_key,
        before,
      ))
  spec wanted =
    old made + scanned(small, large, small_start, large_start, small_key, large_key, before, make)

  claim if is_valid { identical(result, wanted) }

  // `due` is how far `i` has to have come for the gallops so far to have been as quick as blocks.
  // Each gallop adds its cost to that, so it starts behind `i` by the cost of the free ones.
  var i: Size = small_start, j: Size = large_start, due = small_start - free_gallops * gallop_cost
  while i < small.size and j < large.size {
    invariant due <= gallop_cost * (i + j)  // So it can't overflow.
    invariant if is_valid {
      identical(made + scanned(small, large, i, j, small_key, large_key, before, make), wanted)
    }

    // No item of the large side that's been passed can match a later key.
    invariant if is_valid and i < small.size {
      belongs_within(large, j, large.size, small_key(small[i]), large_key, before)
    }

    decreases small.size + large.size - i - j

    // A run of ties, and then one gallop. The ties have a `while` of their own, which the compiler
    // can keep in registers and vectorize.
    while i < small.size and j < large.size {
      invariant if is_valid {
        identical(made + scanned(small, large, i, j, small_key, large_key, before, make), wanted)
      }

      invariant if is_valid and i < small.size {
        belongs_within(large, j, large.size, small_key(small[i]), large_key, before)
      }

      a = small_key(small[i])
      b = large_key(large[j])
      if before(a, b) {
        next = catch_up(small, i + 1, item => before(small_key(item), b))
        proof if is_valid {
          skip_left(small, large, i, j, next, small_key, large_key, before)
        }

        i = next
        break
      }

      if before(b, a) {
        next = catch_up(large, j + 1, item => before(large_key(item), a))
        proof if is_valid {
          skip_right(small, large, i, j, next, small_key, large_key, before)
        }

        j = next
        break
      }

      made.push(make(i, j))
      i += 1
      j += 1
    }

    // A long run earns at most a block's worth of credit, so blocks take over soon after it ends.
    due = max(due, i - blocks.block_size) + gallop_cost
    if due > i and blocks.has_block(small[i..], large[j..], small_key, large_key, before) {
      (longer, small_end, large_end) =
        blocks.match_blocks(small, large, i, j, made, small_key, large_key, before, make)
      made = longer
      i = small_end
      j = large_end
      due = i - free_gallops * gallop_cost
    }
  }

  made
}

// When the keys are far apart in the large side, nearly every probe misses the cache. So this
// gallops past a whole group of keys, and then runs their binary searches side by side, which lets
// their misses overlap.
inline fn search_in_groups<A: Any, B: Any, K, R: Any>(
  small: [A],
  large: [B],
  small_key: fn(A) -> read K,
  large_key: fn(B) -> read K,
  before: fn(K, K) -> Bool,
  make: fn(Int, Int) -> R,
) -> List<R> {
  from make

  spec is_valid = both_ascend(small, large, small_key, large_key, before)
  spec wanted = scanned(small, large, 0, 0, small_key, large_key, before, make)

  claim if is_valid { identical(result, wanted) }

  var made = List<R>(), done: Size = 0, start: Size = 0
  while done < small.size and start < large.size {
    invariant done <= small.size and start <= large.size  // So `make` needs no guard.
    invariant if is_valid {
      identical(made + scanned(small, large, done, 0, small_key, large_key, before, make), wanted)
    }

    invariant if is_valid and done < small.size {
      belongs_within(large, start, large.size, small_key(small[done]), large_key, before)
    }

    group = small[done..min(done + group_size, small.size)]
    last = small_key(group[group.size - 1])

    // A first stride that's longer than the group's share of the large side is usually the last.
    stride = max(1, large.size / small.size) * group.size
    (_, end) = gallop(large, start, stride + stride / 2, item => before(large_key(item), last))

    // Each key belongs at its position, or at most `span` places after it.
    var positions = [start; group_size], span = end - start
    while span > 0 {
      // So the probes need no guard.
      invariant every n in 0..group.size { start <= positions[n] and positions[n] + span <= end }
      invariant if is_valid {
        every n in 0..group.size {
          high = positions[n] + span
          belongs_within(large, positions[n], high, small_key(group[n]), large_key, before)
        }
      }

      half = span >> 1
      for k, item in group {
        invariant every n in 0..group.size {
          start <= positions[n] and positions[n] + (if n < k { half } else { span }) <= end
        }

        invariant if is_valid {
          every n in 0..group.size {
            high = positions[n] + if n < k { half } else { span }
            belongs_within(large, positions[n], high, small_key(group[n]), large_key, before)
          }
        }

        at = positions[k]
        is_behind = before(large_key(large[at + half]), small_key(item))
        positions[k] = if is_behind { at + (span - half) } else { at }
      }

      span = half
    }

    for k, item in group {
      invariant if is_valid {
        identical(
          made + scanned(small, large, done + k, 0, small_key, large_key, before, make),
          wanted,
        )
      }

      at = positions[k]
      proof if is_valid {
        take_first(small, large, done + k, at, small_key, large_key, before)
      }

      if at < large.size and not before(small_key(item), large_key(large[at])) {
        made.push(make(done + k, at))
      }
    }

    done += group.size
    start = positions[group.size - 1]
  }

  proof if is_valid {
    skip_right(small, large, done, 0, start, small_key, large_key, before)
  }

  made
}
