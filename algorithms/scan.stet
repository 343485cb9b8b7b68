// The plain scan that an intersection is proved to agree with, and lemmas for proving that. None
// of this is compiled.
import ./order { belongs_within, both_ascend, has_key, is_order, ties }

// Walks both lists one item at a time, from `i` and `j` on, and lists the pairs of positions whose
// keys tie.
pub spec fn scan<A: Any, B: Any, K>(
  left: [A],
  right: [B],
  i: Int,
  j: Int,
  left_key: fn(A) -> read K,
  right_key: fn(B) -> read K,
  before: fn(K, K) -> Bool,
) -> [(Size, Size)] {
  decreases left.size + right.size - i - j
  claim every pair in result {
    max(0, i) <= pair.0 < left.size and max(0, j) <= pair.1 < right.size
  }

  if not (0 <= i < left.size and 0 <= j < right.size) {
    []
  } else if before(left_key(left[i]), right_key(right[j])) {
    scan(left, right, i + 1, j, left_key, right_key, before)
  } else if before(right_key(right[j]), left_key(left[i])) {
    scan(left, right, i, j + 1, left_key, right_key, before)
  } else {
    [(i, j)] + scan(left, right, i + 1, j + 1, left_key, right_key, before)
  }
}

// What `make` gives for each of those pairs.
pub inline spec fn scanned<A: Any, B: Any, K, R: Any>(
  left: [A],
  right: [B],
  i: Int,
  j: Int,
  left_key: fn(A) -> read K,
  right_key: fn(B) -> read K,
  before: fn(K, K) -> Bool,
  make: fn(Int, Int) -> R,
) -> [R] {
  scan(left, right, i, j, left_key, right_key, before).map(pair => make(pair.0, pair.1))
}

// Items that are behind the other side's next can be skipped all at once.
pub proof fn skip_left<A: Any, B: Any, K>(
  left: [A],
  right: [B],
  i: Int,
  j: Int,
  next: Int,
  left_key: fn(A) -> read K,
  right_key: fn(B) -> read K,
  before: fn(K, K) -> Bool,
) {
  require 0 <= i <= next <= left.size, 0 <= j < right.size
  require every n in i..next { before(left_key(left[n]), right_key(right[j])) }
  decreases next - i
  claim identical(
    scan(left, right, i, j, left_key, right_key, before),
    scan(left, right, next, j, left_key, right_key, before),
  )

  if i < next {
    skip_left(left, right, i + 1, j, next, left_key, right_key, before)
  }
}

pub proof fn skip_right<A: Any, B: Any, K>(
  left: [A],
  right: [B],
  i: Int,
  j: Int,
  next: Int,
  left_key: fn(A) -> read K,
  right_key: fn(B) -> read K,
  before: fn(K, K) -> Bool,
) {
  require is_order(before), 0 <= i <= left.size, 0 <= j <= next <= right.size
  require i == left.size or every n in j..next { before(right_key(right[n]), left_key(left[i])) }
  decreases next - j
  claim identical(
    scan(left, right, i, j, left_key, right_key, before),
    scan(left, right, i, next, left_key, right_key, before),
  )

  if j < next {
    skip_right(left, right, i, j + 1, next, left_key, right_key, before)
  }
}

// Once it's known where the next key of `left` belongs in `right`, that key can be dealt with
// alone.
pub proof fn take_first<A: Any, B: Any, K>(
  left: [A],
  right: [B],
  i: Int,
  at: Int,
  left_key: fn(A) -> read K,
  right_key: fn(B) -> read K,
  before: fn(K, K) -> Bool,
) {
  require both_ascend(left, right, left_key, right_key, before)
  require 0 <= i < left.size, 0 <= at <= right.size
  require at == 0 or before(right_key(right[at - 1]), left_key(left[i]))
  require at == right.size or not before(right_key(right[at]), left_key(left[i]))

  spec rest = scan(left, right, i + 1, 0, left_key, right_key, before)
  spec is_found = at < right.size and not before(left_key(left[i]), right_key(right[at]))
  claim identical(
    scan(left, right, i, 0, left_key, right_key, before),
    if is_found { [(i, at)] + rest } else { rest },
  )

  skip_right(left, right, i, 0, at, left_key, right_key, before)
  skip_right(left, right, i + 1, 0, if is_found { at + 1 } else { at }, left_key, right_key, before)
}

// Both sides can be cut just ahead of one key, and the two parts scanned separately.
pub proof fn split_at<A: Any, B: Any, K>(
  left: [A],
  right: [B],
  i: Int,
  j: Int,
  cut: Int,
  right_cut: Int,
  left_key: fn(A) -> read K,
  right_key: fn(B) -> read K,
  before: fn(K, K) -> Bool,
) {
  require both_ascend(left, right, left_key, right_key, before)
  require 0 <= i <= cut < left.size, 0 <= j <= right_cut
  require belongs_within(right, right_cut, right_cut, left_key(left[cut]), right_key, before)
  decreases cut + right_cut - i - j
  claim identical(
    scan(left, right, i, j, left_key, right_key, before),
    scan(left[..cut], right[..right_cut], i, j, left_key, right_key, before)
      + scan(left, right, cut, right_cut, left_key, right_key, before),
  )

  if i < cut {
    split_at(left, right, i + 1, j, cut, right_cut, left_key, right_key, before)
  }

  if j < right_cut {
    split_at(left, right, i, j + 1, cut, right_cut, left_key, right_key, before)
  }

  if i < cut and j < right_cut {
    split_at(left, right, i + 1, j + 1, cut, right_cut, left_key, right_key, before)
  }
}

// It doesn't matter which side comes first.
pub proof fn swap_sides<A: Any, B: Any, K>(
  left: [A],
  right: [B],
  i: Int,
  j: Int,
  left_key: fn(A) -> read K,
  right_key: fn(B) -> read K,
  before: fn(K, K) -> Bool,
) {
  require is_order(before), 0 <= i <= left.size, 0 <= j <= right.size
  decreases left.size + right.size - i - j
  claim identical(
    scan(left, right, i, j, left_key, right_key, before),
    scan(right, left, j, i, right_key, left_key, before).map(pair => (pair.1, pair.0)),
  )

  if i < left.size and j < right.size {
    swap_sides(left, right, i + 1, j, left_key, right_key, before)
    swap_sides(left, right, i, j + 1, left_key, right_key, before)
    swap_sides(left, right, i + 1, j + 1, left_key, right_key, before)
  }
}

// The scan misses no key that's on both sides, and finds no others.
pub proof fn finds_common_keys<A: Any, B: Any, K>(
  left: [A],
  right: [B],
  i: Int,
  j: Int,
  left_key: fn(A) -> read K,
  right_key: fn(B) -> read K,
  before: fn(K, K) -> Bool,
) {
  require both_ascend(left, right, left_key, right_key, before)
  require 0 <= i <= left.size, 0 <= j <= right.size
  require i == left.size or j == 0 or before(right_key(right[j - 1]), left_key(left[i]))
  decreases left.size + right.size - i - j

  spec pairs = scan(left, right, i, j, left_key, right_key, before)
  claim identical(
    pairs.map(pair => left[pair.0]),
    left[i..].filter(a => right.any(b => ties(left_key(a), right_key(b), before))),
  )
  claim every pair in pairs {
    ties(left_key(left[pair.0]), right_key(right[pair.1]), before)
  }

  if i < left.size {
    if j == right.size or before(left_key(left[i]), right_key(right[j])) {
      finds_common_keys(left, right, i + 1, j, left_key, right_key, before)
    } else if before(right_key(right[j]), left_key(left[i])) {
      finds_common_keys(left, right, i, j + 1, left_key, right_key, before)
    } else {
      finds_common_keys(left, right, i + 1, j + 1, left_key, right_key, before)
    }
  }
}

// The same, of its positions in `left`.
pub proof fn finds_positions<A: Any, B: Any, K>(
  left: [A],
  right: [B],
  i: Int,
  j: Int,
  left_key: fn(A) -> read K,
  right_key: fn(B) -> read K,
  before: fn(K, K) -> Bool,
) {
  require both_ascend(left, right, left_key, right_key, before)
  require 0 <= i <= left.size, 0 <= j <= right.size
  require i == left.size or j == 0 or before(right_key(right[j - 1]), left_key(left[i]))
  decreases left.size + right.size - i - j

  spec pairs = scan(left, right, i, j, left_key, right_key, before)
  claim every n in 0..pairs.size {
    every m in 0..n { pairs[m].0 < pairs[n].0 }
  }

  claim every at in i..left.size {
    pairs.any(pair => pair.0 == at) == has_key(right, left_key(left[at]), right_key, before)
  }

  if i < left.size and j < right.size {
    if before(left_key(left[i]), right_key(right[j])) {
      finds_positions(left, right, i + 1, j, left_key, right_key, before)
    } else if before(right_key(right[j]), left_key(left[i])) {
      finds_positions(left, right, i, j + 1, left_key, right_key, before)
    } else {
      finds_positions(left, right, i + 1, j + 1, left_key, right_key, before)
    }
  }
}
