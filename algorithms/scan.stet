// The plain scan that an intersection is proved to agree with, and lemmas for proving that. None
// of this is compiled.
import ./order { ascends, belongs_within, both_ascend, is_order, ties }

// Walks both lists one item at a time, and lists the pairs whose keys tie.
pub spec fn scan<A, B, K>(
  left: [A],
  right: [B],
  left_key: fn(A) -> read K,
  right_key: fn(B) -> read K,
  before: fn(K, K) -> Bool,
) -> [(A, B)] {
  decreases left.size + right.size

  if left.size == 0 or right.size == 0 {
    []
  } else if before(left_key(left[0]), right_key(right[0])) {
    scan(left[1..], right, left_key, right_key, before)
  } else if before(right_key(right[0]), left_key(left[0])) {
    scan(left, right[1..], left_key, right_key, before)
  } else {
    [(left[0], right[0])] + scan(left[1..], right[1..], left_key, right_key, before)
  }
}

// What `make` gives for each of those pairs.
pub inline spec fn scanned<A, B, K, R>(
  left: [A],
  right: [B],
  left_key: fn(A) -> read K,
  right_key: fn(B) -> read K,
  before: fn(K, K) -> Bool,
  make: fn(A, B) -> R,
) -> [R] {
  scan(left, right, left_key, right_key, before).map(pair => make(pair.0, pair.1))
}

// Items that are behind the other side's first can be skipped all at once.
pub proof fn skip_left<A, B, K>(
  left: [A],
  right: [B],
  count: Int,
  left_key: fn(A) -> read K,
  right_key: fn(B) -> read K,
  before: fn(K, K) -> Bool,
) {
  require 0 <= count <= left.size, right.size > 0
  require every i in 0..count { before(left_key(left[i]), right_key(right[0])) }
  decreases count
  claim identical(
    scan(left, right, left_key, right_key, before),
    scan(left[count..], right, left_key, right_key, before),
  )

  if count > 0 {
    skip_left(left[1..], right, count - 1, left_key, right_key, before)
  }
}

pub proof fn skip_right<A, B, K>(
  left: [A],
  right: [B],
  count: Int,
  left_key: fn(A) -> read K,
  right_key: fn(B) -> read K,
  before: fn(K, K) -> Bool,
) {
  require is_order(before), 0 <= count <= right.size
  require left.size == 0 or every j in 0..count { before(right_key(right[j]), left_key(left[0])) }
  decreases count
  claim identical(
    scan(left, right, left_key, right_key, before),
    scan(left, right[count..], left_key, right_key, before),
  )

  if count > 0 {
    skip_right(left, right[1..], count - 1, left_key, right_key, before)
  }
}

// Once it's known where the first key of `left` belongs in `right`, that key can be dealt with
// alone.
pub proof fn take_first<A, B, K>(
  left: [A],
  right: [B],
  at: Int,
  left_key: fn(A) -> read K,
  right_key: fn(B) -> read K,
  before: fn(K, K) -> Bool,
) {
  require is_order(before), ascends(left, left_key, before), ascends(right, right_key, before)
  require left.size > 0, 0 <= at <= right.size
  require at == 0 or before(right_key(right[at - 1]), left_key(left[0]))
  require at == right.size or not before(right_key(right[at]), left_key(left[0]))

  spec rest = scan(left[1..], right, left_key, right_key, before)
  spec is_found = at < right.size and not before(left_key(left[0]), right_key(right[at]))
  claim identical(
    scan(left, right, left_key, right_key, before),
    if is_found { [(left[0], right[at])] + rest } else { rest },
  )
}

// Both sides can be cut just ahead of one key, and the two parts scanned separately.
pub proof fn split_at<A, B, K>(
  left: [A],
  right: [B],
  cut: Int,
  right_cut: Int,
  left_key: fn(A) -> read K,
  right_key: fn(B) -> read K,
  before: fn(K, K) -> Bool,
) {
  require both_ascend(left, right, left_key, right_key, before), 0 <= cut < left.size
  require belongs_within(right, right_cut, right_cut, left_key(left[cut]), right_key, before)
  decreases cut + right_cut
  claim identical(
    scan(left, right, left_key, right_key, before),
    scan(left[..cut], right[..right_cut], left_key, right_key, before)
      + scan(left[cut..], right[right_cut..], left_key, right_key, before),
  )

  if cut > 0 and right_cut > 0 {
    split_at(left[1..], right, cut - 1, right_cut, left_key, right_key, before)
    split_at(left, right[1..], cut, right_cut - 1, left_key, right_key, before)
    split_at(left[1..], right[1..], cut - 1, right_cut - 1, left_key, right_key, before)
  }
}

// It doesn't matter which side comes first.
pub proof fn swap_sides<A, B, K>(
  left: [A],
  right: [B],
  left_key: fn(A) -> read K,
  right_key: fn(B) -> read K,
  before: fn(K, K) -> Bool,
) {
  require is_order(before)
  decreases left.size + right.size
  claim identical(
    scan(left, right, left_key, right_key, before),
    scan(right, left, right_key, left_key, before).map(pair => (pair.1, pair.0)),
  )

  if left.size > 0 and right.size > 0 {
    swap_sides(left[1..], right, left_key, right_key, before)
    swap_sides(left, right[1..], left_key, right_key, before)
    swap_sides(left[1..], right[1..], left_key, right_key, before)
  }
}

// The scan misses no key that's on both sides, and finds no others.
pub proof fn finds_common_keys<A, B, K>(
  left: [A],
  right: [B],
  left_key: fn(A) -> read K,
  right_key: fn(B) -> read K,
  before: fn(K, K) -> Bool,
) {
  require is_order(before), ascends(left, left_key, before), ascends(right, right_key, before)
  decreases left.size + right.size

  spec pairs = scan(left, right, left_key, right_key, before)
  claim identical(
    pairs.map(pair => pair.0),
    left.filter(a => right.any(b => ties(left_key(a), right_key(b), before))),
  )
  claim every pair in pairs {
    ties(left_key(pair.0), right_key(pair.1), before)
      and (any a in left { identical(a, pair.0) })
      and any b in right { identical(b, pair.1) }
  }

  if left.size > 0 and right.size > 0 {
    if before(left_key(left[0]), right_key(right[0])) {
      finds_common_keys(left[1..], right, left_key, right_key, before)
      prove not right.any(b => ties(left_key(left[0]), right_key(b), before))
    } else {
      spec rest = if before(right_key(right[0]), left_key(left[0])) { left } else { left[1..] }
      finds_common_keys(rest, right[1..], left_key, right_key, before)
      filter_same(
        rest,
        a => right.any(b => ties(left_key(a), right_key(b), before)),
        a => right[1..].any(b => ties(left_key(a), right_key(b), before)),
      )
    }
  }
}
