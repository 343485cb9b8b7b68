// The words that the claims use for a comparison. None of this is compiled.

// Whether `before` is a strict weak order, which is what sorting needs.
pub spec fn is_order<K>(before: fn(K, K) -> Bool) -> Bool {
  (every a: K {
    every b: K { not (before(a, b) and before(b, a)) }
  })
    and every a: K {
      every b: K {
        every c: K { not before(a, c) or before(a, b) or before(b, c) }
      }
    }
}

// Whether two keys count as the same one.
pub inline spec fn ties<K>(a: K, b: K, before: fn(K, K) -> Bool) -> Bool {
  not before(a, b) and not before(b, a)
}

// Whether each item's key comes before those of all the items after it.
pub spec fn ascends<T: Any, K>(
  items: [T],
  key_of: fn(T) -> read K,
  before: fn(K, K) -> Bool,
) -> Bool {
  every j in 0..items.size {
    every i in 0..j { before(key_of(items[i]), key_of(items[j])) }
  }
}

pub spec fn has_key<T: Any, K>(
  items: [T],
  key: K,
  key_of: fn(T) -> read K,
  before: fn(K, K) -> Bool,
) -> Bool {
  items.any(item => ties(key_of(item), key, before))
}

// Whether `key` belongs at a position from `low` to `high` in an ascending list.
pub inline spec fn belongs_within<T: Any, K>(
  items: [T],
  low: Int,
  high: Int,
  key: K,
  key_of: fn(T) -> read K,
  before: fn(K, K) -> Bool,
) -> Bool {
  0 <= low <= high <= items.size
    and (low == 0 or before(key_of(items[low - 1]), key))
    and (high == items.size or not before(key_of(items[high]), key))
}

// What an intersection's claims assume: `before` is a valid order, and both lists ascend by it.
pub inline spec fn both_ascend<A: Any, B: Any, K>(
  left: [A],
  right: [B],
  left_key: fn(A) -> read K,
  right_key: fn(B) -> read K,
  before: fn(K, K) -> Bool,
) -> Bool {
  is_order(before) and ascends(left, left_key, before) and ascends(right, right_key, before)
}
