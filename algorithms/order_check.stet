// Finds out whether a list can be kept as it is. order.stet has the claims' own word for that.

must not panic

import ./order { ascends, is_order }

// Whether each item's key comes before the next one's, so that they're sorted and none repeats.
pub fn strictly_ascends<T: Any, K>(
  items: [T],
  key_of: fn(T) -> read K,
  before: fn(K, K) -> Bool,
) -> Bool {
  claim if is_order(before) and result { ascends(items, key_of, before) }

  for i in 1..items.size {
    if not before(key_of(items[i - 1]), key_of(items[i])) { return false }
  }

  true
}
