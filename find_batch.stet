// The search that a map's and a set's `remove_batch` share.

part of flatsorted

// Returns the positions of the items whose keys are in a batch. The keys are only borrowed, as
// `remove` borrows its key, so they needn't be copyable or live as long as the stored ones.
fn find_batch<T: Any, K>(
  items: [T],
  batch: [K],
  key_of: fn(T) -> read K,
  before: fn(K, K) -> Bool,
) -> List<Int> {
  claim if is_order(before) and ascends(items, key_of, before) {
    are_positions(result, items.size)
      and marks(result, items, item => batch.any(given => ties(given, key_of(item), before)))
  }

  // In a small map, making a set of one key would take longer than removing it.
  if batch is [key] {
    at = search.boundary(items, item => before(key_of(item), key))
    return if at < items.size and not before(key, key_of(items[at])) { [at] } else { [] }
  }

  borrowed = List<read K>.filled_by(batch.size, i => batch[i])
  set = FlatSet<read K>.of(borrowed, (a, b) => before(a, b))
  intersect.common_positions(items, set.keys, key_of, key => key, before)
}
