// Batch insertion into a strictly ascending list. Items are only moved, and never copied.

must not panic

import ./order { ascends, has_key, is_order, ties }

// Adds a batch to `items`. An item whose key is already there, or came earlier in the batch, is
// folded into that one by `combine`, which mustn't change the key.
pub fn insert_batch<T, K>(
  edit items: List<T>,
  take batch: List<T>,
  key_of: fn(T) -> read K,
  before: fn(K, K) -> Bool,
  combine: fn(edit T, take T),
) {
  spec is_valid = is_order(before) and ascends(old items, key_of, before)

  claim if is_valid { ascends(items, key_of, before) }
  claim if is_valid {
    every key: K {
      has_key(items, key, key_of, before)
        == (has_key(old items, key, key_of, before) or has_key(old batch, key, key_of, before))
    }
  }

  claim if is_valid {
    every stored in old items {
      has_key(old batch, key_of(stored), key_of, before)
        or any item in items { identical(item, stored) }
    }
  }

  claim terminates

  // The sort is stable, so tied items are combined in the order that they were given.
  batch.sort_with((a, b) => before(key_of(a), key_of(b)))
  first = batch.first() else return
  spec stored = items
  spec sorted = batch

  // The items ahead of the whole batch stay where they are, which makes appending cheap. The others
  // wait in reverse order, so that the next one can be popped.
  var waiting = items.split_off(items.partition_point(item => before(key_of(item), key_of(first))))
  waiting.reverse()
  items.reserve(waiting.size + batch.size)

  for at, added in take batch {
    invariant is_reversed_tail(waiting, stored)
    invariant if is_valid {
      is_merged(items, stored[..stored.size - waiting.size], sorted[..at], key_of, before)
    }

    invariant if is_valid and items.size > 0 and waiting.size > 0 {
      before(key_of(items[items.size - 1]), key_of(waiting[waiting.size - 1]))
    }

    invariant if is_valid and items.size > 0 and at < sorted.size {
      not before(key_of(sorted[at]), key_of(items[items.size - 1]))
    }

    while waiting.last() is some(next)
        and not before(key_of(added), key_of(next))
        and waiting.pop() is some(item) {
      invariant is_reversed_tail(waiting, stored)
      invariant if is_valid {
        is_merged(items, stored[..stored.size - waiting.size], sorted[..at], key_of, before)
      }

      invariant if is_valid and items.size > 0 and waiting.size > 0 {
        before(key_of(items[items.size - 1]), key_of(waiting[waiting.size - 1]))
      }

      invariant if is_valid and items.size > 0 {
        not before(key_of(added), key_of(items[items.size - 1]))
      }

      items.push(item)
    }

    if edit items.last() is some(last) and not before(key_of(last), key_of(added)) {
      combine(edit last, added)
    } else {
      items.push(added)
    }
  }

  waiting.reverse()
  items.append(waiting)
}

inline spec fn is_reversed_tail<T>(waiting: [T], stored: [T]) -> Bool {
  waiting.size <= stored.size
    and every i in 0..waiting.size { identical(waiting[i], stored[stored.size - 1 - i]) }
}

inline spec fn is_merged<T, K>(
  items: [T],
  stored: [T],
  batch: [T],
  key_of: fn(T) -> read K,
  before: fn(K, K) -> Bool,
) -> Bool {
  ascends(items, key_of, before)
    and (every key: K {
      has_key(items, key, key_of, before)
        == (has_key(stored, key, key_of, before) or has_key(batch, key, key_of, before))
    })
    and every kept in stored {
      has_key(batch, key_of(kept), key_of, before) or any item in items { identical(item, kept) }
    }
}
