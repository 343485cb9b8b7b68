// Batch insertion into a strictly ascending list. Items are only moved, and never copied.

must not panic

import ./order { ascends, has_key, is_order }
import ./shift { Arrival, admit }

// Adds a batch to `items`. An item whose key is already there, or came earlier in the batch, is
// folded into that one by `combine`, which mustn't change the key.
pub fn insert_batch<T, K>(
  edit items: List<T>,
  take batch: List<T>,
  key_of: fn(T) -> read K,
  before: fn(K, K) -> Bool,
  combine: fn(edit T, take T),
) {
  spec is_valid = is_order(before) and ascends(old items, key_of, before)

  tested claim if is_valid { ascends(items, key_of, before) }
  tested claim if is_valid {
    every key: K {
      has_key(items, key, key_of, before)
        == (has_key(old items, key, key_of, before) or has_key(old batch, key, key_of, before))
    }
  }

  tested claim if is_valid {
    every stored in old items {
      has_key(old batch, key_of(stored), key_of, before)
        or any item in items { identical(item, stored) }
    }
  }

  claim terminates

  // The sort is stable, so tied items are combined in the order that they were given.
  batch.sort_with((a, b) => before(key_of(a), key_of(b)))

  // A first batch with nothing to combine can be the list itself.
  if items.is_empty() and not has_ties(batch, key_of, before) {
    batch.shrink_to_fit()
    items = batch
    return
  }

  first = batch.first() else return

  // Nothing is shifted until every key's place is known, so keys that are already there move
  // nothing. `place` is the number of stored keys that aren't after the one being added.
  stored = items.size
  var place = items.partition_point(item => not before(key_of(first), key_of(item)))
  var arrivals = List<Arrival<T>>()
  stride = max(1, (stored - place) / batch.size)
  if place == stored { items.reserve(batch.size) } else { arrivals.reserve(batch.size) }

  for added in take batch {
    place = skip(items[..stored], place, stride, item => not before(key_of(added), key_of(item)))
    if place == stored {
      if edit items.last() is some(last) and not before(key_of(last), key_of(added)) {
        combine(edit last, added)
      } else {
        items.push(added)
      }
    } else if edit arrivals.last() is some(last) and last.place == place {
      if before(key_of(last.item), key_of(added)) {
        arrivals.push(Arrival { place, item: added })
      } else {
        combine(edit last.item, added)
      }
    } else if place > 0 and not before(key_of(items[place - 1]), key_of(added)) {
      combine(edit items[place - 1], added)
    } else {
      arrivals.push(Arrival { place, item: added })
    }
  }

  admit(edit items, arrivals)
}

fn has_ties<T, K>(sorted: [T], key_of: fn(T) -> read K, before: fn(K, K) -> Bool) -> Bool {
  for i in 1..sorted.size {
    if not before(key_of(sorted[i - 1]), key_of(sorted[i])) { return true }
  }

  false
}

// Returns the position of the first item from `start` on that isn't behind, or else the size. With
// a stride of n / m, finding m keys in order takes O(m log(1 + n / m)) comparisons.
inline fn skip<T>(items: [T], start: Int, stride: Int, is_behind: fn(T) -> Bool) -> Size {
  require 0 <= start <= items.size, stride >= 1
  claim start <= result <= items.size

  var low = start
  while stride <= items.size - low and is_behind(items[low + stride - 1]) { low += stride }
  low + items[low..low + min(stride - 1, items.size - low)].partition_point(is_behind)
}
