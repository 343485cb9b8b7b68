// Batch insertion into a strictly ascending list. Items are only moved, and never copied.

must not panic

import ./order { ascends, has_key, is_order }

// About as many items as stay in the fastest cache while `shift` makes its passes over them.
const block_size = 512

// An item with a new key, which belongs just ahead of the stored item at `place`.
type Arrival<T> { place: Size, item: T }

// Adds a batch to `items`. An item whose key is already there, or came earlier in the batch, is
// folded into that one by `combine`, which mustn't change the key.
pub fn insert_batch<T, K>(
  edit items: List<T>,
  take batch: List<T>,
  key_of: fn(T) -> read K,
  before: fn(K, K) -> Bool,
  combine: fn(edit T, take T),
) {
  spec is_valid = is_order(before) and ascends(old items, key_of, before)

  tested claim if is_valid { ascends(items, key_of, before) }
  tested claim if is_valid {
    every key: K {
      has_key(items, key, key_of, before)
        == (has_key(old items, key, key_of, before) or has_key(old batch, key, key_of, before))
    }
  }

  tested claim if is_valid {
    every stored in old items {
      has_key(old batch, key_of(stored), key_of, before)
        or any item in items { identical(item, stored) }
    }
  }

  claim terminates

  // The sort is stable, so tied items are combined in the order that they were given.
  batch.sort_with((a, b) => before(key_of(a), key_of(b)))
  first = batch.first() else return

  // Nothing is shifted until every key's place is known, so keys that are already there move
  // nothing. `place` is the number of stored keys that aren't after the one being added.
  stored = items.size
  var place = items.partition_point(item => not before(key_of(first), key_of(item)))
  var arrivals = List<Arrival<T>>()
  stride = max(1, (stored - place) / batch.size)
  if place == stored { items.reserve(batch.size) }

  for added in take batch {
    invariant 0 <= place <= stored <= items.size

    place = skip(items[..stored], place, stride, item => not before(key_of(added), key_of(item)))
    if place == stored {
      if edit items.last() is some(last) and not before(key_of(last), key_of(added)) {
        combine(edit last, added)
      } else {
        items.push(added)
      }
    } else if edit arrivals.last() is some(last) and last.place == place {
      if before(key_of(last.item), key_of(added)) {
        arrivals.push(Arrival { place, item: added })
      } else {
        combine(edit last.item, added)
      }
    } else if place > 0 and not before(key_of(items[place - 1]), key_of(added)) {
      combine(edit items[place - 1], added)
    } else {
      arrivals.push(Arrival { place, item: added })
    }
  }

  admit(edit items, arrivals)
}

// Returns the position of the first item from `start` on that isn't behind, or else the size. With
// a stride of n / m, finding m keys in order takes O(m log(1 + n / m)) comparisons.
inline fn skip<T>(items: [T], start: Int, stride: Int, is_behind: fn(T) -> Bool) -> Size {
  require 0 <= start <= items.size, stride >= 1
  claim start <= result <= items.size

  var low = start
  while stride <= items.size - low and is_behind(items[low + stride - 1]) { low += stride }
  low + items[low..low + min(stride - 1, items.size - low)].partition_point(is_behind)
}

// Puts each arrival in its place, in one pass over the items from the first of those places on.
fn admit<T>(edit items: List<T>, take arrivals: List<Arrival<T>>) {
  // One arrival needs no queue, and std shifts a list faster than generic code can.
  if arrivals.size == 1 and arrivals.pop() is some(only) {
    items.insert(only.place, take only.item)
  }

  var done = (arrivals.first() else return).place

  // An arrival pushes each later item up by one, so the queue grows by one with each of them.
  var displaced = Deque<T>()
  displaced.reserve(arrivals.size)
  for arrival in take arrivals {
    shift(edit items[done..arrival.place], edit displaced)
    done = arrival.place
    displaced.push_back(take arrival.item)
  }

  shift(edit items[done..], edit displaced)
  items.reserve(displaced.size)
  while displaced.pop_front() is some(item) { items.push(item) }
}

// Passes the items through a queue: each joins its back, and is replaced by the one at its front.
fn shift<T>(edit items: [T], edit queue: Deque<T>) {
  distance = queue.size
  if distance == 0 { return }

  // Over a long stretch it's quicker to carry an item in hand, dropping it `distance` places on
  // and picking up the one that was there, than to put each in the queue.
  var done = 0
  loop {
    rows = min(block_size, items.size - done) / (2 * distance)
    if rows == 0 { break }
    end = done + rows * 2 * distance
    var ahead = end
    for column in 0..distance {
      var held = queue.pop_front() else return
      var at = done + column
      while at + distance < end {
        items.prefetch(ahead)
        ahead += 2
        held = replace(edit items[at + distance], replace(edit items[at], held))
        at += 2 * distance
      }

      queue.push_back(held)
    }

    done = end
  }

  for edit item in items[done..] {
    queue.push_back(replace(edit item, queue.pop_front() else return))
  }
}
