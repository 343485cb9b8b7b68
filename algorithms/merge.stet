// Batch insertion into a strictly ascending list. Items are only moved, and never copied.

must not panic

import ./order { ascends, has_key, is_order }

// About as many items as stay in the fastest cache while `shift` makes its passes over them.
const block_size = 512

// An item with a new key, which belongs just ahead of the stored item at `place`.
type Arrival<T> { place: Size, item: T }

// Adds a batch to `items`. An item whose key is already there, or came earlier in the batch, is
// folded into that one by `combine`, which mustn't change the key.
pub fn insert_batch<T, K>(
  edit items: List<T>,
  take batch: List<T>,
  key_of: fn(T) -> read K,
  before: fn(K, K) -> Bool,
  combine: fn(edit T, take T),
) {
  spec is_valid = is_order(before) and ascends(old items, key_of, before)

  tested claim if is_valid { ascends(items, key_of, before) }
  tested claim if is_valid {
    every key: K {
      has_key(items, key, key_of, before)
        == (has_key(old items, key, key_of, before) or has_key(old batch, key, key_of, before))
    }
  }

  tested claim if is_valid {
    every stored in old items {
      has_key(old batch, key_of(stored), key_of, before)
        or any item in items { identical(item, stored) }
    }
  }

  claim terminates

  // The sort is stable, so tied items are combined in the order that they were given.
  batch.sort_with((a, b) => before(key_of(a), key_of(b)))
  first = batch.first() else return

  // Nothing is shifted until every key's place is known, so keys that are already there move
  // nothing. `place` is the number of stored keys that aren't after the one being added.
  stored = items.size
  var place = items.partition_point(item => not before(key_of(first), key_of(item)))
  var arrivals = List<Arrival<T>>()
  stride = max(1, (stored - place) / batch.size)
  if place == stored { items.reserve(batch.size) }

  for added in take batch {
    invariant 0 <= place <= stored <= items.size

    place = skip(items[..stored], place, stride, item => not before(key_of(added), key_of(item)))
    if place == stored {
      if edit items.last() is some(last) and not before(key_of(last), key_of(added)) {
        combine(edit last, added)
      } else {
        items.push(added)
      }
    } else if edit arrivals.last() is some(last) and last.place == place {
      if before(key_of(last.item), key_of(added)) {
        arrivals.push(Arrival { place, item: added })
      } else {
        combine(edit last.item, added)
      }
    } else if place > 0 and not before(key_of(items[place - 1]), key_of(added)) {
      combine(edit items[place - 1], added)
    } else {
      arrivals.push(Arrival { place, item: added })
    }
  }

  admit(edit items, arrivals)
}

// Returns the position of the first item from `start` on that isn't behind, or else the size. With
// a stride of n / m, finding m keys in order takes O(m log(1 + n / m)) comparisons.
inline fn skip<T>(items: [T], start: Int, stride: Int, is_behind: fn(T) -> Bool) -> Size {
  require 0 <= start <= items.size, stride >= 1
  claim start <= result <= items.size

  var low = start
  while stride <= items.size - low and is_behind(items[low + stride - 1]) { low += stride }
  low + items[low..low + min(stride - 1, items.size - low)].partition_point(is_behind)
}

// Puts each arrival in its place, in one pass over the items from the first of those places on.
fn admit<T>(edit items: List<T>, take arrivals: List<Arrival<T>>) {
  // One arrival needs no queue, and std shifts a list faster than generic code can.
  if arrivals.size == 1 and arrivals.pop() is some(only) {
    items.insert(only.place, take only.item)
  }

  var done = (arrivals.first() else return).place

  // An arrival pushes each later item up by one, so the queue grows by one with each of them.
  var displaced = Deque<T>()
  displaced.reserve(arrivals.size)
  for arrival in take arrivals {
    shift(edit items[done..arrival.place], edit displaced)
    done = arrival.place
    displaced.push_back(take arrival.item)
  }

  shift(edit items[done..], edit displaced)
  items.reserve(displaced.size)
  while displaced.pop_front() is some(item) { items.push(item) }
}

// Passes the items through a queue: each joins its back, and is replaced by the one at its front.
fn shift<T>(edit items: [T], edit queue: Deque<T>) {
  claim queue.size == old queue.size

  if queue.is_empty() { return }
  step = 4 * queue.size
  var done: Size = 0
  while items.size - done >= step {
    invariant done <= items.size and queue.size == old queue.size

    room = max(step, min(block_size, items.size - done))
    size = room - room % step
    shift_block(edit items[done..], size, edit queue)
    done += size
  }

  for edit item in items[done..] {
    invariant queue.size == old queue.size

    queue.push_back(replace(edit item, queue.pop_front() else never))
  }
}

// Does `shift`'s job on the first `size` items, which is a multiple of four times the queue's size.
// It carries each of the queue's items in hand, swapping it with the one that's a queue's length
// further on, and so on to the end of the block.
inline fn shift_block<T>(edit items: [T], size: Size, edit queue: Deque<T>) {
  require size <= items.size
  claim queue.size == old queue.size

  distance = queue.size
  for column in 0..distance {
    invariant queue.size == distance

    var held = queue.pop_front() else never, at = column
    while at + 3 * distance < size {
      // Between them, the columns ask for every fourth item of the next block.
      items.prefetch(at + (size + 3 * column))
      held = replace(edit items[at], held)
      held = replace(edit items[at + distance], held)
      held = replace(edit items[at + 2 * distance], held)
      held = replace(edit items[at + 3 * distance], held)
      at += 4 * distance
    }

    queue.push_back(held)
  }
}
