// Batch insertion into a strictly ascending list. Items are only moved, and never copied.

must not panic

import ./order { ascends, has_key, is_order }

// About as many items as stay in the fastest cache while `shift_block` makes its passes over them.
const block_size = 512

// An item with a new key, which belongs just ahead of the stored item at `place`.
type Arrival<T> { place: Size, item: T }

// Adds a batch to `items`. An item whose key is already there, or came earlier in the batch, is
// folded into that one by `combine`, which mustn't change the key.
pub fn insert_batch<T, K>(
  edit items: List<T>,
  take batch: List<T>,
  key_of: fn(T) -> read K,
  before: fn(K, K) -> Bool,
  combine: fn(edit T, take T),
) {
  spec is_valid = is_order(before) and ascends(old items, key_of, before)

  tested claim if is_valid { ascends(items, key_of, before) }
  tested claim if is_valid {
    every key: K {
      has_key(items, key, key_of, before)
        == (has_key(old items, key, key_of, before) or has_key(old batch, key, key_of, before))
    }
  }

  tested claim if is_valid {
    every stored in old items {
      has_key(old batch, key_of(stored), key_of, before)
        or any item in items { identical(item, stored) }
    }
  }

  claim terminates

  // The sort is stable, so tied items are combined in the order that they were given.
  batch.sort_with((a, b) => before(key_of(a), key_of(b)))

  // A first batch with nothing to combine can be the list itself.
  if items.is_empty() and not has_ties(batch, key_of, before) {
    batch.shrink_to_fit()
    items = batch
    return
  }

  first = batch.first() else return

  // Nothing is shifted until every key's place is known, so keys that are already there move
  // nothing. `place` is the number of stored keys that aren't after the one being added.
  stored = items.size
  var place = items.partition_point(item => not before(key_of(first), key_of(item)))
  var arrivals = List<Arrival<T>>()
  stride = max(1, (stored - place) / batch.size)
  if place == stored { items.reserve(batch.size) } else { arrivals.reserve(batch.size) }

  for added in take batch {
    place = skip(items[..stored], place, stride, item => not before(key_of(added), key_of(item)))
    if place == stored {
      if edit items.last() is some(last) and not before(key_of(last), key_of(added)) {
        combine(edit last, added)
      } else {
        items.push(added)
      }
    } else if edit arrivals.last() is some(last) and last.place == place {
      if before(key_of(last.item), key_of(added)) {
        arrivals.push(Arrival { place, item: added })
      } else {
        combine(edit last.item, added)
      }
    } else if place > 0 and not before(key_of(items[place - 1]), key_of(added)) {
      combine(edit items[place - 1], added)
    } else {
      arrivals.push(Arrival { place, item: added })
    }
  }

  admit(edit items, arrivals)
}

fn has_ties<T, K>(sorted: [T], key_of: fn(T) -> read K, before: fn(K, K) -> Bool) -> Bool {
  for i in 1..sorted.size {
    if not before(key_of(sorted[i - 1]), key_of(sorted[i])) { return true }
  }

  false
}

// Returns the position of the first item from `start` on that isn't behind, or else the size. With
// a stride of n / m, finding m keys in order takes O(m log(1 + n / m)) comparisons.
inline fn skip<T>(items: [T], start: Int, stride: Int, is_behind: fn(T) -> Bool) -> Size {
  require 0 <= start <= items.size, stride >= 1
  claim start <= result <= items.size

  var low = start
  while stride <= items.size - low and is_behind(items[low + stride - 1]) { low += stride }
  low + items[low..low + min(stride - 1, items.size - low)].partition_point(is_behind)
}

// Puts each arrival in its place, in one pass over the items from the first of those places on.
fn admit<T>(edit items: List<T>, take arrivals: List<Arrival<T>>) {
  require every arrival in arrivals { arrival.place <= items.size }

  // std shifts a list about twice as fast as generic code can, and allocates nothing to do it.
  if arrivals.size > 8 or (arrivals.size > 2 and items.size - arrivals[0].place > 64) {
    admit_in_rounds(edit items, arrivals)
    return
  }

  while arrivals.pop() is some(last) { items.insert(last.place, take last.item) }
}

// `carried` has the items that belong from `at` on, ahead of the stored ones that are still there.
// Each round puts them down, and lifts those that they replace and any arrivals among those.
fn admit_in_rounds<T>(edit items: List<T>, take arrivals: List<Arrival<T>>) {
  require arrivals.size > 0, every arrival in arrivals { arrival.place <= items.size }
  claim terminates

  var carried = List<T>(), lifted = List<T>()
  carried.reserve_exact(arrivals.size)
  lifted.reserve_exact(arrivals.size)

  // `arrivals` and `carried` are in reverse order, so that their next item can be popped.
  arrivals.reverse()
  first = arrivals.pop() else never
  stored = items.size
  var at = first.place, next_place = arrivals.last()?.place else stored
  carried.push(take first.item)
  while at < stored {
    invariant next_place <= stored <= items.size and (carried.size > 0 or at >= stored)
    invariant every arrival in arrivals { arrival.place <= stored }
    decreases stored - at

    spec round_start = at
    step = 4 * carried.size
    if step <= next_place - at {
      room = max(step, min(block_size, next_place - at))
      size = room - room % step
      shift_block(edit items[at..], size, edit carried, edit lifted)
      at += size
    }

    while at < stored {
      invariant next_place <= stored <= items.size and round_start <= at
      invariant if at == round_start { carried.size > 0 } else { lifted.size > 0 }
      invariant every arrival in arrivals { arrival.place <= stored }

      while next_place == at and arrivals.pop() is some(next) {
        invariant next_place <= stored and (at == round_start or lifted.size > 0)
        invariant every arrival in arrivals { arrival.place <= stored }

        lifted.push(take next.item)
        next_place = arrivals.last()?.place else stored
      }

      item = carried.pop() else break
      lifted.push(replace(edit items[at], item))
      at += 1
    }

    while carried.pop() is some(item) { items.push(item) }
    lifted.reverse()
    swap(edit carried, edit lifted)
  }

  while carried.pop() is some(item) { items.push(item) }
}

// Does many rounds at once, over `size` items with no arrivals among them. That has to
// be a multiple of four times the number carried. Each carried item is swapped with the one that
// it replaces, that with the one a round further on, and so on to the end of the block.
inline fn shift_block<T>(edit items: [T], size: Size, edit carried: List<T>, edit lifted: List<T>) {
  require size <= items.size
  claim lifted.size == old lifted.size + old carried.size

  distance = carried.size
  for column in 0..distance {
    var held = carried.pop() else never, at = column
    while at + 3 * distance < size {
      // Between them, the columns ask for every fourth item of the next block.
      items.prefetch(at + (size + 3 * column))
      held = replace(edit items[at], held)
      held = replace(edit items[at + distance], held)
      held = replace(edit items[at + 2 * distance], held)
      held = replace(edit items[at + 3 * distance], held)
      at += 4 * distance
    }

    lifted.push(held)
  }
}
