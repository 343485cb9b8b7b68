// Makes room in a list for many new items at once. Items are only moved, and never copied.

must not panic

// About as many items as stay in the fastest cache while `shift_block` makes its passes over them.
const block_size = 512

// An item with a new key, which belongs just ahead of the stored item at `place`.
pub data Arrival<T> { place: Size, item: T }

// Puts each arrival in its place, in one pass over the items from the first of those places on.
pub fn admit<T>(edit items: List<T>, take arrivals: List<Arrival<T>>) {
  require every arrival in arrivals { arrival.place <= items.size }

  // std shifts a list about twice as fast as generic code can, and allocates nothing to do it.
  if arrivals.size > 8 or (arrivals.size > 2 and items.size - arrivals[0].place > 64) {
    admit_in_rounds(edit items, arrivals)
    return
  }

  while arrivals.pop() is some(last) { items.insert(last.place, take last.item) }
}

// `carried` has the items that belong from `at` on, ahead of the stored ones that are still there.
// Each round puts them down, and lifts those that they replace and any arrivals among those.
fn admit_in_rounds<T>(edit items: List<T>, take arrivals: List<Arrival<T>>) {
  require arrivals.size > 0, every arrival in arrivals { arrival.place <= items.size }
  claim terminates

  var carried = List<T>(), lifted = List<T>()
  carried.reserve_exact(arrivals.size)
  lifted.reserve_exact(arrivals.size)

  // `arrivals` and `carried` are in reverse order, so that their next item can be popped.
  arrivals.reverse()
  first = arrivals.pop() else never
  stored = items.size
  var at = first.place, next_place = arrivals.last()?.place else stored
  carried.push(take first.item)
  while at < stored {
    invariant next_place <= stored <= items.size and (carried.size > 0 or at >= stored)
    invariant every arrival in arrivals { arrival.place <= stored }
    decreases stored - at

    spec round_start = at
    step = 4 * carried.size
    if step <= next_place - at {
      room = max(step, min(block_size, next_place - at))
      size = room - room % step
      shift_block(edit items[at..], size, edit carried, edit lifted)
      at += size
    }

    while at < stored {
      invariant next_place <= stored <= items.size and round_start <= at
      invariant if at == round_start { carried.size > 0 } else { lifted.size > 0 }
      invariant every arrival in arrivals { arrival.place <= stored }

      while next_place == at and arrivals.pop() is some(next) {
        invariant next_place <= stored and (at == round_start or lifted.size > 0)
        invariant every arrival in arrivals { arrival.place <= stored }

        lifted.push(take next.item)
        next_place = arrivals.last()?.place else stored
      }

      item = carried.pop() else break
      lifted.push(replace(edit items[at], item))
      at += 1
    }

    while carried.pop() is some(item) { items.push(item) }
    lifted.reverse()
    swap(edit carried, edit lifted)
  }

  while carried.pop() is some(item) { items.push(item) }
}

// Does many rounds at once, over `size` items with no arrivals among them. That has to
// be a multiple of four times the number carried. Each carried item is swapped with the one that
// it replaces, that with the one a round further on, and so on to the end of the block.
inline fn shift_block<T>(edit items: [T], size: Size, edit carried: List<T>, edit lifted: List<T>) {
  require size <= items.size
  claim lifted.size == old lifted.size + old carried.size

  distance = carried.size
  for column in 0..distance {
    var held = carried.pop() else never, at = column
    while at + 3 * distance < size {
      // Between them, the columns ask for every fourth item of the next block.
      items.prefetch(at + (size + 3 * column))
      held = replace(edit items[at], held)
      held = replace(edit items[at + distance], held)
      held = replace(edit items[at + 2 * distance], held)
      held = replace(edit items[at + 3 * distance], held)
      at += 4 * distance
    }

    lifted.push(held)
  }
}
