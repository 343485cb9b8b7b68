// Makes room in a list for many new items at once. Items are only moved, and never copied.

must not panic

// About as many items as stay in the fastest cache while `shift_chunk` makes its passes over them.
const chunk_size = 512

// std's `insert` shifts a list about twice as fast as generic code can, and allocates nothing to do
// it. So up to this many arrivals are inserted singly, though each then shifts the list again.
const most_singly = 2

// Where only a short tail has to move, allocating for the rounds costs more than a few more shifts.
const short_tail = 64
const most_singly_in_tail = 8

// An item with a new key, which belongs just ahead of the stored item at `place`.
pub data Arrival<T: Any> { place: Size, item: T }

// Whether the arrivals are in order of place, and each has a stored item to go ahead of.
pub inline spec fn are_in_order<T: Any>(arrivals: [Arrival<T>], stored: Int) -> Bool {
  (every arrival in arrivals { arrival.place < stored }) and every j in 0..arrivals.size {
    every i in 0..j { arrivals[i].place <= arrivals[j].place }
  }
}

// The items, with each arrival in its place.
pub spec fn woven<T: Any>(items: [T], arrivals: [Arrival<T>]) -> [T] {
  decreases arrivals.size
  claim result.size == items.size + arrivals.size

  last = arrivals.last() else return items
  place = min(last.place, items.size)
  woven(items[..place], arrivals[..arrivals.size - 1]) + [last.item] + items[place..]
}

// Puts each arrival in its place, in one pass over the items from the first of those places on.
pub fn admit<T: Any>(edit items: List<T>, take arrivals: List<Arrival<T>>) {
  require every arrival in arrivals { arrival.place < items.size }

  spec is_valid = are_in_order(old arrivals, old items.size)

  claim if is_valid { identical(items, woven(old items, old arrivals)) }

  if arrivals.size > most_singly_in_tail
      or (arrivals.size > most_singly and items.size - arrivals[0].place > short_tail) {
    admit_in_rounds(edit items, arrivals)
    return
  }

  while arrivals.pop() is some(last) {
    invariant if is_valid {
      are_in_order(arrivals, items.size)
        and identical(woven(items, arrivals), woven(old items, old arrivals))
    }

    items.insert(last.place, take last.item)
  }

  arrivals.drop_empty()
}

// An item can only be lifted out of the list if another is put in its place. So this works forward
// from the first arrival, and `carried` has the items that belong from `at` on, ahead of the stored
// ones that are still there. Each round puts those down, and `lifted` collects the items that they
// replace and any arrivals among those, for the next round to carry.
fn admit_in_rounds<T: Any>(edit items: List<T>, take arrivals: List<Arrival<T>>) {
  require arrivals.size > 0, every arrival in arrivals { arrival.place < items.size }

  spec is_valid = are_in_order(old arrivals, old items.size)
  spec wanted = woven(old items, old arrivals)

  claim if is_valid { identical(items, wanted) }
  claim terminates

  var carried = List<T>(), lifted = List<T>()
  carried.reserve_exact(arrivals.size)
  lifted.reserve_exact(arrivals.size)

  // `arrivals` and `carried` are in reverse order, so that their next item can be popped.
  arrivals.reverse()
  first = arrivals.pop() else never
  stored = items.size
  var at = first.place, next_place = arrivals.last()?.place else stored
  proof if is_valid { stretch_is_shifted(old items, old arrivals, 0, 0, at) }
  proof if is_valid { arrival_is_placed(old items, old arrivals, 0) }
  carried.push(take first.item)

  // Each pass is a round. There's always something to put down, so it moves `at` on.
  while at < stored {
    invariant next_place <= stored <= items.size and (carried.size > 0 or at >= stored)
    invariant every arrival in arrivals { arrival.place < stored }
    invariant arrivals.size == 0 or (at < stored and next_place < stored)
    invariant lifted.size == 0 and (at == stored or items.size == stored)
    invariant if is_valid { are_waiting(arrivals, old arrivals, at, next_place, stored) }
    invariant if is_valid { items.size + carried.size + arrivals.size == wanted.size }
    invariant if is_valid {
      is_settled(items, at + items.size - stored, carried, [], old items, wanted)
    }

    decreases stored - at

    // The code doesn't need this, but as a `spec` value `stet add` couldn't see that the loop ends.
    round_start = at

    // If the next arrival is far off, one chunk does the work of many rounds.
    step = 4 * carried.size
    if step <= next_place - at {
      longest = max(step, min(chunk_size, next_place - at))
      size = longest - longest % step
      proof if is_valid {
        stretch_is_shifted(old items, old arrivals, carried.size, at, at + size)
      }

      shift_chunk(edit items[at..], size, edit carried, edit lifted)
      at += size
    }

    // Put down each carried item in place of a stored one, until either kind runs out.
    while at < stored {
      invariant next_place <= stored <= items.size and round_start <= at
      invariant if at == round_start { carried.size > 0 } else { lifted.size > 0 }
      invariant items.size == stored
      invariant arrivals.size == 0 or (at < stored and next_place < stored)
      invariant if is_valid { are_waiting(arrivals, old arrivals, at, next_place, stored) }
      invariant if is_valid {
        stored + carried.size + lifted.size + arrivals.size == wanted.size
      }

      invariant if is_valid { is_settled(items, at, carried, lifted, old items, wanted) }

      // The arrivals that belong ahead of this stored item are lifted first.
      while next_place <= at and arrivals.pop() is some(next) {
        invariant next_place <= stored and (at == round_start or lifted.size > 0)
        invariant arrivals.size == 0 or next_place < stored
        invariant if is_valid { are_waiting(arrivals, old arrivals, at, next_place, stored) }
        invariant if is_valid {
          stored + carried.size + lifted.size + arrivals.size == wanted.size
        }

        invariant if is_valid { is_settled(items, at, carried, lifted, old items, wanted) }

        proof if is_valid {
          arrival_is_placed(old items, old arrivals, carried.size + lifted.size)
        }

        lifted.push(take next.item)
        next_place = arrivals.last()?.place else stored
      }

      proof if is_valid {
        stretch_is_shifted(old items, old arrivals, carried.size + lifted.size, at, at + 1)
      }

      item = carried.pop() else break
      lifted.push(replace(edit items[at], item))
      at += 1
    }

    // If the stored items ran out, this is the last round, and the rest of its load is appended.
    while carried.pop() is some(item) {
      invariant stored <= items.size
        and (at == stored or (carried.size == 0 and items.size == stored))
      invariant if is_valid {
        items.size + carried.size + lifted.size + arrivals.size == wanted.size
      }

      invariant if is_valid {
        is_settled(items, at + items.size - stored, carried, lifted, old items, wanted)
      }

      items.push(item)
    }

    lifted.reverse()
    swap(edit carried, edit lifted)
  }

  // What the last round lifted belongs at the very end.
  while carried.pop() is some(item) {
    invariant if is_valid { items.size + carried.size == wanted.size }
    invariant if is_valid {
      is_settled(items, items.size, carried, [], old items, wanted)
    }

    items.push(item)
  }

  arrivals.drop_empty()
  carried.drop_empty()
  lifted.drop_empty()
}

// Does many rounds at once, over `size` items with no arrivals among them. That has to
// be a multiple of four times the number carried. Each carried item is swapped with the one that
// it replaces, that with the one a round further on, and so on to the end of the chunk.
inline fn shift_chunk<T: Any>(
  edit items: [T],
  size: Size,
  edit carried: List<T>,
  edit lifted: List<T>,
) {
  require size <= items.size
  proved require carried.size > 0 and size % (4 * carried.size) == 0 and lifted.size == 0

  // The chunk and the lifted items end up as the carried items followed by the chunk.
  spec queue = (old carried).reversed() + (old items)[..size]

  claim lifted.size == old lifted.size + old carried.size and carried.size == 0
  claim identical(items, queue[..size] + (old items)[size..]) and identical(lifted, queue[size..])

  distance = carried.size
  for column in 0..distance {
    invariant identical(carried, (old carried)[..distance - column])
    invariant identical(lifted, queue[size..size + column])

    // The columns so far have been shifted, and the others are untouched.
    invariant every i in 0..items.size {
      identical(
        items[i],
        if i < size and column_of(i, distance) < column { queue[i] } else { (old items)[i] },
      )
    }

    var held = carried.pop() else never, at = column
    spec var passes = 0
    while at + 3 * distance < size {
      invariant passes >= 0 and at == column + 4 * distance * passes and at <= size + column
      invariant identical(held, queue[at])
      invariant every i in 0..items.size {
        is_done = column_of(i, distance) < column or (column_of(i, distance) == column and i < at)
        identical(items[i], if i < size and is_done { queue[i] } else { (old items)[i] })
      }

      proof column_recurs(distance, column, passes, size)

      // Between them, the columns ask for every fourth item of the next chunk.
      items.prefetch(at + (size + 3 * column))
      held = replace(edit items[at], held)
      held = replace(edit items[at + distance], held)
      held = replace(edit items[at + 2 * distance], held)
      held = replace(edit items[at + 3 * distance], held)
      at += 4 * distance
      spec passes += 1
    }

    proof column_recurs(distance, column, passes, size)
    lifted.push(held)
  }
}

// Whether `arrivals` has the last of `all`, in reverse order, and those are the ones from `at` on.
inline spec fn are_waiting<T: Any>(
  arrivals: [Arrival<T>],
  all: [Arrival<T>],
  at: Int,
  next_place: Int,
  stored: Int,
) -> Bool {
  taken = all.size - arrivals.size
  taken > 0
    and (every n in 0..arrivals.size { identical(arrivals[n], all[all.size - 1 - n]) })
    and next_place == (if arrivals.size == 0 { stored } else { all[taken].place })
    and all[taken - 1].place <= at <= next_place
}

// Whether the items are as wanted up to `at`, and untouched from there on. What's wanted next is
// `carried`, from its end, and then `lifted`.
inline spec fn is_settled<T: Any>(
  items: [T],
  at: Int,
  carried: [T],
  lifted: [T],
  original: [T],
  wanted: [T],
) -> Bool {
  0 <= at <= items.size
    and at + carried.size + lifted.size <= wanted.size
    and (every i in 0..at { identical(items[i], wanted[i]) })
    and (every i in at..items.size { i < original.size and identical(items[i], original[i]) })
    and (every n in 0..carried.size { identical(carried[n], wanted[at + carried.size - 1 - n]) })
    and every n in 0..lifted.size { identical(lifted[n], wanted[at + carried.size + n]) }
}

// An arrival ends up after the stored items ahead of its place, and after the earlier arrivals.
proof fn arrival_is_placed<T: Any>(items: [T], arrivals: [Arrival<T>], n: Int) {
  require 0 <= n < arrivals.size, are_in_order(arrivals, items.size + 1)
  decreases arrivals.size
  claim identical(woven(items, arrivals)[arrivals[n].place + n], arrivals[n].item)

  last = arrivals.size - 1
  if n < last {
    arrival_is_placed(items[..arrivals[last].place], arrivals[..last], n)
  }
}

// The stored items between two arrivals move up by the number of arrivals ahead of them.
proof fn stretch_is_shifted<T: Any>(
  items: [T],
  arrivals: [Arrival<T>],
  ahead: Int,
  start: Int,
  end: Int,
) {
  require 0 <= ahead <= arrivals.size, 0 <= start <= end <= items.size
  require are_in_order(arrivals, items.size + 1)
  require ahead == 0 or arrivals[ahead - 1].place <= start
  require ahead == arrivals.size or end <= arrivals[ahead].place
  decreases arrivals.size
  claim identical(woven(items, arrivals)[start + ahead..end + ahead], items[start..end])

  last = arrivals.size - 1
  if ahead <= last {
    stretch_is_shifted(items[..arrivals[last].place], arrivals[..last], ahead, start, end)
  }
}

// The pass of `shift_chunk` that moves the item at this position.
spec fn column_of(position: Int, distance: Int) -> Int {
  opaque

  require position >= 0, distance > 0
  claim 0 <= result < distance

  position % distance
}

// A column has one item in every `distance`, and its passes end exactly at the end of the chunk.
proof fn column_recurs(distance: Int, column: Int, passes: Int, size: Int) {
  require 0 <= column < distance, passes >= 0, size >= 0, size % (4 * distance) == 0

  spec at = column + 4 * distance * passes
  claim at >= size + column or at + 4 * distance <= size + column
  claim every i in at..at + 4 * distance {
    (column_of(i, distance) == column)
      == (i == at or i == at + distance or i == at + 2 * distance or i == at + 3 * distance)
  }

  claim every i in 0..column { column_of(i, distance) != column }
}
