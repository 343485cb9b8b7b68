// Takes many items out of a list at once, in place. Items are only moved, and never copied, and
// those ahead of the first that's taken stay where they are, unless room is given back.

must not panic

import ./positions { are_positions, are_spread, others, picked }
import ./room { Room }

// Takes out the items from `start` up to but not including `end`.
pub fn take_between<T: Any>(
  edit items: List<T>,
  edit room: Room,
  start: Size,
  end: Size,
) -> List<T> {
  require start <= end <= items.size
  claim identical(result, (old items)[start..end])
  claim identical(items, (old items)[..start] + (old items)[end..])
  claim is_permutation(items + result, old items)

  count = end - start
  if count == 0 { return [] }

  room.note_size(items.size)

  // std closes the gap of one item a few times as fast as it rotates a list.
  taken: List<T> = if count == 1 {
    [items.remove(start)]
  } else {
    if end < items.size { items[start..].rotate_left(count) }
    items.split_off(items.size - count)
  }

  room.give_back(edit items)
  taken
}

// Takes out the items at these positions. An item can only be lifted out of the list if another is
// put in its place, so this works back from the end, and carries those that are to fill the gaps.
//
// A wrong comparison can give positions that repeat or are out of order. The wrong items are then
// taken, but none is lost.
pub fn take_at<T: Any>(edit items: List<T>, edit room: Room, positions: [Int]) -> List<T> {
  spec is_valid = are_positions(positions, old items.size)

  claim if is_valid { identical(result, picked(old items, positions)) }
  claim if is_valid { identical(items, others(old items, positions)) }
  claim is_permutation(items + result, old items)
  claim terminates

  // One item is a range, which is much quicker to take.
  if positions is [only] and 0 <= only < items.size {
    return take_between(edit items, edit room, only, only + 1)
  }

  // Valid positions never need the `min` here, or the `at < to_take` below.
  proof if is_valid { are_spread(positions, items.size) }
  var to_take = min(positions.size, items.size)
  if to_take == 0 { return [] }

  room.note_size(items.size)
  kept = items.size - to_take
  var taken = List<T>(), carried = Deque<T>(), at = items.size
  taken.reserve_exact(to_take)
  while to_take > 0 {
    invariant 0 <= to_take <= at <= old items.size and to_take <= positions.size
    invariant items.size == max(at, kept) and items.size + carried.size == kept + to_take
    invariant is_permutation(items + carried.items() + taken, old items)
    invariant identical(items[..at], (old items)[..at])
    invariant if is_valid {
      are_positions(positions[..to_take], at) and taken.size + to_take == positions.size
    }

    invariant if is_valid {
      every n, item in taken {
        identical(item, (old items)[positions[positions.size - 1 - n]])
      }
    }

    // What's carried belongs between the items that stay ahead of `at`, and those from there on.
    invariant if is_valid {
      identical(
        others((old items)[..at], positions[..to_take]) + carried.items() + items[at..],
        others(old items, positions),
      )
    }

    decreases at

    at -= 1
    item = if at >= kept {
      items.pop() else never
    } else {
      replace(edit items[at], carried.pop_back() else never)
    }

    if at == positions[to_take - 1] or at < to_take {
      taken.push(item)
      to_take -= 1
    } else {
      carried.push_front(item)
    }
  }

  carried.into_list().drop_empty()
  taken.reverse()
  room.give_back(edit items)
  taken
}
