// Takes many items out of a list at once, in place. Items are only moved, and never copied, and
// those ahead of the first that's taken stay where they are, unless room is given back.

must not panic

import ./positions { are_positions }
import ./room { Room }

// Takes out the items from `start` up to but not including `end`.
pub fn take_between<T>(edit items: List<T>, edit room: Room, start: Size, end: Size) -> List<T> {
  require start <= end <= items.size
  claim identical(result, (old items)[start..end])
  claim identical(items, (old items)[..start] + (old items)[end..])

  count = end - start
  if count == 0 { return [] }

  room.note_size(items.size)
  if end < items.size { items[start..].rotate_left(count) }
  taken = items.split_off(items.size - count)
  room.give_back(edit items)
  taken
}

// Takes out the items at these positions. An item can only be lifted out of the list if another is
// put in its place, so this works back from the end, and carries those that are to fill the gaps.
pub fn take_at<T>(edit items: List<T>, edit room: Room, positions: [Int]) -> List<T> {
  proved require are_positions(positions, items.size)

  if positions.is_empty() { return [] }

  room.note_size(items.size)
  kept = items.size - positions.size
  var taken = List<T>(), carried = Deque<T>(), at = items.size
  taken.reserve_exact(positions.size)
  while taken.size < positions.size {
    at -= 1
    item = if at >= kept {
      items.pop() else never
    } else {
      replace(edit items[at], carried.pop_back() else never)
    }

    if at == positions[positions.size - 1 - taken.size] {
      taken.push(item)
    } else {
      carried.push_front(item)
    }
  }

  taken.reverse()
  room.give_back(edit items)
  taken
}
