// Takes many items out of a list at once, in place. Items are only moved, and never copied, and
// those ahead of the first that's taken stay where they are, unless room is given back.

must not panic

import ./room { Room }

// Takes out the items from `start` up to but not including `end`.
pub fn take_between<T>(edit items: List<T>, edit room: Room, start: Size, end: Size) -> List<T> {
  require start <= end <= items.size
  claim identical(result, (old items)[start..end])
  claim identical(items, (old items)[..start] + (old items)[end..])

  count = end - start
  if count == 0 { return [] }

  room.note_size(items.size)
  if end < items.size { items[start..].rotate_left(count) }
  taken = items.split_off(items.size - count)
  room.give_back(edit items)
  taken
}
