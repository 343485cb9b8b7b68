// Decides when a list that has lost items should give its spare room back.

must not panic

// A List doesn't tell how much room it has, but that's in proportion to the most items that it has
// held since it last gave any back. That's the larger of its size and `peak`, so an insertion has
// nothing to note.
pub type Room { peak: Size }

pub fn Room.new() -> Room { Room { peak: 0 } }

// Call this before any item is taken out of the list.
pub fn Room.note_size(edit self, size: Size) { @peak = max(@peak, size) }

// Giving room back moves every item, so this waits until at least as many have been taken out.
pub fn Room.give_back<T: Any>(edit self, edit items: List<T>) {
  claim identical(items, old items)

  if items.size > @peak / 2 { return }
  shrink_to_fit(edit items)
  @peak = items.size
}

// Moves the items to a list with no spare room. std's own refuses items that must be finished.
pub fn shrink_to_fit<T: Any>(edit items: List<T>) {
  claim identical(items, old items)

  fitted = items.split_off(0)
  replace(edit items, fitted).drop_empty()
}
