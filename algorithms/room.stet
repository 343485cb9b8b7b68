// Decides when a list should give its spare room back.

must not panic

// A List doesn't tell how much room it has, but that's in proportion to the most items that it has
// held since it last gave any back. That's the larger of its size and `peak`, so an insertion has
// nothing to note.
pub type Room { peak: Size }

pub fn Room.new() -> Room { Room { peak: 0 } }

// Call this before any item is taken out of the list.
pub fn Room.note_size(edit self, size: Size) { @peak = max(@peak, size) }

// Giving room back moves every item, so this waits until at least as many have been taken out.
pub fn Room.give_back<T: Any>(edit self, edit items: List<T>) {
  claim identical(items, old items)

  if items.size > @peak / 2 { return }
  shrink_to_fit(edit items)
  @peak = items.size
}

// For a list that has just been filled, after room was reserved for as many items as might come.
// Those that didn't come were never held, so they don't count towards a Room's `peak`.
pub fn give_back_unused<T: Any>(edit items: List<T>, reserved: Int) {
  claim identical(items, old items)

  if items.size < reserved / 2 { shrink_to_fit(edit items) }
}

// Moves the items to a list with no spare room. std's own refuses items that must be finished.
pub fn shrink_to_fit<T: Any>(edit items: List<T>) {
  claim identical(items, old items)

  fitted = items.split_off(0)
  replace(edit items, fitted).drop_empty()
}
