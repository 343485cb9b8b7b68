// The steps of `change_keys`. Items are only moved, and never copied.

part of flatsorted

// Replaces each item with what `change` makes of it, from the first to the last.
//
// `change` has to own the item, since what it made from a borrowed one could point into that. An
// item can only be lifted out if another is put in its place, so the last one stands in for it.
fn change_each<T>(edit items: List<T>, change: fn(take T) -> T) {
  var last = items.pop() else return
  for edit item in items {
    changed = change(replace(edit item, last))
    last = replace(edit item, changed)
  }

  items.push(change(last))
}

// Sorts the items, unless their keys strictly ascend already. Returns the positions of those that
// then tie with the one ahead of them.
fn sort_and_find_repeats<T, K>(
  edit items: List<T>,
  key_of: fn(T) -> read K,
  before: fn(K, K) -> Bool,
) -> List<Int> {
  if not has_ties(items, key_of, before) { return [] }

  // The sort is stable, so tied items stay in the order of their old keys.
  items.sort_with((a, b) => before(key_of(a), key_of(b)))
  var repeats = List<Int>()
  for at in 1..items.size {
    if not before(key_of(items[at - 1]), key_of(items[at])) { repeats.push(at) }
  }

  repeats
}
