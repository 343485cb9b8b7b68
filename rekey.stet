// The steps of `change_keys`. Items are only moved, and never copied.

part of flatsorted

// Replaces each item with what `change` makes of it, from the first to the last.
//
// `change` has to own the item, since what it made from a borrowed one could point into that. An
// item can only be lifted out if another is put in its place, so the last one stands in for it.
fn change_each<T>(edit items: List<T>, change: fn(take T) -> T) {
  claim items.size == old items.size
  claim every at, item in items { identical(item, change((old items)[at])) }

  var last = items.pop() else return
  for edit item in items {
    changed = change(replace(edit item, last))
    last = replace(edit item, changed)
  }

  items.push(change(last))
}

// Sorts the items, unless their keys strictly ascend already. Returns the positions of those that
// then tie with the one ahead of them.
fn sort_and_find_repeats<T, K>(
  edit items: List<T>,
  key_of: fn(T) -> read K,
  before: fn(K, K) -> Bool,
) -> List<Int> {
  claim are_positions(result, items.size) and every at in result { at > 0 }
  claim is_permutation(items, old items)
  claim if is_order(before) { are_repeats(result, items, key_of, before) }
  claim if is_order(before) {
    every probe: K {
      identical(
        items.first_where(item => ties(key_of(item), probe, before)),
        (old items).first_where(item => ties(key_of(item), probe, before)),
      )
        and identical(
          items.last_where(item => ties(key_of(item), probe, before)),
          (old items).last_where(item => ties(key_of(item), probe, before)),
        )
    }
  }

  if not has_ties(items, key_of, before) { return [] }

  // The sort is stable, so tied items stay in the order of their old keys.
  items.sort_with((a, b) => before(key_of(a), key_of(b)))
  var repeats = List<Int>()
  for at in 1..items.size {
    if not before(key_of(items[at - 1]), key_of(items[at])) { repeats.push(at) }
  }

  repeats
}

// Whether the items are sorted, and the positions are of those that tie with the one ahead of them.
inline spec fn are_repeats<T, K>(
  positions: [Int],
  items: [T],
  key_of: fn(T) -> read K,
  before: fn(K, K) -> Bool,
) -> Bool {
  items.sorted((a, b) => before(key_of(a), key_of(b))) and every at in 0..items.size {
    positions.has(at) == (at > 0 and not before(key_of(items[at - 1]), key_of(items[at])))
  }
}

// Without its repeats, a sorted list strictly ascends, and has the first item of each key.
proof fn drops_repeats<T, K>(
  items: [T],
  repeats: [Int],
  key_of: fn(T) -> read K,
  before: fn(K, K) -> Bool,
) {
  require is_order(before), are_positions(repeats, items.size)
  require are_repeats(repeats, items, key_of, before)
  decreases repeats.size

  spec kept = others(items, repeats)
  claim ascends(kept, key_of, before)
  claim every probe: K {
    identical(
      kept.first_where(item => ties(key_of(item), probe, before)),
      items.first_where(item => ties(key_of(item), probe, before)),
    )
  }

  if repeats.last() is some(last) {
    drops_repeats(items[..last], repeats[..repeats.size - 1], key_of, before)
  }
}
