// The steps of `change_keys`. Items are only moved, and never copied.

part of flatsorted

// Replaces each item with what `change` makes of it, from the first to the last.
//
// `change` has to own the item, since what it made from a borrowed one could point into that. An
// item can only be lifted out if another is put in its place, so the last one stands in for it.
fn change_each<T: Any>(edit items: List<T>, change: fn(take T) -> T) {
  claim items.size == old items.size
  claim every at, item in items { identical(item, change((old items)[at])) }

  var last = items.pop() else return
  for edit item in items {
    changed = change(replace(edit item, last))
    last = replace(edit item, changed)
  }

  items.push(change(last))
}

// Sorts the items, unless their keys strictly ascend already. Returns the positions of those that
// then tie with the one ahead of them.
fn sort_and_find_repeats<T: Any, K>(
  edit items: List<T>,
  key_of: fn(T) -> read K,
  before: fn(K, K) -> Bool,
) -> List<Int> {
  claim every at in result { 0 < at < items.size }
  claim are_positions(result, items.size)
  claim is_permutation(items, old items)
  claim if is_order(before) { are_repeats(result, items, key_of, before) }
  claim if is_order(before) {
    every probe: K {
      identical(
        items.first_where(item => ties(key_of(item), probe, before)),
        (old items).first_where(item => ties(key_of(item), probe, before)),
      )
        and identical(
          items.last_where(item => ties(key_of(item), probe, before)),
          (old items).last_where(item => ties(key_of(item), probe, before)),
        )
    }
  }

  if strictly_ascends(items, key_of, before) { return [] }

  // The sort is stable, so tied items stay in the order of their old keys.
  items.sort_with((a, b) => before(key_of(a), key_of(b)))
  var repeats = List<Int>()
  for at in 1..items.size {
    if not before(key_of(items[at - 1]), key_of(items[at])) { repeats.push(at) }
  }

  repeats
}

// Moves the last value of each run of tied keys to the first of them, and the others up by one.
// `_before` is only there for the claims.
fn carry_last_values<K, V: Any>(
  edit entries: List<Entry<K, V>>,
  repeats: [Int],
  _before: fn(K, K) -> Bool,
) {
  require every at in repeats { 0 < at < entries.size }

  spec sorted = old entries
  spec is_valid = is_order(_before)
    and are_positions(repeats, sorted.size)
    and are_repeats(repeats, sorted, entry => entry.key, _before)

  claim identical(entries.map(entry => entry.key), sorted.map(entry => entry.key))
  claim is_permutation(entries.map(entry => entry.value), sorted.map(entry => entry.value))
  claim if is_valid { are_repeats(repeats, entries, entry => entry.key, _before) }
  claim if is_valid { has_first_keys_and_last_values(entries, sorted, _before) }
  claim if is_valid { has_each_value(entries, sorted, _before) }

  for n, at in reverse repeats {
    invariant entries.size == sorted.size
      and every i, entry in entries { identical(entry.key, sorted[i].key) }
    invariant is_permutation(entries.map(entry => entry.value), sorted.map(entry => entry.value))
    invariant if is_valid { has_each_value(entries, sorted, _before) }

    // An entry has its key's last value, unless it has passed that on or is yet to get it.
    invariant if is_valid {
      every i, entry in entries {
        repeats[n..].has(i)
          or repeats[..n].has(i + 1)
          or identical(
            some(entry.value),
            sorted.last_where(other => ties(other.key, entry.key, _before))?.value,
          )
      }
    }

    swap(edit entries[at - 1].value, edit entries[at].value)
  }

  prove if is_valid {
    every probe: K {
      entries.find_where(entry => ties(entry.key, probe, _before))
        == sorted.find_where(entry => ties(entry.key, probe, _before))
    }
  }

  prove if is_valid {
    every probe: K {
      if sorted.find_where(entry => ties(entry.key, probe, _before)) is some(i) {
        not repeats.has(i)
          and sorted.find_last_where(entry => ties(entry.key, probe, _before))
            == sorted.find_last_where(entry => ties(entry.key, sorted[i].key, _before))
      }
    }
  }
}

// Whether a search of `entries` finds each key as it was first given, with its last value, and
// finds no other.
inline spec fn has_first_keys_and_last_values<K, V: Any>(
  entries: [Entry<K, V>],
  given: [Entry<K, V>],
  before: fn(K, K) -> Bool,
) -> Bool {
  every probe: K {
    found = entries.first_where(entry => ties(entry.key, probe, before))
    identical(found?.key, given.first_where(entry => ties(entry.key, probe, before))?.key)
      and identical(found?.value, given.last_where(entry => ties(entry.key, probe, before))?.value)
  }
}

// Whether each value that was given is still with its key, or one that ties with it.
inline spec fn has_each_value<K, V: Any>(
  entries: [Entry<K, V>],
  given: [Entry<K, V>],
  before: fn(K, K) -> Bool,
) -> Bool {
  every wanted in given {
    any entry in entries {
      ties(entry.key, wanted.key, before) and identical(entry.value, wanted.value)
    }
  }
}

// Whether the items are sorted, and the positions are of those that tie with the one ahead of them.
inline spec fn are_repeats<T: Any, K>(
  positions: [Int],
  items: [T],
  key_of: fn(T) -> read K,
  before: fn(K, K) -> Bool,
) -> Bool {
  items.sorted((a, b) => before(key_of(a), key_of(b))) and every at in 0..items.size {
    positions.has(at) == (at > 0 and not before(key_of(items[at - 1]), key_of(items[at])))
  }
}

// Without its repeats, a sorted list strictly ascends, and has the first item of each key.
proof fn drops_repeats<T: Any, K>(
  items: [T],
  repeats: [Int],
  key_of: fn(T) -> read K,
  before: fn(K, K) -> Bool,
) {
  require is_order(before), are_positions(repeats, items.size)
  require are_repeats(repeats, items, key_of, before)
  decreases repeats.size

  spec kept = others(items, repeats)
  claim ascends(kept, key_of, before)
  claim every item in kept {
    any i in 0..items.size { identical(items[i], item) }
  }

  claim every probe: K {
    identical(
      kept.first_where(item => ties(key_of(item), probe, before)),
      items.first_where(item => ties(key_of(item), probe, before)),
    )
  }

  prove every j in 0..items.size {
    repeats.has(j) or every i in 0..j { before(key_of(items[i]), key_of(items[j])) }
  }

  if repeats.last() is some(last) {
    prove every j in last + 1..items.size { not repeats.has(j) }
    drops_repeats(items[..last], repeats[..repeats.size - 1], key_of, before)
  }
}
