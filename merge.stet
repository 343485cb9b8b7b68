// Batch insertion into a strictly ascending list. Items are only moved, and never copied.
//
// `outcome` is only there for the claims, as algorithms/combining.stet explains. They wouldn't hold
// for any but `merge_batch`'s default, so these functions have to stay private.

part of flatsorted

// Adds a batch to `items`. An item whose key is already there, or came earlier in the batch, is
// folded into that one by `combine`, which mustn't change the key.
fn merge_batch<T: Any, K>(
  edit items: List<T>,
  take batch: List<T>,
  key_of: fn(T) -> read K,
  before: fn(K, K) -> Bool,
  combine: fn(edit T, take T),
  outcome: Outcome<T> = combining.outcome,
) {
  spec is_valid = can_insert(old items, key_of, before, combine, outcome)

  claim if is_valid {
    identical(items, with_batch(old items, old batch, key_of, before, combine, outcome))
  }

  claim if is_valid { ascends(items, key_of, before) }
  claim if is_valid {
    every key: K {
      has_key(items, key, key_of, before)
        == (has_key(old items, key, key_of, before) or has_key(old batch, key, key_of, before))
    }
  }

  claim if is_valid {
    every stored in old items {
      has_key(old batch, key_of(stored), key_of, before)
        or any item in items { identical(item, stored) }
    }
  }

  claim terminates

  // The sort is stable, so tied items are combined in the order that they were given.
  batch.sort_with((a, b) => before(key_of(a), key_of(b)))
  proof if is_valid {
    sorting_changes_nothing(old items, old batch, batch, key_of, before, combine, outcome)
    adds_their_keys(old items, old batch, key_of, before, combine, outcome)
  }

  if items.is_empty() {
    start_with(edit items, batch, key_of, before, combine, outcome)
  } else {
    place_batch(edit items, batch, key_of, before, combine, outcome)
  }
}

// Fills an empty list from a sorted batch. A first batch is often the only one, so it gets room for
// just itself.
fn start_with<T: Any, K>(
  edit items: List<T>,
  take batch: List<T>,
  key_of: fn(T) -> read K,
  before: fn(K, K) -> Bool,
  combine: fn(edit T, take T),
  outcome: Outcome<T>,
) {
  require items.size == 0

  spec sorted = old batch
  spec is_valid = can_insert(old items, key_of, before, combine, outcome)
    and sorted.sorted((a, b) => before(key_of(a), key_of(b)))

  claim if is_valid {
    identical(items, with_batch(old items, sorted, key_of, before, combine, outcome))
  }

  // With nothing to combine, the batch can be the list itself.
  if strictly_ascends(batch, key_of, before) {
    proof if is_valid {
      keeps_ascending_batch(sorted, key_of, before, combine, outcome)
    }

    shrink_to_fit(edit batch)
    replace(edit items, batch).drop_empty()
    return
  }

  reserved = batch.size
  items.reserve_exact(reserved)
  for done, added in take batch {
    invariant if is_valid {
      identical(items, with_batch(old items, sorted[..done], key_of, before, combine, outcome))
    }

    invariant if is_valid and done < sorted.size and items.size > 0 {
      not before(key_of(sorted[done]), key_of(items[items.size - 1]))
    }

    proof if is_valid {
      adds_their_keys(old items, sorted[..done], key_of, before, combine, outcome)
    }

    add_at_end(edit items, added, key_of, before, combine, outcome)
  }

  give_back_unused(edit items, reserved)
}

// Adds a sorted batch to a list that has items. Each item is combined, appended, or set aside as an
// arrival. Nothing is shifted until every place is known, so keys that are there move nothing.
fn place_batch<T: Any, K>(
  edit items: List<T>,
  take batch: List<T>,
  key_of: fn(T) -> read K,
  before: fn(K, K) -> Bool,
  combine: fn(edit T, take T),
  outcome: Outcome<T>,
) {
  spec sorted = old batch
  spec is_valid = can_insert(old items, key_of, before, combine, outcome)
    and sorted.sorted((a, b) => before(key_of(a), key_of(b)))

  claim if is_valid {
    identical(items, with_batch(old items, sorted, key_of, before, combine, outcome))
  }

  first = batch.first() else {
    batch.drop_empty()
    return
  }

  // `place` is the number of stored keys that aren't after the one being added.
  stored = items.size
  var place = items.partition_point(item => not before(key_of(first), key_of(item)))
  var arrivals = List<Arrival<T>>()
  stride = max(1, (stored - place) / batch.size)
  if place < stored { arrivals.reserve(batch.size) }

  for done, added in take batch {
    invariant place <= stored <= items.size and (place == stored or items.size == stored)
    invariant are_in_order(arrivals, stored)
      and every arrival in arrivals { arrival.place <= place }
    invariant if is_valid {
      identical(
        woven(items, arrivals),
        with_batch(old items, sorted[..done], key_of, before, combine, outcome),
      )
    }

    invariant if is_valid and done < sorted.size {
      next = key_of(sorted[done])
      cut = place + items.size - stored
      (cut == 0 or not before(next, key_of(items[cut - 1])))
        and (arrivals.size == 0 or not before(next, key_of(arrivals[arrivals.size - 1].item)))
    }

    place =
      search.skip(items[..stored], place, stride, item => not before(key_of(added), key_of(item)))
    proof if is_valid {
      cut = place + items.size - stored
      (front, back) = (woven(items[..cut], arrivals), items[cut..])
      adds_their_keys(old items, sorted[..done], key_of, before, combine, outcome)
      prove identical(woven(items, arrivals), front + back)
      inserts_between(front, back, added, key_of, before, combine, outcome)
    }

    // The item can only tie with the one just ahead of it, which may be an arrival.
    if place == stored {
      spec earlier = items
      add_at_end(edit items, added, key_of, before, combine, outcome)
      prove if items.size > earlier.size {
        identical(woven(items, arrivals), woven(earlier, arrivals) + [sorted[done]])
      }
    } else if edit arrivals.last() is some(last) and last.place == place {
      if before(key_of(last.item), key_of(added)) {
        arrivals.push(Arrival { place, item: added })
      } else {
        call_combine(edit last.item, added, combine, outcome)
      }
    } else if place > 0 and not before(key_of(items[place - 1]), key_of(added)) {
      call_combine(edit items[place - 1], added, combine, outcome)
    } else {
      arrivals.push(Arrival { place, item: added })
    }
  }

  // This has to be beside the loop, whose invariants meet its `require`. A claim couldn't, since
  // `stet add` also tries a `combine` with side effects, and the claims leave those out.
  admit(edit items, arrivals)
}

// Adds an item whose key isn't before any of the others.
inline fn add_at_end<T: Any, K>(
  edit items: List<T>,
  take added: T,
  key_of: fn(T) -> read K,
  before: fn(K, K) -> Bool,
  combine: fn(edit T, take T),
  outcome: Outcome<T>,
) {
  if edit items.last() is some(last) and not before(key_of(last), key_of(added)) {
    call_combine(edit last, added, combine, outcome)
  } else {
    items.push(added)
  }
}
