// The plain insertions that a batch is proved to agree with, and lemmas for proving that. None of
// this is compiled. `merged` gives what a stored item becomes when a tied one is added.
import ./combining { Outcome, combined, with_batch, with_item }
import ./order { ascends, has_key, is_order, ties }

// Walks past the smaller keys, and then either combines the item or puts it in.
pub spec fn inserted<T: Any, K>(
  items: [T],
  added: T,
  key_of: fn(T) -> read K,
  before: fn(K, K) -> Bool,
  merged: fn(T, T) -> T,
) -> [T] {
  at = items.find_where(item => not before(key_of(item), key_of(added))) else items.size
  if at < items.size and ties(key_of(items[at]), key_of(added), before) {
    items.with_item_at(at, opaque_call(items[at], added, merged))
  } else {
    items[..at] + [added] + items[at..]
  }
}

// This keeps the lemmas from looking into a user's function, which may not return.
pub spec fn opaque_call<T: Any>(stored: T, added: T, merged: fn(T, T) -> T) -> T {
  opaque

  merged(stored, added)
}

// Inserts each item of the batch in turn.
pub spec fn one_by_one<T: Any, K>(
  items: [T],
  batch: [T],
  key_of: fn(T) -> read K,
  before: fn(K, K) -> Bool,
  merged: fn(T, T) -> T,
) -> [T] {
  decreases batch.size

  last = batch.last() else return items
  earlier = one_by_one(items, batch[..batch.size - 1], key_of, before, merged)
  inserted(earlier, last, key_of, before, merged)
}

// What a batch's claims assume: `before` is a valid order, the items ascend by it, and combining
// keeps the stored key.
pub inline spec fn can_insert<T: Any, K>(
  items: [T],
  key_of: fn(T) -> read K,
  before: fn(K, K) -> Bool,
  combine: fn(edit T, take T),
  outcome: Outcome<T>,
) -> Bool {
  is_order(before) and ascends(items, key_of, before) and every stored: T {
    every added: T {
      identical(key_of(combined(stored, added, combine, outcome)), key_of(stored))
    }
  }
}

// The insertions keep the order, add just their keys, and leave the other items alone.
pub proof fn adds_their_keys<T: Any, K>(
  items: [T],
  batch: [T],
  key_of: fn(T) -> read K,
  before: fn(K, K) -> Bool,
  combine: fn(edit T, take T),
  outcome: Outcome<T>,
) {
  require can_insert(items, key_of, before, combine, outcome)
  decreases batch.size

  spec after = with_batch(items, batch, key_of, before, combine, outcome)
  claim ascends(after, key_of, before)
  claim every key: K {
    has_key(after, key, key_of, before)
      == (has_key(items, key, key_of, before) or has_key(batch, key, key_of, before))
  }

  claim every stored in items {
    has_key(batch, key_of(stored), key_of, before) or any item in after { identical(item, stored) }
  }

  if batch.size > 0 {
    adds_their_keys(items, batch[..batch.size - 1], key_of, before, combine, outcome)
  }
}

// Once it's known which items come after the added one, only the last of the others can tie with
// it.
pub proof fn inserts_between<T: Any, K>(
  front: [T],
  back: [T],
  added: T,
  key_of: fn(T) -> read K,
  before: fn(K, K) -> Bool,
  combine: fn(edit T, take T),
  outcome: Outcome<T>,
) {
  require is_order(before), ascends(front + back, key_of, before)
  require front.size == 0 or not before(key_of(added), key_of(front[front.size - 1]))
  require back.size == 0 or before(key_of(added), key_of(back[0]))

  spec after = with_item(front + back, added, key_of, before, combine, outcome)
  claim if front.last() is some(last) and not before(key_of(last), key_of(added)) {
    identical(after, front[..front.size - 1] + [combined(last, added, combine, outcome)] + back)
  } else {
    identical(after, front + [added] + back)
  }
}

// Inserting an ascending batch into an empty list gives that batch.
pub proof fn keeps_ascending_batch<T: Any, K>(
  batch: [T],
  key_of: fn(T) -> read K,
  before: fn(K, K) -> Bool,
  combine: fn(edit T, take T),
  outcome: Outcome<T>,
) {
  require is_order(before), ascends(batch, key_of, before)
  decreases batch.size
  claim identical(with_batch([], batch, key_of, before, combine, outcome), batch)

  if batch.size > 0 {
    keeps_ascending_batch(batch[..batch.size - 1], key_of, before, combine, outcome)
  }
}
