// Lets a claim say what a user's `combine` makes of two items.
//
// A claim can't call `combine`, since that edits an argument. Nor can it call `outcome` by name,
// since that takes items which may not be copyable. But it can call a parameter that takes them. So
// `outcome` is passed along with `combine`, and only the three spec functions here call it.

must not panic

import ./one_by_one { inserted, one_by_one, opaque_call }

// The only function that's passed as one of these is `outcome`. The code never calls it.
pub type Outcome<T: Any> = fn(take T, take T, fn(edit T, take T)) -> T?

// To a proof, this is none if `combine` doesn't return.
pub fn outcome<T: Any>(take stored: T, take added: T, combine: fn(edit T, take T)) -> T? {
  combine(edit stored, added)
  stored
}

// What a stored item becomes when a tied one is added.
pub inline spec fn combined<T: Any>(
  stored: T,
  added: T,
  combine: fn(edit T, take T),
  outcome: Outcome<T>,
) -> T {
  opaque_call(stored, added, (a, b) => outcome(a, b, combine) else a)
}

// The list after an item is inserted, and after each item of a batch is.
pub inline spec fn with_item<T: Any, K>(
  items: [T],
  added: T,
  key_of: fn(T) -> read K,
  before: fn(K, K) -> Bool,
  combine: fn(edit T, take T),
  outcome: Outcome<T>,
) -> [T] {
  inserted(items, added, key_of, before, (a, b) => outcome(a, b, combine) else a)
}

pub inline spec fn with_batch<T: Any, K>(
  items: [T],
  batch: [T],
  key_of: fn(T) -> read K,
  before: fn(K, K) -> Bool,
  combine: fn(edit T, take T),
  outcome: Outcome<T>,
) -> [T] {
  one_by_one(items, batch, key_of, before, (a, b) => outcome(a, b, combine) else a)
}

// Its claim spares the merge's proof from looking into a user's function.
pub inline fn call_combine<T: Any>(
  edit stored: T,
  take added: T,
  combine: fn(edit T, take T),
  _outcome: Outcome<T>,
) {
  claim identical(stored, combined(old stored, old added, combine, _outcome))

  combine(edit stored, added)
}
