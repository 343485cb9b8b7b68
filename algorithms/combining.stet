// Lets a claim say what a user's `combine` makes of two items.
//
// A claim can't call `combine`, since that edits an argument. Nor can it call `outcome` by name,
// since that takes items which may not be copyable. But it can call a parameter that takes them. So
// `outcome` is passed along with `combine`, wherever a claim needs `combined`.

must not panic

// The only function that's passed as one of these is `outcome`. The code never calls it.
pub type Outcome<T: Any> = fn(take T, take T, fn(edit T, take T)) -> T?

// To a proof, this is none if `combine` doesn't return.
pub fn outcome<T: Any>(take stored: T, take added: T, combine: fn(edit T, take T)) -> T? {
  combine(edit stored, added)
  stored
}

// What a stored item becomes when a tied one is added. It's opaque to keep the lemmas from looking
// into a user's function, which may not return.
pub spec fn combined<T: Any>(
  stored: T,
  added: T,
  combine: fn(edit T, take T),
  outcome: Outcome<T>,
) -> T {
  opaque

  outcome(stored, added, combine) else stored
}

// Its claim spares the merge's proof from looking into a user's function too.
pub inline fn call_combine<T: Any>(
  edit stored: T,
  take added: T,
  combine: fn(edit T, take T),
  _outcome: Outcome<T>,
) {
  claim identical(stored, combined(old stored, old added, combine, _outcome))

  combine(edit stored, added)
}
