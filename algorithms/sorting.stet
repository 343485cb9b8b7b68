// Why a batch can be sorted before it's inserted. None of this is compiled.
import ./combining { Outcome, with_batch, with_item }
import ./one_by_one { adds_their_keys, can_insert }
import ./order { is_order }

// A stable sort of the batch doesn't change what inserting it one by one gives.
pub proof fn sorting_changes_nothing<T: Any, K>(
  items: [T],
  batch: [T],
  sorted: [T],
  key_of: fn(T) -> read K,
  before: fn(K, K) -> Bool,
  combine: fn(edit T, take T),
  outcome: Outcome<T>,
) {
  require can_insert(items, key_of, before, combine, outcome)
  require sorted.sorted((a, b) => before(key_of(a), key_of(b)))
  require keeps_ties(sorted, batch, (a, b) => before(key_of(a), key_of(b)))
  claim identical(
    with_batch(items, sorted, key_of, before, combine, outcome),
    with_batch(items, batch, key_of, before, combine, outcome),
  )

  sources = sorted_positions(batch, batch.size, key_of, before)
  model = gathered(batch, sources)
  positions_are_sorted(batch, batch.size, key_of, before)
  keeps_ties_by_indexes(model, batch, sources, (a, b) => before(key_of(a), key_of(b)))
  stable_sorts_agree(sorted, model, batch, (a, b) => before(key_of(a), key_of(b)))
  insertion_sort_changes_nothing(items, batch, batch.size, key_of, before, combine, outcome)
}

// An insertion sort of the first `count` positions of the batch.
spec fn sorted_positions<T: Any, K>(
  batch: [T],
  count: Int,
  key_of: fn(T) -> read K,
  before: fn(K, K) -> Bool,
) -> [Int] {
  require 0 <= count <= batch.size
  claim result.size == count and every source in result { 0 <= source < count }

  if count == 0 { return [] }
  earlier = sorted_positions(batch, count - 1, key_of, before)
  at = first_after(gathered(batch, earlier), batch[count - 1], key_of, before)
  earlier[..at] + [count - 1] + earlier[at..]
}

spec fn gathered<T: Any>(batch: [T], sources: [Int]) -> [T] {
  require every source in sources { 0 <= source < batch.size }
  claim result.size == sources.size
    and every i, source in sources { identical(result[i], batch[source]) }

  source = sources.last() else return []
  gathered(batch, sources[..sources.size - 1]) + [batch[source]]
}

spec fn first_after<T: Any, K>(
  items: [T],
  added: T,
  key_of: fn(T) -> read K,
  before: fn(K, K) -> Bool,
) -> Int {
  items.find_where(item => before(key_of(added), key_of(item))) else items.size
}

// It has each position once, in order of key, and tied ones in their own order.
proof fn positions_are_sorted<T: Any, K>(
  batch: [T],
  count: Int,
  key_of: fn(T) -> read K,
  before: fn(K, K) -> Bool,
) {
  require is_order(before), 0 <= count <= batch.size
  decreases count

  spec sources = sorted_positions(batch, count, key_of, before)
  claim every source in 0..count { sources.count_of(source) == 1 }
  claim every j in 0..count {
    every i in 0..j {
      (a, b) = (key_of(batch[sources[i]]), key_of(batch[sources[j]]))
      before(a, b) or (not before(b, a) and sources[i] < sources[j])
    }
  }

  if count > 0 { positions_are_sorted(batch, count - 1, key_of, before) }
}

proof fn insertion_sort_changes_nothing<T: Any, K>(
  items: [T],
  batch: [T],
  count: Int,
  key_of: fn(T) -> read K,
  before: fn(K, K) -> Bool,
  combine: fn(edit T, take T),
  outcome: Outcome<T>,
) {
  require can_insert(items, key_of, before, combine, outcome), 0 <= count <= batch.size
  decreases count

  spec sorted = gathered(batch, sorted_positions(batch, count, key_of, before))
  claim identical(
    with_batch(items, sorted, key_of, before, combine, outcome),
    with_batch(items, batch[..count], key_of, before, combine, outcome),
  )

  if count > 0 {
    earlier = gathered(batch, sorted_positions(batch, count - 1, key_of, before))
    at = first_after(earlier, batch[count - 1], key_of, before)
    insertion_sort_changes_nothing(items, batch, count - 1, key_of, before, combine, outcome)
    positions_are_sorted(batch, count - 1, key_of, before)
    prove identical(sorted, earlier[..at] + [batch[count - 1]] + earlier[at..])
    can_wait(
      items,
      earlier[..at],
      batch[count - 1],
      earlier[at..],
      key_of,
      before,
      combine,
      outcome,
    )
  }
}

// An item can just as well be inserted after any with larger keys.
proof fn can_wait<T: Any, K>(
  items: [T],
  front: [T],
  added: T,
  back: [T],
  key_of: fn(T) -> read K,
  before: fn(K, K) -> Bool,
  combine: fn(edit T, take T),
  outcome: Outcome<T>,
) {
  require can_insert(items, key_of, before, combine, outcome)
  require every later in back { before(key_of(added), key_of(later)) }
  decreases back.size
  claim identical(
    with_batch(items, front + [added] + back, key_of, before, combine, outcome),
    with_item(
      with_batch(items, front + back, key_of, before, combine, outcome),
      added,
      key_of,
      before,
      combine,
      outcome,
    ),
  )

  if back.last() is some(last) {
    rest = back[..back.size - 1]
    can_wait(items, front, added, rest, key_of, before, combine, outcome)
    adds_their_keys(items, front + rest, key_of, before, combine, outcome)
    commute(
      with_batch(items, front + rest, key_of, before, combine, outcome),
      added,
      last,
      key_of,
      before,
      combine,
      outcome,
    )
  }
}

// Two different keys can be inserted in either order.
proof fn commute<T: Any, K>(
  items: [T],
  low: T,
  high: T,
  key_of: fn(T) -> read K,
  before: fn(K, K) -> Bool,
  combine: fn(edit T, take T),
  outcome: Outcome<T>,
) {
  require can_insert(items, key_of, before, combine, outcome), before(key_of(low), key_of(high))
  claim identical(
    with_item(
      with_item(items, low, key_of, before, combine, outcome),
      high,
      key_of,
      before,
      combine,
      outcome,
    ),
    with_item(
      with_item(items, high, key_of, before, combine, outcome),
      low,
      key_of,
      before,
      combine,
      outcome,
    ),
  )
}
