// Batch insertion into a strictly ascending list. Items are only moved, and never copied.

must not panic

// Adds a batch to `items`. An item that ties with one that's already there, or with an earlier one
// of the batch, is folded into that one by `combine`.
pub fn insert_batch<T>(
  edit items: List<T>,
  take batch: List<T>,
  before: fn(T, T) -> Bool,
  combine: fn(edit T, take T),
) {
  claim terminates

  // The sort is stable, so tied items are combined in the order that they were given.
  batch.sort_with(before)
  first = batch.first() else return

  // The items ahead of the whole batch stay where they are, which makes appending cheap. The others
  // wait in reverse order, so that the next one can be popped.
  var waiting = items.split_off(items.partition_point(item => before(item, first)))
  waiting.reverse()
  items.reserve(waiting.size + batch.size)

  for added in take batch {
    while waiting.last() is some(next) and not before(added, next) and waiting.pop() is some(item) {
      items.push(item)
    }

    if edit items.last() is some(last) and not before(last, added) {
      combine(edit last, added)
    } else {
      items.push(added)
    }
  }

  waiting.reverse()
  items.append(waiting)
}
