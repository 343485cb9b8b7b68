// Takes many items out of a list at once, in place. Items are only moved, and never copied, and
// those ahead of the first that's taken aren't touched.

must not panic

// Takes out the items from `start` up to but not including `end`.
pub fn take_between<T>(edit items: List<T>, start: Size, end: Size) -> List<T> {
  require start <= end <= items.size
  claim identical(result, (old items)[start..end])
  claim identical(items, (old items)[..start] + (old items)[end..])

  count = end - start
  if count > 0 and end < items.size { items[start..].rotate_left(count) }
  items.split_off(items.size - count)
}
