// Searches of a list in which the items that are behind some key come first.

must not panic

// Much of a shorter list stays in the cache, where prefetching gains little.
const long_size = 1 << 19

// The last halvings of a long list are done on a window of one fixed size, so they can be unrolled.
const window_levels = 14
const window_size = (1 << window_levels) - 1

// Returns the position of the first item that isn't behind, or else the size. Like std's
// `partition_point`, it takes one comparison for each bit of the size, but it waits less for
// memory in a long list.
pub inline fn boundary<T: Any>(items: [T], is_behind: fn(T) -> Bool) -> Size {
  claim result <= items.size
  claim if items.is_partitioned(is_behind) { is_boundary_within(items, result, result, is_behind) }

  // In a long list this makes just the first few probes, which all searches share and so keep in
  // the cache.
  var low: Size = 0, span = items.size
  last_span = if items.size < long_size { 0 } else { window_size }
  while span > last_span {
    invariant if items.is_partitioned(is_behind) {
      is_boundary_within(items, low, low + span, is_behind)
    }

    half = span >> 1
    low = if is_behind(items[low + half]) { low + span - half } else { low }
    span = half
  }

  if last_span == 0 { return low }
  start = min(low, items.size - window_size)
  start + search_window(items[start..start + window_size], is_behind)
}

// This has no vectors, and says `simd` because such a function isn't inlined. The compiler runs a
// caller's loop of short searches side by side, but only if it can't see a prefetch in the loop.
simd fn search_window<T: Any>(window: [T], is_behind: fn(T) -> Bool) -> Size {
  require window.size == window_size
  claim result <= window.size
  claim result == 0 or is_behind(window[result - 1])
  claim result == window.size or not is_behind(window[result])

  var low: Size = 0
  for done in 0..window_levels {
    // The boundary is after an item that's behind, and no later than one that isn't.
    invariant low == 0 or is_behind(window[low - 1])
    invariant low + (1 << (window_levels - done)) - 1 == window_size
      or not is_behind(window[low + (1 << (window_levels - done)) - 1])

    level = window_levels - 1 - done
    half = 1 << level

    // Asking ahead for all seven items that the next three halvings might probe makes them wait for
    // memory only once. The last five halvings are on so few cache lines that they share a wait.
    if level % 3 == 1 and level > 1 {
      for k in 1..8 { window.prefetch(low + k * (half >> 2) - 1) }
    }

    if level == 4 {
      window.prefetch(low)
      window.prefetch(low + 30)
    }

    low = if is_behind(window[low + half - 1]) { low + half } else { low }
  }

  low
}

// Returns the position of the first item from `start` on that isn't behind, or else the size.
pub inline fn catch_up<T: Any>(items: [T], start: Size, is_behind: fn(T) -> Bool) -> Size {
  require start <= items.size
  claim start <= result <= items.size
  claim result == start or is_behind(items[result - 1])

  (low, high) = gallop(items, start, 1, is_behind)
  low + items[low..high].partition_point(is_behind)
}

// Returns the lowest and the highest position that `catch_up` could then return. The stride doubles
// until it overshoots, so the cost is logarithmic in the distance that it covers.
pub inline fn gallop<T: Any>(
  items: [T],
  start: Size,
  first_stride: Int,
  is_behind: fn(T) -> Bool,
) -> (Size, Size) {
  require start <= items.size, first_stride >= 1
  claim start <= result.0 <= result.1 <= items.size
  claim result.0 == start or is_behind(items[result.0 - 1])
  claim result.1 == items.size or not is_behind(items[result.1])

  var low = start, stride = first_stride
  while stride <= items.size - low and is_behind(items[low + stride - 1]) {
    low += stride
    stride *= 2
  }

  (low, low + min(stride - 1, items.size - low))
}

// Like `catch_up`, but the stride stays the same. With a stride of n / m, finding m keys in order
// takes O(m log(1 + n / m)) comparisons.
pub inline fn skip<T: Any>(items: [T], start: Int, stride: Int, is_behind: fn(T) -> Bool) -> Size {
  require 0 <= start <= items.size, stride >= 1
  claim start <= result <= items.size
  claim result == start or is_behind(items[result - 1])
  claim result == items.size or not is_behind(items[result])

  var low = start
  while stride <= items.size - low and is_behind(items[low + stride - 1]) { low += stride }
  low + items[low..low + min(stride - 1, items.size - low)].partition_point(is_behind)
}

// Whether every item ahead of `low` is behind, and none from `high` on is.
inline spec fn is_boundary_within<T: Any>(
  items: [T],
  low: Int,
  high: Int,
  is_behind: fn(T) -> Bool,
) -> Bool {
  every i in 0..items.size {
    (i >= low or is_behind(items[i])) and (i < high or not is_behind(items[i]))
  }
}
