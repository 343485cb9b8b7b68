// Matches blocks of keys against a list that's about as dense, or up to some tens of times denser.
// The outcome of such a comparison is a coin toss, so nothing here branches on one, and many
// searches are under way at once.

must not panic

import ./order { belongs_within, both_ascend, has_key }
import ./scan { scan, scanned, skip_right, take_first }
import ./search { gallop }

// A block is cut into runs. The last key of each run is found first, which leaves only a short
// stretch to search for each of the others.
const run_size = 8
const run_count = 32
pub const block_size = run_size * run_count

// A block can't tell if gallops would have been quicker, so they get another try this often.
const most_keys = 32 * block_size

// Every search ends with four halvings of a span of this many items.
const short_span = 16

// Whether `small` starts with a whole block, whose keys all belong far enough from the end of
// `large` for a short span to fit.
pub inline fn has_block<A: Any, B: Any, K>(
  small: [A],
  large: [B],
  small_key: fn(A) -> read K,
  large_key: fn(B) -> read K,
  before: fn(K, K) -> Bool,
) -> Bool {
  small.size >= block_size
    and large.size >= short_span
    and not before(large_key(large[large.size - short_span]), small_key(small[block_size - 1]))
}

// Adds what `make` gives for each pair of items whose keys tie, for one block and then for as many
// more as the two sides keep taking turns in. Returns the longer list, and the position that it
// reached on each side.
pub inline fn match_blocks<A: Any, B: Any, K, R: Any>(
  small: [A],
  large: [B],
  small_start: Size,
  large_start: Size,
  take made: List<R>,
  small_key: fn(A) -> read K,
  large_key: fn(B) -> read K,
  before: fn(K, K) -> Bool,
  make: fn(Int, Int) -> R,
) -> (List<R>, Size, Size) {
  from make, made
  require small_start + block_size <= small.size, large_start + short_span <= large.size

  spec is_valid = both_ascend(small, large, small_key, large_key, before)
    and belongs_within(
      large,
      large_start,
      large.size,
      small_key(small[small_start]),
      large_key,
      before,
    )
    and not before(
      large_key(large[large.size - short_span]),
      small_key(small[small_start + block_size - 1]),
    )
  spec wanted =
    old made + scanned(small, large, small_start, large_start, small_key, large_key, before, make)

  claim small_start < result.1 <= small.size and large_start <= result.2 <= large.size
  claim if is_valid and result.1 < small.size {
    belongs_within(large, result.2, large.size, small_key(small[result.1]), large_key, before)
  }

  claim if is_valid {
    identical(
      result.0 + scanned(small, large, result.1, result.2, small_key, large_key, before, make),
      wanted,
    )
  }

  var done: Size = small_start, start: Size = large_start
  var places: [Size; block_size] = [0; block_size], hits = [u8(0); block_size]
  reachable = large[..large.size - short_span]

  // A first stride that's longer than a block's share of the large side is usually the last.
  share = (large.size - large_start) / ((small.size - small_start) / block_size)
  stride = share + share / 4 + 1
  proof if is_valid {
    skip_right(small, large, done, 0, start, small_key, large_key, before)
  }

  loop {
    invariant if is_valid {
      identical(made + scanned(small, large, done, 0, small_key, large_key, before, make), wanted)
    }

    invariant if is_valid {
      belongs_within(large, start, large.size, small_key(small[done]), large_key, before)
        and not before(large_key(large[reachable.size]), small_key(small[done + block_size - 1]))
    }

    decreases small.size - done

    last = small_key(small[done + block_size - 1])
    (_, end) = gallop(reachable, start, stride, item => before(large_key(item), last))
    ends = find_run_ends(small[done..], large, start, end, small_key, large_key, before)
    count = match_runs(
      small[done..],
      large,
      start,
      ends,
      edit places,
      edit hits,
      small_key,
      large_key,
      before,
    )
    spec earlier = made
    for n, hit in hits[..count] {
      invariant made.size == earlier.size + n and identical(made[..earlier.size], earlier)
      invariant every h in 0..n {
        identical(made[earlier.size + h], make(done + hits[h], places[hits[h]]))
      }

      made.push(make(done + hit, places[hit]))
    }

    proof if is_valid {
      take_hits(small, large, done, places, block_size, small_key, large_key, before)
      pairs = scan(small, large, done, 0, small_key, large_key, before)
      all = scanned(small, large, done, 0, small_key, large_key, before, make)
      prove count <= all.size
        and identical(
          all[count..],
          scanned(small, large, done + block_size, 0, small_key, large_key, before, make),
        )
      prove every h in 0..count {
        pairs[h].0 == done + hits[h] and pairs[h].1 == places[hits[h]]
      }

      prove every h in 0..count { identical(made[earlier.size + h], all[h]) }
    }

    takes_turns = count < block_size - run_size and ends[run_count - 1] - start >= run_size
    done += block_size
    start = ends[run_count - 1]
    if not takes_turns
        or done == small_start + most_keys
        or not has_block(small[done..], large, small_key, large_key, before) {
      proof if is_valid {
        skip_right(small, large, done, 0, start, small_key, large_key, before)
      }

      return (made, done, start)
    }
  }
}

// Returns where the last key of each run belongs in `large`, which is from `start` to `end`.
fn find_run_ends<A: Any, B: Any, K>(
  small: [A],
  large: [B],
  start: Size,
  end: Size,
  small_key: fn(A) -> read K,
  large_key: fn(B) -> read K,
  before: fn(K, K) -> Bool,
) -> [Size; run_count] {
  require small.size >= block_size, start <= end <= large.size

  spec is_valid = both_ascend(small, large, small_key, large_key, before)
    and belongs_within(large, start, large.size, small_key(small[0]), large_key, before)
    and belongs_within(large, 0, end, small_key(small[block_size - 1]), large_key, before)

  claim every n in 0..run_count { start <= result[n] <= end }
  claim if is_valid {
    every n in 0..run_count {
      belongs_within(large, result[n], result[n], small_key(small[last_of(n)]), large_key, before)
    }
  }

  var ends = [start; run_count], span = end - start
  while span > 0 {
    invariant every n in 0..run_count { start <= ends[n] and ends[n] + span <= end }
    invariant if is_valid {
      every n in 0..run_count {
        high = ends[n] + span
        belongs_within(large, ends[n], high, small_key(small[last_of(n)]), large_key, before)
      }
    }

    half = span >> 1
    for run in 0..run_count {
      invariant every n in 0..run_count {
        start <= ends[n] and ends[n] + (if n < run { half } else { span }) <= end
      }

      invariant if is_valid {
        every n in 0..run_count {
          high = ends[n] + if n < run { half } else { span }
          belongs_within(large, ends[n], high, small_key(small[last_of(n)]), large_key, before)
        }
      }

      at = ends[run]
      key = small_key(small[run * run_size + run_size - 1])
      ends[run] = if before(large_key(large[at + half]), key) { at + (span - half) } else { at }
    }

    span = half
  }

  ends
}

// Sets `places` to where each key of the block belongs in `large`. Lists the keys that are there at
// the front of `hits`, and returns how many they are.
fn match_runs<A: Any, B: Any, K>(
  small: [A],
  large: [B],
  start: Size,
  ends: [Size; run_count],
  edit places: [Size; block_size],
  edit hits: [u8; block_size],
  small_key: fn(A) -> read K,
  large_key: fn(B) -> read K,
  before: fn(K, K) -> Bool,
) -> Size {
  require small.size >= block_size, start + short_span <= large.size
  require every n in 0..run_count { ends[n] + short_span <= large.size }

  spec is_valid = both_ascend(small, large, small_key, large_key, before)
    and belongs_within(large, start, large.size, small_key(small[0]), large_key, before)
    and every n in 0..run_count {
      belongs_within(large, ends[n], ends[n], small_key(small[last_of(n)]), large_key, before)
    }

  claim result <= block_size
  claim every n in 0..block_size { places[n] < large.size }
  claim if is_valid {
    are_placed(small, large, places, block_size, small_key, large_key, before)
  }

  claim if is_valid {
    hits[..result] == hits_among(small, large, block_size, small_key, large_key, before)
  }

  covered = max(0, ends[run_count - 1] - start)
  var count: Size = 0, low = start
  for run in 0..run_count {
    invariant count <= run * run_size and low + short_span <= large.size
    invariant every n in 0..run * run_size { places[n] < large.size }
    invariant low == if run == 0 { start } else { ends[run - 1] }
    invariant if is_valid {
      are_placed(small, large, places, run * run_size, small_key, large_key, before)
    }

    invariant if is_valid {
      hits[..count] == hits_among(small, large, run * run_size, small_key, large_key, before)
    }

    // The processor can't foresee a search's probes, so each run fetches its share of the block
    // after next. It asks for every eighth item, which is every cache line of a list of Ints.
    small.prefetch(2 * block_size + run * run_size)
    ahead = low + 2 * covered
    large.prefetch(ahead)
    large.prefetch(ahead + 8)
    for n in 1..=covered / (16 * run_count) {
      large.prefetch(ahead + 16 * n)
      large.prefetch(ahead + 16 * n + 8)
    }

    high = ends[run]
    var at = [low; run_size - 1], span = high - low
    while span >= short_span {
      invariant every n in 0..run_size - 1 {
        at[n] + span <= high and at[n] + short_span <= large.size
      }

      invariant if is_valid {
        every n in 0..run_size - 1 {
          key = small_key(small[run * run_size + n])
          belongs_within(large, at[n], at[n] + span, key, large_key, before)
        }
      }

      half = span >> 1
      for k in 0..run_size - 1 {
        invariant every n in 0..run_size - 1 {
          at[n] + (if n < k { half } else { span }) <= high
        }

        invariant if is_valid {
          every n in 0..run_size - 1 {
            key = small_key(small[run * run_size + n])
            left = if n < k { half } else { span }
            belongs_within(large, at[n], at[n] + left, key, large_key, before)
          }
        }

        is_behind = before(large_key(large[at[k] + half]), small_key(small[run * run_size + k]))
        at[k] = if is_behind { at[k] + (span - half) } else { at[k] }
      }

      span = half
    }

    for k in 0..run_size {
      invariant count <= run * run_size + k
      invariant every n in 0..run * run_size + k { places[n] < large.size }
      invariant if is_valid {
        are_placed(small, large, places, run * run_size + k, small_key, large_key, before)
      }

      invariant if is_valid {
        hits[..count] == hits_among(small, large, run * run_size + k, small_key, large_key, before)
      }

      i = run * run_size + k
      key = small_key(small[i])
      place = if k == run_size - 1 {
        high
      } else {
        search_short_span(large, at[k], item => before(large_key(item), key))
      }

      prove if is_valid { belongs_within(large, place, place, key, large_key, before) }
      prove if is_valid {
        has_key(large, key, large_key, before) == not before(key, large_key(large[place]))
      }

      places[i] = place
      hits[count] = u8(i)
      count += Int(not before(key, large_key(large[place])))
    }

    low = high
  }

  count
}

// Returns the position of the first item in the span that isn't behind, or else its last.
inline fn search_short_span<T: Any>(items: [T], start: Size, is_behind: fn(T) -> Bool) -> Size {
  require start + short_span <= items.size
  claim start <= result < start + short_span
  claim result == start or is_behind(items[result - 1])
  claim result == start + short_span - 1 or not is_behind(items[result])

  var at = start
  at = if is_behind(items[at + 7]) { at + 8 } else { at }
  at = if is_behind(items[at + 3]) { at + 4 } else { at }
  at = if is_behind(items[at + 1]) { at + 2 } else { at }
  if is_behind(items[at]) { at + 1 } else { at }
}

// The position in a block of a run's last key.
inline spec fn last_of(run: Int) -> Int { run * run_size + run_size - 1 }

// Whether `places` says where each of the first `count` keys belongs in `large`.
inline spec fn are_placed<A: Any, B: Any, K>(
  small: [A],
  large: [B],
  places: [Size],
  count: Int,
  small_key: fn(A) -> read K,
  large_key: fn(B) -> read K,
  before: fn(K, K) -> Bool,
) -> Bool {
  count <= min(small.size, places.size) and every n in 0..count {
    belongs_within(large, places[n], places[n], small_key(small[n]), large_key, before)
  }
}

// The positions of those of the first `count` keys that `large` has too.
spec fn hits_among<A: Any, B: Any, K>(
  small: [A],
  large: [B],
  count: Int,
  small_key: fn(A) -> read K,
  large_key: fn(B) -> read K,
  before: fn(K, K) -> Bool,
) -> [Int] {
  require 0 <= count <= small.size
  claim every hit in result { 0 <= hit < count }

  if count == 0 { return [] }
  earlier = hits_among(small, large, count - 1, small_key, large_key, before)
  if has_key(large, small_key(small[count - 1]), large_key, before) {
    earlier + [count - 1]
  } else {
    earlier
  }
}

// A scan starts with the hits, each paired with the item at its place.
proof fn take_hits<A: Any, B: Any, K>(
  small: [A],
  large: [B],
  done: Int,
  places: [Size],
  count: Int,
  small_key: fn(A) -> read K,
  large_key: fn(B) -> read K,
  before: fn(K, K) -> Bool,
) {
  require both_ascend(small, large, small_key, large_key, before),
    0 <= done <= small.size,
    0 <= count
  require are_placed(small[done..], large, places, count, small_key, large_key, before)
  require every n in 0..count { places[n] < large.size }
  decreases count

  spec hits = hits_among(small[done..], large, count, small_key, large_key, before)
  spec all = scan(small, large, done, 0, small_key, large_key, before)
  claim hits.size <= all.size
    and identical(
      all[hits.size..],
      scan(small, large, done + count, 0, small_key, large_key, before),
    )
  claim every n, hit in hits { identical(all[n], (done + hit, places[hit])) }

  if count > 0 {
    take_hits(small, large, done, places, count - 1, small_key, large_key, before)
    take_first(small, large, done + count - 1, places[count - 1], small_key, large_key, before)
  }
}
