import random

fn expect_same_as_std(items: [Int], key: Int) {
  var calls = 0
  found = boundary(items, item => {
    calls += 1
    item < key
  })

  expect found == items.partition_point(item => item < key)
  expect calls <= u64(items.size).bit_width()
}

test "a short list is searched as std does it" (items: List<Int>, key: Int) {
  expect_same_as_std(items.sorted(), key)
}

test "a long list is searched as std does it, at its ends, across windows and anywhere" {
  var rng = random.new(1)
  positions = List.filled_by(2 * long_size, i => i)
  for size in [long_size - 1, long_size, long_size + 1, 777_777, 2 * long_size - 1, 2 * long_size] {
    for offset in -40..=40 {
      for near in [0, window_size, size / 2, size - window_size, size] {
        expect_same_as_std(positions[..size], near + offset)
      }
    }

    for _ in 0..2000 { expect_same_as_std(positions[..size], rng.below(size)) }
  }
}
