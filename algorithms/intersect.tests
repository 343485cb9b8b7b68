// Lists that are long enough to take the tuned paths.
import random
import ../tests/plain

// The other half of each item shows which side it came from, and where.
fn matched(left: [Int], right: [Int]) -> List<((Int, Int), (Int, Int))> {
  a = List.filled_by(left.size, i => (left[i], i))
  b = List.filled_by(right.size, j => (right[j], -j))
  map_common(a, b, x => x.0, y => y.0, (x, y) => x < y, (x, y) => (x, y))
}

fn expect_same_as_scan(left: [Int], right: [Int]) {
  expected = plain.common(left, right)
  for (first, second) in [(left, right), (right, left)] {
    pairs = matched(first, second)
    expect pairs.map(pair => pair.0.0) == expected
    expect pairs.all(((x, y)) => x.0 == y.0 and first[x.1] == x.0 and second[-y.1] == y.0)

    positions = map_matches(first, second, x => x, y => y, (x, y) => x < y, (i, j) => (i, j))
    expect positions == pairs.map(((x, y)) => (x.1, -y.1))
  }
}

// Each stretch of keys has its own mix: alike, on one side only, or taking turns at some ratio.
fn two_sides(edit rng: random.Rng, stretches: Int, longest: Int) -> (List<Int>, List<Int>) {
  var left = List<Int>(), right = List<Int>(), key = 0
  chances = [0, 2, 10, 30, 50, 98, 100]
  for _ in 0..stretches {
    (in_left, in_right) = (chances[rng.below(7)], chances[rng.below(7)])
    for _ in 0..rng.below(longest) {
      key += 1
      if rng.below(100) < in_left { left.push(key) }
      if rng.below(100) < in_right { right.push(key) }
    }
  }

  (left, right)
}

test "lists whose mix keeps changing intersect as a scan says" (seed: u64) {
  var rng = random.new(seed)
  (left, right) = two_sides(edit rng, 1 + rng.below(5), 3000)
  expect_same_as_scan(left, right)
}

test "a block may end at any distance from the end of either side" {
  step = each(3, 5, 61)
  for small_size in [255, 256, 257, 258, 259, 260, 514, 515] {
    small = List.filled_by(small_size, i => step * i + 1)
    for spare in -3..=20 {
      expect_same_as_scan(small, List.filled_by(step * small_size / 2 + spare, j => 2 * j))
    }
  }
}

test "a long result is right whether or not its sample is typical" {
  size = sampled_size + 100
  hits_until = each(0, size / 16 + 1, size)
  hits_from = each(0, size / 16)
  small = List.filled_by(size, i => 4 * i + Int(not hits_from <= i < hits_until))
  expect_same_as_scan(small, List.filled_by(2 * size, j => 2 * j))
}

test "a comparison that answers at random matches each key of the smaller side at most once" (
  seed: u64,
  ratio: u8,
  odds: u8,
) {
  var rng = random.new(seed)
  small = List.filled_by(rng.below(700), i => i)
  large = List.filled_by(small.size * (1 + ratio % 40), j => j)
  made = map_common(small, large, x => x, y => y, (_, _) => rng.below(256) < odds, (x, _) => x)
  expect every i in 1..made.size { made[i - 1] < made[i] }
}
