// Removals and differences at full size. It prints their answers, and logs their times.
import flatsorted { Entry, FlatMap, FlatSet }
import random

const size = 10_000_000

fn ascending(a: Int, b: Int) -> Bool { a < b }

fn report(name: Str, work: fn() -> Int) {
  start = Clock.monotonic()
  answer = work()
  Log.line("{name} {Clock.monotonic() - start}")
  Console.print("{name} {answer}")
}

fn shuffled_multiples(step: Int) -> List<Int> {
  var rng = random.new(1), keys = List.filled_by(size / step, i => i * step)
  rng.shuffle(edit keys)
  keys
}

fn time_removals() {
  var log = FlatMap.of(List.filled_by(size, key => Entry<Int, Int> { key, value: key }), ascending)
  (hundreds, evens) = (shuffled_multiples(100), shuffled_multiples(2))
  report("the oldest day", () => log.remove_before(86_400, ascending).size())
  report("a batch of 100,000", () => log.remove_batch(hundreds, ascending).size())
  report("one in 100 by a test", () => log.remove_where((_, value) => value % 100 == 1).size())
  report("the newest, bit by bit", () => {
    var taken = 0
    for back in 1..=100_000 { taken += log.remove_from(size - back, ascending).size() }
    taken
  })

  report("a batch of 5 million", () => log.remove_batch(evens, ascending).size())
}

fn documents(edit rng: random.Rng, count: Size) -> FlatSet<Int> {
  FlatSet.of(List.filled_by(count, _ => rng.below(size)), ascending)
}

fn time_differences() {
  var rng = random.new(1)
  rain = documents(edit rng, size / 2)
  for count in [size / 4, 100_000, 1000] {
    wind = documents(edit rng, count)
    report("{count}: rain and wind", () => rain.intersection(wind, ascending).size())
    report("{count}: rain but not wind", () => rain.difference(wind, ascending).size())
    report("{count}: wind but not rain", () => wind.difference(rain, ascending).size())
  }
}

fn main() {
  time_removals()
  time_differences()
}
