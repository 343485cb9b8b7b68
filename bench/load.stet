// Three callers of the package, at sizes that take seconds: `load search`, `load weather` and
// `load words`. Each prints its answers, so that two builds can be compared, and logs its times.
import flatsorted { Entry, FlatMap, FlatSet }
import random

fn ascending(a: Int, b: Int) -> Bool { a < b }

fn alphabetical(a: Text, b: Text) -> Bool { a < b }

// Adds the time that some work takes to a total, which leaves out the making of its input.
fn timed<R>(edit total: Duration, work: fn() -> R) -> R {
  start = Clock.monotonic()
  answer = work()
  total += Clock.monotonic() - start
  answer
}

// Picks a rank from 1 up to `count`, so that rank r comes up about 1 / r as often as the first.
fn any_rank(edit rng: random.Rng, count: Int) -> Int {
  F64(count + 1).pow(rng.float()).to_int_clamped(1, count)
}

const word_count = 2000
const document_count = 10_000_000

fn search() {
  var rng = random.new(1), index = List<FlatSet<Int>>(), building = 0s
  for rank in 1..=word_count {
    documents = List.filled_by(document_count / 2 / rank, _ => rng.below(document_count))
    start = Clock.monotonic()
    index.push(FlatSet.of(documents, ascending))
    building += Clock.monotonic() - start
  }

  // The times are kept apart by how many times as large one side is as the other.
  var found = 0, last_documents = 0, times = [0s; 4]
  for _ in 0..4000 {
    first = index[any_rank(edit rng, word_count) - 1]
    second = index[any_rank(edit rng, word_count) - 1]
    ratio = max(first.size(), second.size()) / min(first.size(), second.size())
    kind = Int(ratio >= 4) + Int(ratio >= 16) + Int(ratio >= 64)
    common = timed(edit times[kind], () => first.intersection(second, ascending))
    found += common.size()
    last_documents += common.keys.last() else 0
  }

  Console.print("{index.sum(set => set.size())} keys, {found} found, {last_documents}")
  Log.line("building {building}, intersecting at ratios from 1, 4, 16 and 64: {times}")
}

const reading_count = 10_000_000
const seconds_apart = 10

fn weather() {
  var rng = random.new(2), log = FlatMap<Int, F64>.new()
  var growing = 0s, correcting = 0s, looking_up = 0s, slicing = 0s
  for first in 0..reading_count by 1000 {
    // A late reading has a time between two of the others.
    batch = List.filled_by(1000, i => {
      late_by = if rng.below(100) == 0 { rng.between(1, 86_400) * seconds_apart - 5 } else { 0 }
      Entry { key: (first + i) * seconds_apart - late_by, value: F64(i) }
    })

    start = Clock.monotonic()
    log.insert_batch(batch, ascending)
    growing += Clock.monotonic() - start
  }

  for _ in 0..300 {
    batch = List.filled_by(rng.between(1, 100), _ => {
      known = log.entries[rng.below(log.size())].key
      Entry { key: if rng.below(100) == 0 { known + 1 } else { known }, value: -1.0 }
    })

    start = Clock.monotonic()
    log.insert_batch(batch, ascending)
    correcting += Clock.monotonic() - start
  }

  var total = 0.0
  timed(edit looking_up, () => {
    for _ in 0..3_000_000 {
      total += log.get(rng.below(reading_count) * seconds_apart, ascending) else 0.0
    }
  })

  timed(edit slicing, () => {
    for _ in 0..1_000_000 {
      low = rng.below(reading_count * seconds_apart)
      for reading in log.range(low, low + 600 * seconds_apart, ascending) { total += reading.value }
    }
  })

  Console.print("{log.size()} readings, {total}")
  Log.line("growing {growing}, correcting {correcting}, lookups {looking_up}, ranges {slicing}")
}

const vocabulary_size = 800_000

fn any_word(edit rng: random.Rng) -> Text {
  var word = ""
  for _ in 0..rng.between(3, 12) { word.push_char(Char(u8('a' + rng.below(26)))) }
  word
}

// Inside the package, `must not panic` covers what's passed to it, so this can't be a plain `+=`.
fn add_count(edit count: Int, take more: Int) { count = count.saturating_add(more) }

fn words() {
  var rng = random.new(3), counting = 0s, looking_up = 0s
  vocabulary = List.filled_by(vocabulary_size, _ => any_word(edit rng))
  for _ in 0..4 {
    var counts = FlatMap<Text, Int>.new()
    for _ in 0..20 {
      batch = List.filled_by(100_000, _ => {
        Entry<Text, Int> { key: vocabulary[any_rank(edit rng, vocabulary_size) - 1], value: 1 }
      })

      start = Clock.monotonic()
      counts.insert_batch_with(batch, alphabetical, add_count)
      counting += Clock.monotonic() - start
    }

    ranks = List.filled_by(1_000_000, _ => any_rank(edit rng, vocabulary_size))
    total = timed(edit looking_up, () => {
      ranks.sum(rank => counts.get(vocabulary[rank - 1], alphabetical) else 0)
    })

    Console.print("{counts.size()} words, {total}")
  }

  Log.line("counting {counting}, lookups {looking_up}")
}

fn main() -> u8 {
  match Env.args() {
    ["search"] => search()
    ["weather"] => weather()
    ["words"] => words()
    else => {
      Log.line("usage: load search|weather|words")
      return 2
    }
  }

  0
}
