// The comparisons and sample data that the tests share.
import flatsorted { Entry, FlatMap, FlatSet }

pub fn ascending(a: Int, b: Int) -> Bool { a < b }

pub fn descending(a: Int, b: Int) -> Bool { a > b }

// For keys that are borrowed.
pub fn alphabetical(a: Str, b: Str) -> Bool { a < b }

// Two keys can differ and still tie by this.
pub fn ignoring_case(a: Text, b: Text) -> Bool { a.lower_ascii() < b.lower_ascii() }

// A key or a value that can't be copied.
pub unique data Ticket { number: Int }

pub fn by_number(a: Ticket, b: Ticket) -> Bool { a.number < b.number }

// A `combine` whose result shows every value that was combined, and in what order.
pub fn join(edit stored: Text, take added: Text) { stored = "({stored} {added})" }

// Four readings, by the hour of the day.
pub fn new_log() -> FlatMap<Int, Text> {
  readings = [(6, "a"), (9, "b"), (12, "c"), (15, "d")]
  FlatMap.of(readings.map(((key, value)) => Entry<Int, Text> { key, value }), ascending)
}

// Writes entries as in "6=a 9=b".
pub fn shown<K: Shown, V: Shown>(entries: [Entry<K, V>]) -> Text {
  entries.map(entry => "{entry.key}={entry.value}").join(" ")
}

pub fn pairs(entries: [Entry<Int, Int>]) -> List<(Int, Int)> {
  entries.map(entry => (entry.key, entry.value))
}

// Gives each key itself as its value.
pub fn entries_of(keys: [Int]) -> List<Entry<Int, Int>> {
  keys.map(key => Entry { key, value: key })
}

pub fn map_of(keys: [Int]) -> FlatMap<Int, Int> { FlatMap.of(entries_of(keys), ascending) }

// A set of `count` keys that are `step` apart.
pub fn multiples(count: Int, step: Int, start: Int = 0) -> FlatSet<Int> {
  FlatSet.of(List.filled_by(count, i => start + i * step), ascending)
}

// The positions of the bits that are set, so that counting from 0 goes through every small set.
pub fn keys_of_bits(bits: Int) -> List<Int> {
  List.filled_by(16, key => key).filter(key => (bits >> key) & 1 == 1)
}
