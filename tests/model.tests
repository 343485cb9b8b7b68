// A slow and obvious map, written from the spec, for the other tests to compare with.
import flatsorted { Entry }

// There are few ranks, so that generated keys often collide.
pub type Rank = Int where 0 <= it < 24

// Only the rank is compared. The label shows which of two tied keys was kept.
pub data Key { rank: Rank, label: u8 = 0 }

pub fn by_rank(a: Key, b: Key) -> Bool { a.rank < b.rank }

pub type Model { unsorted: List<Entry<Key, Text>> = [] }

pub fn Model.new() -> Model { Model {} }

pub fn Model.entries(self) -> List<Entry<Key, Text>> {
  @unsorted.sorted_by(entry => entry.key.rank)
}

pub fn Model.get(self, key: Key) -> Text? {
  @unsorted.first_where(entry => entry.key.rank == key.rank)?.value
}

pub fn Model.insert(edit self, key: Key, value: Str) {
  if edit @unsorted.first_where(entry => entry.key.rank == key.rank) is some(entry) {
    entry.value = value
  } else {
    @unsorted.push(Entry { key, value })
  }
}

pub fn Model.insert_joined(edit self, key: Key, value: Str) {
  @insert(key, if @get(key) is some(stored) { "({stored} {value})" } else { value })
}

pub fn Model.remove(edit self, key: Key) { @unsorted.retain(entry => entry.key.rank != key.rank) }

pub type Removal =
  | range(Key, Key)
  | range_inclusive(Key, Key)
  | before(Key)
  | from(Key)
  | batch(List<Key>)
  | by_test(u32)

pub fn Removal.asks_for(self, key: Key) -> Bool {
  match self {
    :range(low, high) => low.rank <= key.rank < high.rank
    :range_inclusive(low, high) => low.rank <= key.rank <= high.rank
    :before(high) => key.rank < high.rank
    :from(low) => low.rank <= key.rank
    :batch(keys) => keys.any(other => other.rank == key.rank)
    :by_test(ranks) => (ranks >> key.rank) & 1 == 1
  }
}

// Removes the entries that are asked for one by one, and returns them.
pub fn Model.remove_many(edit self, removal: Removal) -> List<Entry<Key, Text>> {
  taken = @entries().filter(entry => removal.asks_for(entry.key))
  for entry in taken { @remove(entry.key) }
  taken
}

// A function for `change_keys`. `shift` mostly keeps the order, and `table` can be any function.
pub type Change = shift(Rank) | table([Key; 24])

pub fn Change.of(self, key: Key) -> Key {
  match self {
    :shift(step) => Key { rank: (key.rank + step) % 24, label: key.label }
    :table(keys) => keys[key.rank]
  }
}

// Inserts each value under its new key, in the old order. Returns each key that was already there,
// with the value that was replaced.
pub fn Model.change_keys(edit self, change: Change) -> List<Entry<Key, Text>> {
  var changed = Model.new(), left_over = List<Entry<Key, Text>>()
  for entry in @entries() {
    key = change.of(entry.key)
    if changed.get(key) is some(value) { left_over.push(Entry { key, value }) }
    changed.insert(key, entry.value)
  }

  self = changed
  left_over.sorted_by(entry => entry.key.rank)
}
