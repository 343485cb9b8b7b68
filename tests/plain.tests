// Plain versions of the tuned algorithms. They're quick enough for long lists, as the model isn't.
import flatsorted { Entry }

// Like the model's Key, but of any rank. Only that is compared.
pub data Labeled { rank: Int, label: (Int, Int) }

pub fn by_rank(a: Labeled, b: Labeled) -> Bool { a.rank < b.rank }

// Sorts the stored entries and the batch together, and then combines the values of each rank under
// its first key.
pub fn merged(
  stored: List<Entry<Labeled, Text>>,
  batch: List<Entry<Labeled, Text>>,
  combine: fn(edit Text, take Text),
) -> List<Entry<Labeled, Text>> {
  var entries = List<Entry<Labeled, Text>>()
  for entry in (stored + batch).sorted_by(entry => entry.key.rank) {
    if edit entries.last() is some(last) and last.key.rank == entry.key.rank {
      combine(edit last.value, entry.value)
    } else {
      entries.push(entry)
    }
  }

  entries
}

// Walks both lists one key at a time.
pub fn common(left: [Int], right: [Int]) -> List<Int> {
  var keys = List<Int>(), j = 0
  for key in left {
    while j < right.size and right[j] < key { j += 1 }
    if j < right.size and right[j] == key { keys.push(key) }
  }

  keys
}
