// Plain versions of the tuned algorithms. They're quick enough for long lists, as the model isn't.
import flatsorted { Entry }
import ./model { join }

// Sorts the stored entries and the batch together, and then joins the values of each key.
pub fn merged(
  stored: List<Entry<Int, Text>>,
  batch: List<Entry<Int, Text>>,
) -> List<Entry<Int, Text>> {
  var entries = List<Entry<Int, Text>>()
  for entry in (stored + batch).sorted_by(entry => entry.key) {
    if edit entries.last() is some(last) and last.key == entry.key {
      join(edit last.value, entry.value)
    } else {
      entries.push(entry)
    }
  }

  entries
}

// Walks both lists one key at a time.
pub fn common(left: [Int], right: [Int]) -> List<Int> {
  var keys = List<Int>(), j = 0
  for key in left {
    while j < right.size and right[j] < key { j += 1 }
    if j < right.size and right[j] == key { keys.push(key) }
  }

  keys
}
