// A search engine's index and a weather station's log.
import flatsorted { Entry, FlatMap, FlatSet }

fn ascending<T: Ordered>(a: T, b: T) -> Bool { a < b }

// Each word has the set of documents that it's in, and a search intersects two of those sets.
fn search() {
  documents = ["rain in the north", "sun in the south", "wind and rain", "the rain has stopped"]
  var index = FlatMap<Str, FlatSet<Int>>.new()
  for number, text in documents {
    batch =
      text.words().map(word => Entry { key: word, value: FlatSet<Int>.of([number], ascending) })
    index.insert_batch_with(batch, ascending, (edit stored, take added) => {
      stored.insert_batch(added.keys, ascending)
    })
  }

  if index.get("the", ascending) is some(common) and index.get("rain", ascending) is some(rare) {
    for number in common.intersection(rare, ascending).keys {
      Console.print("\"the\" and \"rain\": {documents[number]}")
    }

    for number in rare.difference(common, ascending).keys {
      Console.print("\"rain\" but not \"the\": {documents[number]}")
    }
  }
}

// The keys are hours of the day. Readings arrive out of order, and a correction replaces the first.
fn weather() {
  var readings = FlatMap<Int, F64>.new()
  readings.insert(6, 2.5, ascending)
  readings.insert_batch(
    [
      Entry { key: 15, value: 9.5 },
      Entry { key: 9, value: 44.5 },
      Entry { key: 12, value: 8.5 },
      Entry { key: 9, value: 4.5 },
    ],
    ascending,
  )

  for reading in readings.range_inclusive(8, 12, ascending) {
    Console.print("{reading.key}:00 was {reading.value} degrees")
  }

  // One reading is withdrawn, any that can't be true are dropped, and the morning's are archived.
  readings.remove_batch([15], ascending)
  readings.remove_where((_, degrees) => degrees > 60.0)
  archive = readings.remove_before(12, ascending)
  Console.print("{archive.size()} archived, {readings.size()} left")

  // The clock was an hour slow. No two hours become the same, so nothing is handed back.
  _ = readings.change_keys(ascending, hour => (hour.floor_mod(24) + 1) % 24)
  for reading in readings.entries { Console.print("{reading.value} degrees at {reading.key}:00") }
}

fn main() {
  search()
  weather()
}
