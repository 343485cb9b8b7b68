// What a result may outlive, when the keys and values are borrowed. A call that borrows too much
// stops this file from building.
import flatsorted { Entry, FlatMap, FlatSet }

fn alphabetical(a: Str, b: Str) -> Bool { a < b }

fn words_of(text: Str) -> FlatSet<Str> { FlatSet.of(text.words().list(), alphabetical) }

test "borrowed words are narrowed line by line, and outlive each line" {
  text: Text = "rain wind fog sun"
  var words = words_of(text)
  var lengths =
    FlatMap.of(text.words().map(word => Entry { key: word, value: word.size }), alphabetical)
  for start in ["rain fog", "fog"] {
    line: Text = "{start} {if start == "fog" { "hail" } else { "snow" }}"
    words = words.intersection(words_of(line), alphabetical)
    lengths = lengths.restricted_to(words_of(line), alphabetical)
  }

  expect words.keys.join(" ") == "fog"
  expect lengths.entries.map(entry => "{entry.key}={entry.value}") == ["fog=3"]
}
