// What a result may outlive, when the keys and values are borrowed. A call that borrows too much
// stops this file from building.
import flatsorted { Entry, FlatMap, FlatSet }
import ./helpers { alphabetical }

fn words_of(text: Str) -> FlatSet<Str> { FlatSet.of(text.words().list(), alphabetical) }

test "borrowed words are narrowed line by line, and outlive each line" {
  text: Text = "rain wind fog sun"
  var words = words_of(text)
  var lengths =
    FlatMap.of(text.words().map(word => Entry { key: word, value: word.size }), alphabetical)
  for start in ["rain fog", "fog"] {
    line: Text = "{start} {if start == "fog" { "hail" } else { "snow" }}"
    words = words.intersection(words_of(line), alphabetical)
    lengths = lengths.restricted_to(words_of(line), alphabetical)
  }

  expect words.keys.join(" ") == "fog"
  expect lengths.entries.map(entry => "{entry.key}={entry.value}") == ["fog=3"]
}

// The rest try each call that's lent a key or a second side, and whose result comes only from the
// map or the set. What it was lent is gone when these functions return. removal.tests does the same
// for a set's removals.
fn ranges_of_set(set: FlatSet<Str>) -> List<[Str]> {
  line: Text = "fog rain"
  (fog, rain) = (line[..3], line[4..])
  [set.range(fog, rain, alphabetical), set.range_inclusive(fog, rain, alphabetical)]
}

fn parts_of_set(set: FlatSet<Str>) -> List<FlatSet<Str>> {
  line: Text = "fog rain"
  [set.intersection(words_of(line), alphabetical), set.difference(words_of(line), alphabetical)]
}

test "what comes only from a set can outlive whatever else the call was lent" {
  set = words_of("rain wind fog sun")
  expect ranges_of_set(set).map(keys => keys.join(" ")) == ["fog", "fog rain"]
  expect parts_of_set(set).map(part => part.keys.join(" ")) == ["fog rain", "sun wind"]
}

type Initials = FlatMap<Str, Str>

fn ranges_of_map(map: Initials) -> List<[Entry<Str, Str>]> {
  line: Text = "fog rain"
  (fog, rain) = (line[..3], line[4..])
  [map.range(fog, rain, alphabetical), map.range_inclusive(fog, rain, alphabetical)]
}

fn values_of_map(take map: Initials) -> List<Str?> {
  line: Text = "fog rain"
  found: Str? = map.get(line[..3], alphabetical)
  [found, map.remove(line[4..], alphabetical)]
}

fn parts_of_map(map: Initials) -> List<Initials> {
  line: Text = "fog rain"
  [map.restricted_to(words_of(line), alphabetical), map.difference(words_of(line), alphabetical)]
}

fn cuts_of_map(take map: Initials) -> List<Initials> {
  line: Text = "b c d e f"
  words = line.words().list()
  [
    map.remove_before(words[0], alphabetical),
    map.remove_range(words[0], words[1], alphabetical),
    map.remove_range_inclusive(words[0], words[1], alphabetical),
    map.remove_from(words[4], alphabetical),
    map.remove_batch([words[3]], alphabetical),
    map.remove_where((key, _) => key == words[2]),
  ]
}

fn initials_of(text: Str) -> Initials {
  FlatMap.of(text.words().map(word => Entry { key: word, value: word[..1] }), alphabetical)
}

fn joined_values(entries: [Entry<Str, Str>]) -> Text { entries.map(entry => entry.value).join("") }

test "what comes only from a map can outlive whatever else the call was lent" {
  map = initials_of("rain wind fog sun")
  expect ranges_of_map(map).map(joined_values) == ["f", "fr"]
  expect values_of_map(map) == [some("f"), some("r")]
  expect parts_of_map(map).map(part => joined_values(part.entries)) == ["fr", "sw"]
  expect cuts_of_map(initials_of("f e d c b a")).map(cut => joined_values(cut.entries))
    == ["a", "b", "c", "f", "e", "d"]
}
