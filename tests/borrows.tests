// What a result may outlive, when the keys and values are borrowed. A call that borrows too much
// stops this file from building.
import flatsorted { Entry, FlatMap, FlatSet }
import ./helpers { alphabetical }

fn words_of(text: Str) -> FlatSet<Str> { FlatSet.of(text.words().list(), alphabetical) }

test "borrowed words are narrowed line by line, and outlive each line" {
  text: Text = "rain wind fog sun"
  var words = words_of(text)
  var lengths =
    FlatMap.of(text.words().map(word => Entry { key: word, value: word.size }), alphabetical)
  for start in ["rain fog", "fog"] {
    line: Text = "{start} {if start == "fog" { "hail" } else { "snow" }}"
    words = words.intersection(words_of(line), alphabetical)
    lengths = lengths.restricted_to(words_of(line), alphabetical)
  }

  expect words.keys.join(" ") == "fog"
  expect lengths.entries.map(entry => "{entry.key}={entry.value}") == ["fog=3"]
}

// The next tests try each call that's lent a key or a second side, and whose result comes only from
// the map or the set. What it was lent is gone when these functions return, and so is the map or
// the set that was cut up.
fn ranges_of_set(set: FlatSet<Str>) -> List<[Str]> {
  line: Text = "fog rain"
  (fog, rain) = (line[..3], line[4..])
  [set.range(fog, rain, alphabetical), set.range_inclusive(fog, rain, alphabetical)]
}

fn parts_of_set(set: FlatSet<Str>) -> List<FlatSet<Str>> {
  line: Text = "fog rain"
  [set.intersection(words_of(line), alphabetical), set.difference(words_of(line), alphabetical)]
}

fn cuts_of_set(take set: FlatSet<Str>) -> List<FlatSet<Str>> {
  line: Text = "b c d e f"
  words = line.words().list()
  [
    set.remove_before(words[0], alphabetical),
    set.remove_range(words[0], words[1], alphabetical),
    set.remove_range_inclusive(words[0], words[1], alphabetical),
    set.remove_from(words[4], alphabetical),
    set.remove_batch([words[3]], alphabetical),
    set.remove_where(key => key < words[4]),
  ]
}

test "what comes only from a set can outlive whatever else the call was lent" {
  set = words_of("rain wind fog sun")
  expect ranges_of_set(set).map(keys => keys.join(" ")) == ["fog", "fog rain"]
  expect parts_of_set(set).map(part => part.keys.join(" ")) == ["fog rain", "sun wind"]
  expect cuts_of_set(words_of("f e d c b a")).map(cut => cut.keys.join(" "))
    == ["a", "b", "c", "f", "e", "d"]
}

type Initials = FlatMap<Str, Str>

fn ranges_of_map(map: Initials) -> List<[Entry<Str, Str>]> {
  line: Text = "fog rain"
  (fog, rain) = (line[..3], line[4..])
  [map.range(fog, rain, alphabetical), map.range_inclusive(fog, rain, alphabetical)]
}

fn values_of_map(take map: Initials) -> List<Str?> {
  line: Text = "fog rain"
  found: Str? = map.get(line[..3], alphabetical)
  [found, map.remove(line[4..], alphabetical)]
}

fn parts_of_map(map: Initials) -> List<Initials> {
  line: Text = "fog rain"
  [map.restricted_to(words_of(line), alphabetical), map.difference(words_of(line), alphabetical)]
}

fn cuts_of_map(take map: Initials) -> List<Initials> {
  line: Text = "b c d e f"
  words = line.words().list()
  [
    map.remove_before(words[0], alphabetical),
    map.remove_range(words[0], words[1], alphabetical),
    map.remove_range_inclusive(words[0], words[1], alphabetical),
    map.remove_from(words[4], alphabetical),
    map.remove_batch([words[3]], alphabetical),
    map.remove_where((key, _) => key == words[2]),
  ]
}

fn initials_of(text: Str) -> Initials {
  FlatMap.of(text.words().map(word => Entry { key: word, value: word[..1] }), alphabetical)
}

fn joined_values(entries: [Entry<Str, Str>]) -> Text { entries.map(entry => entry.value).join("") }

test "what comes only from a map can outlive whatever else the call was lent" {
  map = initials_of("rain wind fog sun")
  expect ranges_of_map(map).map(joined_values) == ["f", "fr"]
  expect values_of_map(map) == [some("f"), some("r")]
  expect parts_of_map(map).map(part => joined_values(part.entries)) == ["fr", "sw"]
  expect cuts_of_map(initials_of("f e d c b a")).map(cut => joined_values(cut.entries))
    == ["a", "b", "c", "f", "e", "d"]
}

fn without_articles(text: Str) -> Initials {
  var map = initials_of(text)
  articles: Text = "a an the"
  map.remove_batch(articles.words().list(), alphabetical)
  map
}

test "a map of borrowed keys can outlive a batch that was removed from it" {
  expect joined_values(without_articles("the cat sat").entries) == "cs"
}

fn without_first_letters(text: Str) -> (FlatSet<Str>, List<Str>) {
  var set = words_of(text)
  repeats = set.change_keys(alphabetical, word => word[1..])
  (set, repeats)
}

test "a new key can borrow from the same text as the old one" {
  (set, repeats) = without_first_letters("rain fog dog")
  expect set.keys.join(" ") == "ain og" and repeats.join(" ") == "og"
}

fn translated(text: Str, words: [Str]) -> FlatMap<Str, Str> {
  var map = FlatMap.of(text.words().map(word => Entry { key: word, value: word }), alphabetical)
  _ = map.change_keys(alphabetical, word => words[word.size])
  map
}

test "a new key can borrow from something else, in a map whose values are borrowed too" {
  map = translated("a to", ["zero", "one", "deux"])
  expect map.entries.map(entry => "{entry.key}={entry.value}") == ["deux=to", "one=a"]
}
