// Changes of all the keys. set.tests also compares them with the model.
import flatsorted { FlatSet }
import ./model { ascending }

test "a set's document numbers go up by a million" {
  var set = FlatSet<Int>.of([7, 19, 40], ascending)
  set.change_keys(ascending, number => number + 1_000_000)
  expect set.keys == [1_000_007, 1_000_019, 1_000_040]
  expect set.intersection(FlatSet.of([19, 1_000_019], ascending), ascending).keys == [1_000_019]
}

fn descending(a: Int, b: Int) -> Bool { a > b }

test "the comparison decides which key is the first" {
  var set = FlatSet<Int>.of([40, 19, 7, 3], descending), asked = List<Int>()
  set.change_keys(descending, key => {
    asked.push(key)
    2 * key
  })

  expect set.keys == [80, 38, 14, 6] and asked == [40, 19, 7, 3]
}

fn ignoring_case(a: Text, b: Text) -> Bool { a.lower_ascii() < b.lower_ascii() }

test "a new key takes the old one's place even if the two tie" {
  var set = FlatSet<Text>.of(["Fog", "rain", "Wind"], ignoring_case)
  set.change_keys(ignoring_case, word => word.lower_ascii())
  expect set.keys == ["fog", "rain", "wind"]
}

test "an empty set stays empty, and the function is never asked" {
  var set = FlatSet<Int>.new()
  expect set.change_keys(ascending, _ => panic("it was asked")).is_empty()
  expect set.is_empty()
}

test "a set's new keys are sorted, and of those that become the same the first stays" {
  var set = FlatSet<Text>.of(["1 wind", "2 FOG", "3 rain", "4 fog", "5 Fog"], ignoring_case)
  expect set.change_keys(ignoring_case, line => line[2..]) == ["fog", "Fog"]
  expect set.keys == ["FOG", "rain", "wind"]
}

fn alphabetical(a: Str, b: Str) -> Bool { a < b }

fn without_first_letters(text: Str) -> (FlatSet<Str>, List<Str>) {
  var set = FlatSet.of(text.words().list(), alphabetical)
  repeats = set.change_keys(alphabetical, word => word[1..])
  (set, repeats)
}

test "a new key can borrow from the same text as the old one" {
  (set, repeats) = without_first_letters("rain fog dog")
  expect set.keys.join(" ") == "ain og" and repeats.join(" ") == "og"
}
