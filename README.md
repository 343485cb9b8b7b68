# flatsorted
This Stet package has a sorted map, `FlatMap`, and a sorted set, `FlatSet`, for data that's read far more often than it changes. Each keeps its entries in one array, in order of key. Lookups and ranges are quick, and an intersection stays cheap when one side is much larger than the other. Adding or removing one key may shift the whole array, so it's best to make changes in batches.

A search engine could use it to intersect lists of document numbers, and a weather station to pull out the readings between two times.

## Getting started
Run `stet add PATH/TO/THIS/FOLDER local/flatsorted` in your project. The first one proves again that the package never panics, which takes some seconds. Proving its other claims too, by `stet prove deps`, is optional and takes minutes.

This program then runs as shown:

```stet
import local/flatsorted { Entry, FlatMap, FlatSet }

fn ascending(a: Int, b: Int) -> Bool { a < b }

fn main() {
  // Each word has the set of documents that it's in.
  rain = FlatSet<Int>.of([40, 7, 19, 7], ascending)
  wind = FlatSet<Int>.of([3, 19, 25, 40], ascending)
  Console.print("rain and wind: {rain.intersection(wind, ascending).keys}")
  Console.print("rain but not wind: {rain.difference(wind, ascending).keys}")

  // Add readings by the hour, singly or in a batch, and look one up.
  var readings = FlatMap<Int, F64>.new()
  readings.insert(6, 2.5, ascending)
  readings.insert_batch([Entry { key: 15, value: 9.5 }, Entry { key: 9, value: 4.5 }], ascending)
  if readings.get(6, ascending) is some(degrees) { Console.print("at dawn: {degrees}") }

  // Read those from 8:00 up to but not including 15:00.
  for reading in readings.range(8, 15, ascending) {
    Console.print("at {reading.key}:00: {reading.value}")
  }

  // Take out the morning's readings, which are handed back as a new map.
  archive = readings.remove_before(12, ascending)
  Console.print("{archive.size()} archived, {readings.size()} left")

  // The clock was an hour slow. If two hours became the same, one entry would be handed back.
  displaced = readings.change_keys(ascending, hour => hour + 1)
  Console.print("{displaced.size} displaced, has 16:00: {readings.has(16, ascending)}")
}
```
It prints:
```text
rain and wind: [19, 40]
rain but not wind: [7]
at dawn: 2.5
at 9:00: 4.5
2 archived, 1 left
0 displaced, has 16:00: true
```
demo/main.stet is a longer example.

Each call that compares keys takes a function `before(a, b)`, like `ascending` above, which says whether `a` comes strictly before `b`. **Pass the same one to every call,** and use `<` or `>` in it, never `<=`. Nothing checks this, and a wrong comparison may give wrong answers.

If you insert a key that's already there, the stored key stays and gets the new value. To add the values up instead, call `insert_with` or `insert_batch_with` with a `combine` such as `(edit total, take more) => { total += more }`.

## The calls
These work on both a `FlatMap<K, V>` and a `FlatSet<K>`, unless they start with `map.` or `set.`, and `before` is left out. In the costs, n is the size of the map or set, or of the larger side, and m is that of the batch or the smaller side.

| To read | What it does | Cost |
|-|-|-|
| `size()`, `is_empty()` | They say how many keys there are. | 1 |
| `map.entries`, `set.keys` | This is the array itself, which you can only read. | 1 |
| `has(key)`, `find(key)` | They say whether a key is there, or give its position. | log n |
| `map.get(key)` | It returns the value, which you can edit in place. | log n |
| `range(low, high)`, `range_inclusive(low, high)` | They borrow the slice from `low` up to `high`. Only the second includes `high`. | log n |
| `lower_bound(key)`, `upper_bound(key)` | They give the position of the first key that's at or after this one, or strictly after it. | log n |

| To build or change | What it does | Cost |
|-|-|-|
| `new()`, `of(list)` | They make an empty one, or one from a list in any order. | a sort |
| `map.insert(key, value)`, `set.insert(key)`, `remove(key)` | A map returns the value that was there, and a set returns whether it changed. | n |
| `insert_batch(list)` | It gives the same result as inserting each in turn. | m log m + n |
| `map.insert_with`, `map.insert_batch_with` | They also take a `combine` for repeated keys. | as without it |
| `change_keys(change)` | It replaces each key with `change(key)`, and a map's values go along. | n, and a sort unless the new keys strictly ascend |
| `map.into_entries()` | It gives up the map for its array, in ascending order, without copying it. | 1 |

| To take many out, and get them back | What it takes out | Cost |
|-|-|-|
| `remove_range(low, high)`, `remove_range_inclusive(low, high)` | They take what `range` or `range_inclusive` would show. | log n, and one pass |
| `remove_before(high)`, `remove_from(low)` | They take everything strictly before a key, or from a key on. | log n, and one pass |
| `remove_batch(keys)` | It takes these keys, which may be in any order, repeat or be absent. | m log m + m log(1 + n/m), and one pass |
| `remove_where(test)` | It takes what `test(key, value)` accepts, or on a set `test(key)`. | n |

| To compare two | What it returns | Cost |
|-|-|-|
| `intersection(other)` | It returns the keys that are in both. On maps, you pass a function that makes one value of the two. | m log(1 + n/m) |
| `map.restricted_to(set)` | It returns the entries whose keys are in the set. | m log(1 + n/m) |
| `map_common(other, make)`, `map.map_common_with_set(set, make)` | They list what `make` returns for each pair that matches. Unlike the two above, they don't need copyable keys. | m log(1 + n/m) |
| `difference(set)` | It returns a copy of the keys, or of a map's entries, that aren't in the set. | m log(1 + n/m), and the copying |

## What's proved
- **No panics.** The package's own code never panics.
- **Ending.** A batch's merge, an intersection and a removal's closing of its gaps always end.

The rules below are proved for maps and sets of any size, but not for every type at once. The proofs use one sample type of key, in which two keys can differ and still tie, or count as the same. They're about calls that return, and unless a rule says otherwise, the functions that you pass must have no side effects. The top of proved.stet lists each rule's claims under its name.

With a valid comparison that's the same in every call:
- **Order.** The keys are strictly ascending in a map or a set that's new or comes from `of`. If they are, they still are after an insertion, a removal or a batch, and so are those of an intersection, a difference and what a removal hands back.
- **Lookups.** A lookup finds what a search from the start would, and a range has exactly the entries between its ends.
- **One key.** `insert` and `remove` do what they say to their key, and leave every other key as it was. Assigning through `get` changes that key's value, and nothing else.
- **Batches.** `insert_batch` and `of` give exactly the map or set that calling `insert` on each entry would. Of keys that tie, the first that was given stays, and it has the last value.
- **Combining.** For one sample `combine`, `insert_with` changes only its key's value, to what `combine` makes of it, and `insert_batch_with` gives exactly what calling `insert_with` on each entry would.
- **Intersections.** `intersection` and `restricted_to` have exactly the keys that are on both sides, as the first side has them, with the right values. For two maps, that's with one sample function for making the values.
- **Matching pairs.** With a `make` that returns both of its arguments, `map_common` and `map_common_with_set` give exactly the pairs that match, in order.
- **Differences.** `difference` has exactly the first side's entries whose keys aren't in the second, which are those that an intersection leaves out.
- **Removals.** A removal by range, batch or test hands back exactly the stored entries that were asked for, and leaves exactly the others, all unchanged. `remove_batch` leaves what calling `remove` on each key would.
- **New keys.** After `change_keys` the keys are just the new ones, and strictly ascend even if its function upset their order. If some become the same, the first stays, with the last value.
- **Their values.** Looking up an entry's new key then finds its value, unless a later entry got the same key. In that case the value is handed back with that key. A map hands nothing back if no two keys become the same.

Even with a comparison that isn't valid, or isn't the one that built the map or set:
- **Nothing is lost.** After a removal by range, batch or test, each entry is either still there or handed back, and never both. After `change_keys`, so is each new key and each value, though a value may then be with another entry's key.
- **Giving up a map.** `into_entries` gives exactly the map's entries, in their order.
- **Asking once.** `change_keys` asks about each stored key once, from the first to the last, and about no other. That's proved with a function whose one side effect is to list what it's asked.

The compiler's types also show that no call can drop a value that must be finished, and what each result may outlive. That holds for every type, comparison and function, though a panic in a function of yours finishes nothing.

## What's only tested
- The costs are only tested, by counting comparisons and work. Those tests go up to 2 million keys for lookups and ranges, and to 70,000 on the smaller side for intersections.
- So is the memory that a call leaves behind. Tests also check that `into_entries` copies nothing, that `change_keys` allocates nothing if the keys keep their order, and that `==` ignores spare room.
- They check that `remove_where` asks about each entry once, in ascending order, and check the order of what `change_keys` hands back.
- They try other functions for `combine` and `make`, which run the code that's proved above, and other functions that have side effects, such as one that takes new keys from a counter.
- They try keys and values that are borrowed or can't be copied, and values that must be finished.
- They check that `insert_batch_with` stores each value or gives it to `combine`, even if the comparison isn't valid.
- They check which programs are refused, such as one that ignores what `change_keys` hands back or drops a value that must be finished.

## The fine print

### The comparison
- Two keys are the same key if neither comes before the other.
- An intersection or a difference needs the comparison that built both sides.
- A comparison that isn't a valid order never causes a panic, but `insert` and `insert_batch` may then overwrite another key's value.
- Keep NaN out of float keys that you compare by `<`. A NaN is then the same key as every other, so inserting one into a map overwrites the first entry's value. If a key could be NaN, compare `a.ordered_bits() < b.ordered_bits()`, which also tells -0.0 from 0.0.

### The types of keys and values
Keys and values can be of any type, including borrowed ones and those that can't be copied, with these exceptions. Each shows when you build.
- A key can't be of a `must finish` type.
- A value can, except in the calls that drop a value, which are `of` and `insert_batch`, and those that copy one, which are `restricted_to` and `difference`. For a batch, use `insert_batch_with`, and finish the value that you don't keep in its `combine`. You have to finish every value that a call hands back, and in the end give up the map by `into_entries`. That goes for a map that a removal hands back too.
- If keys or values are borrowed, an intersection of two maps can't outlive what either side borrows, since its values may come from either. Nor can what `map_common` and `map_common_with_set` return. An intersection of two sets, `restricted_to` and `difference` can outlive their second side.

### Reading and comparing
- A slice is a plain `[Entry<K, V>]` or `[K]` that borrows the array, so nothing is copied. It's empty if the ends are the wrong way round. For an open range, write `set.keys[set.lower_bound(low, before)..]`.
- An intersection costs the same whichever side comes first, and its keys are copied from the first.
- `==` compares two maps' entries, or two sets' keys. To use a whole map or set as a key of std's `Map` or `Set`, use its `entries` or `keys`.

### Batches
- `combine` starts from the stored value, and takes a batch's values in their order.
- A batch only moves the entries from its lowest new key on, so it's cheap to append later keys or to change the values of keys that are there. It works in place, with temporary memory in proportion to the batch.
- As with any list, new keys now and then make the array outgrow its room and move as a whole. The room that it keeps goes by the number of keys, however often the batch repeats them.

### Removals
- A removal by range, batch or test hands back the stored keys and values that it took out, as a new map or set. You may ignore that if they can be copied.
- It only moves the entries from the lowest key that it takes out on, with temporary memory in proportion to the batch or to what it takes.
- Taking out one entry by a range or a small batch takes about as long as `remove`, and at most one and a half times as long once a few thousand entries follow it. With fewer, the searches and the result's allocation show, at up to a few hundred nanoseconds.
- For a few keys, `remove` on each still beats a batch. Among 86,400 entries that's up to about 8 keys at the front or 16 all over, and among 10 million it's up to 2 or 6. It beats a range only for 2 keys.

### Changing the keys
- `change_keys` needs no extra memory if the new keys still strictly ascend, as when times all move by an hour. Otherwise it sorts them, with temporary memory in proportion to the whole map or set.
- Your function is given the old key to keep, so it can also edit that and give it back, as in `(take key) => { … }`.
- If keys become the same, the first stays, with the last value, just as `of` would have it. The call returns a list of the others in ascending order, on a map each with the value that it replaced. So rounding 6=a, 9=b, 12=c down to tens leaves 0=b, 10=c and hands back 0=a.
- Those keys and values would otherwise be lost, so you have to use the list or write `_ =`, on a set as on a map.

### Spare room
A call gives spare room back if it leaves at most half of the most keys that there have been since room was last given back. That moves all the entries that are left.
- Inserting any batch does so, even an empty one. So does a removal by range, batch or test, or `change_keys`, that takes something out.
- `remove` keeps its room, and so does a removal that finds nothing. The next batch gives that back on the same terms.

## Speed
Build a benchmark with `stet build bench/load.stet -o tmp/load`. On one machine, whose times vary by a fifth from run to run:

| `tmp/load …` | What it does | Time | Peak memory |
|-|-|-:|-:|
| `search` | Builds 2,000 sets from 41 million unsorted Ints | 1.0 s | 360 MB, of which 305 are keys |
| | Intersects 4,000 pairs of them, from alike in size to 2,000 to 1 | 3.4 s | |
| `weather` | Grows a log to 10 million readings, 1,000 at a time with 1% late | 0.5 s | 158 MB, of which 156 are entries |
| | Takes 300 batches of corrections | 0.5 s | |
| | Answers 3 million lookups | 0.6 s | |
| | Adds up a million ranges of 600 readings | 1.1 s | |
| `words` | Counts 8 million words, in batches of 100,000 | 2.0 s | 57 MB, mostly the input |
| | Looks up 4 million words among 300,000 | 1.8 s | |

With Text keys, most of the time goes to the comparisons. bench/odd.stet times tiny and unusual inputs, and bench/main.stet intersects 8.8 million random Int keys with a second set:

| Keys in the second set | `intersection` | A plain scan |
|-:|-:|-:|
| 1,000 | 0.03 ms | 4 ms |
| 100,000 | 2 ms | 6 ms |
| 8.8 million | 35 ms | 110 ms |

bench/removal.stet times removals from a map of 10 million entries, and differences:

| What it does | Time |
|-|-:|
| Removes the oldest 86,400 | 50 ms |
| Removes a shuffled batch of 100,000, or as many by a test | 120 ms |
| Removes a shuffled batch of 5 million. Most of that is the sort, which is slower than `insert_batch`'s because the keys are only borrowed | 1.7 s |
| Takes 3.9 million keys minus 2.2 million, whose intersection takes 23 ms | 38 ms |

bench/window.stet adds a reading to a map of 86,400 and takes out the oldest. 5,000 such steps take 170 ms, whether by `remove`, `remove_before` or a `remove_batch` of one key.

bench/rekey.stet times `change_keys` on a map of 10 million entries:

| The new keys | Time |
|-|-:|
| Are an hour later | 50 ms |
| Are in reverse order | 95 ms |
| Are rounded to the minute, so that 59 in 60 are handed back | 220 ms |
| Are shuffled | 800 ms |

## Working on the package
flatsorted.stet and its parts are the package, and algorithms/ has the searches and loops that they use, with their lemmas. proved.stet and laws/ have the laws. NOTES.md lists the rules that any change has to keep.

`stet prove --thorough` runs the proofs. `stet test --thorough --scripts` runs the tests in tests/, and these scripts in test/:

| Script | What it checks |
|-|-|
| moves.sh | A batch or a removal doesn't shift the array once for each key, or move entries ahead of the lowest that it adds or takes out, unless it gives room back. Moving every key up takes linear work, and taking out one entry takes at most one and a half times the work of `remove`. |
| window.sh | That last limit also holds by the clock. |
| intersection_work.sh | An intersection, or a small side minus a large one, doesn't copy or walk the larger side. |
| answers.sh | bench/load.stet, odd.stet, removal.stet and rekey.stet give the right answers at full size. |
| memory.sh | Room is given back at full size. |
| refused.sh, ignorable.sh | Programs that could lose something are refused, and only an insertion's or a removal's result may be ignored. |
| readme.sh | The example above prints what this page says. |

slow/install.sh adds the package to a new project and builds with it. `stet test` doesn't run that one, so run it from this folder after changing a claim or a loop. If a guard or the end of a loop can only be shown from the claims, a user's first `stet add` takes minutes, or fails.
