# flatsorted
Sorted maps and sets held in one contiguous array, for data that's read far more often than it changes. They have batch insertion, range slices, removal of many keys at once, a change of all the keys in place, and a galloping intersection and difference that stay cheap when one side is much larger.

Add the package with `stet add PATH/TO/THIS/FOLDER local/flatsorted`, and then:

```stet
import local/flatsorted { Entry, FlatMap, FlatSet }

fn ascending(a: Int, b: Int) -> Bool { a < b }

fn main() {
  // Which documents have both words?
  rain = FlatSet<Int>.of([40, 7, 19, 7], ascending)
  wind = FlatSet<Int>.of([3, 19, 25, 40], ascending)
  Console.print("{rain.intersection(wind, ascending).keys}")  // [19, 40]

  // Which have rain but not wind?
  Console.print("{rain.difference(wind, ascending).keys}")  // [7]

  // What were the readings from 8:00 up to 15:00?
  var readings = FlatMap<Int, F64>.new()
  readings.insert(6, 2.5, ascending)
  readings.insert_batch([Entry { key: 15, value: 9.5 }, Entry { key: 9, value: 4.5 }], ascending)
  for reading in readings.range(8, 15, ascending) {
    Console.print("{reading.key}:00 {reading.value}")  // 9:00 4.5
  }

  // Archive the morning's readings.
  archive = readings.remove_before(12, ascending)
  Console.print("{archive.size()} archived, {readings.size()} left")  // 2 archived, 1 left

  // The clock was an hour slow. No two times become the same, so nothing is handed back.
  _ = readings.change_keys(ascending, hour => hour + 1)
  Console.print("{readings.has(16, ascending)}")  // true
}
```
demo/main.stet is a longer example.

## The comparison
Each call that compares keys takes `before(a, b)`, which says whether `a` comes strictly before `b`. **Pass the same one to every call,** and for an intersection or a difference it has to be the one that built both sides. Two keys are the same key if neither comes before the other. It has to be a valid order, so use `<` or `>` and not `<=`, and keep NaN out of float keys. Nothing checks this. A wrong comparison never causes a panic, but may give wrong answers: by `<` a NaN is the same key as every other, so inserting one into a map overwrites the first entry's value. If a key could be NaN, compare `a.ordered_bits() < b.ordered_bits()`, which also tells -0.0 from 0.0.

## The types of keys and values
Keys and values can be of any type, including borrowed ones and those that can't be copied, with these exceptions. Each shows when you build.
- **A key can't be of a `must finish` type.**
- **A value can,** except in the calls that drop a value, which are `of` and `insert_batch`, and those that copy one, which are `restricted_to` and `difference`. For a batch, use `insert_batch_with`, and finish the value that you don't keep in its `combine`. You have to finish every value that a call hands back, and in the end give up the map by `into_entries`. That goes for a map that a removal hands back too.
- **If they're borrowed, an intersection of two maps can't outlive what either side borrows,** since its values may come from either. Nor can what `map_common` and `map_common_with_set` return. An intersection of two sets, `restricted_to` and `difference` can outlive their second side.

## The calls
Here n is the size of the map or set, or of the larger side, and m is that of the batch or the smaller side. `before` is left out.

| On a `FlatMap<K, V>` or a `FlatSet<K>` | What it does | Cost |
|-|-|-|
| `new()`, `of(list)` | Makes an empty one, or one from a list in any order | a sort |
| `size()`, `is_empty()` | Say how many keys there are | 1 |
| `map.entries`, `set.keys` | The array itself, to read | 1 |
| `map.into_entries()` | Gives up the map for that array, in ascending order, without copying it | 1 |
| `has(key)`, `find(key)` | Says whether a key is there, or gives its position | log n |
| `map.get(key)` | Returns the value, which you can edit in place | log n |
| `range(low, high)` | Borrows a slice, from `low` up to but not including `high` | log n |
| `range_inclusive(low, high)` | The same, including `high` | log n |
| `lower_bound(key)`, `upper_bound(key)` | The position of the first key that's at or after this one, or strictly after it. For an open range, write `set.keys[set.lower_bound(low, before)..]` | log n |
| `map.insert(key, value)`, `remove(key)` | On a map, they return the value that was there | n |
| `set.insert(key)`, `remove(key)` | On a set, they return whether it changed | n |
| `insert_batch(list)` | The same result as inserting each in turn | m log m + n |
| `map.insert_with`, `map.insert_batch_with` | Take a `combine` for repeated keys (below) | as above |
| `remove_range(low, high)`, `remove_range_inclusive(low, high)` | Take out what `range` or `range_inclusive` would show | log n, and one pass |
| `remove_before(high)`, `remove_from(low)` | Take out everything strictly before a key, or from a key on | log n, and one pass |
| `remove_batch(keys)` | Takes out these keys, which may be in any order, repeat or be absent | m log m + m log(1 + n/m), and one pass |
| `remove_where(test)` | Takes out what `test(key, value)` accepts, or on a set `test(key)`. It's asked once about each entry, in ascending order | n |
| `change_keys(change)` | Replaces each key with `change(key)`, and a map's values go along. It's asked once about each key, from the first to the last | n, and a sort unless the new keys strictly ascend |
| `intersection(other)` | The keys that are in both. On a map it takes a function that makes one value of the two | m log(1 + n/m) |
| `map.restricted_to(set)` | The entries whose keys are in the set | m log(1 + n/m) |
| `map_common(other, make)`, `map.map_common_with_set(set, make)` | A list of what `make` returns for each pair that matches. Unlike the two above, they don't need copyable keys | m log(1 + n/m) |
| `difference(set)` | A copy of the keys, or of a map's entries, that aren't in the set | m log(1 + n/m), and the copying |

- **A repeated key** keeps the key that was stored first, and gets the last value. To add values up instead, pass a `combine` such as `(edit total, take more) => { total += more }`. It starts from the stored value, and takes a batch's values in their order.
- **A slice** is a plain `[Entry<K, V>]` or `[K]` that borrows the array, so nothing is copied. It's empty if the ends are the wrong way round.
- **An intersection** costs the same whichever side comes first, and its keys are copied from the first.
- **A batch** only moves the entries from its lowest new key on, so it's cheap to append later keys or to change the values of keys that are there. It works in place, with temporary memory in proportion to the batch. As with any list, new keys now and then make the array outgrow its room and move as a whole. The room that it keeps goes by the number of keys, however often the batch repeats them. Any batch, even an empty one, also gives spare room back on the same terms as a removal (below), which then moves all the entries.
- **A removal by range, batch or test** hands back the stored keys and values that it took out, as a new map or set, which you may ignore if they can be copied. It only moves the entries from the lowest key that it takes out on, with temporary memory in proportion to the batch or to what it takes. If that leaves at most half of the most keys that there have been since room was last given back, it gives the spare room back, which moves the rest. `remove` keeps its room, and so does a removal that finds nothing. The next batch, even an empty one, gives that back on these terms.
- **Taking out one entry** by a range or a small batch takes about as long as `remove`, and at most one and a half times as long once a few thousand entries follow it. With fewer, the searches and the result's allocation show, at up to a few hundred nanoseconds. **For a few keys, `remove` on each still beats a batch:** among 86,400 entries, up to about 8 keys at the front or 16 all over, and among 10 million up to 2 or 6. It beats a range only for 2 keys.
- **`change_keys`** needs no extra memory if the new keys still strictly ascend, as when times all move by an hour. Otherwise it sorts them, with temporary memory in proportion to the whole map or set. The function is given the old key to keep, so it can also edit that and give it back, as in `(take key) => { … }`.
- **If `change_keys` makes keys the same,** they count as a repeated key: the first stays, with the last value, just as `of` would have it. It returns a list of the others in ascending order, on a map each with the value that it replaced. So rounding 6=a, 9=b, 12=c down to tens leaves 0=b, 10=c and hands back 0=a. Those keys and values would otherwise be lost, so you have to use the list or write `_ =`, on a set as on a map. Spare room is given back as for a removal.
- **`==`** compares two maps' entries, or two sets' keys. To use a whole map or set as a key of std's `Map` or `Set`, use its `entries` or `keys`.

## Speed
Build a benchmark with `stet build bench/load.stet -o tmp/load`. On one machine, whose times vary by a fifth from run to run:

| `tmp/load …` | What it does | Time | Peak memory |
|-|-|-:|-:|
| `search` | Builds 2,000 sets from 41 million unsorted Ints | 1.0 s | 360 MB, of which 305 are keys |
| | Intersects 4,000 pairs of them, from alike in size to 2,000 to 1 | 3.4 s | |
| `weather` | Grows a log to 10 million readings, 1,000 at a time with 1% late | 0.5 s | 158 MB, of which 156 are entries |
| | Takes 300 batches of corrections | 0.5 s | |
| | Answers 3 million lookups | 0.6 s | |
| | Adds up a million ranges of 600 readings | 1.1 s | |
| `words` | Counts 8 million words, in batches of 100,000 | 2.0 s | 57 MB, mostly the input |
| | Looks up 4 million words among 300,000 | 1.8 s | |

With Text keys, most of the time goes to the comparisons. bench/odd.stet times tiny and unusual inputs, and bench/main.stet intersects 8.8 million random Int keys with a second set:

| Keys in the second set | `intersection` | A plain scan |
|-:|-:|-:|
| 1,000 | 0.03 ms | 4 ms |
| 100,000 | 2 ms | 6 ms |
| 8.8 million | 35 ms | 110 ms |

bench/removal.stet times removals from a map of 10 million entries, and differences:

| What it does | Time |
|-|-:|
| Removes the oldest 86,400 | 50 ms |
| Removes a shuffled batch of 100,000, or as many by a test | 120 ms |
| Removes a shuffled batch of 5 million. Most of that is the sort, which is slower than `insert_batch`'s because the keys are only borrowed | 1.7 s |
| Takes 3.9 million keys minus 2.2 million, whose intersection takes 23 ms | 38 ms |

bench/window.stet adds a reading to a map of 86,400 and takes out the oldest. 5,000 such steps take 170 ms, whether by `remove`, `remove_before` or a `remove_batch` of one key.

bench/rekey.stet times `change_keys` on a map of 10 million entries:

| The new keys | Time |
|-|-:|
| Are an hour later | 50 ms |
| Are in reverse order | 95 ms |
| Are rounded to the minute, so that 59 in 60 are handed back | 220 ms |
| Are shuffled | 800 ms |

## What's proved
The package's own code never panics, and a batch's merge, an intersection and a removal's closing of its gaps always end.

The proofs hold for maps and sets of any size, but not for every type at once. proved.stet uses one sample type of key, in which two keys can differ and still tie, or count as the same. The rules below are about calls that return, and unless a rule says otherwise, the functions that you pass must have no side effects.

With a valid comparison that's the same in every call:
- The keys are strictly ascending in a map or a set that's new or comes from `of`. If they are, they still are after an insertion, a removal or a batch, and so are those of an intersection, a difference and what a removal hands back.
- A lookup finds what a search from the start would, and a range has exactly the entries between its ends.
- `insert` and `remove` do what they say to their key, and leave every other key as it was. Assigning through `get` changes that key's value, and nothing else.
- `insert_batch` and `of` give exactly the map or set that calling `insert` on each entry would. Of keys that tie, the first that was given stays, and it has the last value.
- For one sample `combine`, `insert_with` changes only its key's value, to what `combine` makes of it, and `insert_batch_with` gives exactly what calling `insert_with` on each entry would.
- `intersection` and `restricted_to` have exactly the keys that are on both sides, as the first side has them, with the right values. For two maps, that's with one sample function for making the values.
- With a `make` that returns both of its arguments, `map_common` and `map_common_with_set` give exactly the pairs that match, in order.
- A removal by range, batch or test hands back exactly the stored entries that were asked for, and leaves exactly the others, all unchanged. `remove_batch` leaves what calling `remove` on each key would.
- `difference` has exactly the first side's entries whose keys aren't in the second, which are those that an intersection leaves out.
- After `change_keys` the keys are just the new ones, and strictly ascend even if its function upset their order. If some become the same, the first stays, with the last value.
- Looking up an entry's new key then finds its value, unless a later entry got the same key. In that case the value is handed back with that key. A map hands nothing back if no two keys become the same.

Even with a comparison that isn't valid, or isn't the one that built the map or set:
- After a removal by range, batch or test, each entry is either still there or handed back, and never both.
- After `change_keys`, so is each new key and each value, though a value may then be with another entry's key.
- `into_entries` gives exactly the map's entries, in their order.
- `change_keys` asks about each stored key once, from the first to the last, and about no other. That's proved with a function whose one side effect is to list what it's asked.

The compiler's types show that no call can drop a value that must be finished, and what each result may outlive. That holds for every type, comparison and function, though a panic in a function of yours finishes nothing.

`stet add` proves again that the package never panics, which takes a few minutes the first time.

## What's only tested
- The costs. Tests count the comparisons of lookups, ranges, batches, removals, changes of keys, intersections and differences. Lookups and ranges go up to 2 million keys, and intersections to 70,000 on the smaller side. test/moves.sh limits the work of a batch or a removal, so that it can't shift the array once for each key, or move entries ahead of the lowest that it adds or takes out, unless it gives room back. It also keeps the work of moving every key up linear, and that of taking out one entry within one and a half times that of `remove`, which test/window.sh checks by the clock. test/intersection_work.sh limits that of an intersection, and of a small side minus a large one, so that they can't copy or walk the larger side.
- The memory that a batch, a removal, an intersection or a difference leaves behind, that `into_entries` copies nothing, and that `==` ignores spare room.
- That `change_keys` allocates nothing if the keys keep their order, the memory that it leaves behind if they become the same, and the order of what it hands back.
- That `remove_where` asks about each entry once, in ascending order.
- Other functions for `combine` and `make`. They run the code that's proved above.
- Other functions that have side effects, such as one that takes new keys from a counter, keys and values that are borrowed or can't be copied, and values that must be finished.
- Which programs are refused. test/refused.sh tries to ignore what `change_keys` hands back, and to drop a value that must be finished. test/ignorable.sh checks that only an insertion's or a removal's result may be ignored.
- That `insert_batch_with` stores each value or gives it to `combine`, even if the comparison isn't valid. `insert` and `insert_batch` may then overwrite another key's value.

test/answers.sh also checks the answers of bench/load.stet, bench/odd.stet, bench/removal.stet and bench/rekey.stet at full size. slow/install.sh adds the package to a new project and builds with it. `stet test` doesn't run that one, so run it from this folder after changing a claim.
