# Reviews

## 2027-01-07, at a8d16d4
One small bug, a kind of type that's refused. No wrong answer, lost data, panic or slow case was found with a valid comparison.

### Bug: a key or a value can't be of a `must finish` type
```stet
import local/flatsorted { Entry, FlatMap }

unique type Hold { car: Int } must finish

fn shift(edit holds: FlatMap<Int, Hold>) -> List<Entry<Int, Hold>> {
  holds.change_keys((a, b) => a < b, time => time + 3600)
}

fn main() {}
```
- **The right answer:** it builds. SPEC.md says "Users bring any key and value types", and README.md that they "can be of any type, including … those that can't be copied". The ticket says the same of `change_keys`. Nothing here drops a Hold, and std's `List<Hold>` and `Map<Int, Hold>` both work.
- **What it did:** `stet build` fails with `unmet-trait: A type argument of FlatMap<Int, Hold> contains a value that must be finished`. `Entry<Int, Hold>` and `FlatSet<Hold>` are refused in the same way. It shows at build time, so no data is at risk. If the owner doesn't need such types, README.md should name the exception.

### For the owner to decide
These are all as README.md or NOTES.md says, but could hurt a user.
1. **When two keys become the same, a lookup finds another entry's value,** against the ticket's "must hold" 2. Setting the clock back by 3 from 12 on turns 6=a, 9=b, 12=c, 15=d into 6=a, 9=c, 12=d, and hands back 9=b. The old keys are gone, so the result doesn't say how to undo it. README.md's example writes `_ =`, and a caller who copies that loses b without a word. This is the open question in NOTES.md.
2. **On a set, that loss doesn't even take `_ =`.** A set of the records (10, "x") and (11, "y"), ordered by their numbers, keeps only (1, "x") once those are divided by 10. Ignoring what's handed back builds with no warning.
3. **A NaN key puts values under the wrong keys,** if floats are compared by `<`. Taking the square roots of the keys of -1=a, 4=b, 9=c leaves NaN=b, 3=c and hands back 2=a. A batch of NaN=n turns 1=a, 4=b into 1=a, 4=n, and b is lost.
4. **Keys that change their order can cost a second copy of the map.** Swapping each key with its neighbor allocated 16 MB for a 16 MB map, where adding 3,600 allocated nothing. Making all the keys of a 160 MB map the same peaked at 393 MB.

### What was tried
All of it was from a new project, after `stet add`.
- 60,000 random steps against a plain model, on maps and sets with Text values and keys that tie, in batches of up to half a million. They mixed batches, removals, intersections, differences and nine ways of changing the keys, and checked what was asked and what was handed back, in order.
- The ticket's case 6 (54 ms, and the right answers), and eight ways of upsetting the order of 10 million keys (at most 0.35 s). README.md's example prints what it says.
- `change_keys` on times, floats, tuples, optionals, ranged Ints, and borrowed text, slices and records. Values were sets, nested FlatSets, open files, 64 KB arrays, and a type with a cleanup, which ran once for each.
- Functions that count, read a file or panic. One that fails, reads the set that's being changed, or gives a key that would dangle is refused at build time.
- A caller under `must not panic`, and one with a claim of its own about `change_keys`. Both prove.
- 400 intersections in both orders, with clustered and spread keys, of up to 2 million. None took more than 6 m log2(1 + n/m) comparisons.

## 2027-01-07, at 5f38e65
A second review of the same code, of what the one above left out. No new bug was found. The bug above is still open.

### For the owner to decide
None of these is plainly against SPEC.md, but each could hurt a user.
1. **Sides that were built with different comparisons give a wrong answer, with no warning.** The set 1 to 5 ordered by `<`, and the same keys ordered by `>`, have the intersection 5 and the difference 1, 2, 3, 4. Writing `<=` for `<` makes a set of 1, 2, 2, 3 in which `has(2)` is false. README.md says that nothing checks this.
2. **A small `remove_batch` is much slower than `remove` on each key.** Keeping a window of 86,400 readings through 86,400 steps, each of which adds one and drops the oldest, takes 3.7 s by `remove`, 12 s by `remove_before` and 47 s by a `remove_batch` of one key. At that size `remove` still wins for 20 scattered keys, and among 10 million for 5. It's the one pass that README.md promises, but nothing there tells a user which call to choose.
3. **An intersection of borrowed keys can't outlive its second side,** though README.md says that its keys are copied from the first. Narrowing a `FlatSet<Str>` in a loop, by `words = words.intersection(words_of_this_line, before)`, doesn't build (`borrow-escapes`). Nor does `restricted_to`. A `difference` can outlive its second side, so `a.difference(a.difference(b, before), before)` gets round it, for the price of copying.
4. **A batch keeps the room that `remove` left.** Ten maps of 2 million entries, each cut to five by `remove` and then given a batch of one, peaked at 339 MB. With a `remove_from` as well it was 63 MB. README.md says that `remove` keeps its room, but NOTES.md's rule 11 says with no exception that a batch leaves memory in proportion to its result.

### What was tried
The callers were in a new project, after `stet add`.
- Batches, lookups, inclusive ranges, removals, intersections and differences against a table of known answers, with 16 types of key drawn from up to 1.3 million values. They included Bool, u8, i128, the ends of Int, tiny floats, 3-byte arrays, text with a zero byte, wide records, Frozen values and points ordered by a computed distance. A smaller run as JavaScript passed too.
- A first batch with 0.0 and -0.0, keys and values of no size, optional values, values of a megabyte, constant and Frozen maps, and a trie that's made of maps and merged by a `combine` that recurses.
- Upsetting the order from outside, through `entries`, `keys`, a slice or a record literal, and keeping a slice or a borrowed value for too long. Each is refused at build time. Passing a set its own keys gives the right answer, or is refused.
- Times for batches of 1 to 8 million keys at the front, all over and at the end of 4 million, for removing from one to nearly all of them, for a million calls that change nothing, and for sets inside a map. All grew as README.md says.
- Six wrong comparisons, such as `<=`, always true and a cycle, on up to 600,000 keys. Every call returned, and `insert_batch_with` and `remove_batch` lost no value.
- A comparison that waits, eight tasks that read one set, and 500 that add batches to one map through a shared port.
- A caller's own claim that a batch keeps the keys ascending, which proves, and a `stet release` of README.md's example.
- `stet publish` of a copy, which passes. It warns that importers can't assume some claims on batches and differences without proving them, that algorithms/intersect.tests imports by a path that a package can't use, and that there's no LICENSE.
