# Notes

## Open questions about the spec
None.

## Rules that must always hold
These hold for any comparison, even one that's wrong or changes from call to call.

1. **Nothing panics.** A wrong comparison isn't checked and may give wrong answers, but it never causes a panic.
2. **Nothing that I stored is lost unless I say so.** After a removal by range, batch or test, every entry that I had is either still there or handed back, unchanged, and never both. So is each new key and each value after `change_keys`, and I have to use or discard what that hands back. No call ever drops a value that must be finished.
3. **My function is asked once.** A removal's test and the function given to `change_keys` are each asked exactly once about each entry that I had, from the first to the last, and about no other.

The rest are for a valid comparison that's the same in every call.

4. **Keys are always strictly ascending,** so no key is there twice. That includes what a removal hands back, a difference, and what `change_keys` leaves, whatever its function does.
5. **A lookup finds what I put under that key,** and changing one key never loses or alters another. After `change_keys`, an entry's new key finds the value that it had before. The one exception is when keys become the same: the first stays with the last value, and the others are handed back.
6. **A batch gives the same result as one by one,** whether it's inserted or removed.
7. **A call picks exactly the entries that I asked for.** A range has every entry between its ends, and no other. A removal takes out just its range, its batch or what its test accepts. An intersection has exactly the keys that a plain scan would find, and a difference has exactly the entries of its first side that the intersection leaves out.
8. **Big data stays cheap.**
   - Lookups and a range's ends take logarithmic time, and a batch costs its sort and one merge.
   - An intersection is at most linear in the smaller side and logarithmic in the larger, in either order. A difference costs that and the copying of its result, and removing a batch costs that, its sort and one pass.
   - No removal shifts the array once for each key. Entries ahead of the lowest key taken out stay where they are, unless room is being given back, and a removal that finds nothing moves nothing.
   - Taking out one entry by range or by a small batch takes at most one and a half times as long as removing its key. That limit is about the shifting, so it allows a small fixed cost, and any giving back of room.
   - `change_keys` takes linear time and no extra memory if the new keys still strictly ascend. Otherwise it also costs a sort.
9. **Memory is in proportion to the keys.** That holds after any batch is inserted, even an empty one, whatever I did before. It holds for the result of an intersection or a difference, however large its input. Once a removal by range, batch or test has taken something out, or `change_keys` has handed something back, it holds both for what stays and for what's handed back.

## Other rules
- `insert_batch_with` calls `combine` in order of key, and for each key in the batch's order. Only a `combine` with side effects can tell that from one-by-one insertion.
