# Notes

## Open questions about the spec
- Is the limit of one and a half times `remove` (rule 17) also meant where `remove` has almost nothing to shift, as for the last key or in a tiny map? There `remove` is little more than one search, while a range needs two, a batch one for each of its keys, and both allocate what they hand back. We took the limit to be about the shifting, and README.md gives the fixed cost.

## Rules that must always hold
1. A wrong or changed comparison isn't checked, and may give wrong answers. But it never causes a panic, a removal still loses no entry, and `change_keys` no key or value.

The rest are for a valid comparison that's the same in every call.

2. Keys are always strictly ascending, so no key is there twice. That includes what a removal hands back, a difference, and what `change_keys` leaves, whatever its function does.
3. A lookup finds what I put under that key, and changing one key never loses or alters another.
4. Inserting or removing a batch gives the same result as inserting or removing its entries one by one.
5. A range has every entry between its ends, and no other.
6. An intersection has exactly the keys that a plain scan would find, and a difference has exactly the entries of its first side that the intersection leaves out.
7. After a removal by range, batch or test, every entry that I had is either still there or handed back, unchanged, and never both. Those handed back are exactly the ones that I asked for.
8. A removal's test is asked exactly once about each entry, in ascending order.
9. Big data stays cheap. Lookups and a range's ends take logarithmic time, a batch costs its sort and one merge, and an intersection is at most linear in the smaller side and logarithmic in the larger, in either order. A difference costs that and the copying of its result. Removing a batch costs its sort, an intersection and one pass.
10. No removal shifts the array once for each key. Entries ahead of the lowest key taken out stay where they are, unless room is being given back, and a removal that finds nothing moves nothing.
11. After any batch is inserted, even an empty one, the memory kept is in proportion to the keys that are there, whatever I did before. An intersection or a difference leaves memory in proportion to the keys in its result, and not to its input. Once a removal by range, batch or test has taken something out, what stays and what's handed back each keep memory in proportion to their own keys. So do they once `change_keys` has handed something back.
12. `change_keys` asks its function exactly once about each key that I had, from the first to the last, and about no other. That holds for any comparison.
13. After `change_keys`, looking up an entry's new key finds the value that it had before, unchanged. The one exception is a value whose new key is also that of a later entry, and that value is handed back.
14. If the new keys still strictly ascend, `change_keys` takes linear time and no extra memory. Otherwise it also costs a sort.
15. A change of keys never drops something that I stored unless I say so. When keys become the same, the first stays with the last value, and I have to use or discard the others that are handed back.
16. No call ever drops a value that must be finished. That holds for any comparison.
17. A removal by range or by a small batch that takes out one entry takes at most one and a half times as long as removing its key, apart from a small fixed cost and any giving back of room.

## Other rules
- `insert_batch_with` calls `combine` in order of key, and for each key in the batch's order. Only a `combine` with side effects can tell that from one-by-one insertion.
- `remove` doesn't give memory back. Inserting any batch does, if it leaves at most half of the most keys that there have been since room was last given back. So does a removal by range, batch or test, or `change_keys`, that takes something out.
