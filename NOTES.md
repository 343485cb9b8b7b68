# Notes

## Open questions about the spec
- The spec has users pass the same comparison to each call, and doesn't say what happens if they don't, or if it isn't a valid order (`<=`, or `<` on keys that include NaN). We don't check. Such calls return, but their answers can be wrong without a sign: by `<=`, `of([1, 1, 2])` keeps both 1s and `has(1)` is false, and by `<`, inserting a NaN key overwrites the first entry's value. Should they panic instead? A few more comparisons in each insertion would catch `<=`, and a NaN among two or more keys, but the package could no longer promise never to panic. Catching every wrong comparison would take more than the spec allows.
- "Whichever comes first" is read as: intersection is as cheap with the large operand first as with the small one first.

## Rules that must always hold
These are for a valid comparison that's the same in every call.
1. Keys are always strictly ascending, so no key is there twice.
2. A lookup finds what I put under that key, and changing one key never loses or alters another.
3. Inserting a batch gives the same result as inserting its entries one by one.
4. A range has every entry between its ends, and no other.
5. An intersection has exactly the keys that a plain scan would find.
6. Big data stays cheap. Lookups and a range's ends take logarithmic time, a batch costs its sort and one merge, and an intersection is at most linear in the smaller side and logarithmic in the larger, in either order.
7. A batch or an intersection leaves memory in proportion to the keys in its result, and not to its input.

## Other rules
- `insert_batch_with` calls `combine` in order of key, and for each key in the batch's order. Only a `combine` with side effects can tell that from one-by-one insertion.
- `remove` doesn't give memory back, so a map or a set keeps the room that it needed at its largest.
