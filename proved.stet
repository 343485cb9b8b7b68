// This file and its parts in laws/ are only here for their proofs, and users can't import them.
//
// Most claims are at the top of a method in map.stet or set.stet. Generic code is only proved for
// the types and functions that it's given, so each `prove_…` function in laws/ calls those methods
// with the samples below. Nothing calls such a function, but it's what gets their claims proved.
// The other functions in laws/ have the rules that a method can't claim for itself.
//
// These are the rules under "What's proved" in README.md, each with the methods that claim it, and
// then with its laws.
//
// - No panics: `must not panic` in flatsorted.stet.
// - Ending: `claim terminates` in merge.stet, algorithms/intersect.stet and
//   algorithms/extract.stet.
// - Order: each method that edits a map or a set, or returns one.
//     laws/lookups.stet: the claim about `new`
//     laws/removals.stet: remove_accepted_entries, remove_accepted_keys
// - Lookups: `find`, `has`, `lower_bound`, `upper_bound`, `range` and `range_inclusive`.
//     laws/lookups.stet: look_up
// - One key: `insert` and `remove`.
//     laws/lookups.stet: overwrite
// - Batches: `of` and `insert_batch`.
//     laws/batches.stet: map_batch_is_one_by_one, set_batch_is_one_by_one, of_is_a_batch,
//     first_key_and_last_value_stay, first_key_stays
// - Combining: `insert_batch_with`.
//     laws/lookups.stet: insert_subtracting
//     laws/batches.stet: combining_batch_is_one_by_one
// - Intersections: `intersection` and `restricted_to`.
// - Matching pairs:
//     laws/intersections.stet: pair_sets, pair_maps, pair_map_with_set
// - Differences: `difference`.
//     laws/intersections.stet: difference_is_the_rest
// - Removals: each `remove_…`.
//     laws/removals.stet: remove_entries_in_turn, remove_keys_in_turn
// - New keys: `change_keys`.
// - Their values: a map's `change_keys`.
//     laws/changes.stet: change_and_look_up, change_apart
// - Nothing is lost: the `is_permutation` claims of each `remove_…` and of `change_keys`.
// - Giving up a map: `into_entries`.
// - Asking once:
//     laws/changes.stet: asked_of_map, asked_of_set
import ./algorithms/one_by_one { one_by_one, opaque_call }
import ./algorithms/order { ascends }
import ./flatsorted { Entry, FlatMap, FlatSet }

part laws/batches, laws/changes, laws/intersections, laws/lookups, laws/removals

// These keys stand for any others: whatever the order, its keys can be numbered by rank, and told
// apart by a label if they tie.
pub data Key { rank: Int, label: Int }

pub fn by_rank(a: Key, b: Key) -> Bool { a.rank < b.rank }

// A sample `combine`. Its result shows the order of the values, and which one was stored.
fn subtract(edit stored: Int, take added: Int) { stored = added -% stored }

// A sample function for `change_keys`. It could be any at all, since `changes` lists what it does.
fn new_key(changes: [(Key, Key)], key: Key) -> Key {
  changes.first_where(change => change.0 == key)?.1 else key
}
