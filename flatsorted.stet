// Sorted maps and sets held in one contiguous array, for data that's read far more often than it
// changes.
//
// Each call that compares keys takes `before`, which says whether its first key comes strictly
// before its second, as `<` does. Pass the same one to every call on a map or a set. Two keys are
// the same key if neither comes before the other.

pub module

must not panic

import ./algorithms/combining { Outcome, call_combine, with_batch }
import ./algorithms/extract
import ./algorithms/intersect
import ./algorithms/one_by_one {
  adds_their_keys, can_insert, inserts_between, keeps_ascending_batch,
}
import ./algorithms/order { ascends, has_key, is_order, ties }
import ./algorithms/order_check { strictly_ascends }
import ./algorithms/positions {
  are_positions, copy_except, marks, others, positions_where, splits_by_test,
}
import ./algorithms/room { Room, give_back_unused, shrink_to_fit }
import ./algorithms/search
import ./algorithms/shift { Arrival, admit, are_in_order, woven }
import ./algorithms/sorting { sorting_changes_nothing }

part find_batch, map, merge, rekey, set
