#!/bin/sh
# Checks that a batch moves the entries from its lowest new key on in one pass, and no others, and
# that a removal does the same from the lowest key that it takes out. A change of keys that keeps
# their order takes a fixed amount of work for each.
set -e
cases=tests/moves.tests
. test/shared/work.sh

# Moving an entry takes from 2 to 20 units, and sorting and placing a key takes up to 130.
check() {
  check_run "$1" run "$2, $3, $4" "$5" $((32 * $5 + 200 * $4 + 1000))
}

# In a removal, moving an entry takes up to 40.
check_removal() {
  for kind in range batch by_test; do
    check_run "$kind, $1" run_removal ":$kind, $2, $3, $4" "$5" $((48 * $5 + 200 * $4 + 1000))
  done
}

# The map has 400,000 keys, from 0 to 799,998.
#                                                 first    step   count  entries to move
check "a new key at the front"                       -1       1       1  400000
check "a few new keys at the front"                  -1       2       9  400000
check "many new keys at the front"                   -1       2     100  400000
check "new keys all over"                            -1     800    1000  400000
check "a quarter as many new keys as stored ones"    -1       8  100000  400000
check "new keys near the end"                    797999       2    1000    1000
check "later keys"                               800000       1    1000       0
check "a correction of the first key"                 0       1       1       0
check "a correction of the last key"             799998       1       1       0
check "corrections all over"                          0     800    1000       0
check "an early correction and a late new key"        0  799995       2       2

#                                                 first    step   count  entries to move
check_removal "the oldest keys"                       0       2     600  400000
check_removal "keys all over"                         0     800    1000  400000
check_removal "a quarter of the keys"                 0       8  100000  400000
check_removal "keys near the end"                797000       2     500    1500
check_removal "the last key"                     799998       1       1       1
check_removal "an absent key at the front"            1       1       1       0
check_removal "absent keys ahead of the rest"     -1000       1    1000       0

# However one key is taken out of 40,000, that's at most one and a half times the work of `remove`.
check_single() {
  key=$1
  shift
  for run in run_single_on_map run_single_on_set; do
    setup=$(cost "$run(:nothing, $key)")
    by_key=$(cost "$run(:key, $key)")
    most=$(((by_key - setup) * 3 / 2))
    for way in "$@"; do
      with=$(cost "$run(:$way, $key)")
      if [ $((with - setup)) -gt "$most" ]; then
        echo "$run, $way, key $key: $((with - setup)) units of work, which should be at most $most"
        exit 1
      fi
    done
  done
}

check_single 0 range range_inclusive before batch loose_batch
check_single 60000 range range_inclusive batch loose_batch

# Changing a key and comparing it with the next takes 16 units.
check_run "every key moves up" run_change 3600 400000 $((24 * 400000))
