#!/bin/sh
# Checks that a batch moves the entries from its lowest new key on in one pass, and no others.
# A test can't see a move, so this uses the work that `stet eval` counts, which repeats exactly.
set -e

cost() {
  stet eval tests/moves.tests --cost "run($1)" < /dev/null \
    | sed -n 's/^ *cost: \([0-9]*\) units of work.*/\1/p' | grep .
}

# Moving an entry takes from 2 to 20 units, and sorting and placing a key takes up to 130. The lower
# limit shows that moves are counted at all.
check() {
  name=$1 batch="$2, $3, $4" count=$4 moved=$5
  with=$(cost "$batch, true")
  without=$(cost "$batch, false")
  work=$((with - without))
  most=$((32 * moved + 200 * count + 1000))
  if [ "$work" -lt "$moved" ] || [ "$work" -gt "$most" ]; then
    echo "$name: $work units of work, which should be from $moved to $most"
    exit 1
  fi
}

# The map has 400,000 keys, from 0 to 799,998.
#                                                 first    step   count  entries to move
check "a new key at the front"                       -1       1       1  400000
check "a few new keys at the front"                  -1       2       9  400000
check "many new keys at the front"                   -1       2     100  400000
check "new keys all over"                            -1     800    1000  400000
check "a quarter as many new keys as stored ones"    -1       8  100000  400000
check "new keys near the end"                    797999       2    1000    1000
check "later keys"                               800000       1    1000       0
check "a correction of the first key"                 0       1       1       0
check "a correction of the last key"             799998       1       1       0
check "corrections all over"                          0     800    1000       0
check "an early correction and a late new key"        0  799995       2       2
