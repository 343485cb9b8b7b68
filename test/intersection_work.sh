#!/bin/sh
# Checks that an intersection doesn't copy or walk its larger side. A test can only count the
# comparisons, so this uses the work that `stet eval` counts, as moves.sh does.
set -e

cost() {
  stet eval tests/intersection_work.tests --cost "run($1)" < /dev/null \
    | sed -n 's/^ *cost: \([0-9]*\) units of work.*/\1/p' | grep .
}

# A run makes six intersections. In each, a key of the smaller side takes about 12 units for each
# halving of the ratio of the sizes, and up to 30 besides. The lower limit shows that they're made.
check() {
  name=$1 sides="$2, $3" count=$3 halvings=$4
  with=$(cost "$sides, true")
  without=$(cost "$sides, false")
  work=$(((with - without) / 6))
  most=$((count * (20 * halvings + 60) + 1000))
  if [ "$work" -lt "$count" ] || [ "$work" -gt "$most" ]; then
    echo "$name: $work units of work, which should be from $count to $most"
    exit 1
  fi
}

# The larger side has 400,000 keys, from 0 to 799,998.
#                                      step  count  halvings
check "no keys"                           1      0   0
check "one key"                           1      1  19
check "a few keys all over"            7999    100  12
check "over a block, all over"         2665    300  11
check "over a block, at the start"        3    300  11
check "just too many for groups"         63  12501   5
check "enough to take a sample"          11  70000   3
