#!/bin/sh
# Checks that an intersection doesn't copy or walk its larger side, and nor does a small side minus
# a large one. A test can only count the comparisons, so this uses the work that `stet eval` counts,
# as moves.sh does.
set -e

cost() {
  stet eval tests/intersection_work.tests --cost "$1" < /dev/null \
    | sed -n 's/^ *cost: \([0-9]*\) units of work.*/\1/p' | grep .
}

# In each of a run's calls, a key of the smaller side takes about 12 units for each halving of the
# ratio of the sizes, and up to 30 besides. The lower limit shows that they're made.
check_run() {
  run=$1 calls=$2 name="$1, $3" sides="$4, $5" count=$4 halvings=$6
  with=$(cost "$run($sides, true)")
  without=$(cost "$run($sides, false)")
  work=$(((with - without) / calls))
  most=$((count * (20 * halvings + 60) + 1000))
  if [ "$work" -lt "$count" ] || [ "$work" -gt "$most" ]; then
    echo "$name: $work units of work, which should be from $count to $most"
    exit 1
  fi
}

check() {
  check_run run 6 "$@"
  check_run run_differences 2 "$@"
}

# The larger side has 400,000 keys, from 0 to 799,998.
#                                      count   step  halvings
check "no keys"                            0      1   0
check "one key"                            1      1  19
check "a few keys all over"              100   7999  12
check "over a block, all over"           300   2665  11
check "over a block, at the start"       300      3  11
check "just too many for groups"       12501     63   5
check "enough to take a sample"        70000     11   3
