#!/bin/sh
# Checks that an intersection doesn't copy or walk its larger side, and nor does a small side minus
# a large one.
set -e
cases=tests/intersection_work.tests
. test/shared/work.sh

# In each call, a key of the smaller side takes about 12 units for each halving of the ratio of the
# sizes, and up to 30 besides. `run` makes six calls, and `run_differences` two.
check() {
  limit=$(($2 * (20 * $4 + 60) + 1000))
  check_run "intersections, $1" run "$2, $3" $((6 * $2)) $((6 * limit))
  check_run "differences, $1" run_differences "$2, $3" $((2 * $2)) $((2 * limit))
}

# The larger side has 400,000 keys, from 0 to 799,998.
#                                      count   step  halvings
check "no keys"                            0      1   0
check "one key"                            1      1  19
check "a few keys all over"              100   7999  12
check "over a block, all over"           300   2665  11
check "over a block, at the start"       300      3  11
check "just too many for groups"       12501     63   5
check "enough to take a sample"        70000     11   3
