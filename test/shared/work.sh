# Functions for the scripts that limit a call's work. A test can count comparisons but can't see a
# move or a copy, so these use the work that `stet eval` counts, which repeats exactly.
# Set `cases` to the .tests file that has the functions to call.

# Prints the units of work that a call takes.
cost() {
  stet eval "$cases" --cost "$1" < /dev/null \
    | sed -n 's/^ *cost: \([0-9]*\) units of work.*/\1/p' | grep .
}

# Calls `run` with a last argument of true and then of false, for which it only does its setup, and
# limits the difference. The lower limit shows that the work is counted at all.
check_run() {
  name=$1 run=$2 arguments=$3 least=$4 most=$5
  with=$(cost "$run($arguments, true)")
  without=$(cost "$run($arguments, false)")
  work=$((with - without))
  if [ "$work" -lt "$least" ] || [ "$work" -gt "$most" ]; then
    echo "$name: $work units of work, which should be from $least to $most"
    exit 1
  fi
}
