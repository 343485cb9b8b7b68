#!/bin/sh
# Checks which of the package's calls have a result that a caller may ignore. That's only safe where
# the caller asked for something to be removed or replaced. Any other call might be handing back
# what they still think is stored.
set -e

calls=$(stet doc flatsorted.stet --quiet | sed -n 's/^pub fn \([^(<]*\).*-> ignorable .*/\1/p')

# This shows that the list was read.
echo "$calls" | grep -qx FlatMap.remove

if echo "$calls" | grep -Evx 'Flat(Map|Set)\.(insert|remove|remove_[a-z_]+)'; then
  echo "A caller could lose something by ignoring the result of each call above."
  exit 1
fi
