#!/bin/sh
# Changes the keys of 10 million entries in a built program, in ways that keep their order, upset
# it, and make them the same.
set -e
work=$(mktemp -d)
trap 'rm -rf "$work"' EXIT

stet build bench/rekey.stet -o "$work/rekey"
"$work/rekey" > "$work/answers"

diff - "$work/answers" <<'END'
an hour later: 3600=0 to 10003599=9999999
an hour later: 10000000 stay, 0 handed back
reversed: -9999999=9999999 to 0=0
reversed: 10000000 stay, 0 handed back
shuffled: 0=0 to 9999999=555543
shuffled: 10000000 stay, 0 handed back
to the minute: 0=59 to 166666=9999999
to the minute: 166667 stay, 9833333 handed back
END
