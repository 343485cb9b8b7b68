#!/bin/sh
# Checks in a built program that taking the oldest of 86,400 readings out by range or by batch takes
# at most one and a half times as long as removing its key.
set -e
work=$(mktemp -d)
trap 'rm -rf "$work"' EXIT

stet build bench/window.stet -o "$work/window"
"$work/window" > "$work/answers"

diff - "$work/answers" <<'END'
key: 5000 handed back, 86400 left from 5000 to 91399, in time
before: 5000 handed back, 86400 left from 5000 to 91399, in time
batch: 5000 handed back, 86400 left from 5000 to 91399, in time
END
