#!/bin/sh
# Runs the memory checks in an optimized build. Each panics if it goes over its limit.
set -e
work=$(mktemp -d)
trap 'rm -rf "$work"' EXIT

stet build tests/programs/memory.stet -o "$work/memory"
"$work/memory"
