#!/bin/sh
# Runs the example in README.md, and checks that it prints what README.md says.
set -e
mkdir -p tmp
work=$(mktemp -d tmp/readme.XXXXXX)
trap 'rm -rf "$work"' EXIT

block() { sed -n "/^\`\`\`$1\$/,/^\`\`\`\$/p" README.md | sed '1d;$d'; }

# In its own folder, the package has no scope.
block stet | sed 's|local/flatsorted|flatsorted|' > "$work/main.stet"
stet run "$work/main.stet" > "$work/printed"
block text | diff - "$work/printed"
