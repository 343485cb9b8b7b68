#!/bin/sh
# Checks that a caller can't lose something by an oversight. Each program has to be refused for the
# right reason, and to build once it's mended.
set -e
mkdir -p tmp
work=$(mktemp -d tmp/refused.XXXXXX)
trap 'rm -rf "$work"' EXIT

# Checks the lines that it's given, as the end of a `main` that starts with $setup.
check() {
  cat > "$work/main.stet" <<END
import flatsorted { Entry, FlatMap, FlatSet }

data Record { number: Int, name: Text }

fn by_number(a: Record, b: Record) -> Bool { a.number < b.number }

fn ascending(a: Int, b: Int) -> Bool { a < b }

unique type Hold { car: Int } must finish

fn finish(take hold: Hold) { Hold { car: _ } = take hold }

fn finish_any(take found: Hold?) {
  if take found is some(hold) { finish(hold) }
}

fn finish_all(take entries: List<Entry<Int, Hold>>) {
  for entry in take entries { finish(take entry.value) }
}

fn main() {
  $setup
  $1
}
END
  stet check "$work/main.stet" > "$work/report" 2>&1
}

builds() {
  check "$1" || { echo "This should build: $1"; cat "$work/report"; exit 1; }
}

refused() {
  if check "$2" || ! grep -q "error: $1:" "$work/report"; then
    echo "This should be refused with $1: $2"
    cat "$work/report"
    exit 1
  fi
}

setup='records = [(10, "x"), (11, "y"), (25, "z")].map(((number, name)) => Record { number, name })
  var set = FlatSet.of(records, by_number)
  var map = FlatMap.of(records.map(key => Entry { key, value: 0 }), by_number)'
for side in map set; do
  call="$side.change_keys(by_number, record => Record { ..record, number: record.number / 10 })"
  refused unused-value "$call
  Console.print(\"{set.size()} {map.size()}\")"
  builds "_ = $call
  Console.print(\"{set.size()} {map.size()}\")"
done

setup='var holds = FlatMap<Int, Hold>.new()
  finish_any(holds.insert(6, Hold { car: 1 }, ascending))'
builds 'finish_all(holds.into_entries())'
refused not-finished 'Console.print("{holds.size()}")'
refused unused-value 'holds.remove_from(6, ascending)
  finish_all(holds.into_entries())'
builds 'finish_all(holds.remove_from(6, ascending).into_entries())
  finish_all(holds.into_entries())'
