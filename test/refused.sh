#!/bin/sh
# Checks that a caller can't lose something by an oversight. Each program has to be refused for the
# right reason, and to build once it's mended.
set -e
mkdir -p tmp
work=$(mktemp -d tmp/refused.XXXXXX)
trap 'rm -rf "$work"' EXIT

# Checks the lines that it's given, as the end of a `main` that starts with $setup.
check() {
  cat > "$work/main.stet" <<END
import flatsorted { Entry, FlatMap, FlatSet }

data Record { number: Int, name: Text }

fn by_number(a: Record, b: Record) -> Bool { a.number < b.number }

fn ascending(a: Int, b: Int) -> Bool { a < b }

unique type Hold { car: Int } must finish

fn finish(take hold: Hold) { Hold { car: _ } = take hold }

fn finish_any(take found: Hold?) {
  if take found is some(hold) { finish(hold) }
}

fn finish_all(take entries: List<Entry<Int, Hold>>) {
  for entry in take entries { finish(take entry.value) }
}

fn main() {
  $setup
  $1
}
END
  stet check "$work/main.stet" > "$work/report" 2>&1
}

builds() {
  check "$1" || { echo "This should build: $1"; cat "$work/report"; exit 1; }
}

refused() {
  if check "$2" || ! grep -q "error: $1:" "$work/report"; then
    echo "This should be refused with $1: $2"
    cat "$work/report"
    exit 1
  fi
}

setup='records = [(10, "x"), (11, "y"), (25, "z")].map(((number, name)) => Record { number, name })
  var set = FlatSet.of(records, by_number)
  var map = FlatMap.of(records.map(key => Entry { key, value: 0 }), by_number)'
for side in map set; do
  call="$side.change_keys(by_number, record => Record { ..record, number: record.number / 10 })"
  refused unused-value "$call
  Console.print(\"{set.size()} {map.size()}\")"
  builds "_ = $call
  Console.print(\"{set.size()} {map.size()}\")"
done

setup='var holds = FlatMap<Int, Hold>.new()
  finish_any(holds.insert(6, Hold { car: 1 }, ascending))'
builds 'finish_all(holds.into_entries())'
refused not-finished 'Console.print("{holds.size()}")'

# Whatever hands back a hold can't be ignored, nor even discarded on purpose.
hands_back() {
  refused unused-value "holds.$1
  finish_all(holds.into_entries())"
  refused not-finished "_ = holds.$1
  finish_all(holds.into_entries())"
  builds "$2(holds.$1$3)
  finish_all(holds.into_entries())"
}

hands_back 'insert(6, Hold { car: 2 }, ascending)' finish_any
hands_back 'remove(6, ascending)' finish_any
hands_back 'change_keys(ascending, _ => 0)' finish_all
for removal in 'range(0, 9, ascending)' 'range_inclusive(0, 9, ascending)' 'before(9, ascending)' \
  'from(6, ascending)' 'batch([6], ascending)' 'where((_, _) => true)'; do
  hands_back "remove_$removal" finish_all '.into_entries()'
done

# These would have to drop a hold, or to copy one.
for call in 'insert_batch([], ascending)' 'restricted_to(FlatSet.new(), ascending)' \
  'difference(FlatSet.new(), ascending)'; do
  refused unmet-trait "_ = holds.$call
  finish_all(holds.into_entries())"
done
refused unmet-trait 'finish_all(FlatMap.of(holds.into_entries(), ascending).into_entries())'
