#!/bin/sh
# Adds the package to a new project. `stet add` proves what `must not panic` relies on for any
# closure that a user could pass, which `stet prove` doesn't try here.
set -e
package=$PWD
work=$(mktemp -d)
trap 'rm -rf "$work"' EXIT

cp package.stet "$work"
cd "$work"
stet add "$package" local/flatsorted > added 2>&1 || { cat added; exit 1; }
if grep -E 'may not terminate|could panic' added; then
  echo "Every user would be given that warning."
  exit 1
fi

# The claims leave out a `combine` or a test that has side effects, but it still has to build.
cat > main.stet <<'END'
must not panic

import local/flatsorted { Entry, FlatMap, FlatSet }

fn main() {
  var map = FlatMap<Int, Int>.new(), calls = 0
  batch = [2, 1, 2, 1].map(key => Entry { key, value: key })
  map.insert_batch_with(batch, (a, b) => a < b, (edit _stored, take added) => {
    calls = calls +% 1
    Console.print("call {calls} adds {added}")
  })

  rest = map.difference(FlatSet<Int>.of([1], (a, b) => a < b), (a, b) => a < b)
  map.remove_where((key, _) => {
    Console.print("asked about {key}")
    key == 1
  })

  map.remove_batch([3], (a, b) => a < b)
  map.remove_from(3, (a, b) => a < b)
  Console.print("equal: {map == rest}")
}
END

stet build main.stet -o main
./main > answers
diff - answers <<'END'
call 1 adds 1
call 2 adds 2
asked about 1
asked about 2
equal: true
END

# A user's function for the keys may overflow, which the package's `must not panic` has to allow.
cat > main.stet <<'END'
import local/flatsorted { Entry, FlatMap, FlatSet }

fn main() {
  times = Env.args().filter_map(arg => arg.to_int())
  var log = FlatMap.of(times.map(key => Entry { key, value: "at {key}" }), (a, b) => a < b)
  _ = log.change_keys((a, b) => a < b, time => time + 3600)
  Console.print(log.entries.map(entry => "{entry.key} was {entry.value}").join(", "))

  var set = FlatSet.of(times, (a, b) => a < b)
  _ = set.change_keys((a, b) => a < b, time => {
    Console.print("asked about {time}")
    -time
  })

  Console.print("{set.keys}")
}
END

stet prove main.stet
stet build main.stet -o main
./main 9 6 > answers
diff - answers <<'END'
3606 was at 6, 3609 was at 9
asked about 6
asked about 9
[-9, -6]
END

# Values that must be finished, with a `combine` that has a side effect.
cat > main.stet <<'END'
must not panic

import local/flatsorted { Entry, FlatMap }

unique type Hold { car: Int } must finish

fn finish(take hold: Hold) {
  Hold { car } = take hold
  Console.print("finished {car}")
}

fn main() {
  var holds = FlatMap<Int, Hold>.new()
  holds.insert_batch_with(
    [Entry { key: 6, value: Hold { car: 1 } }, Entry { key: 6, value: Hold { car: 2 } }],
    (a, b) => a < b,
    (edit _stored, take added) => finish(added),
  )

  taken = holds.remove_batch([6, 9], (a, b) => a < b)
  for entry in take taken.into_entries() { finish(take entry.value) }
  for entry in take holds.into_entries() { finish(take entry.value) }
}
END

stet prove main.stet
stet build main.stet -o main
./main > answers
diff - answers <<'END'
finished 2
finished 1
END
