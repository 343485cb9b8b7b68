#!/bin/sh
# Runs the benchmarks at full size, which the tests can't reach, and checks their answers.
set -e
work=$(mktemp -d)
trap 'rm -rf "$work"' EXIT

for name in load odd removal rekey; do
  stet build "bench/$name.stet" -o "$work/$name"
done

{
  "$work/load" search
  "$work/load" weather
  "$work/load" words
  "$work/odd"
  "$work/removal"
  "$work/rekey"
} > "$work/answers"

diff - "$work/answers" <<'END'
39060051 keys, 353395165 found, 38887859810
9999641 readings, 300690389341
305770 words, 10579256659
306127 words, 10558072210
305553 words, 10573506566
305999 words, 10626737292
tiny: of 9050776
tiny: batch 15997771
tiny: has 4480471
tiny: intersection 2101005
the same keys 50000000
nearly the same 49495650
runs of 1 in turn 0
runs of 30 in turn 0
runs of 1000 in turn 0
one key and a million 500000
texts 653900
a sorted list 40000000
1 new keys anywhere 20000010
3 new keys anywhere 20000030
1000 new keys anywhere 20010000
100000 new keys anywhere 20974940
2000000 new keys anywhere 32640540
lookups of wide entries 149902615481
lookups in a million texts 149845
a list of lookups in 100000 1000627
a list of lookups in 4000000 999924
the oldest day 86400
a batch of 100,000 99136
one in 100 by a test 99136
the newest, bit by bit 98000
a batch of 5 million 4808664
2500000: rain and wind 869545
2500000: rain but not wind 3065392
2500000: wind but not rain 1341989
100000: rain and wind 39138
100000: rain but not wind 3895799
100000: wind but not rain 60371
1000: rain and wind 377
1000: rain but not wind 3934560
1000: wind but not rain 623
an hour later: 3600=0 to 10003599=9999999
an hour later: 10000000 stay, 0 handed back
reversed: -9999999=9999999 to 0=0
reversed: 10000000 stay, 0 handed back
shuffled: 0=0 to 9999999=555543
shuffled: 10000000 stay, 0 handed back
to the minute: 0=59 to 166666=9999999
to the minute: 166667 stay, 9833333 handed back
END
