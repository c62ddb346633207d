#!/bin/sh
# Retakes every doubtful stretch of as many pages as 200 real reels hold. The film jams halfway, and
# the same corrections are then run again.
set -eu

"$PROGRAM" invent --pages 200000 > reel
"$PROGRAM" scan reel > list
awk '/^page/ && ++pages == 100000 { print "jam" } { print }' reel > jamming

# Each stretch is cut into even pages, and the groups are given last first.
awk -F ':? ' '
  /^# doubtful/ {
    group[++groups] = "replace " $8 " " $NF
    count = int(($6 - $4 + 199) / 200)
    for (i = 0; i < count; i++) {
      start = $4 + int(($6 - $4) * i / count); end = $4 + int(($6 - $4) * (i + 1) / count)
      group[groups] = group[groups] sprintf("\npage %d %d", start, end)
    }
  }
  END { while (groups) print group[groups--] }
' list > fixes

# Checks that the positions increase, and that the numbers from 1 up are each there once.
check() {
  awk -F '\t' '
    function fail(why) { print FILENAME ": line " NR ": " why; failed = 1; exit 1 }
    function note(number) { if (seen[number]++) fail("a number is repeated"); total++ }
    NR == 1 { next }
    /^# retired/ { words = split($0, word, " "); for (n = +word[4]; n <= +word[words]; n++) note(n) }
    /^#/ { next }
    { if (NR > 2 && $2 <= position) fail("the position did not increase"); position = +$2; note(+$1) }
    END { if (!failed) for (n = 1; n <= total; n++) if (!(n in seen)) fail("a number is missing") }
  ' "$1"
}

code=0
"$PROGRAM" retake jamming list fixes > halfway 2> err || code=$?
[ "$code" = 1 ]
grep -q jammed err
grep -q 'retaken$' halfway
grep -q 'doubtful$' halfway
check halfway

"$PROGRAM" retake reel halfway fixes > finished
check finished
[ "$(grep -c 'doubtful$' finished)" = 0 ]
[ "$(grep -c 'retaken$' finished)" = "$(grep -c '^page' fixes)" ]
[ "$(grep 'page$' finished | cksum)" = "$(grep 'page$' list | cksum)" ]

if [ -w /dev/full ]; then
  code=0
  "$PROGRAM" retake reel finished fixes > /dev/full 2> err || code=$?
  [ "$code" = 3 ]
fi
