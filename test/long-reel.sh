#!/bin/sh
# Scans as many pages as 200 real reels hold, and checks the rules on the printed list.
set -eu

"$PROGRAM" invent --pages 200000 > reel
"$PROGRAM" scan reel > list

awk -F '\t' '
  function fail(why) { print "line " NR ": " why; failed = 1; exit 1 }
  NR == 1 { next }
  /^# doubtful/ {
    words = split($0, word, /:? /)
    first = word[8]; last = word[words]
    if (start[first] != word[4] || end[last] != word[6]) fail("the frames miss an end of the stretch")
    for (n = first + 0; n <= last + 0; n++) {
      if (kind[n] != "doubtful") fail("a frame in a stretch is not flagged")
      if (n > first + 0 && position[n] - position[n - 1] > 64) fail("the captures overlap too little")
      reported++
    }
    next
  }
  /^#/ { next }
  {
    if ($1 != ++frames) fail("the numbers are out of order")
    if (frames > 1 && $2 <= position[frames - 1]) fail("the position did not increase")
    position[frames] = $2 + 0; start[frames] = $3; end[frames] = $4; kind[frames] = $7
    if ($7 == "page") pages++; else doubtful++
  }
  END {
    if (failed) exit 1
    if (reported != doubtful) fail("a doubtful frame is in no stretch")
    if (pages < 185000 || pages > 200000) fail("it found " pages " pages")
  }
' list
