#!/bin/sh
# Scans as many pages as 200 real reels hold, with a jam and then a stuck glass on the way. Resuming
# twice has to give the list of a scan with no fault.
set -eu

"$PROGRAM" invent --pages 200000 > reel
awk '/^page/ && ++pages == 100000 { print "jam" } { print }' reel > jamming
awk '/^page/ && ++pages == 180000 { print "stuck-glass" } { print }' reel > sticking

code=0
"$PROGRAM" scan jamming > jammed 2> err || code=$?
[ "$code" = 1 ]

code=0
"$PROGRAM" resume sticking jammed > stuck 2> err || code=$?
[ "$code" = 1 ]
tail -n 1 stuck | grep -q "^# incomplete from .*: the glass won't open$"

"$PROGRAM" resume reel stuck > finished
"$PROGRAM" scan reel > whole

# Only the count of steps reversed may differ.
without_reversing() { sed '$s/, [0-9,]* steps* reversed$//' "$1" | cksum; }
[ "$(without_reversing finished)" = "$(without_reversing whole)" ]

: > fixes
"$PROGRAM" retake reel finished fixes > retaken

if [ -w /dev/full ]; then
  code=0
  "$PROGRAM" resume reel stuck > /dev/full 2> err || code=$?
  [ "$code" = 3 ]
fi
