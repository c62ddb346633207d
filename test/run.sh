#!/bin/sh
# Tests the output and exit codes of the built program, $PROGRAM. It runs in an empty folder.
set -eu

# Runs a command, saves what it prints in the files out and err, and checks its exit code.
expect_exit() {
  expected_code=$1
  shift
  code=0
  "$@" > out 2> err || code=$?
  if [ "$code" != "$expected_code" ]; then
    echo "$*: expected exit code $expected_code, but got $code: $(cat err)"
    exit 1
  fi
}

expect_text() {
  grep -qF -- "$2" "$1" || { echo "expected '$2' in $1, but got: $(cat "$1")"; exit 1; }
}

printf 'gap 50\npage 140\npage 150\ngap 10\npage 400\n' > reel
expect_exit 0 "$PROGRAM" scan reel
expect_text out '# 2 pages, 1 doubtful stretch, 0 steps reversed'

printf 'stuck-glass\npage 140\ngap 10\npage 140\n' > stuck
expect_exit 1 "$PROGRAM" scan < stuck
expect_text err "the glass won't open"

expect_exit 2 "$PROGRAM" scan missing
expect_text err 'no such file or folder'

if [ -w /dev/full ]; then
  expect_exit 3 sh -c '"$PROGRAM" scan reel > /dev/full'
  expect_text err 'output was lost'
fi

expect_exit 0 "$PROGRAM" --help
expect_text out usage
