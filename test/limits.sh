#!/bin/sh
# Runs the built program on plans at the limits in NOTES.md, and just past them.
set -eu

# Runs a plan of one store and these lines, and checks its exit code and a line that it prints.
expect_run() {
  printf 'store a size 1MB packet 1kB overwrite\n%b\n' "$1" > plan
  code=0
  "$PROGRAM" --quick plan > out 2>&1 || code=$?
  if [ "$code" != "$2" ] || ! grep -qF -- "$3" out; then
    echo "$1: expected exit code $2 and '$3', but got $code: $(tail -n 5 out)"
    exit 1
  fi
}

repeated='at 0s for 1s every 2s times'
expect_run "fade $repeated 100000000000000" 2 'recorder: line 2: a plan can have at most'
expect_run "observe a rate 8kbps $repeated 10000000" 1 'overwritten  0-9998999'
expect_run "fade $repeated 10000000\nfade at 0s for 1s" 2 'recorder: line 3: a plan can have at most'
expect_run "contact x rate 8kbps $repeated 2000000" 0 'Nothing is lost.'
expect_run "contact x rate 8kbps $repeated 2000001" 2 'recorder: line 2: the contacts times'
