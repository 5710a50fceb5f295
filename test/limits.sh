#!/bin/sh
# Runs the built program on plans at the limits in NOTES.md, and just past them.
set -eu

# Runs a plan of one store and these lines, and checks its exit code and a line that it prints.
expect_run() {
  printf 'store a size 1MB packet 1kB overwrite\n%b\n' "$1" > plan
  code=0
  "$PROGRAM" --quick plan > out 2>&1 || code=$?
  if [ "$code" != "$2" ] || ! grep -qF -- "$3" out; then
    echo "$1: expected exit code $2 and '$3', but got $code: $(tail -n 5 out)"
    exit 1
  fi
}

repeated='at 0s for 1s every 2s times'
expect_run "fade $repeated 100000000000000" 2 'recorder: line 2: a plan can have at most'
expect_run "observe a rate 8kbps $repeated 10000000" 1 'overwritten  0-9998999'
expect_run "fade $repeated 10000000\nfade at 0s for 1s" 2 'recorder: line 3: a plan can have at most'
expect_run "contact x rate 8kbps $repeated 2000000" 0 'Nothing is lost.'
expect_run "contact x rate 8kbps $repeated 2000001" 2 'recorder: line 2: the contacts times'

# The most stores and the most memory, all of it in least sizes, and then one byte more.
awk 'BEGIN { for (i = 1; i < 2047; i++) print "store s" i " size 400TB packet 1kB protected least 1TB" }' > stores
with_least() {
  printf '%s\n' \
    "store a size 181600TB packet 1kB protected least $1" \
    'observe a at 0s for 500000s rate 800Gbps' | cat stores - | "$PROGRAM" --quick - > out 2>&1
}
with_least 997954TB
grep -qx 'A better division of the 1000000TB lowers the highest peak from 27% to 5%' out
[ "$(grep -c ' 400TB  *1TB ' out)" = 2046 ]
code=0
with_least 997954000000000001B || code=$?
[ "$code" = 2 ]
grep -qF 'least sizes add up to 1000000000000000001B, but the memory is only 1000000TB' out

# Stores that the computer has no room for need --quick, but only if the schedule would fill them.
printf 'store a size 100000TB packet 1kB overwrite\nobserve a at 0s for 1s rate 8kbps\n' > plan
"$PROGRAM" plan > out
echo 'observe a at 1s for 500000s rate 800Gbps' >> plan
"$PROGRAM" --quick plan > out
code=0
"$PROGRAM" plan 2> out || code=$?
[ "$code" = 2 ]
grep -qx 'recorder: this computer has no room for 50000TB of stores, so use --quick' out

printf 'store a size 1GB packet 1kB overwrite\nobserve a at 0s for 1s rate 8Gbps\n' > plan
code=0
STET_MEMORY=500M "$PROGRAM" plan 2> out || code=$?
[ "$code" = 2 ]
grep -qx 'recorder: this computer has no room for 1GB of stores, so use --quick' out
