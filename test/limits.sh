#!/bin/sh
# Runs the built program on plans at the limits in README.md, and just past them.
set -eu
. "$(dirname "$0")/helpers.sh"

# Runs a plan of one store and these lines.
with_lines() {
  printf 'store a size 1MB packet 1kB overwrite\n%b\n' "$1" > plan
  "$PROGRAM" --quick plan
}

repeated='at 0s for 1s every 2s times'
expect_exit 2 with_lines "fade $repeated 100000000000000"
expect_text err 'recorder: line 2: a plan can have at most'
expect_exit 1 with_lines "observe a rate 8kbps $repeated 10000000"
expect_text out 'overwritten  0-9998999'
expect_exit 2 with_lines "fade $repeated 10000000\nfade at 0s for 1s"
expect_text err 'recorder: line 3: a plan can have at most'
expect_exit 0 with_lines "contact x rate 8kbps $repeated 2000000"
expect_text out 'Nothing is lost.'
expect_exit 2 with_lines "contact x rate 8kbps $repeated 2000001"
expect_text err 'recorder: line 2: the contacts times'

# The most stores and the most memory, all of it in least sizes, and then one byte more.
awk 'BEGIN { for (i = 1; i < 2047; i++) print "store s" i " size 400TB packet 1kB protected least 1TB" }' > stores
with_least() {
  printf '%s\n' \
    "store a size 181600TB packet 1kB protected least $1" \
    'observe a at 0s for 500000s rate 800Gbps' | cat stores - | "$PROGRAM" --quick -
}
expect_exit 0 with_least 997954TB
expect_line out 'A better division of the 1000000TB lowers the highest peak from 27% to 5%'
[ "$(grep -c ' 400TB  *1TB ' out)" = 2046 ]
expect_exit 2 with_least 997954000000000001B
expect_text err 'least sizes add up to 1000000000000000001B, but the memory is only 1000000TB'

# Stores that the computer has no room for need --quick, but only if the schedule would fill them.
printf 'store a size 100000TB packet 1kB overwrite\nobserve a at 0s for 1s rate 8kbps\n' > plan
expect_exit 0 "$PROGRAM" plan
echo 'observe a at 1s for 500000s rate 800Gbps' >> plan
expect_exit 0 "$PROGRAM" --quick plan
expect_exit 2 "$PROGRAM" plan
expect_line err 'recorder: this computer has no room for 50000TB of stores, so use --quick'

printf 'store a size 1GB packet 1kB overwrite\nobserve a at 0s for 1s rate 8Gbps\n' > plan
expect_exit 2 env STET_MEMORY=500M "$PROGRAM" plan
expect_line err 'recorder: this computer has no room for 1GB of stores, so use --quick'
