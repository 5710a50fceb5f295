#!/bin/sh
# Tests the output and exit codes of the built program, $PROGRAM. It runs in an empty folder.
set -eu
. "$(dirname "$0")/helpers.sh"

# The camera takes 3MB before the contact, and only 2MB fit.
cat > plan <<PLAN
store camera size 2MB packet 1kB overwrite
observe camera at 0s for 3s rate 8Mbps
contact Kiruna at 1m for 10s rate 8Mbps
PLAN
expect_exit 1 "$PROGRAM" plan
expect_text out 'camera  overwritten  0-999     1MB'

sed 's/2MB/3MB/' plan > roomy
expect_exit 0 "$PROGRAM" - < roomy
expect_text out 'Nothing is lost.'

expect_exit 2 "$PROGRAM" missing
expect_text err 'no such file or folder'

expect_exit 0 "$PROGRAM" --help
expect_text out usage

# A report that can't be written mustn't pass for a whole one, whatever the plan loses.
to_full_disk() { "$@" > /dev/full; }
for file in plan roomy; do
  expect_exit 3 to_full_disk "$PROGRAM" "$file"
  expect_text err "recorder: couldn't write the report"
done
