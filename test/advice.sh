#!/bin/sh
# Runs the built program's search on plans with many stores, at their real sizes.
set -eu
. "$(dirname "$0")/helpers.sh"

# Runs the plan on standard input, and fails unless its advice has this text, and comes in time.
expect_advice() {
  expect_exit 1 timeout 60 "$PROGRAM" --quick -
  expect_text out "$1"
}

# Prints the lines this many times, with a number in place of each N.
numbered() {
  count=$1
  shift
  for number in $(seq "$count"); do
    printf '%s\n' "$@" | sed "s/N/$number/"
  done
}

{
  echo 'store camera size 1GB packet 4kB overwrite'
  echo 'observe camera at 0s for 30m rate 40Mbps'
  echo 'contact G at 1h for 10m rate 150Mbps'
  numbered 32 'store sN size 200MB packet 256B protected' 'observe sN at 0s for 70m rate 40kbps'
} | expect_advice 'saves 5.7GB, and still loses 2.2GB'

cat > pair <<PLAN
store camera size 512MiB packet 64KiB overwrite
store radar size 1GiB packet 2KiB protected
observe camera at 0s for 30m rate 8Mbps
observe radar at 0s for 5m rate 8Mbps
contact G at 1h for 10m rate 50Mbps
PLAN
numbered 3 'store sN size 1MiB packet 256B protected least 1MB' |
  cat - pair | expect_advice 'saves 773.8MB'
numbered 48 \
  'store sN size 10MB packet 256B protected least 9MB' 'observe sN at 0s for 70m rate 2kbps' |
  cat - pair | expect_advice 'saves 821.6MB'

# All the spare room is used, although no one store needs much of it.
numbered 200 \
  'store roomyN size 20MB packet 1kB protected' 'observe roomyN at 0s for 10s rate 8Mbps' \
  'store tightN size 10MB packet 1kB protected' 'observe tightN at 0s for 22s rate 8Mbps' |
  expect_advice 'saves 2GB, and still loses 400MB'

# The link keeps each small store just short of full, whatever its size, so a plain move only frees
# a little. Nearly all of their room is better spent on the camera's second observation.
{
  numbered 32 'store sN size 100MB packet 1kB protected' 'observe sN at 0s for 4000s rate 400kbps'
  echo 'store camera size 3200MB packet 1kB overwrite'
  echo 'observe camera at 0s for 4000s rate 40Mbps every 5h times 2'
  echo 'contact G at 0s for 3900s rate 39880kbps reports 1s'
  echo 'contact G at 3900s for 101s rate 100Gbps reports 1s'
} | expect_advice 'saves 3.2GB, and still loses 13.6GB'
