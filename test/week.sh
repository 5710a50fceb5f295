#!/bin/sh
# Runs a week of real packets, about 19GB, through the built program, and then follows its advice.
set -eu
. "$(dirname "$0")/helpers.sh"

cat > stores <<PLAN
store camera size 300MB packet 4kB overwrite
store radar size 100MB packet 8kB protected
store sounder size 20MB packet 1115B overwrite
store health size 80MB packet 256B protected
PLAN
cat > events <<PLAN
observe camera at 10m for 5m rate 2Mbps every 96m times 105
observe radar at 40m for 4m rate 3Mbps every 96m times 105
observe sounder at 0s for 48m rate 50kbps every 96m times 105
observe health at 0s for 7d rate 2kbps
contact Svalbard at 80m for 9m rate 4Mbps every 192m times 53
contact Troll at 176m for 8m rate 3Mbps every 192m times 52 no-uplink
fade at 83m for 20s every 384m times 26
PLAN
cat stores events > plan

# Runs a plan that loses data, with real packets and with --quick, and expects the same report from
# both. It's saved in the file packets.
expect_same_report() {
  expect_exit 1 "$PROGRAM" "$1"
  mv out packets
  expect_exit 1 "$PROGRAM" --quick "$1"
  cmp packets out
}

expect_same_report plan

# In the printed report, each store's counts add up, and its lost ranges cover all that it lost.
tr -d , < packets | awk '
  $2 == "overwrite" || $2 == "protected" {
    stores++
    if ($6 != $7 + $8 + $9 + $10) wrong = 1
    lost[$1] = $9 + $10
  }
  $2 == "overwritten" || $2 == "refused" {
    ranges++
    split($3, ends, "-")
    lost[$1] -= ends[2] - ends[1] + 1
  }
  END {
    for (store in lost) if (lost[store] != 0) wrong = 1
    exit wrong || stores != 4 || ranges < 50
  }'

expect_line packets 'A better division of the 500MB loses nothing'
tail -n 4 packets | paste stores - | awk '{ print $1, $2, $3, $10, $5, $6, $7 }' > better
cat better events | expect_exit 0 "$PROGRAM" --no-advice -
expect_line out 'Nothing is lost.'

# A `least` changes only the advice, which would otherwise shrink the health store.
sed '/^store health/s/$/ least 80MB/' plan | expect_exit 1 "$PROGRAM" -
[ "$(head -n -6 out)" = "$(head -n -6 packets)" ]
tail -n 1 packets | grep -qv '^health  *80MB  *80MB '
tail -n 1 out | grep -q '^health  *80MB  *80MB '

# Real packets and pointers also agree when reports come during the passes, and news takes time.
sed '/Svalbard/s/$/ reports 1s delay 2s/; /Troll/s/$/ delay 3h/' plan > with_news
expect_same_report with_news
grep -q '^A better division of the 500MB' packets
