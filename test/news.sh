#!/bin/sh
# Runs the built program on large plans with a lot of news on its way. The slowest takes about 15
# seconds, and they would take minutes if a report looked at all of that news.
set -eu
. "$(dirname "$0")/helpers.sh"

for i in 0 1 2 3 4 5 6 7; do
  echo "store s$i size $((1 + i * 7))GB packet 1kB overwrite"
  echo "observe s$i at 0s for 7d rate 8kbps"
done > stores

# A week with a report in every second, and hours of news on its way at any time.
for contacts in \
  'contact Troll at 80m for 10m every 96m times 105 rate 2Mbps reports 1s delay 5h' \
  'contact relay at 0s for 7d rate 200kbps reports 1s delay 3h' \
  'contact relay at 0s for 7d rate 200kbps reports 1s delay 100d'
do
  for fades in '' 'fade at 0s for 1s every 3s times 200000' 'fade at 0s for 6d'; do
    printf '%s\n' "$contacts" "$fades" | cat stores - | expect_quick "$contacts $fades"
  done
done

expect_quick 'news of many missed packets, which lie between many older and newer ones' <<PLAN
store a size 9GB packet 1kB overwrite
observe a at 0s for 4000000s rate 8kbps
contact Troll at 0s for 2000000s rate 16kbps no-uplink delay 3000000s
contact relay at 2000000s for 6000000s rate 16kbps reports 1s delay 500000s
fade at 1s for 1s every 4s times 1000000
PLAN
grep -q ' 4,000,000  *4,000,000  *0  *0  *0$' out

expect_quick 'a long fade, in which the same packets are missed again and again' <<PLAN
store a size 9GB packet 999B protected
observe a at 0s for 1m rate 1Gbps
contact relay at 1m for 7d rate 1Gbps reports 1s delay 2s
fade at 0s for 6d
PLAN
