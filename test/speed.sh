#!/bin/sh
# Runs the built program on large plans that each take about a second or less. They'd take minutes
# or hours if its time grew faster than the plan.
set -eu
. "$(dirname "$0")/helpers.sh"

expect_quick 'slow repeats of many missed packets' <<PLAN
store a size 100GB packet 1kB protected
observe a at 0s for 200000s rate 8kbps
contact relay at 0s for 200001s rate 16kbps
fade at 0s for 1s every 10s times 20000
contact slow at 300000s for 1s rate 8kbps every 10s times 20000
PLAN
grep -q ' 200,000  *200,000  *0  *0  *0$' out

# A store misses 500,000 separate packets, and then they leave it in each way that they can: kept,
# overwritten, repeated in one contact, or repeated one at a time and perhaps missed again.
again='at 3000000s for 1s every 2s times 500000'
for mode in protected overwrite; do
  for uplink in '' no-uplink; do
    for later in \
      '' \
      'observe a at 3000000s for 2000000s rate 8kbps' \
      'contact fast at 3000000s for 1d rate 1Mbps' \
      "contact slow rate 8kbps $again" \
      "contact slow rate 8kbps $again\nfade $again" \
      "contact slow rate 8kbps $again\nobserve a rate 32kbps $again"
    do
      printf '%b\n' \
        "store a size 2GB packet 1kB $mode" \
        'observe a at 0s for 2000000s rate 8kbps' \
        "contact relay at 0s for 2000001s rate 16kbps $uplink" \
        'fade at 1s for 1s every 4s times 500000' \
        "$later" | expect_quick "$mode $uplink $later"
    done
  done
done

# Prints this many stores, each of which makes a packet in every second of this long a time.
busy_stores() {
  awk -v count="$1" -v time="$2" 'BEGIN {
    for (i = 0; i < count; i++) {
      print "store s" i " size " 1 + i * 7 % 50 "MB packet 1kB overwrite"
      print "observe s" i " at 0s for " time " rate 8kbps"
    }
  }'
}

{
  busy_stores 2047 2h
  echo 'contact relay at 0s for 2h1s rate 1Gbps'
} | expect_quick 'the most stores, which all send in every second'
[ "$(grep -c ' 7,200  *7,200  *0  *0  *0$' out)" = 2047 ]

# However the same 16 million seconds times stores are made up, and however many stores get a turn
# in each second, they take much the same time.
for count in 2 125 2000; do
  time=$((16000000 / count))s
  for packets_a_second in 1 $((count / 2)) $((count * 2)); do
    {
      busy_stores "$count" "$time"
      echo "contact relay at 0s for $time rate $((packets_a_second * 8))kbps"
    } | expect_quick "$count stores, and a link for $packets_a_second packets a second"
  done
done
