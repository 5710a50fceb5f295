#!/bin/sh
# Runs the built program on large plans that each take about a second or less. They'd take minutes
# or hours if its time grew faster than the plan.
set -eu

# Runs the plan on standard input, and fails unless it reports in time. The argument describes it.
expect_quick() {
  code=0
  timeout 30 "$PROGRAM" --quick --no-advice - > out 2>&1 || code=$?
  if [ "$code" -gt 1 ]; then
    echo "$1: exit code $code, where 124 means that it took too long: $(tail -n 5 out)"
    exit 1
  fi
}

expect_quick 'slow repeats of many missed packets' <<PLAN
store a size 100GB packet 1kB protected
observe a at 0s for 200000s rate 8kbps
contact relay at 0s for 200001s rate 16kbps
fade at 0s for 1s every 10s times 20000
contact slow at 300000s for 1s rate 8kbps every 10s times 20000
PLAN
grep -q ' 200,000  *200,000  *0  *0  *0$' out
