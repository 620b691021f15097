#!/bin/sh
# Runs the built program, $PROGRAM, on a million sites of three genera among 1,800 intervals. The
# counts have to take about as long as the ranges do on the same machine.
set -eu

awk 'BEGIN {
  print "name,start_ma,end_ma"
  for (i = 0; i < 1800; i++) print "Stage " i "," 1800 - i "," 1799 - i
}' > intervals.csv

# Both arguments are awk. The first prints site i, and the second is the counts of stage i.
expect_quick_counts() {
  awk 'BEGIN { split("Aus Bus Cus", genus); for (i = 0; i < 1000000; i++) { '"$1"' } }' > finds.txt
  awk 'BEGIN { for (i = 0; i < 1800; i++) print ('"$2"') }' > expected

  start=$(date +%s)
  "$PROGRAM" -i intervals.csv -t ranges finds.txt > out
  limit=$((4 * ($(date +%s) - start) + 8))

  for option in "" --majority; do
    timeout "$limit" "$PROGRAM" -i intervals.csv -t counts --csv $option finds.txt > out ||
      { echo "the counts failed or took over $limit s, for: $1 $option"; exit 1; }
    tail -n +2 out | cut -d , -f 4- | diff expected -
  done
}

# Each genus is sure in each of 20 stages.
expect_quick_counts 'print "site " i " | Stage " 900 + i % 20 "\n  " genus[1 + i % 3]' \
  'i >= 900 && i < 920 ? "3,0,3" : "0,0,0"'
