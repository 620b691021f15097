#!/bin/sh
# Runs the built program, $PROGRAM, on a million sites of three genera among 1,800 intervals. The
# counts have to take about as long as the ranges do on the same machine.
set -eu

awk 'BEGIN {
  print "name,start_ma,end_ma"
  for (i = 0; i < 1800; i++) print "Stage " i "," 1800 - i "," 1799 - i
}' > intervals.csv

# Both arguments are awk. The first prints site i, and the second is the counts of stage i.
expect_quick_counts() {
  awk 'BEGIN { split("Aus Bus Cus", genus); for (i = 0; i < 1000000; i++) { '"$1"' } }' > finds.txt
  awk 'BEGIN { for (i = 0; i < 1800; i++) print ('"$2"') }' > expected

  start=$(date +%s)
  "$PROGRAM" -i intervals.csv -t ranges finds.txt > out
  limit=$((4 * ($(date +%s) - start) + 8))

  for option in "" --majority; do
    timeout "$limit" "$PROGRAM" -i intervals.csv -t counts --csv $option finds.txt > out ||
      { echo "the counts failed or took over $limit s, for: $1 $option"; exit 1; }
    tail -n +2 out | cut -d , -f 4- | diff expected -
  done
}

# Each genus is sure in each of 20 stages.
expect_quick_counts 'print "site " i " | Stage " 900 + i % 20 "\n  " genus[1 + i % 3]' \
  'i >= 900 && i < 920 ? "3,0,3" : "0,0,0"'

# The same ages come in long runs, and only the last site is sure.
expect_quick_counts \
  'print "site " i " | Stage " 900 + int(i / 50000) "\n  " genus[1 + i % 3] (i < 999999 ? "?" : "")' \
  'i >= 900 && i < 919 ? "0,3,0" : i == 919 ? "1,2,1" : "0,0,0"'

# The sites have 400 ages that are written as ranges, and no stage holds most of one.
expect_quick_counts \
  'print "site " i " | Stage " 900 + i % 20 " to Stage " 920 + int(i / 20) % 20 "\n  " genus[1 + i % 3]' \
  '"0,0,0"'

# Every stage has sites. Aus is sure in the first half, and Bus is doubtful in the second.
expect_quick_counts \
  'print "site " i " | Stage " i % 1800 "\n  " (i % 1800 < 900 ? "Aus" : "cf. Bus")' \
  'i < 900 ? "1,0,1" : "0,1,0"'
