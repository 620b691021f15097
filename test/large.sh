#!/bin/sh
# Runs the built program, $PROGRAM, on an archive of a million finds, with a long chain and a long
# circle of renamings, then on the same with --majority, and then on some very long lines.
set -eu

. "$(dirname "$0")/helpers.sh"

awk 'BEGIN {
  print "name,start_ma,end_ma"
  for (i = 0; i < 200; i++) print "Stage " i "," 200 - i "," 199 - i
}' > intervals.csv

awk "$word"' BEGIN {
  print "old_name,new_name"
  for (i = 0; i < 100000; i++) print "Old" word(i) " longus,Old" word(i + 1) " longus"
  for (i = 0; i < 100000; i++) print "Ring" word(i) " longus,Ring" word((i + 1) % 100000) " longus"
}' > renamings.csv

# Each site has a species from the chain, and 9 of 45,000 other genera.
awk "$word"' BEGIN {
  for (site = 0; site < 100000; site++) {
    print "site " site " | Stage " int(site / 500)
    print "  Old" word(site) " longus"
    for (i = 0; i < 9; i++) print "  Gen" word((site * 9 + i) % 45000) (i ? " brevis" : " cf. brevis")
  }
}' > finds.txt

code=0
"$PROGRAM" -i intervals.csv -r renamings.csv finds.txt > out 2> err || code=$?
expect_equal "$code" 1
expect_equal "$(cut -c 1-55 err)" "renamings.csv:100002: circular renaming: Ringaus longus"
expect_equal "$(grep -m 1 '^Old' out | tr -s ' ')" "Oldeyrfus Stage 0 Stage 199 199 1 200 0 100000 0"
expect_equal "$(grep '^Stage 100 ' out | tr -s ' ')" "Stage 100 100 99 4001 500 40001"

# Each regional age holds three quarters of one stage, and a quarter of the stage before.
awk 'BEGIN {
  for (i = 0; i < 200; i++) print "Regional " i "," 200.25 - i "," 199.25 - i
}' | cat intervals.csv - > regional.csv

code=0
timeout 60 "$PROGRAM" -i regional.csv -r renamings.csv -t counts --csv --majority finds.txt \
  > out 2> err || code=$?
expect_equal "$code" 1
expect_equal "$(grep '^Stage 100,' out)" "Stage 100,100,99,4001,500,40001"
expect_equal "$(grep '^Regional 100,' out)" "Regional 100,100.25,99.25,4001,500,40001"

awk 'BEGIN {
  printf "site A | "; for (i = 0; i < 500000; i++) printf "-"; print ""
  printf "site B | Stage 1\n  Aus"; for (i = 0; i < 500000; i++) printf " cf."; print " bus"
}' > long.txt

code=0
"$PROGRAM" -i intervals.csv -t ranges --csv long.txt > out 2> err || code=$?
expect_equal "$code" 1
expect_equal "$(tail -n 1 out)" "Aus,,,,,199,198,1,1"
