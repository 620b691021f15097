#!/bin/sh
# Runs the built program, $PROGRAM, on a million finds with 50,000 taxa and 20,000 renamings, laid
# out so that going a row at a time would take billions of steps.
set -eu

. "$(dirname "$0")/helpers.sh"

printf 'name,start_ma,end_ma\nEarly,3,2\nLate,2,1\n' > intervals.csv

# Each group holds a genus and the group before it.
awk "$word"' BEGIN {
  print "name,rank,parent"
  for (i = 0; i < 25000; i++) {
    print "Gen" word(i) ",genus,Clade" word(i)
    print "Clade" word(i) ",clade," (i < 24999 ? "Clade" word(i + 1) : "")
  }
}' > taxa.csv

# A chain of 10,000 genera ends in the first listed one. At its last link, 5,000 species leave for
# other genera, and 5,000 more go back to its start, each in a circle of its own.
awk "$word"' BEGIN {
  print "old_name,new_name"
  for (i = 0; i < 10000; i++) print "Old" word(i) "," (i < 9999 ? "Old" word(i + 1) : "Genaus")
  for (i = 0; i < 10000; i++) {
    to = i < 5000 ? "Gen" word(i * 5 + 1) : "Oldaus"
    print "Old" word(9999) " ep" word(i) "," to " ep" word(i)
  }
}' > renamings.csv

# No two finds have the same name. Half of them leave the chain, and half stay to its end.
awk "$word"' BEGIN {
  for (site = 0; site < 100; site++) {
    print "site " site " | " (site < 50 ? "Early" : "Late")
    genus = "  Old" word(site * 50)
    for (i = 0; i < 5000; i++) print genus " ep" word(i) "\n" genus " ep" word(10000 + i)
  }
}' > finds.txt

code=0
timeout 60 "$PROGRAM" -i intervals.csv -r renamings.csv --taxa taxa.csv -t ranges --csv \
  --within "$(awk "$word"' BEGIN { print "Clade" word(19999) }')" finds.txt > out 2> err || code=$?
expect_equal "$code" 1
expect_equal "$(grep -c '' err) $(grep -c 'circular renaming: .* -> \.\.\. -> ' err)" "5000 5000"
expect_equal "$(grep '^Genaus,' out)" "Genaus,Early,Late,2,2,3,1,500000,0"
expect_equal "$(grep -c '' out) $(grep -c ',Early,Late,2,2,3,1,100,0$' out)" "4002 4000"
