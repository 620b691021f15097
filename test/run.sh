#!/bin/sh
# Runs the built program, $PROGRAM, on the example. It starts in an empty folder.
set -eu

here=$(dirname "$0")
cp -R "$here/../example" .

"$PROGRAM" -i example/intervals.csv -r example/renamings.csv example/finds.txt > out
diff "$here/example.out" out

# Output that can't be written isn't reported as a success.
if [ -w /dev/full ]; then
  code=0
  "$PROGRAM" -i example/intervals.csv example/finds.txt > /dev/full 2> err || code=$?
  [ "$code" = 3 ] || { echo "expected exit code 3, but got $code: $(cat err)"; exit 1; }
fi
