#!/bin/sh
# Runs the built program, $PROGRAM, on the example.
set -eu
examples=$(dirname "$0")/../examples

cp "$examples/request.json" .
"$PROGRAM" request.json > plan.txt
diff "$examples/plan.txt" plan.txt

# Output that can't be written mustn't pass for a plan.
if [ -w /dev/full ]; then
  code=0
  "$PROGRAM" request.json > /dev/full 2> err || code=$?
  [ "$code" = 3 ] || { echo "expected exit code 3, but got $code: $(cat err)"; exit 1; }
fi
