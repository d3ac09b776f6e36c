#!/bin/sh
# Runs the example's second round with a million more serial numbers in its record.
set -eu
examples=$(dirname "$0")/../examples
per_entry=${PER_ENTRY:-20}

awk -v per_entry="$per_entry" '
{ print }
/"delivered": \[/ {
  for (i = 0; i < 1000000 / per_entry; i++) {
    printf "{\"school\":\"s%d\",\"round\":%d,\"donor\":\"d\",\"model\":\"m\",\"serials\":[", i, i % 9 + 1
    for (j = 0; j < per_entry; j++) printf "%s\"SN-%d-%d\"", j ? "," : "", i, j
    print "]},"
  }
}' "$examples/next.json" > request.json

expect() { [ "$2" = "$3" ] || { echo "$1: expected $3, but got $2"; exit 1; }; }
started=$(date +%s)

"$PROGRAM" "$examples/next.json" > short.txt
"$PROGRAM" request.json > long.txt
diff short.txt long.txt

"$PROGRAM" --next request.json > next.json
expect "serial numbers still in the record" "$(grep -c '"SN-' next.json)" 1000000

code=0
sed 's/"T4"/"sn-4321-0"/' next.json | "$PROGRAM" > plan.txt 2> err || code=$?
expect "exit code for a machine that has gone" "$code" 1
expect "message" "$(cat err)" 'classrooms: the serial number "sn-4321-0" went to s4321 in round 2'

# The three long runs take a few seconds in all. This leaves room for a slow machine.
expect "done within a minute" $(($(date +%s) - started < 60)) 1
