#!/bin/sh
# Copies another log over a real file that's being ingested, by its name and as standard input.
set -eu
. "$(dirname "$0")/helpers.sh"

log() {
  awk -v from="$1" 'BEGIN {
    print "event,trial,participant,data"
    for (n = from; n < from + 300000; n++) print "trial," n "," int(n / 25) ",by=" int(n / 25)
  }'
}

log 1 > day1.csv
log 300001 > day2.csv
"$PROGRAM" init calm --size 300000
"$PROGRAM" ingest calm day1.csv > /dev/null
"$PROGRAM" export calm > expected

for route in "today.csv" "- < today.csv"; do
  rm -rf s
  "$PROGRAM" init s --size 300000
  cp day1.csv today.csv
  eval "exec \"\$PROGRAM\" ingest s $route --batch 1000 2> message" &
  wait_for_commit s 2

  kill -STOP $!
  cp day2.csv today.csv
  kill -CONT $!
  code=0
  wait $! || code=$?
  [ $code -eq 1 ]
  grep 'the log changed' message

  "$PROGRAM" ingest s day1.csv > /dev/null
  "$PROGRAM" export s | cmp expected -
done
