#!/bin/sh
# Ingests a log of many rounds from a file, and again through pipes, with kills and two at once.
set -eu
. "$(dirname "$0")/helpers.sh"

awk 'BEGIN {
  print "event,trial,participant,data"
  for (n = 1; n <= 600000; n++) {
    if (n % 500 == 0) print "withdrawal,," int(n / 25) - n % 700 % 13 ","
    print "trial," n "," int(n / 25) + n % 20 ",\"task=stroop, n=" n "\""
  }
}' > log.csv

for name in calm s; do "$PROGRAM" init $name --size 20000 --seed 11; done
"$PROGRAM" ingest calm log.csv | grep -qx 'skipped 0'
"$PROGRAM" ingest calm - < log.csv | grep -qx 'skipped 600000'

for target in 5 30 90; do
  cat log.csv | "$PROGRAM" ingest s - --batch 1000 > /dev/null &
  wait_for_commit s $target
  kill -KILL $!
  wait $! || [ $? -eq 137 ]
done

cat log.csv | "$PROGRAM" ingest s - > /dev/null &
cat log.csv | "$PROGRAM" ingest s - > /dev/null
wait $!

for command in status export; do
  "$PROGRAM" $command calm > expected
  "$PROGRAM" $command s | cmp expected -
done
[ "$(ls -A s)" = "$(ls -A calm)" ]
