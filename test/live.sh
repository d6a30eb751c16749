#!/bin/sh
# Checks on real pipes that a stalled log's rows are saved, and that no command waits for its writer.
set -eu

wait_for_count() {
  for _ in $(seq 200); do
    timeout 20 "$PROGRAM" status s > status
    if grep -qx "$1" status; then return; fi
    sleep 0.1
  done
  echo "ingest s $route never got to $1"
  exit 1
}

mkfifo pipe
for route in "pipe" "- < pipe"; do
  rm -rf s
  "$PROGRAM" init s --size 9
  names=$(ls -A s)
  eval "timeout 60 \"\$PROGRAM\" ingest s $route > counts &"
  sleep 0.3
  wait_for_count "arrivals 0"  # Nobody has opened the pipe to write yet.

  exec 3> pipe
  printf 'event,trial,participant,data\ntrial,1,1,a\ntrial,2,2,"b\n' >&3
  wait_for_count "arrivals 1"
  timeout 20 "$PROGRAM" withdraw s 1 > /dev/null
  [ "$(ls -A s)" = "$names" ]

  printf 'c"\ntrial,3,1,late\n' >&3
  wait_for_count "refused 1"
  exec 3>&-
  wait $!

  { cat status; echo "skipped 0"; } | diff counts -
  "$PROGRAM" export s > sample.csv
  printf 'trial,participant,data\n2,2,"b\nc"\n' | diff sample.csv -
done
