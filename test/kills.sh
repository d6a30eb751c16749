#!/bin/sh
# Kills a real feed again and again, and compares the sample with one that was left alone.
set -eu

plan="--until 600000 --withdraw-every 500"
"$PROGRAM" init calm --size 20000 --seed 11
"$PROGRAM" feed calm $plan > calm.status
"$PROGRAM" export calm > calm.csv

"$PROGRAM" init killed --size 20000 --seed 11
kills=0
for milliseconds in $(seq 10 2 88); do
  code=0
  timeout -s KILL "0.0$milliseconds" "$PROGRAM" feed killed $plan --batch 1000 > /dev/null || code=$?
  case $code in
    0) break ;;
    137) kills=$((kills + 1)) ;;
    *) echo "a feed exited with $code"; exit 1 ;;
  esac
done
[ "$kills" -ge 3 ] || { echo "only $kills feeds were killed"; exit 1; }

"$PROGRAM" feed killed $plan | diff calm.status -
"$PROGRAM" export killed | cmp calm.csv -
for file in sample participants placements; do
  cmp -i 4096 "calm/$file.pages" "killed/$file.pages"  # Only the stamps differ.
done
