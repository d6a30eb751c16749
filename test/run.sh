#!/bin/sh
# Runs each command of the built program, $PROGRAM, once. It starts in an empty folder.
set -eu

"$PROGRAM" init s --size 100 --seed 7
"$PROGRAM" feed s --until 5000 > fed
"$PROGRAM" status s | diff fed -
grep -qx 'arrivals 5000' fed

"$PROGRAM" export s --out sample.csv
"$PROGRAM" export s | diff sample.csv -
[ "$(wc -l < sample.csv)" -eq 101 ]
