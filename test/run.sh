#!/bin/sh
# Runs each command of the built program, $PROGRAM, once. It starts in an empty folder.
set -eu

"$PROGRAM" init s --size 100 --seed 7
"$PROGRAM" feed s --until 5000 > fed
"$PROGRAM" status s | diff fed -
grep -qx 'arrivals 5000' fed
"$PROGRAM" export s --out sample.csv
"$PROGRAM" export s | diff sample.csv -
ln -s /dev/stdout printed
"$PROGRAM" export s --out printed | diff sample.csv -
[ "$(wc -l < sample.csv)" -eq 101 ]

participant=$(sed -n 2p sample.csv | cut -d, -f2)
"$PROGRAM" withdraw s "$participant" | grep -x 'withdrawals 1'
"$PROGRAM" export s > after.csv
grep -v "^[0-9]*,$participant," sample.csv | diff after.csv -
