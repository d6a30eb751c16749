#!/bin/sh
# Runs a sample of a million slots, which takes many batches, through each command.
set -eu

count() { sed -n "s/^$1 //p" status; }

"$PROGRAM" init s --size 1000000 --seed 3
bytes=$(wc -c < s/sample.pages)
"$PROGRAM" feed s --until 3000000 --active 1000 > status
[ "$(count sampled)" -eq 1000000 ]

# Participant 500 has left long ago, and 120900 is still taking part.
"$PROGRAM" export s > before.csv
for participant in 500 120900; do
  "$PROGRAM" withdraw s $participant > status
done
"$PROGRAM" export s > after.csv
grep -Ev '^[0-9]+,(500|120900),' before.csv | cmp after.csv -
[ "$(count sampled)" -lt 1000000 ]

"$PROGRAM" feed s --until 4000000 --active 1000 > status
[ "$(count sampled)" -eq 1000000 ]
[ "$(count refused)" -gt 0 ]
[ "$(wc -c < s/sample.pages)" -eq "$bytes" ]

# Each tenth of the trials should have a tenth of the sample, to within five standard deviations.
"$PROGRAM" export s | awk -F, '
  NR == 1 { next }
  $2 == 500 || $2 == 120900 { print "trial " $1 " was withdrawn"; exit 1 }
  seen[$1]++ { print "trial " $1 " is there twice"; exit 1 }
  { tenths[int(($1 - 1) / 400000)]++ }
  END {
    if (NR != 1000001) { print "the export has " NR " lines"; exit 1 }
    for (i = 0; i < 10; i++) {
      if (tenths[i] < 98700 || tenths[i] > 101300) { print "tenth " i " has " tenths[i]; exit 1 }
    }
  }'
