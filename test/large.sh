#!/bin/sh
# Runs a sample of a million slots, which takes many batches, through each command.
set -eu

count() { sed -n "s/^$1 //p" status; }

"$PROGRAM" init s --size 1000000 --seed 3
bytes=$(wc -c < s/sample.pages)
"$PROGRAM" feed s --until 3000000 --active 1000 > status
[ "$(count sampled)" -eq 1000000 ]

# Participant 500 has left long ago, and 120900 is still taking part.
"$PROGRAM" export s > before.csv
for participant in 500 120900; do
  "$PROGRAM" withdraw s $participant > status
done
"$PROGRAM" export s > after.csv
grep -Ev '^[0-9]+,(500|120900),' before.csv | cmp after.csv -
[ "$(count sampled)" -lt 1000000 ]

"$PROGRAM" feed s --until 4000000 --active 1000 > status
[ "$(count sampled)" -eq 1000000 ]
[ "$(count refused)" -gt 0 ]
[ "$(wc -c < s/sample.pages)" -eq "$bytes" ]

# Each tenth of the trials should have a tenth of the sample, to within five standard deviations.
"$PROGRAM" export s | awk -F, '
  NR == 1 { next }
  $2 == 500 || $2 == 120900 { print "trial " $1 " was withdrawn"; exit 1 }
  seen[$1]++ { print "trial " $1 " is there twice"; exit 1 }
  { tenths[int(($1 - 1) / 400000)]++ }
  END {
    if (NR != 1000001) { print "the export has " NR " lines"; exit 1 }
    for (i = 0; i < 10; i++) {
      if (tenths[i] < 98700 || tenths[i] > 101300) { print "tenth " i " has " tenths[i]; exit 1 }
    }
  }'

# A limited export is that many of the same rows, in order.
"$PROGRAM" export s > whole.csv
for limit in 1 200 999999 1000000; do
  "$PROGRAM" export s --limit $limit --out few.csv
  "$PROGRAM" export s --limit $limit | cmp few.csv -
  [ "$(wc -l < few.csv)" -eq $((limit + 1)) ]
  awk 'NR == FNR { picked[$0]; next } $0 in picked' few.csv whole.csv | cmp few.csv -
done

# It has a tenth from each tenth of the trials too.
"$PROGRAM" export s --limit 100000 | awk -F, '
  NR > 1 { tenths[int(($1 - 1) / 400000)]++ }
  END {
    for (i = 0; i < 10; i++) {
      if (tenths[i] < 9530 || tenths[i] > 10470) { print "tenth " i " has " tenths[i]; exit 1 }
    }
  }'
