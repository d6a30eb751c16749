#!/bin/sh
# Kills a real feed once it has saved some batches, and goes on from there to the same sample.
set -eu

options="--withdraw-every 500 --batch 1000"
last=20000000

# The sample file begins with the number of its last commit.
commits() { od -An -tu8 -N8 killed/sample.pages; }

"$PROGRAM" init killed --size 20000 --seed 11
"$PROGRAM" feed killed --until $last $options > /dev/null &
feed=$!
for _ in $(seq 600); do
  if [ "$(commits)" -ge 5 ]; then break; fi
  sleep 0.05
done
kill -KILL $feed
wait $feed || [ $? -eq 137 ]

saved=$("$PROGRAM" status killed | sed -n 's/^arrivals //p')
[ "$saved" -ge 1000 ] && [ "$saved" -lt $last ] || { echo "the feed saved $saved trials"; exit 1; }

"$PROGRAM" init calm --size 20000 --seed 11
"$PROGRAM" feed calm --until $((saved + 30000)) --withdraw-every 500 > calm.status
"$PROGRAM" export calm > calm.csv
"$PROGRAM" feed killed --until $((saved + 30000)) $options | diff calm.status -
"$PROGRAM" export killed | cmp calm.csv -
