#!/bin/sh
# Kills a real feed once it has saved some batches, and goes on from there to the same sample.
set -eu
. "$(dirname "$0")/helpers.sh"

options="--withdraw-every 500 --batch 1000"
last=20000000

"$PROGRAM" init killed --size 20000 --seed 11
"$PROGRAM" feed killed --until $last $options > /dev/null &
feed=$!
wait_for_commit killed 5
kill -KILL $feed
wait $feed || [ $? -eq 137 ]

saved=$("$PROGRAM" status killed | sed -n 's/^arrivals //p')
[ "$saved" -ge 1000 ] && [ "$saved" -lt $last ] || { echo "the feed saved $saved trials"; exit 1; }

"$PROGRAM" init calm --size 20000 --seed 11
"$PROGRAM" feed calm --until $((saved + 30000)) --withdraw-every 500 > calm.status
"$PROGRAM" export calm > calm.csv
"$PROGRAM" feed killed --until $((saved + 30000)) $options | diff calm.status -
"$PROGRAM" export killed | cmp calm.csv -
