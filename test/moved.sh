#!/bin/sh
# Renames a sample's folder during a real feed, and points the feed's link at another sample.
set -eu

plan="--until 3000000 --batch 5000"
for name in calm fed other; do "$PROGRAM" init $name --size 20000 --seed 11; done
"$PROGRAM" feed calm $plan > calm.status
"$PROGRAM" feed other --until 10 > other.status

ln -s fed current
"$PROGRAM" feed current $plan > fed.status &
feed=$!

# The sample file begins with the number of its last commit.
for _ in $(seq 3000); do
  if [ "$(od -An -tu8 -N8 fed/sample.pages)" -ge 2 ]; then break; fi
  sleep 0.01
done
ln -sfn other current
mv fed moved
wait $feed

diff calm.status fed.status
"$PROGRAM" status other | diff other.status -
"$PROGRAM" export calm > calm.csv
"$PROGRAM" export moved | cmp calm.csv -
