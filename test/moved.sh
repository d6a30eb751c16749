#!/bin/sh
# Renames a sample's folder during a real feed, and points the feed's link at another sample.
set -eu
. "$(dirname "$0")/helpers.sh"

plan="--until 3000000 --batch 5000"
for name in calm fed other; do "$PROGRAM" init $name --size 20000 --seed 11; done
"$PROGRAM" feed calm $plan > calm.status
"$PROGRAM" feed other --until 10 > other.status

ln -s fed current
"$PROGRAM" feed current $plan > fed.status &
feed=$!

wait_for_commit fed 2
ln -sfn other current
mv fed moved
wait $feed

diff calm.status fed.status
"$PROGRAM" status other | diff other.status -
"$PROGRAM" export calm > calm.csv
"$PROGRAM" export moved | cmp calm.csv -
