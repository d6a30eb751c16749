#!/bin/sh
# Checks that low-numbered participants have their share of a sample of 1,000 in 100,000 trials.
set -eu

failed=0

# Takes the least and the most trials that may meet an awk condition, and then a feed's options.
expect_share() {
  least=$1 most=$2 condition=$3
  shift 3
  rm -rf s
  "$PROGRAM" init s --size 1000 --seed "$seed"
  "$PROGRAM" feed s --until 100000 "$@" > status
  found=$("$PROGRAM" export s | awk -F, "NR > 1 && $condition" | wc -l)
  if [ "$found" -lt "$least" ] || [ "$found" -gt "$most" ]; then
    echo "seed $seed, options '$*': $found trials have $condition, and not $least to $most"
    failed=1
  fi
}

among_first_10000='$2 <= 10000'                 # about 8% of the trials
lowest_taking_part='$2 == 1 + int(($1 - 1) / 25)' # about 5%

for seed in 7 1 2; do
  expect_share 45 120 "$among_first_10000" --active 100000
  printf '%s\n' "size 1000" "seed $seed" "arrivals 100000" "refused 0" "withdrawals 0" \
    "population 100000" "sampled 1000" "unpaired 0" | diff - status

  expect_share 45 120 "$among_first_10000" --active 100000 --withdraw-every 100
  expect_share 20 85 "$lowest_taking_part"
  expect_share 20 85 "$lowest_taking_part" --withdraw-every 100
done

exit $failed
