#!/bin/sh
# Checks that splitting a run into pieces adds little to its work, even if all of its arrivals tie.
# The work is counted and not timed, so a busy machine makes no difference.
set -eu

work() {
  stet eval simulation/pieces.stet --cost "run_twins($1, $2)" |
    sed -n 's/.* \([0-9][0-9]*\) units of work.*/\1/p' | grep .
}

for seed in 0 1 2 3 4 5 6 7; do
  whole=$(work $seed false)
  split=$(work $seed true)
  echo "set $seed took $whole units of work whole, and $split in pieces"

  # The pieces' warm-ups add about 2%. Taking every arrival on the way to them would add 20%.
  [ $((split * 100)) -le $((whole * 105)) ]
done
