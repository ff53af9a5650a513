#!/bin/sh
# Checks that a loan and a handoff take no more work with 512 cores in line than with 8. The work is
# counted and not timed, so a busy machine makes no difference.
set -eu

rounds=5120

work() {
  stet eval protocol/scheduler.stet --cost "hand_round($1, $2)" |
    sed -n 's/.* \([0-9][0-9]*\) units of work.*/\1/p' | grep .
}

work_of_rounds() {
  whole=$(work "$1" $rounds) && setup=$(work "$1" 0) && echo $((whole - setup))
}

few=$(work_of_rounds 8)
many=$(work_of_rounds 512)
echo "$rounds rounds took $few units of work on 8 cores, and $many on 512"

# They differ by about 1%, since with many cores `sleep` sometimes has to read a second word.
[ "$few" -ge $rounds ]
[ $((many * 100)) -le $((few * 103)) ]
