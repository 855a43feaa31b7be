#!/bin/sh
# Checks that runs of the built program, $PROGRAM, overlap on real threads, and that one is stopped
# while it's under way.
set -eu

# Copies of the examples don't change the training, but they make a step take long enough that the
# second thread has started well before the first run ends.
awk 'BEGIN { for (i = 0; i < 50000; i++) printf "0,0,0\n0,1,1\n1,0,1\n1,1,0\n" }' > xor.csv

# With this seed, 0.3 diverges at step 84. 0.4 would go on for years, so the program only ends if
# that run is skipped or stopped.
expect_marks() {
  expected=$1
  shift
  timeout 120 "$PROGRAM" xor.csv --shape 2,3,1 --seed 39 --steps 1000000000000 --warmups 0 \
    --peaks 0.3,0.4 --max-growth 2 "$@" > out 2> err || { echo "it exited with $?"; exit 1; }
  marks=$(awk 'NR == 2 { print $3, $4 }' out)
  [ "$marks" = "$expected" ] || { echo "expected '$expected', but got '$marks'"; exit 1; }
}

expect_marks 'diverged@84 inferred' --jobs 1
expect_marks 'diverged@84 cut-short' --jobs 2
