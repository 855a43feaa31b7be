#!/bin/sh
# Checks that runs of the built program, $PROGRAM, overlap on real threads, and that one is stopped
# while it's under way.
set -eu
. "$(dirname "$0")/helpers.sh"

# Copies of the examples don't change the training, but they make a step take long enough that the
# other threads have started well before the first run ends.
xor_rows 20000 > xor.csv

# With this seed, 0.3 diverges at step 84. The other peaks would go on for years, so the program only
# ends if they're skipped or stopped, and each job but the first leaves one of them cut short.
expect_marks() {
  local expected="diverged@84 $1" cores="$2"
  shift 2
  STET_CORES=$cores timeout 120 "$PROGRAM" xor.csv --shape 2,3,1 --seed 39 --steps 1000000000000 \
    --warmups 0 --peaks 0.3,0.4,0.4001,0.4002 --max-growth 2 "$@" > out 2> err \
    || { echo "it exited with $?"; exit 1; }
  expect_same "the marks on $cores cores $*" "$(marks)" "$expected"
}

# There's one job for each core, unless --jobs says otherwise.
expect_marks 'inferred inferred inferred' 1
expect_marks 'cut-short cut-short inferred' 3
expect_marks 'inferred inferred inferred' 3 --jobs 1
expect_marks 'cut-short inferred inferred' 1 --jobs 2

# The seeds from 1 to 7 would go on for years here. So this one cell only ends if all eight runs go
# at once, and the last seed's divergence stops the others.
timeout 120 "$PROGRAM" xor.csv --shape 2,3,1 --seeds 39,1,2,3,4,5,6,7 --steps 1000000000000 \
  --warmups 0 --peaks 0.3 --max-growth 2 --jobs 8 > out 2> err || { echo "it exited with $?"; exit 1; }
expect_same 'the mark with eight seeds' "$(marks)" 'diverged@84(seed=39)'
expect_same 'lines in the log' "$(log_line_count)" 1
