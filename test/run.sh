#!/bin/sh
# Runs the built program, $PROGRAM, on real threads. It starts in an empty folder.
set -eu
. "$(dirname "$0")/helpers.sh"

# Without a warmup every peak here finishes, but with one, 0.7 diverges at its last step.
xor_rows > xor.csv
for jobs in 1 2 8 256; do
  "$PROGRAM" xor.csv --shape 2,3,1 --seed 10 --steps 30 --warmups 0,10 --peaks 0.5,0.6,0.7,0.8 \
    --max-growth 2 --jobs $jobs > out 2> err
  expect_same "one seed with $jobs jobs" "$(answers)" '0:0.6 10:0.6'

  # Alone, seed 16 gives 0:0.5 10:0.6.
  "$PROGRAM" xor.csv --shape 2,3,1 --seeds 16,10 --steps 30 --warmups 0,10 --peaks 0.5,0.6,0.7,0.8 \
    --max-growth 2 --jobs $jobs > out 2> err
  expect_same "two seeds with $jobs jobs" "$(answers)" '0:0.5 10:0.6'
done

code=0
"$PROGRAM" missing.csv --shape 1,1 --seed 1 --steps 1 --warmups 0 --peaks 1 2> err || code=$?
expect_same 'the code for a missing dataset' $code 2

if [ -w /dev/full ]; then
  code=0
  "$PROGRAM" xor.csv --shape 2,1 --seed 1 --steps 1 --warmups 0 --peaks 0.1 > /dev/full 2> err || code=$?
  expect_same 'the code for a full disk' $code 3
fi
