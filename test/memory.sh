#!/bin/sh
# Checks that the built program, $PROGRAM, refuses a search that doesn't fit in memory. STET_MEMORY
# stands in for a small machine, so nothing here comes near the memory of the real one.
set -eu
. "$(dirname "$0")/helpers.sh"

xor_rows > xor.csv

# Searches four cells, and expects a table with code 0, or else only a message.
expect_code() {
  expected=$1 megabytes=$2 shape=$3 jobs=$4
  code=0
  STET_MEMORY=${megabytes}M "$PROGRAM" xor.csv --shape $shape --seed 1 --steps 3 --warmups 0,1,2,3 \
    --peaks 1e-9 --jobs $jobs > out 2> err || code=$?
  if [ $code -eq 0 ]; then [ -s out ] || code='no table'; else [ -s err ] && [ ! -s out ] || code='no refusal'; fi
  [ "$code" = $expected ] && return
  echo "$shape with $jobs jobs in $megabytes MB: expected $expected, but got $code"
  exit 1
}

# This network's weights take 32 MB, and four runs of it take 450 MB.
expect_code 102 100 2,2000,2000,1 4

# However it's written, a search has to hold each weight and its slope, once for the shared start and
# once for each run that's under way. It's refused with less room than that, and runs with twice as
# much. More jobs than cells need no more room.
for shape in 2,300000,1 2,1000,1000,1 2,4,100000,4,1 2,400,400,400,400,400,400,400,400,1; do
  for jobs in 1 2 4 256; do
    least=$(echo $shape | awk -F, -v jobs=$jobs '{
      for (i = 2; i <= NF; i++) weights += ($(i - 1) + 1) * $i
      print int(weights * 16 * (1 + (jobs < 4 ? jobs : 4)) / 2^20)
    }')
    expect_code 102 $least $shape $jobs
    expect_code 0 $((2 * least)) $shape $jobs
  done
done

# Searches one cell with the seeds from 1 to $5.
expect_code_for_seeds() {
  expected=$1 megabytes=$2 shape=$3 jobs=$4 seeds=$5
  code=0
  STET_MEMORY=${megabytes}M "$PROGRAM" xor.csv --shape $shape --seeds "$(seq -s, $seeds)" --steps 3 \
    --warmups 0 --peaks 1e-9 --jobs $jobs > out 2> err || code=$?
  if [ $code -eq 0 ]; then [ -s out ] || code='no table'; else grep -q -e --seeds err && [ ! -s out ] || code='no refusal'; fi
  [ "$code" = $expected ] && return
  echo "$seeds seeds with $jobs jobs in $megabytes MB: expected $expected, but got $code"
  exit 1
}

# These weights take 7.7 MB. Each seed keeps two such lists, and each run under way has three. One
# cell has a run for each seed, and no more.
expect_code_for_seeds 102 140 2,1000,1000,1 1 8
expect_code_for_seeds 0 160 2,1000,1000,1 1 8
expect_code_for_seeds 102 300 2,1000,1000,1 8 8
expect_code_for_seeds 0 330 2,1000,1000,1 256 8

# Here the numbers take only 15 MB, but the search was measured at 90 MB.
narrow=2,$(yes 1 | head -1000 | paste -sd, -)
expect_code_for_seeds 102 80 $narrow 1 500
expect_code_for_seeds 0 120 $narrow 1 500
