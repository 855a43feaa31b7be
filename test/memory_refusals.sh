#!/bin/sh
# Checks which searches the built program, $PROGRAM, refuses for lack of memory. STET_MEMORY stands in
# for a small machine, so nothing here comes near the memory of the real one. Unlike
# memory_measured.sh, this measures nothing, so it runs without GNU time.
set -eu
. "$(dirname "$0")/helpers.sh"

# Expects the outcome $1, with a limit of $2 MB, from the program's arguments that follow.
expect_outcome() {
  local expected="$1" megabytes="$2"
  shift 2
  expect_same "$* in $megabytes MB" "$(outcome_within "$megabytes" "$PROGRAM" "$@")" "$expected"
}

xor_rows > xor.csv
four_cells='xor.csv --seed 1 --steps 3 --warmups 0,1,2,3 --peaks 1e-9'
one_cell='xor.csv --steps 3 --warmups 0 --peaks 1e-9'

# This network's weights take 32 MB, and four runs of it take 450 MB.
expect_outcome jobs-refused 100 $four_cells --shape 2,2000,2000,1 --jobs 4

# However it's written, a search has to hold each weight and its slope, once for the shared start and
# once for each run that's under way. It's refused with less room than that, and runs with twice as
# much. More jobs than cells need no more room.
for shape in 2,300000,1 2,1000,1000,1 2,4,100000,4,1 2,400,400,400,400,400,400,400,400,1; do
  for jobs in 1 2 4 256; do
    least=$(echo $shape | awk -F, -v jobs=$jobs '{
      for (i = 2; i <= NF; i++) weights += ($(i - 1) + 1) * $i
      print int(weights * 16 * (1 + (jobs < 4 ? jobs : 4)) / 2^20)
    }')
    expect_outcome jobs-refused $least $four_cells --shape $shape --jobs $jobs
    expect_outcome table $((2 * least)) $four_cells --shape $shape --jobs $jobs
  done
done

# These weights take 7.7 MB. Each seed keeps two such lists, and each run under way has three. One
# cell has a run for each seed, and no more.
eight_seeds="$one_cell --shape 2,1000,1000,1 --seeds $(seq -s, 8)"
expect_outcome seeds-refused 140 $eight_seeds --jobs 1
expect_outcome table 160 $eight_seeds --jobs 1
expect_outcome seeds-refused 300 $eight_seeds --jobs 8
expect_outcome table 330 $eight_seeds --jobs 256

# Here the numbers take only 15 MB, but the search was measured at 90 MB.
narrow="$one_cell --shape 2$(repeat ,1 1000) --seeds $(seq -s, 500) --jobs 1"
expect_outcome seeds-refused 80 $narrow
expect_outcome table 120 $narrow

# No machine has room for this one.
echo 0,1 > parabola.csv
one_step='--steps 1 --warmups 0 --peaks 1 --jobs 1'
expect_outcome seeds-refused 20000 parabola.csv --shape 1,10000000,10000000,1 --seeds 1,2 $one_step

# Checks what the last search wrote on standard error.
expect_message() {
  expect_same 'the message' "$(cat err)" "warmup-finder: $1"
}

# A message names the dataset's file if that's to blame, and otherwise the options to lower.
repeat '0,1\n' 5000000 > long.csv
expect_outcome dataset-refused 16 long.csv --shape 1,1 --seed 1 $one_step
expect_message 'long.csv: the dataset is larger than the memory limit'

limit='of memory, but the limit is 20 MB'
expect_outcome dataset-refused 20 long.csv --shape 1,1 --seed 1 $one_step
expect_message "long.csv: reading the dataset needs about 96 MB $limit"

repeat '0,' 200000 '1\n' > wide.csv
expect_outcome dataset-refused 20 wide.csv --shape 1,1,200000 --seeds 1,2 $one_step
expect_message "wide.csv: even the smallest search of this dataset needs about 26 MB $limit"

expect_outcome jobs-refused 20 parabola.csv --shape 1,2000,2000,1 --seeds 5,5 $one_step
expect_message "training 1 at a time needs about 161 MB $limit, so use a smaller --shape or fewer --jobs"

expect_outcome seeds-refused 20 parabola.csv --shape 1,2000,2000,1 --seeds 1,2 $one_step
expect_message "training 1 at a time needs about 226 MB $limit, so use a smaller --shape or fewer --seeds or --jobs"
