#!/bin/sh
# Measures the memory that the built program, $PROGRAM, really uses, and compares that with its limit.
set -eu
. "$(dirname "$0")/helpers.sh"

[ -x /usr/bin/time ] || { echo 'it needs GNU time to measure memory' > "$SKIP_FILE"; exit 0; }

# Runs a search with a limit of $1 MB. It sets `code`, and `used`, which is in MB too.
measure() {
  limit=$1
  shift
  code=0
  STET_MEMORY=${limit}M /usr/bin/time -o peak -f %M "$PROGRAM" "$@" > out 2> err || code=$?
  used=$(($(tail -1 peak) / 1024 + 1))
}

give_up() {
  echo "$what in $limit MB: $1. It used $used MB, and exited with $code."
  cat err
  exit 1
}

# The estimate may be low by a tenth, and a further 10 MB.
expect_within_limit() {
  [ $used -le $((limit + limit / 10 + 10)) ] || give_up 'it passed the limit'
}

expect_dataset_refused() {
  [ $code -eq 102 ] && [ ! -s out ] || give_up 'expected a refusal'
  grep -q dataset err && ! grep -q -e --shape -e --jobs err || give_up 'expected to hear of the dataset'
}

one_run='--seed 1 --steps 2 --warmups 0 --peaks 0.1'

# This has 109 MB of text, and 46 MB of numbers.
what='2 million rows'
yes 0.8414709848078965,-0.989992496600445,-0.8330499610668050 | head -2000000 > large.csv
for megabytes in 40 60 120; do
  measure $megabytes large.csv --shape 2,1 $one_run
  expect_within_limit
  expect_dataset_refused
done

measure 170 large.csv --shape 2,1 $one_run
expect_within_limit
[ $code -eq 0 ] || give_up 'expected a table'

# Finds what a search needs when there's plenty of room. With less than that it has to keep to the
# limit, by a refusal that $1 accepts if need be. With twice as much it has to end the same way.
expect_limits_kept() {
  check_refusal=$1
  shift
  measure 20000 "$@"
  need=$used usual_code=$code
  mv out expected
  for percent in 20 40 60 75 90; do
    megabytes=$((need * percent / 100))
    [ $megabytes -ge 16 ] || continue  # The runtime takes no lower limit.
    measure $megabytes "$@"
    expect_within_limit
    [ $code -eq $usual_code ] || $check_refusal
  done

  measure $((2 * need)) "$@"
  [ $code -eq $usual_code ] && cmp -s expected out || give_up "it only needs $need MB"
}

# Reads a dataset from standard input, which has $2 inputs and one target unless it's at fault.
try_dataset() {
  what=$1
  cat > data.csv
  expect_limits_kept expect_dataset_refused data.csv --shape $2,1 $one_run
}

# A dataset can take its room in its text, its numbers, a row's cells or a single cell.
head -1000000 large.csv | try_dataset 'long numbers' 2
repeat '0,1,1\n' 2000000 | try_dataset 'short numbers' 2
repeat '"0","1","1"\r\n' 1500000 | try_dataset 'quoted numbers' 2
repeat '\n' 30000000 '0,1,1' | try_dataset 'empty lines' 2
repeat ' \n' 12000000 '0,1,1' | try_dataset 'lines of one space' 2
repeat '0.8414709848078965,' 1000000 '1\n' | try_dataset 'one wide row' 1000000
repeat ' ' 40000000 '0,1,1\n' | try_dataset 'one long cell' 2
{ printf '"'; repeat 'a,""b""\n' 5000000 '",y,z\n0,1,1\n'; } | try_dataset 'a long header' 2
for column in 0 1 2 3 4 5 6 7; do
  repeat '0,' $column; repeat ' ' 5000000; repeat '0,' $((7 - column)) '1\n'
done | try_dataset 'a long cell in each column' 7

# These end with code 2 if there's room to find the fault.
repeat ',' 3000000 | try_dataset 'too many columns' 2
repeat '"\n",' 2000000 | try_dataset 'too many columns, on many lines' 2
{ printf '"'; head -700000 large.csv; } | try_dataset 'a stray quote' 2
head -700000 large.csv | tr '\n' '\r' | try_dataset 'lines that end in CR' 2

# There's room to read this, but no shape or jobs would leave room to train on it.
what='a million targets'
repeat '0,' 1000000 '1\n' > data.csv
measure 80 data.csv --shape 1,1,1000000 $one_run
expect_within_limit
expect_dataset_refused

# The text's room is free again for training. Together they'd need 230 MB.
what='a large dataset and a large network'
{ repeat '\n' 80000000; echo 0,1,1; } > data.csv
measure 170 data.csv --shape 2,2000,2000,1 $one_run
expect_within_limit
[ $code -eq 0 ] || give_up 'expected a table'

# A pipe is read, and refused once it's known not to fit.
what='a pipe'
cat large.csv | {
  measure 170 /dev/stdin --shape 2,1 $one_run
  expect_within_limit
  [ $code -eq 0 ] || give_up 'expected a table'
}

for megabytes in 40 65 120; do
  cat large.csv | {
    measure $megabytes /dev/stdin --shape 2,1 $one_run
    expect_within_limit
    expect_dataset_refused
  }
done

expect_training_refused() {
  [ $code -eq 102 ] && [ ! -s out ] && grep -q -e --jobs err || give_up 'expected a refusal'
}

xor_rows > xor.csv

what='1,000 narrow layers with 256 jobs'
measure 20 xor.csv --shape "2$(repeat ,1 1000)" --seed 1 --steps 200 --warmups "$(seq -s, 0 63)" \
  --peaks 1e-9,2e-9,3e-9,4e-9 --jobs 256
expect_within_limit
expect_training_refused

# The hidden layers are $1, $2 times over, and there are $3 jobs, with two runs each of $4 steps. The
# search has to keep to the lowest limit that it accepts. How much it uses depends on how the runs
# overlap, so $5 gives the MB that it was measured to need when they all do.
try_network() {
  what="$3 jobs with $1, $2 times over,"
  search="xor.csv --shape 2$(repeat ,$1 $2 ,1) --seed 1 --steps $4 --jobs $3 --warmups 0,1"
  search="$search --peaks $(seq -f %ge-12 -s, $3)"
  measure 16 $search
  if [ $code -ne 0 ]; then
    expect_training_refused
    measure "$(sed 's/.* needs about \([0-9]*\) MB .*/\1/' err)" $search
  fi

  expect_within_limit
  [ $code -eq 0 ] && [ $limit -le $((2 * $5)) ] || give_up "expected a table within twice $5 MB"
}

# A run can take its room in its layers, in its weights or in how the allocator rounds them up.
try_network 1 10000 16 10 62
try_network 3 5000 24 12 84
try_network 23 200 32 40 112
try_network 1,100 200 32 15 72
try_network 130,191,136,107,13,40,50,3,79,108,178 3 16 8 150
try_network 964 2 16 6 392

# Each job has a thread, which takes room too, and more if the layers have many sizes.
try_network 33 2 256 1000 31
try_network 6,30,20,1,3,35,4,34,9,17 2 256 500 75

what='one run with 256 jobs'
measure 20 xor.csv --shape 2,600,600,1 $one_run --jobs 256
expect_within_limit
[ $code -eq 0 ] || give_up 'expected a table'
