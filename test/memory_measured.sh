#!/bin/sh
# Measures the memory that the built program, $PROGRAM, really uses, and compares that with its limit.
set -eu
. "$(dirname "$0")/helpers.sh"

[ -x /usr/bin/time ] || { echo 'it needs GNU time to measure memory' > "$SKIP_FILE"; exit 0; }

# Prints the most that the last search used.
used_megabytes() {
  echo $(($(tail -1 peak) / 1024 + 1))
}

# Runs a search with a limit of $1 MB, and prints its outcome. If it passed the limit, that's part of
# the outcome, so no check accepts it. The estimate may be low by a tenth, and a further 10 MB.
measured_outcome() {
  local megabytes="$1" outcome
  shift
  outcome=$(outcome_within "$megabytes" /usr/bin/time -o peak -f %M "$PROGRAM" "$@")
  if [ "$(used_megabytes)" -le $((megabytes + megabytes / 10 + 10)) ]; then
    echo "$outcome"
  else
    echo "$outcome, after passing the limit with $(used_megabytes) MB"
  fi
}

# Expects the search that $1 describes to have the outcome $2, and to keep to a limit of $3 MB. The
# program's arguments follow.
expect_measured() {
  local what="$1" expected="$2" megabytes="$3"
  shift 3
  expect_same "$what in $megabytes MB" "$(measured_outcome "$megabytes" "$@")" "$expected"
}

one_run='--seed 1 --steps 2 --warmups 0 --peaks 0.1'

# This has 109 MB of text, and 46 MB of numbers.
yes 0.8414709848078965,-0.989992496600445,-0.8330499610668050 | head -2000000 > large.csv
for megabytes in 40 60 120; do
  expect_measured '2 million rows' dataset-refused $megabytes large.csv --shape 2,1 $one_run
done

expect_measured '2 million rows' table 170 large.csv --shape 2,1 $one_run

# Reads the dataset that $1 describes from standard input. With the shape $2 and plenty of room, it has
# the outcome $3, which shows what it needs. With less than that it has to keep to the limit, by a
# refusal if need be. With twice as much it has to end the same way.
try_dataset() {
  local what="$1" search="data.csv --shape $2 $one_run" usual="$3" need percent megabytes outcome
  cat > data.csv
  expect_measured "$what" "$usual" 20000 $search
  need=$(used_megabytes)
  mv out expected

  for percent in 20 40 60 75 90; do
    megabytes=$((need * percent / 100))
    [ $megabytes -ge 16 ] || continue  # The runtime takes no lower limit.
    outcome=$(measured_outcome $megabytes $search)
    [ "$outcome" = "$usual" ] || expect_same "$what in $megabytes MB" "$outcome" dataset-refused
  done

  expect_measured "$what" "$usual" $((2 * need)) $search
  cmp -s expected out || { echo "$what in $((2 * need)) MB: the table changed"; exit 1; }
}

# A dataset can take its room in its text, its numbers, a row's cells or a single cell.
head -1000000 large.csv | try_dataset 'long numbers' 2,1 table
repeat '0,1,1\n' 2000000 | try_dataset 'short numbers' 2,1 table
repeat '"0","1","1"\r\n' 1500000 | try_dataset 'quoted numbers' 2,1 table
repeat '\n' 30000000 '0,1,1' | try_dataset 'empty lines' 2,1 table
repeat ' \n' 12000000 '0,1,1' | try_dataset 'lines of one space' 2,1 table
repeat '0.8414709848078965,' 1000000 '1\n' | try_dataset 'one wide row' 1000000,1 table
repeat ' ' 40000000 '0,1,1\n' | try_dataset 'one long cell' 2,1 table
{ printf '"'; repeat 'a,""b""\n' 5000000 '",y,z\n0,1,1\n'; } | try_dataset 'a long header' 2,1 table
for column in 0 1 2 3 4 5 6 7; do
  repeat '0,' $column; repeat ' ' 5000000; repeat '0,' $((7 - column)) '1\n'
done | try_dataset 'a long cell in each column' 7,1 table

# These have a fault, which is reported if there's room to find it.
repeat ',' 3000000 | try_dataset 'too many columns' 2,1 bad-input
repeat '"\n",' 2000000 | try_dataset 'too many columns, on many lines' 2,1 bad-input
{ printf '"'; head -700000 large.csv; } | try_dataset 'a stray quote' 2,1 bad-input
head -700000 large.csv | tr '\n' '\r' | try_dataset 'lines that end in CR' 2,1 bad-input

# There's room to read this, but no shape or jobs would leave room to train on it.
repeat '0,' 1000000 '1\n' > data.csv
expect_measured 'a million targets' dataset-refused 80 data.csv --shape 1,1,1000000 $one_run

# The text's room is free again for training. Together they'd need 230 MB.
repeat '\n' 80000000 '0,1,1\n' > data.csv
expect_measured 'a large dataset and a large network' table 170 data.csv --shape 2,2000,2000,1 $one_run

# A pipe is read, and refused once it's known not to fit.
cat large.csv | expect_measured 'a pipe' table 170 /dev/stdin --shape 2,1 $one_run
for megabytes in 40 65 120; do
  cat large.csv | expect_measured 'a pipe' dataset-refused $megabytes /dev/stdin --shape 2,1 $one_run
done

xor_rows > xor.csv
expect_measured '1,000 narrow layers with 256 jobs' jobs-refused 20 xor.csv --shape "2$(repeat ,1 1000)" \
  --seed 1 --steps 200 --warmups "$(seq -s, 0 63)" --peaks 1e-9,2e-9,3e-9,4e-9 --jobs 256

# Its arguments are named. The hidden layers are `widths`, `copies` times over, and each of the `jobs`
# has two runs of `steps` steps. The search has to keep to the lowest limit that it accepts. How much it
# uses depends on how the runs overlap, so `need_mb` is what it was measured to need when they all do.
try_network() {
  local "$@"
  local what="$jobs jobs with $widths, $copies times over," megabytes=16 search outcome
  search="xor.csv --shape 2$(repeat ",$widths" $copies ,1) --seed 1 --steps $steps --jobs $jobs"
  search="$search --warmups 0,1 --peaks $(seq -f %ge-12 -s, $jobs)"

  outcome=$(measured_outcome $megabytes $search)
  if [ "$outcome" = jobs-refused ]; then
    megabytes=$(sed 's/.* needs about \([0-9]*\) MB .*/\1/' err)
    outcome=$(measured_outcome "$megabytes" $search)
  fi

  expect_same "$what in $megabytes MB" "$outcome" table
  [ $megabytes -le $((2 * need_mb)) ] || { echo "$what asks for $megabytes MB, but needs $need_mb"; exit 1; }
}

# A run can take its room in its layers, in its weights or in how the allocator rounds them up.
try_network widths=1 copies=10000 jobs=16 steps=10 need_mb=62
try_network widths=3 copies=5000 jobs=24 steps=12 need_mb=84
try_network widths=23 copies=200 jobs=32 steps=40 need_mb=112
try_network widths=1,100 copies=200 jobs=32 steps=15 need_mb=72
try_network widths=130,191,136,107,13,40,50,3,79,108,178 copies=3 jobs=16 steps=8 need_mb=150
try_network widths=964 copies=2 jobs=16 steps=6 need_mb=392

# Each job has a thread, which takes room too, and more if the layers have many sizes.
try_network widths=33 copies=2 jobs=256 steps=1000 need_mb=31
try_network widths=6,30,20,1,3,35,4,34,9,17 copies=2 jobs=256 steps=500 need_mb=75

expect_measured 'one run with 256 jobs' table 20 xor.csv --shape 2,600,600,1 $one_run --jobs 256
