#!/bin/sh
# Measures the memory that the built program, $PROGRAM, really uses, and compares that with its limit.
set -eu

[ -x /usr/bin/time ] || { echo 'it needs GNU time to measure memory' > "$SKIP_FILE"; exit 0; }

# Runs a search with a limit of $1 MB. It sets `code`, and `used`, which is in MB too.
measure() {
  limit=$1
  shift
  code=0
  STET_MEMORY=${limit}M /usr/bin/time -o peak -f %M "$PROGRAM" "$@" > out 2> err || code=$?
  used=$(($(tail -1 peak) / 1024 + 1))
}

give_up() {
  echo "$what in $limit MB: $1. It used $used MB, and exited with $code."
  cat err
  exit 1
}

# The estimate may be low by a tenth, and a further 10 MB.
expect_within_limit() {
  [ $used -le $((limit + limit / 10 + 10)) ] || give_up 'it passed the limit'
}

expect_dataset_refused() {
  [ $code -eq 102 ] && [ ! -s out ] || give_up 'expected a refusal'
  grep -q dataset err && ! grep -q -e --shape -e --jobs err || give_up 'expected to hear of the dataset'
}

one_run='--seed 1 --steps 2 --warmups 0 --peaks 0.1'

# This has 109 MB of text, and 46 MB of numbers.
what='2 million rows'
yes 0.8414709848078965,-0.989992496600445,-0.8330499610668050 | head -2000000 > large.csv
for megabytes in 40 60 120; do
  measure $megabytes large.csv --shape 2,1 $one_run
  expect_within_limit
  expect_dataset_refused
done

measure 170 large.csv --shape 2,1 $one_run
expect_within_limit
[ $code -eq 0 ] || give_up 'expected a table'
