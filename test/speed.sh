#!/bin/sh
# Checks that the built program, $PROGRAM, takes about as long over searches that do the same work.
set -eu

# Runs a search, and prints the seconds of processor time that it took.
seconds() {
  ("$PROGRAM" "$@" > out 2> err || exit 1; times) > used || { cat err >&2; exit 1; }
  awk -F '[ms ]' 'NR == 2 { print 60 * ($1 + $4) + $2 + $5 }' used
}

# The aim is at most twice as long. The rest is for the other scripts, which run alongside.
expect_about_as_fast() {
  what=$1 time=$2 usual=$3
  awk "BEGIN { exit !($time <= 3 * $usual) }" && return
  echo "$what took $time s, against $usual s"
  exit 1
}

# The third class is missing from one sample, and has one example in the other.
awk 'BEGIN { for (i = 1; i <= 1000; i++) {
  for (j = 1; j <= 20; j++) printf "%.3f,", sin(i * j)
  print i % 2 "," 1 - i % 2 ",0" } }' > absent.csv
sed '$s/0,1,0$/0,0,1/' absent.csv > present.csv
search='--shape 20,3 --seed 1 --steps 15000 --warmups 0 --peaks 1'
usual=$(seconds present.csv $search)
mv out expected
time=$(seconds absent.csv $search)
diff expected out
expect_about_as_fast 'a target column of zeros' $time $usual

# Here the only target is 0, or else 0 in all but the last example. The higher peak still diverges.
awk 'BEGIN { for (i = 1; i <= 30; i++) {
  for (j = 1; j <= 12; j++) printf "%.1f,", sin(i * j)
  print 0 } }' > zeros.csv
sed '$s/0$/1/' zeros.csv > one.csv
search='--shape 12,1 --seed 1 --steps 500000 --warmups 0,100 --peaks 0.3,8 --jobs 1'
usual=$(seconds one.csv $search)
time=$(seconds zeros.csv $search)
cat > expected <<END
warmup  highest stable  peak 0.3  peak 8
0       0.3             stable    inferred
100     0.3             stable    diverged@28
END
head -3 out | diff expected -
expect_about_as_fast 'a lone target of zeros' $time $usual

# Both grids have a million cells, which the first run's divergence rules out.
search='one.csv --shape 12,1 --seed 1 --steps 20000 --jobs 1'
usual=$(seconds $search --warmups "$(seq -s, 0 49)" --peaks "$(seq -s, 100 20100)")
time=$(seconds $search --warmups "$(seq -s, 0 20000)" --peaks "$(seq -s, 100 149)")
expect_about_as_fast '20,001 warmups' $time $usual
