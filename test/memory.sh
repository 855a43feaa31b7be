#!/bin/sh
# Checks that the built program, $PROGRAM, refuses a search that doesn't fit in memory. STET_MEMORY
# stands in for a small machine, so nothing here comes near the memory of the real one.
set -eu

printf '0,0,0\n0,1,1\n1,0,1\n1,1,0\n' > xor.csv

# This network's weights take 32 MB, and four runs of it take 450 MB.
code=0
STET_MEMORY=100M "$PROGRAM" xor.csv --shape 2,2000,2000,1 --seed 1 --steps 3 --warmups 0,1,2,3 \
  --peaks 1e-9 --jobs 4 > out 2> err || code=$?
[ $code -eq 102 ] && [ ! -s out ] && [ -s err ] || { echo "expected a refusal, but got $code"; exit 1; }
