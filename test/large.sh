#!/bin/sh
# Runs the built program, $PROGRAM, on a large grid, on a large dataset and with many seeds.
set -eu
. "$(dirname "$0")/helpers.sh"

# On this example a step multiplies the loss, which starts at 1, by (1 - 2 * rate)^2. So awk can
# work out all 10,000 cells without training anything.
echo 0,1 > parabola.csv
warmups=$(awk 'BEGIN { for (w = 0; w < 100; w++) printf "%s%d", w ? "," : "", w }')
peaks=$(awk 'BEGIN { for (p = 1; p <= 100; p++) printf "%s%s", (p > 1) ? "," : "", p / 32 }')
for final in '' 0 0.03125; do
  "$PROGRAM" parabola.csv --shape 1,1 --seed 1 --steps 100 --warmups "$warmups" --peaks "$peaks" \
    --jobs 4 ${final:+--final-rate $final} > out 2> err

  awk -v final="$final" '
    function diverges(warmup, peak,  step, bias, rate) {
      bias = 0
      for (step = 1; step <= 100; step++) {
        if (step <= warmup) rate = peak * (step / warmup)
        else if (step == 1 || final == "") rate = peak
        else rate -= (peak - final) / (warmup ? 100 - warmup : 99)
        bias -= rate * 2 * (bias - 1)
        if ((bias - 1) * (bias - 1) > 10) return 1
      }
      return 0
    }
    BEGIN {
      top = 100
      for (warmup = 99; warmup >= 0; warmup--) {
        for (p = 1; p <= top; p++) if (diverges(warmup, p / 32)) top = p - 1
        highest[warmup] = top / 32
      }
      for (warmup = 0; warmup < 100; warmup++) print warmup, highest[warmup]
    }' > expected
  table_columns 1,2 | diff expected -

  # Every cell that isn't stable has one line in the log.
  unstable=$(marks | tr ' ' '\n' | grep -c -v -x stable)
  expect_same 'lines in the log' "$(log_line_count)" "$unstable"
done

awk 'BEGIN { for (i = 0; i < 200000; i++) print sin(i) "," cos(3 * i) "," sin(i) * cos(3 * i) }' > large.csv
"$PROGRAM" large.csv --shape 2,16,1 --seed 1 --steps 10 --warmups 0,10 --peaks 0.01,50 > out 2> err
expect_same '200,000 examples' "$(answers)" '0:0.01 10:0.01'

# This is about as many seeds as one argument can hold. The seed makes no difference on the parabola.
"$PROGRAM" parabola.csv --shape 1,1 --seeds "$(seq -s, 20000)" --steps 4 --warmups 0,2,4 \
  --peaks 0.5,1.5,3 --jobs 4 > out 2> err
expect_same '20,000 seeds' "$(answers)" '0:0.5 2:0.5 4:1.5'
expect_same 'lines in the log' "$(log_line_count)" 5
