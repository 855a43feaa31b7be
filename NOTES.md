# Notes

## Open questions about the spec
- **Should `--header yes` skip a first row that isn't valid CSV or UTF-8?** It skips the row "whatever it holds", but has to find the row's end and count its columns. So a stray quote, a space outside a cell's quotes as in `"0", "1", "2"`, or a Latin-1 name is refused with code 2, with or without the option. The message gives that reason, and doesn't name `--header`.

## Rules that must always hold
1. A cell is reported stable only if its run took every step without diverging.
2. A cell is skipped or stopped only when a recorded divergence has a peak no higher and a warmup no shorter.
3. Once a divergence rules a cell out, that cell takes no new step.
4. The rate at any step lies between zero and the peak, and reaches the peak exactly at the warmup's last step.
5. I'm never told that a peak is stable when a peak no higher diverged with a warmup no shorter.
6. The same command gives me the same highest stable peaks, however many runs go at once and whichever ends first.
7. With `--header yes`, what the first row holds never changes my answer. With `--header no`, no row is ever skipped as a header.
8. No value that I give for an option is silently replaced by another.

## Other rules
- A divergence rules out the same peak with a shorter warmup, as well as higher peaks. So a peak that would finish with no warmup isn't reported if it diverges with a longer one.
- A finished run that a divergence rules out is `overruled`, and isn't stable.
- A warmup longer than the step budget is refused, since its run would never reach the peak.
- Steps count from 1, so warmups of 0 and 1 both start at the peak.
- With a peak outside 1e-30 to 1e30, or a warmup of over 10^12 steps, rounding may take the rate off its straight line, or to the peak early.
- The starting loss is measured before the first step. If it isn't finite, the dataset is refused.
- A loss of exactly the multiple hasn't diverged. The multiple is at least 1.
- Warmups and peaks may come in any order, and repeats inside one list are dropped.
- Low peaks start first, and long warmups first among those. So with one job, nothing is cut short or overruled.
- A run that's ruled out during a step stays `cut-short`, even if that step ends it.
- The dataset isn't scaled or shuffled. Blank lines aren't rows, so `--header` is about the first line that isn't blank.
- Without `--header`, blanks, `inf` and `nan` don't count as a header's names. A first row of column numbers gets the message about `--header` even if it doesn't fit the shape.
- Nothing but memory limits the shape. A search is refused before it starts, with code 102, if its examples and networks would need more than the machine or container has, or than `STET_MEMORY` if that's lower. Swap, the grid itself and what other programs use aren't counted. The code is 2 if the weights can't even be counted.
