# Notes

## Open questions about the spec
None.

## Rules that must always hold
1. A cell is reported stable only if every seed that I listed took every step there without diverging.
2. A cell is skipped or stopped only when a recorded divergence has a peak no higher and a warmup no shorter.
3. Once any seed's divergence settles a cell or rules it out, no seed takes a new step there.
4. The rate at any step of the whole run lies between zero and the peak, and reaches the peak exactly at the warmup's last step.
5. I'm never told that a peak is stable when a peak no higher diverged with a warmup no shorter.
6. The same command gives me the same highest stable peaks, however many runs go at once and whichever ends first.
7. With `--header yes`, what the first row holds never changes my answer. With `--header no`, no row is ever skipped as a header.
8. No value that I give for an option is silently replaced by another.
9. Each warmup's highest stable peak is exactly the lowest of those that my seeds give one at a time, and is `none` if any gives `none`. That's so for any number of jobs, and any order of the seeds.
10. All of a cell's seeds train with the same rates.
11. A search that would pass my memory limit by more than a tenth and a further 10 MB is refused first. One that needs under half of it runs.
12. A line of only spaces and tabs gives exactly what an empty line in its place gives.

## Other rules
- A divergence rules out the same peak with a shorter warmup, as well as higher peaks. So a peak that would finish with no warmup isn't reported if it diverges with a longer one.
- A cell that a divergence rules out isn't stable. It's `inferred` if none of its runs began, `overruled` if all of them finished, and otherwise `cut-short`. A run has begun once a job has taken it.
- The first divergence that's recorded for a cell is the only one that's shown or logged. The seed that it names really diverges in that cell at that step.
- A warmup longer than the step budget is refused, since its run would never reach the peak.
- Steps count from 1, so warmups of 0 and 1 both start at the peak.
- With `--final-rate`, the rate moves in equal steps from the peak, at the warmup's last step, to exactly that rate at the run's last step. A warmup that fills the budget ends at the peak, and so does a run of one step.
- A final rate that's above any peak is refused with code 2, unless no run has a step after its warmup. It may equal a peak.
- A final rate is read as the nearest float, as a peak is, so `-0` and `1e-999` both mean 0.
- A step at a rate of 0 is taken and judged like any other, so it still diverges if a slope has overflowed.
- With a peak outside 1e-30 to 1e30, or over 10^12 steps, rounding may take the rate off its straight lines, or to the peak early.
- Each seed's starting loss is measured before any training. If one isn't finite, the dataset is refused, and with several seeds the message names the lowest such seed.
- A loss of exactly the multiple hasn't diverged. The multiple is at least 1.
- Warmups, peaks and seeds may come in any order, and repeats inside one list are dropped.
- Exactly one of `--seed` and `--seeds` has to be given. With one distinct seed, no mark, log line or message names it.
- Low peaks start first, and long warmups first among those, and a cell's runs start from its lowest seed up. So with one job, nothing is cut short or overruled, and the seed that's named is the lowest that diverges in its cell.
- A cell that's ruled out during a step stays `cut-short`, even if that step ends its last run.
- The dataset isn't scaled or shuffled. Blank lines aren't rows, so `--header` is about the first line that isn't blank. They count in line numbers, and their bytes count in the text's memory. A line with a comma, quotes or any other kind of space isn't blank.
- A first row must be valid CSV and UTF-8, even with `--header yes`. A stray quote, a space outside a cell's quotes or a Latin-1 name is refused with code 2.
- Without `--header`, blanks, `inf` and `nan` don't count as a header's names. A first row of column numbers gets the message about `--header` even if it doesn't fit the shape.
- A dataset is refused with code 102, before it's parsed, if its text, its numbers and a row of its cells wouldn't fit in memory together. That comes before any fault in it is reported. The text doesn't count against training. The message also blames the dataset if no shape, seeds or jobs would leave room to train on it.
- Nothing but memory limits the shape or the number of seeds. A search is refused before it starts, with code 102, if one copy of the examples, each seed's starting network and the runs that can go at once would need more than the machine or container has, or than `STET_MEMORY` if that's lower. Those runs count as if they all overlapped, even if they're too short to. Swap, the grid itself and what other programs use aren't counted. The code is 2 if the weights can't even be counted.
