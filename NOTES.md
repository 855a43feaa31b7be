# Notes

## Rules that must always hold
1. A cell is reported stable only if every seed that I listed took every step there without diverging, and no peak that's no higher diverged with a warmup no shorter.
2. A cell is skipped or stopped only when a recorded divergence has a peak no higher and a warmup no shorter. Once any seed's divergence settles a cell or rules it out, no seed takes a new step there.
3. The rate at any step of the whole run lies between zero and the peak, and reaches the peak exactly at the warmup's last step. All of a cell's seeds train with the same rates.
4. Each warmup's highest stable peak is exactly the lowest of those that my seeds give one at a time, and is `none` if any gives `none`. It's the same for any order of the seeds, however many runs go at once and whichever ends first.
5. With `--header yes`, what the first row holds never changes my answer. With `--header no`, no row is ever skipped as a header.
6. A line of only spaces and tabs gives exactly what an empty line in its place gives.
7. No value that I give for an option is silently replaced by another.
8. A search that would pass my memory limit by more than a tenth and a further 10 MB is refused first. One that needs under half of it runs. What a search needs counts the runs that can go at once as if they all overlapped, even if they're too short to.

## Other rules
- Low peaks start first, and long warmups first among those. So with one job, nothing is cut short or overruled.
- A run has begun once a job has taken it. A cell that's ruled out during a step stays `cut-short`, even if that step ends its last run.
- A final rate is read as the nearest float, so `-0` and `1e-999` both mean 0. A step at a rate of 0 still diverges if a slope has overflowed.
- With a peak outside 1e-30 to 1e30, or over 10^12 steps, rounding may take the rate off its straight lines, or to the peak early.
- The dataset isn't scaled or shuffled.
- The first row is the first line that isn't blank. Blank lines count in line numbers, and their bytes count in the text's memory. A line with a comma, quotes or any other kind of space isn't blank.
- A stray quote, or a space outside a cell's quotes, isn't valid CSV.
- Without `--header`, blanks, `inf` and `nan` don't count as a header's names. A first row of column numbers gets the message about `--header` even if it doesn't fit the shape.
- A dataset is refused before it's parsed if its text, its numbers and a row of its cells wouldn't fit in memory together. That comes before any fault in it is reported.
- Nothing but memory limits the shape or the number of seeds. Training needs one copy of the examples, each seed's starting network and the runs that can go at once. The refusal blames the dataset if no shape, seeds or jobs would leave room to train on it. The code is 2, and not 102, if the weights can't even be counted.
