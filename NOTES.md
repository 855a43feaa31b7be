# Notes

## Open questions about the spec
- **Does a divergence rule out the same peak with a shorter warmup?** The summary says "every higher peak", and the rule on skipping says that the divergence has "a peak no higher". The program follows the rule, so it does.
- **What if a run has already finished when a divergence rules it out?** Training doesn't always get worse as the rate rises, so that can happen. The spec says that a divergence marks every such cell unstable, so the cell is shown as `overruled` and doesn't count as stable. Otherwise the answer would depend on which run ended first.

## Rules that must always hold
1. A cell is reported stable only if its run took every step without diverging.
2. A cell is skipped or stopped only when a recorded divergence has a peak no higher and a warmup no shorter.
3. Once a divergence rules a cell out, that cell takes no new step.
4. The rate at any step lies between zero and the peak, and reaches the peak exactly at the warmup's last step.
5. I'm never told that a peak is stable when a peak no higher diverged with a warmup no shorter.
6. The same command gives me the same highest stable peaks, however many runs go at once and whichever ends first.
