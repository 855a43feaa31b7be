# Reviews

## 2027-01-07, at 140bfec

**No bug found.**

### What was tried
- **2,000 random searches against a separate model** in Python, each with 1, 4 and 32 jobs. They varied the shape, dataset, seeds, multiple and final rate, with unsorted and repeated lists, budgets of one step and warmups that fill the budget. Every answer, stable cell, divergence step and named seed agreed, and every ruled-out cell had a recorded divergence to justify it. README.md's three commands give its answers.
- **About 40 odd datasets:** byte-order marks, CR and CR LF, quotes, a file cut short, two files joined, a second header, UTF-16, and numbers that overflow or underflow. Also a link, a slow pipe, a name that isn't UTF-8, a file replaced during a search, and the table piped back in.
- **About 45 odd options:** empty, repeated, negative, not finite, and the largest and smallest numbers and shapes. A step at a rate of 0 diverges on an overflowed slope as NOTES.md says, which took an input near 1e154.
- **Output:** a full or closed standard output gives code 3. A log of 15,494 lines lost none to a reader that waited 15 s. SIGTERM and SIGINT end a search at once.
- **Size,** on four cores: a million cells of 1,000 steps took 19 s, and 2 million examples with 2 steps took 1 s. 20,000 seeds and 256 jobs also ran. Four jobs were three to four times as fast as one, once training had begun.

### For the owner to decide
Each of these could be deliberate, but could hurt a user. The worst is first. `WAVE` stands for `examples/wave.csv --shape 2,32,32,1`.

1. **Adding a long warmup can lower another warmup's answer a lot.** `WAVE --seed 2 --steps 100 --warmups 0 --peaks 0.14,0.16,0.2,0.28` answers 0.28. With `--warmups 0,100`, the answer for warmup 0 is 0.16. That's SPEC.md's rule at work, but the table doesn't show that the inferred cells would have finished. It also undoes `--final-rate`: with `--final-rate 0.01`, warmup 25 gets 0.2 alone, but 0.16 beside a warmup of 100, whose run never winds down. Should README.md warn that the answers depend on which other warmups are in the grid?
2. **A header of numbers is trained on, with no warning.** With `450,550,650` in place of wave.csv's header, `WAVE --seed 3 --steps 600 --warmups 0,300 --peaks 0.1,0.15,0.2,0.3,0.4` answers `none` twice, where the right answers are 0.2 and 0.3. The other way round, a first example whose cells all fail to read as numbers, such as `−1,−2` with Unicode minus signs, is dropped silently. README.md names this limit, and `--header` avoids it. Should the program say on standard error what it guessed?
3. **A final rate above the lowest peak is refused, though the ticket allows any R of 0 or more.** `WAVE --seed 3 --steps 100 --warmups 0,25 --peaks 0.001,0.01,0.1 --final-rate 0.005` exits with 2, so the two higher peaks get no answer either. This is the open question in NOTES.md.
4. **The memory check leaves out the dataset's text.** With `STET_MEMORY=60M`, a 110 MB file of 2 million three-column rows is accepted, and reading it takes 158 MB. A container of that size would probably kill the program with no message, but that wasn't tried. NOTES.md's list of what isn't counted doesn't name this. The estimate was also 9% low with 256 jobs (708 MB, where 771 MB was used).
5. **A line of only spaces or tabs isn't taken as blank.** wave.csv with a last line of one space is refused with code 2: "line 66: the shape needs 3 columns, but there are 1". NOTES.md says that blank lines aren't rows, so a user may expect it to be skipped.
