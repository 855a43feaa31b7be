# Reviews

## 2027-01-07, at 140bfec

**No bug found.**

### What was tried
- **2,000 random searches against a separate model** in Python, each with 1, 4 and 32 jobs. They varied the shape, dataset, seeds, multiple and final rate, with unsorted and repeated lists, budgets of one step and warmups that fill the budget. Every answer, stable cell, divergence step and named seed agreed, and every ruled-out cell had a recorded divergence to justify it. README.md's three commands give its answers.
- **About 40 odd datasets:** byte-order marks, CR and CR LF, quotes, a file cut short, two files joined, a second header, UTF-16, and numbers that overflow or underflow. Also a link, a slow pipe, a name that isn't UTF-8, a file replaced during a search, and the table piped back in.
- **About 45 odd options:** empty, repeated, negative, not finite, and the largest and smallest numbers and shapes. A step at a rate of 0 diverges on an overflowed slope as NOTES.md says, which took an input near 1e154.
- **Output:** a full or closed standard output gives code 3. A log of 15,494 lines lost none to a reader that waited 15 s. SIGTERM and SIGINT end a search at once.
- **Size,** on four cores: a million cells of 1,000 steps took 19 s, and 2 million examples with 2 steps took 1 s. 20,000 seeds and 256 jobs also ran. Four jobs were three to four times as fast as one, once training had begun.

### For the owner to decide
Each of these could be deliberate, but could hurt a user. The worst is first. `WAVE` stands for `examples/wave.csv --shape 2,32,32,1`.

1. **Adding a long warmup can lower another warmup's answer a lot.** `WAVE --seed 2 --steps 100 --warmups 0 --peaks 0.14,0.16,0.2,0.28` answers 0.28. With `--warmups 0,100`, the answer for warmup 0 is 0.16. That's SPEC.md's rule at work, but the table doesn't show that the inferred cells would have finished. It also undoes `--final-rate`: with `--final-rate 0.01`, warmup 25 gets 0.2 alone, but 0.16 beside a warmup of 100, whose run never winds down. Should README.md warn that the answers depend on which other warmups are in the grid?
2. **A header of numbers is trained on, with no warning.** With `450,550,650` in place of wave.csv's header, `WAVE --seed 3 --steps 600 --warmups 0,300 --peaks 0.1,0.15,0.2,0.3,0.4` answers `none` twice, where the right answers are 0.2 and 0.3. The other way round, a first example whose cells all fail to read as numbers, such as `−1,−2` with Unicode minus signs, is dropped silently. README.md names this limit, and `--header` avoids it. Should the program say on standard error what it guessed?
3. **A final rate above the lowest peak is refused, though the ticket allows any R of 0 or more.** `WAVE --seed 3 --steps 100 --warmups 0,25 --peaks 0.001,0.01,0.1 --final-rate 0.005` exits with 2, so the two higher peaks get no answer either. This is the open question in NOTES.md.
4. **The memory check leaves out the dataset's text.** With `STET_MEMORY=60M`, a 110 MB file of 2 million three-column rows is accepted, and reading it takes 158 MB. A container of that size would probably kill the program with no message, but that wasn't tried. NOTES.md's list of what isn't counted doesn't name this. The estimate was also 9% low with 256 jobs (708 MB, where 771 MB was used).
5. **A line of only spaces or tabs isn't taken as blank.** wave.csv with a last line of one space is refused with code 2: "line 66: the shape needs 3 columns, but there are 1". NOTES.md says that blank lines aren't rows, so a user may expect it to be skipped.

## 2027-01-07, second review, at 728f874

**Two bugs, neither of which gives a wrong table.** Times are from four Intel Xeon cores.

### Bugs
1. **A target column of zeros makes a long search take minutes, where seconds would do.** A user has one when a one-hot class is missing from their sample, as the third is here:

       awk 'BEGIN { for (i = 1; i <= 1000; i++) {
         for (j = 1; j <= 20; j++) printf "%.3f,", sin(i * j)
         print i % 2 "," 1 - i % 2 ",0" } }' > absent.csv
       tmp/main absent.csv --shape 20,3 --seed 1 --steps 30000 \
         --warmups 0,100,1000,5000 --peaks 0.2,0.5,1,2

   It should take about 11 s, as it does once the last row's targets are changed from `0,1,0` to `0,0,1`. Both searches take every step of the same 16 runs, and print the same table. It took **151 s**. A lone target that's always 0 was 26 times as slow as a random one. I only saw this with no hidden layer, and after a few thousand steps.
2. **A deep network with many jobs passes the memory check, and then uses six times the limit.** With `0,0,0`, `0,1,1`, `1,0,1` and `1,1,0` in xor.csv, and the 1,000 narrow layers of test/memory.sh:

       STET_MEMORY=20M tmp/main xor.csv --shape "2,$(yes 1 | head -1000 | paste -sd, -)" \
         --seed 1 --steps 200 --warmups "$(seq -s, 0 63)" --peaks 1e-9,2e-9,3e-9,4e-9 --jobs 256

   It should be refused with code 102, as NOTES.md says for runs that would together need more than `STET_MEMORY`. It exited with 0, and used **120 MB**. With `--jobs 1` it stays under the limit. Few users will have such a shape: with 100 layers, 256 jobs stayed within 40 MB.

### For the owner to decide
These follow the first review's five, which still stand.

6. **On a dataset that the network can fit exactly, a huge peak can be called stable.** With the rows `-1,-1`, `0,1` and `1,3`, `--shape 1,1 --seed 1 --steps 10000 --warmups 0,1000,10000 --peaks 0.1,0.5,1,3,10,100` answers 1, 10 and 100. With `0,1.01` as the middle row, it answers 1, 1 and 1. The runs do finish, as SPEC.md asks, but the answer wouldn't carry over from a toy dataset to a noisy one. Should README.md warn of that?
7. **The table is slow to come with very many warmups.** `examples/wave.csv --shape 2,1 --seed 1 --steps 20000 --warmups "$(seq -s, 0 20000)" --peaks "$(seq -s, 100 149)"` logs its last line within 1 s, and prints the table 99 s later. With 50 warmups and 20,001 peaks it takes 2 s in all, and with 5,001 warmups and 50 peaks, 3 s. I didn't count it as a bug, since I doubt that anyone tries so many warmups.
8. **With `--max-growth 1`, a tiny peak can "diverge" and rule out the whole grid.** `examples/wave.csv --shape 2,8,1 --seed 1 --steps 10000 --warmups 0,10000 --peaks 1e-13,1e-3,0.01 --max-growth 1` answers `none`, from a divergence at a rate of 6e-17. With 1e-12 in place of 1e-13, warmup 0 gets 0.01.

### What else was tried, and was right
- **Repeatability in wide networks:** 40 searches with two hidden layers of up to 67 units, each with 1, 3, 7 and 64 jobs. The stable cells agreed. So did the step and every digit of the loss, in all 191 cases where a divergence was logged again.
- **Numbers:** 4,003 peaks from the whole range of floats read back exactly from the column titles, in order. 600 dataset values, some with hundreds of digits or halfway between two floats, gave exactly the loss worked out in Python.
- **20 more datasets,** in the forms that pandas, R, NumPy and spreadsheets write, and **about 45 more command lines,** with seeds in odd notations, misspelt options and missing values.
- **Size:** a file of 4.4 GB was read to its last row, and a bad cell there was named by the right line. 784 inputs with 10 targets, 200,000 inputs and 60,000 layers all ran. Jobs beyond the number of cores cost little time.
- **Long searches:** ignored signals, as under `nohup`, a suspension of 35 s, low limits on address space, stack and open files, and a full or closed standard error changed no answer. 5 MB of log and table reached a stalled terminal, pipe and non-blocking pipe byte for byte.
