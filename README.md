# Warmup Divergence Finder

This command tells you how high a learning rate can go before training blows up, and how much a warmup helps. A warmup raises the rate in a straight line from zero to its peak, over a run's first steps.

You give it a dataset, a tiny network's shape, some warmup lengths and some peak rates. Each pair of a warmup and a peak is a *cell* of the grid. It trains the cells on all cores at once, and prints the highest stable peak for each warmup. A divergence rules out every cell whose peak is no lower and whose warmup is no longer, so those runs are skipped or stopped.

## Running a search

Run `stet build`, which writes the program to tmp/main. Then try this:

```sh
tmp/main examples/wave.csv --shape 2,32,32,1 --seed 3 --steps 600 \
  --warmups 0,50,150,300 --peaks 0.1,0.15,0.2,0.3,0.4 --jobs 1 2> search.log
```
```text
warmup  highest stable  peak 0.1  peak 0.15  peak 0.2      peak 0.3  peak 0.4
0       0.15            stable    stable     inferred      inferred  inferred
50      0.15            stable    stable     inferred      inferred  inferred
150     0.15            stable    stable     diverged@123  inferred  inferred
300     0.3             stable    stable     stable        stable    diverged@123

stable      ran every step without diverging
diverged@N  ran, and diverged at step N
inferred    never ran, because a divergence ruled it out
cut-short   was stopped, because a divergence ruled it out
overruled   ran every step, but a divergence then ruled it out
```

The second column has the answers, so here a warmup of 300 steps allows a peak of 0.3, and the shorter ones allow 0.15. An answer is `none` if none of that warmup's cells is stable. Each divergence is logged on standard error, followed by the cells that it rules out. The examples send that to search.log.

- **`--shape`** gives the width of each layer, from the inputs to the outputs.
- **`--seed`** picks the starting weights, which all of that seed's runs share.
- **`--steps`** is the budget, which is how many steps each run takes, including its warmup.
- **`--warmups`** lists the warmup lengths to try, in steps. Steps count from 1, so warmups of 0 and 1 both start at the peak. A warmup that's longer than the budget is refused, since it would never reach its peak.
- **`--peaks`** lists the peak rates to try, which must be above 0.
- **`--max-growth`** says when a run has diverged. That's when its loss isn't finite, or is more than this many times its own seed's starting loss. It's 10 by default, and at least 1.
- **`--jobs`** sets how many runs go at once, even in one cell. The default is one for each core.

A list may come in any order, and repeats inside it are dropped. An option that's given twice is refused, even if its values are equal.

Leave out `--jobs 1` for a faster search. The stable cells and the answers are the same every time, but with several jobs, which mark an unstable cell gets can depend on timing.

**An answer depends on the other warmups in the grid.** A longer warmup's divergence often lowers a shorter warmup's answer, even where the shorter one's run would have finished. Here warmup 0 gets 0.28 alone, and 0.16 beside warmup 100:

```sh
tmp/main examples/wave.csv --shape 2,32,32,1 --seed 2 --steps 100 \
  --warmups 0 --peaks 0.14,0.16,0.2,0.28 --jobs 1 2> search.log | head -n 2
tmp/main examples/wave.csv --shape 2,32,32,1 --seed 2 --steps 100 \
  --warmups 0,100 --peaks 0.14,0.16,0.2,0.28 --jobs 1 2> search.log | head -n 3
```
```text
warmup  highest stable  peak 0.14  peak 0.16  peak 0.2  peak 0.28
0       0.28            stable     stable     stable    stable
warmup  highest stable  peak 0.14  peak 0.16  peak 0.2     peak 0.28
0       0.16            stable     stable     inferred     inferred
100     0.16            stable     stable     diverged@89  inferred
```

### Several seeds

One seed is a poor guide, so `--seeds` can take the place of `--seed`. Give exactly one of the two. Each cell then has a run for each seed, and is only stable if all of them finish. Each answer is the lowest that the seeds give one at a time.

```sh
tmp/main examples/wave.csv --shape 2,32,32,1 --seeds 1,2,3 --steps 600 \
  --warmups 0,150,300 --peaks 0.1,0.15,0.2,0.3 --jobs 1 2> search.log | head -n 4
```
```text
warmup  highest stable  peak 0.1  peak 0.15             peak 0.2  peak 0.3
0       0.1             stable    inferred              inferred  inferred
150     0.1             stable    diverged@137(seed=1)  inferred  inferred
300     0.2             stable    stable                stable    diverged@137(seed=1)
```

The first divergence that's recorded for a cell settles it, and rules out the same cells for every seed. It's the only one that's shown or logged there, and its mark and its line in the log name the seed. With `--jobs 1` that's the lowest seed that diverges there, and otherwise it can depend on timing. A ruled-out cell is `inferred` if none of its runs began, `overruled` if all of them finished, and otherwise `cut-short`. With one distinct seed, the output is that of `--seed`, and no mark, log line or message names it.

### A final rate

The rate stays at the peak after the warmup, unless you give `--final-rate R`. Then it moves in a straight line from the peak to R, and the run's last step is taken at exactly R. With 6 steps, a warmup of 2, a peak of 1.5 and `--final-rate 0.5`, the rates are 0.75, 1.5, 1.25, 1, 0.75 and 0.5. That can make a higher peak stable. Without the option, each answer here is 0.15:

```sh
tmp/main examples/wave.csv --shape 2,32,32,1 --seed 3 --steps 100 \
  --warmups 0,25,50 --peaks 0.15,0.2,0.3 --final-rate 0.01 --jobs 1 2> search.log | head -n 4
```
```text
warmup  highest stable  peak 0.15  peak 0.2  peak 0.3
0       0.2             stable     stable    inferred
25      0.2             stable     stable    inferred
50      0.2             stable     stable    diverged@41
```

R is a rate of 0 or more, not a fraction of the peak, and it serves every cell and seed. Warmups of 0 and 1 start the line from the peak at step 1. A warmup that fills the budget leaves no steps for it, so that run ends at the peak, as does a run of one step. The rate may never pass its peak, so an R above the lowest peak is refused, unless no run has a step after its warmup.

### The dataset and the training

- **The dataset** is a CSV file of numbers, with an optional header. Each row has an example's inputs and then its targets. A line that's empty, or has only spaces and tabs, is skipped.
- **`--header yes`** skips the first row, whatever its cells hold. That row must still be valid CSV and UTF-8, with the right number of columns and an example after it. **`--header no`** makes it an example, which is checked like any other. Later rows are always examples.
- **Without `--header`,** the first row is skipped if it has a name and no number. It's refused if it has three or more columns and reads exactly `0,1,2` and so on, apart from spaces and CSV quotes.
- **The network** is fully connected, with tanh in its hidden layers and a linear output.
- **A step** is plain gradient descent on the mean squared error of the whole dataset.
- **Each seed's starting loss** is measured before any training. If one isn't finite, the dataset is refused, and with several seeds the message names the lowest such seed.
- **Tiny numbers count as 0,** because processors are very slow on the smallest floats. That's any number in the dataset, and any weight or bias after a step, that's smaller than 1e-200 in size.

### Exit codes

It exits with 0 when it prints the table, even if no cell is stable, with 2 for a bad option or dataset, with 3 if the table can't be written, and with 102 if the dataset or the runs wouldn't fit in memory.

## Limits

**Any dataset that the network fits exactly can make a huge peak stable.** A run may come to fit it during its warmup, and then no peak makes it diverge. That includes a dataset whose targets are all 0. Such an answer doesn't carry over to noisy data. With `0,1.01` as the middle row, each answer here would be 1:

```sh
printf '%s\n' -1,-1 0,1 1,3 > tmp/line.csv
tmp/main tmp/line.csv --shape 1,1 --seed 1 --steps 10000 \
  --warmups 0,1000,10000 --peaks 0.1,0.5,1,3,10,100 --jobs 1 2> search.log | head -n 4
```
```text
warmup  highest stable  peak 0.1  peak 0.5  peak 1  peak 3      peak 10   peak 100
0       1               stable    stable    stable  diverged@1  inferred  inferred
1000    10              stable    stable    stable  stable      stable    diverged@35
10000   100             stable    stable    stable  stable      stable    stable
```

**With `--max-growth 1`, rounding alone can count as a divergence,** and rule out the whole grid. Here a run "diverges" at a rate of 6e-17:

```sh
tmp/main examples/wave.csv --shape 2,8,1 --seed 1 --steps 10000 --max-growth 1 \
  --warmups 0,10000 --peaks 1e-13,1e-3,0.01 --jobs 1 2> search.log | head -n 3
```
```text
warmup  highest stable  peak 1e-13  peak 0.001  peak 0.01
0       none            inferred    inferred    inferred
10000   none            diverged@6  inferred    inferred
```

**The guess about a header can be wrong.** Without `--header`, a header of numbers that isn't refused, such as `0,1` or `1,2,3`, is trained on. A first example that holds only words, such as `NA,NA,NA`, is skipped.

**Data near 1e-155 is slow to train on.** It's too large to count as 0, but its squares are among the smallest floats. It took about eight times as long in one trial, and thirteen times in another.

**The memory that a search needs is only estimated.** The limit is the machine's or the container's, or `STET_MEMORY` if that's lower. Reading takes the dataset's text and 8 bytes for each number, and training keeps just the numbers. The estimate may be low by a tenth and a further 10 MB, and leaves out swap, the grid and other programs. A pipe's size isn't known beforehand, so it's read as far as the limit before it's refused, and a container may kill the program first.

## What's proved

- **The grid.** A search uses the shape, steps, multiple and final rate that were read from the command line. It starts with each seed and each cell that was asked for, once.
- **The header.** Of the rows that the CSV reader returns, none is passed over as blank unless it's one cell of spaces and tabs. With `--header no`, there's an example for each of the rest, and with `--header yes` there's one fewer. That those are all of the file's rows, that it's the first that's the header, and which numbers are read, is only tested.
- **Training.** Each run starts from its own seed's weights, and its starting loss is measured on those. Training only starts if every seed's starting loss is finite. A step moves every weight and bias down the slope that was measured at the run's current weights, by the scheduled rate, and sets it to 0 just if that leaves it smaller than 1e-200. That rate depends on the cell, the step, the budget and the final rate, and not on the seed.
- **Stable.** A cell becomes stable only if every seed's run took every step there, and after each one the loss was finite and within the multiple. It becomes diverged only if one of its own runs diverged. That run's seed and step are recorded, and never replaced.
- **Ruled out.** A cell is inferred, cut short or overruled only if a recorded divergence has a peak no higher and a warmup no shorter. An inferred cell had begun none of its runs, an overruled one had finished them all, and one that's cut short was in between.
- **Stopping.** Once such a divergence is recorded, in that cell or another, the cell can't start, go on or count as stable. Each seed's run checks its cell before every step, so it completes at most the step that it's on.
- **Jobs.** Each run is handed out at most once, a cell at a time and from its lowest seed up, and none that's waiting is passed over. Each job trains every run that it takes, and only ends when none is waiting.
- **The answer.** The highest stable peak is the highest of that warmup's stable cells, and is below every peak that diverged with a warmup at least as long.
- **Order.** Two completed searches of one grid have the same stable cells and answers, whichever runs ended first.
- **Several seeds.** A completed search's answer is the lowest of those that the same grid gives with each seed alone, and is `none` if any of those is.
- **The table.** It has every cell of the search. Each mark is that of the cell which its row and column name, and reads `stable` only if that cell is. Each row has its own warmup's answer. A search that exits with 0 has printed that table.
- **The rate** is between zero and the peak, and equals the peak at the warmup's last step, or at step 1 if the warmup is 0. Without a final rate it stays there. With one, the run ends at exactly that rate, if it has steps left after reaching the peak. No search starts with a final rate that would take a cell past its peak. Refusing a warmup that's longer than the budget, and so would never reach its peak, is only tested.
- **The lines.** Before the warmup's last step, the rate is below the peak, on the straight line up from zero. After it, the rate is on the straight line to the final rate, if there is one. Rounding moves it off either line by at most about 10^-14 times the peak. This is proved for peaks from 1e-30 to 1e30, and up to 10^12 steps.

The proofs stop in four places:

- They cover each change to the record of cells that the jobs share, and what each job does, but don't follow that record from one thread to another.
- **Order** and **Several seeds** assume that a seed's run in a cell ends the same way in every search that lets it end. That's only tested.
- They take the measured loss and slopes as given, and don't say that those are right.
- They cover the text in each of the table's cells, but not how a column's title names its peak, how numbers are written, or how the rows and columns are ordered and lined up.

Nothing proves that a search ends, or that valid input is accepted.

## What's checked on every run

If any of these fails, the program panics and prints no table.

- No step is taken in a cell whose rate would pass its peak.
- No cell is still waiting or running when the search ends.
- Each of the table's rows has a cell for each of its columns.

## What's only tested

`stet test --scripts` runs these tests, and `stet prove` checks the proofs above.

- **The search.** It returns the grid that it was given, with the same stable cells as training every run alone. Tests try generated grids and seeds, and many simulated orders of threads.
- **Several seeds.** A seed's run goes the same way with other seeds as without, so the whole command's answers are the lowest of each seed's own. If a starting loss isn't finite, the message names the lowest such seed.
- **Threads.** Runs overlap, and one is stopped while it's under way. On real threads, there's one job for each core unless `--jobs` is given or there are fewer runs, and eight seeds of one cell go at once.
- **The network.** Its starting weights are made from the shape and the seed. Its loss agrees with a plain version, and its gradient agrees with numerical slopes.
- **The options.** They're read as described above, and the multiple is 10 by default. Each is refused if it's given twice, and exactly one of `--seed` and `--seeds` is needed. A final rate is read as a peak is, and one that takes no cell past its peak is accepted.
- **The dataset.** Its numbers are read as they're written, apart from tiny ones. A line of spaces and tabs gives what an empty line gives, wherever it is, and any other line is a row.
- **The first row.** With `--header yes`, what it holds doesn't change the result. With `--header no`, it's read as a later row would be. Without the option, it's guessed or refused as above. It's always refused if it isn't CSV or UTF-8.
- **The output.** The table and its legend are laid out as shown, and `diverged@N(seed=S)` has the right step and seed. In the log, each divergence's lines stay together. This page's commands print what it shows.
- **Refusals for memory.** A search that wouldn't fit is refused, counting each seed's start, and one that has room isn't.
- **Real memory.** The built program keeps to its limit, within the margin above, with datasets of many forms, a pipe, and networks of many depths and widths with up to 256 jobs. Measuring that needs GNU time, and is skipped without it.
- **Speed.** A target column of zeros takes about as long as any other. Columns of zeros, or of numbers so tiny that they count as 0, don't keep training on the smallest floats. That doesn't cover data near 1e-155, which is still slow. A table takes about as long with many warmups as with many peaks, up to a million cells.
- **Size.** The built program gives the right answers on real threads with 10,000 cells (with and without a final rate), with 200,000 examples and with 20,000 seeds.
