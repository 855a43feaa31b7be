# Warmup Divergence Finder

Finds the highest stable peak learning rate for each warmup length. It trains a tiny network for each cell of a grid of warmups and peaks, on all cores at once. A divergence rules out every cell whose peak is no lower and whose warmup is no longer, so those runs are skipped or stopped.

## Running it

    stet build
    tmp/main examples/wave.csv --shape 2,32,32,1 --seed 3 --steps 600 \
      --warmups 0,50,150,300 --peaks 0.1,0.15,0.2,0.3,0.4

    warmup  highest stable  peak 0.1  peak 0.15  peak 0.2      peak 0.3   peak 0.4
    0       0.15            stable    stable     cut-short     inferred   inferred
    50      0.15            stable    stable     diverged@60   inferred   inferred
    150     0.15            stable    stable     diverged@123  cut-short  inferred
    300     0.3             stable    stable     stable        stable     diverged@123

| Mark | The cell |
|-|-|
| `stable` | ran every step without diverging |
| `diverged@N` | ran, and diverged at step N |
| `inferred` | never ran, because a divergence ruled it out |
| `cut-short` | was stopped, because a divergence ruled it out |
| `overruled` | ran every step, but a divergence then ruled it out |

The stable cells are the same every time. Which mark an unstable cell gets can depend on timing. Each divergence is logged on standard error, followed by the cells that it rules out.

- **The dataset** is a CSV file of numbers, with an optional header. Each row has an example's inputs and then its targets.
- **The network** is fully connected, with tanh in its hidden layers and a linear output. `--shape` gives the widths from inputs to outputs, and `--seed` picks the starting weights, which all runs share.
- **A step** is plain gradient descent on the mean squared error of the whole dataset.
- **A run diverges** when its loss isn't finite, or is more than `--max-growth` times its starting value (10 by default).
- **`--jobs N`** sets how many runs go at once. The default is one for each core.

It exits with 0 when it prints the table, even if no cell is stable, with 2 for a bad option or dataset, and with 3 if the table can't be written.

## What's proved

- A cell is marked stable only if its own run took every step at its scheduled rate, and after each one the loss was finite and within the multiple.
- A cell is marked inferred, cut short or overruled only if a recorded divergence has a peak no higher and a warmup no shorter.
- Once such a divergence is recorded, the cell isn't waiting, running or stable. A run checks that it's still running before every step, so it can only complete the step that it had been cleared for.
- The highest stable peak is the highest of that warmup's stable cells, and is below every peak that diverged with a warmup at least as long.
- The rate is between zero and the peak, and equals the peak from the warmup's last step on. Before that step it's below the peak, and on a straight line to within rounding. That last sentence is proved for peaks from 1e-30 to 1e30 and warmups of up to 10^12 steps.

## What's only tested

- Every cell of the grid gets a final mark, and the answers are the same whichever run ends first. Tests try many simulated orders of threads, and compare the answers with training every cell.
- The loss and its gradient, against a plain version and numerical slopes.
- Reading the options and the dataset, and writing the table and the log.
- The built program on real threads, with 10,000 cells and with 200,000 examples.
