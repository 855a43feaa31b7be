// warmup-finder DATASET --shape WIDTHS --seed N --steps N --warmups LIST --peaks LIST
import cli
import cores
import io
import ./board { Board }
import ./dataset { Dataset }
import ./network { Network, Shape }
import ./options { Options }
import ./report
import ./search
import ./training { Setup }

const bad_input: u8 = 2
const lost_output: u8 = 3

fn main() -> u8 {
  given = cli.read<Options>("warmup-finder") catch e { return cli.report(e) }
  shape = given.layers.shape
  text = io.read_text(given.dataset.path()) catch e {
    return io.report(bad_input, "warmup-finder: {e}")
  }

  examples = dataset.parse(text, shape.example_width()) catch e {
    return io.report(bad_input, "warmup-finder: {given.dataset.text()}: {e}")
  }

  setup = Setup.of(examples, Network(shape, given.seed), given.steps, given.max_growth)
    else return io.report(
      bad_input,
      "warmup-finder: the loss isn't finite even before training, so scale the dataset down",
    )

  grid = Board(given.warmups.items, given.peaks.items)
  settled = search.search(setup, grid, given.jobs else cores.count())
  io.write_stdout(report.render(settled)) catch e {
    return io.report(lost_output, "warmup-finder: the output is incomplete: {e}")
  }

  0
}
