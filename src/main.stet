// warmup-finder DATASET --shape WIDTHS (--seed N | --seeds LIST) --steps N
//   --warmups LIST --peaks LIST [--final-rate R] [--max-growth MULTIPLE] [--header yes|no]
//   [--jobs N]
import cli
import cores
import io
import runtime
import system
import ./board { Board }
import ./dataset { Dataset }
import ./memory
import ./options { Options }
import ./report
import ./search
import ./training { Setup }

const command_name = "warmup-finder"

const bad_input: u8 = 2
const lost_output: u8 = 3
const out_of_memory: u8 = 102  // The runtime ends with this code too, if an allocation is refused.

fn main() -> u8 {
  // The search is the one that the command line asked for.
  claim before dataset.parse(text, width, header) {
    last cli.read<Options> returned given
      and last io.read_text returned contents
      and text == contents
      and width == given.layers.shape.example_width()
      and header == given.header
  }

  claim before Setup.new(examples, shape, seeds, steps, max_growth, final_rate) {
    last cli.read<Options> returned given
      and shape == given.layers.shape
      and identical(seeds, given.all_seeds())
      and steps == given.steps
      and max_growth == given.max_growth
      and identical(final_rate, given.final_rate?.rate)
      and last dataset.parse returned parsed
      and identical(examples, parsed)
  }

  claim before Board.new(warmups, peaks) {
    last cli.read<Options> returned given
      and identical(warmups, given.warmups.items[..])
      and identical(peaks, given.peaks.items[..])
  }

  claim before search.search(setup, board, _) {
    last Setup.new returned made
      and identical(made, setup)
      and last Board.new returned fresh
      and identical(board, fresh)
      and board.seed_count == setup.starts.size
  }

  // No search starts with a cell whose rate would pass its peak.
  claim before search.search(setup, board, _) {
    every entry in board.entries {
      not entry.cell.would_pass_peak(setup.steps, setup.final_rate)
    }
  }

  // It only returns 0 once it has printed the table of that search, and nothing else. `--help` ends
  // the program inside `cli.read`.
  claim if result == 0 {
    last search.search returned settled and io.printed() == report.render(settled).bytes
  }

  given = cli.read<Options>(command_name, reject_repeats: true) catch e { return cli.report(e) }
  settled = run_search(given) catch e {
    file = given.dataset.text()
    return match e {
      io.Error(error) => complain(bad_input, "{error}")
      dataset.Problem(problem) => complain(bad_input, "{problem}", file)
      training.BadStart(bad_start) => complain(bad_input, "{bad_start}")
      memory.DatasetShortage(shortage) => complain(out_of_memory, "{shortage}", file)
      memory.SearchShortage(shortage) => complain(out_of_memory, "{shortage}")
    }
  }

  io.write_stdout(report.render(settled)) catch e {
    return complain(lost_output, "the output is incomplete: {e}")
  }

  0
}

fn run_search(given: Options) -> Board {
  memory_limit = runtime.read(:memory_limit)
  examples = read_examples(given, memory_limit)
  shape = given.layers.shape
  seeds = given.all_seeds()
  board = Board(given.warmups.items, given.peaks.items, seeds.numbers.size)

  // A job that had no run to train would still take a thread's memory.
  jobs = min(given.jobs else cores.count(), board.entries.size * board.seed_count)
  memory.check_room_to_train(shape, examples, board.seed_count, jobs, memory_limit)

  setup = Setup(examples, shape, seeds, given.steps, given.max_growth, given.final_rate?.rate)
  search.search(setup, board, jobs)
}

// The file's text is freed when this returns, so training has its room.
fn read_examples(given: Options, memory_limit: Int?) -> Dataset {
  max_bytes = memory_limit else system.no_limit
  text = io.read_text(given.dataset.path(), max_bytes) catch io.Error { reason: :too_large, .. } {
    fail memory.DatasetShortage.to_hold_text
  }

  memory.check_room_to_parse(text, memory_limit)
  dataset.parse(text, given.layers.shape.example_width(), given.header)
}

// Writes a message on standard error, and returns `code`. The file is passed on its own, since a
// name that began a LogLine would always be put in quotes.
fn complain(code: u8, message: LogLine, file: Str? = none) -> u8 {
  command = system.unquoted_line(command_name)
  if file is some(name) { return io.report(code, "{command}: {name}: {message}") }
  io.report(code, "{command}: {message}")
}
