// Works out whether a search fits in memory. The system may grant more memory than it has, and then
// kill the program without a message, so this is asked before the dataset is parsed, and again
// before any network is made. The constants beside each estimate were fitted to the built program,
// and test/memory_measured.sh checks them.
import ./csv_extent { extent_of }
import ./dataset { Dataset, Width }
import ./network { Shape }
import ./seeds { SeedCount, names_seeds }

const bytes_per_number = 8.0
const bytes_per_megabyte = 1_048_576.0

// How much some work would need, and the limit that this is over.
data Excess { needed_bytes: F64, limit_bytes: F64 }

Excess is Shown {
  fn text(self) -> LogLine {
    needed = (@needed_bytes / bytes_per_megabyte).ceil()
    limit = (@limit_bytes / bytes_per_megabyte).floor()
    "about {needed} MB of memory, but the limit is {limit} MB"
  }
}

// The dataset is too large, so a smaller shape, or fewer seeds or jobs, would be of no help.
pub type DatasetShortage = to_hold_text | to_parse(Excess) | to_train(Excess)

DatasetShortage is Shown {
  fn text(self) -> LogLine {
    match self {
      :to_hold_text => "the dataset is larger than the memory limit"
      :to_parse(excess) => "reading the dataset needs {excess}"
      :to_train(excess) => "even the smallest search of this dataset needs {excess}"
    }
  }
}

// This search is too large, but a smaller one of the same dataset would fit.
pub type SearchShortage { excess: Excess, seed_count: SeedCount, runs: Int }

SearchShortage is Shown {
  fn text(self) -> LogLine {
    counts: LogLine = if names_seeds(@seed_count) { "--seeds or --jobs" } else { "--jobs" }
    "training {@runs} at a time needs {@excess}, so use a smaller --shape or fewer {counts}"
  }
}

// Fails if a dataset's text, and what it's parsed into, would need more than `limit` bytes.
pub fn check_room_to_parse(text: Str, limit: Int?) {
  limit_bytes = F64(limit else return)
  needed_bytes = bytes_to_parse(text)
  if needed_bytes > limit_bytes {
    fail DatasetShortage.to_parse(Excess { needed_bytes, limit_bytes })
  }
}

// The bytes that the CSV reader's row takes for each column, apart from the cell's own text.
const bookkeeping_per_column = 48.0

fn bytes_to_parse(text: Str) -> F64 {
  extent = extent_of(text.bytes)

  // The CSV reader copies each cell, and keeps the room that each column's longest has taken.
  copies = min(F64(extent.columns) * F64(extent.longest_cell), F64(text.size))
  for_reader = bookkeeping_per_column * F64(extent.columns) + copies
  F64(text.size) + for_reader + bytes_per_number * F64(extent.numbers)
}

// Fails if the seeds, with `runs` runs at once, would need more than `limit` bytes.
pub fn check_room_to_train(
  shape: Shape,
  examples: Dataset,
  seed_count: SeedCount,
  runs: Int,
  limit: Int?,
) {
  limit_bytes = F64(limit else return)
  needed_bytes = bytes_to_train(shape.widths, examples, seed_count, runs)
  if needed_bytes <= limit_bytes { return }

  // The dataset is only to blame if no network for its columns would fit. The smallest usually has
  // no hidden layer, and so inputs * outputs weights. But if there are many of both, one hidden
  // unit is smaller, with inputs + outputs.
  (inputs, outputs) = (shape.widths[0], shape.widths[shape.widths.size - 1])
  least_bytes = min(
    bytes_to_train([inputs, outputs], examples, 1, 1),
    bytes_to_train([inputs, 1, outputs], examples, 1, 1),
  )
  if least_bytes > limit_bytes {
    fail DatasetShortage.to_train(Excess { needed_bytes: least_bytes, limit_bytes })
  }

  fail SearchShortage { excess: Excess { needed_bytes, limit_bytes }, seed_count, runs }
}

// The bytes that a job's thread takes, however small its network is.
const bytes_per_thread = 90_000.0

// A thread keeps spare room for each size of list that it uses. That's taken to be as much as its
// run's lists, up to this many bytes.
const most_spare_per_thread = 100_000.0

// This counts in floats, since the total may not fit in an Int.
fn bytes_to_train(widths: [Width], examples: Dataset, seed_count: SeedCount, runs: Int) -> F64 {
  // These are the bytes in one copy of the weights and biases, and in a number for each unit.
  var weights = 0.0, units = list_bytes(F64(widths[0]))
  for at in 1..widths.size {
    width = F64(widths[at])
    weights += list_bytes(F64(widths[at - 1]) * width) + list_bytes(width)
    units += list_bytes(width)
  }

  // Each seed has its starting weights, with their slopes.
  for_seed = 2.0 * weights

  // A run has its weights, their last slopes and their next, and each unit's value and slope.
  in_lists = 3.0 * weights + 2.0 * units
  for_run = in_lists + bytes_per_thread + min(in_lists, most_spare_per_thread)

  bytes_per_number * F64(examples.numbers.size) + F64(seed_count) * for_seed + F64(runs) * for_run
}

// The bytes that a list takes even if it's short. In a narrow layer, that's most of it.
const bookkeeping_per_list = 40.0

// The share that the allocator adds to a list of under 4 MB, by rounding it up and leaving gaps.
const small_list_waste = 0.3

// The share that it adds to a larger list, which is only rounded up.
const large_list_waste = 0.05

// What a list of this many numbers takes.
fn list_bytes(numbers: F64) -> F64 {
  bytes = bytes_per_number * numbers
  waste = if bytes < 4.0 * bytes_per_megabyte { small_list_waste } else { large_list_waste }
  bookkeeping_per_list + bytes * (1.0 + waste)
}
