// Works out whether a search fits in memory. The system may grant more memory than it has, and then
// kill the program without a message, so this is asked before any network is made.
import ./dataset { Dataset }
import ./network { Shape }
import ./seeds { SeedCount }

const bytes_per_number = 8.0
const bytes_per_megabyte = 1_048_576.0
const bytes_per_page = 4096.0
const bookkeeping_per_layer = 80.0  // This is in bytes, and was measured on narrow networks.

pub type Shortage { needed_bytes: F64, limit_bytes: F64, runs: Int }

Shortage is Shown {
  fn text(self) -> LogLine {
    needed = (@needed_bytes / bytes_per_megabyte).ceil()
    limit = (@limit_bytes / bytes_per_megabyte).floor()
    "training {@runs} at a time needs about {needed} MB of memory, but the limit is {limit} MB"
  }
}

// Fails if the seeds, with `runs` runs at once, would need more than `limit` bytes.
pub fn check_room(shape: Shape, examples: Dataset, seed_count: SeedCount, runs: Int, limit: Int?) {
  limit_bytes = F64(limit else return)
  needed_bytes = bytes_needed(shape, examples, seed_count, runs)
  if needed_bytes > limit_bytes { fail Shortage { needed_bytes, limit_bytes, runs } }
}

// This counts in floats, since the total may not fit in an Int.
fn bytes_needed(shape: Shape, examples: Dataset, seed_count: SeedCount, runs: Int) -> F64 {
  var weights = 0.0, units = F64(shape.widths[0]), overhead = 0.0
  for at in 1..shape.widths.size {
    layer = (F64(shape.widths[at - 1]) + 1.0) * F64(shape.widths[at])  // The 1 is for the bias.
    weights += layer
    overhead += overhead_of(bytes_per_number * layer)
    units += F64(shape.widths[at])
  }

  // All runs share the examples, and the first seed's starting weights with their slopes.
  for_all = F64(examples.numbers.size) + 2.0 * weights

  // A run has its weights, their last slopes and their next, and each unit's value and slope.
  for_each = 3.0 * weights + 2.0 * units

  // Each further seed has its own starting weights and slopes. With thousands of seeds and small
  // layers, the overhead can be most of the total.
  further_bytes = F64(seed_count - 1) * 2.0 * (bytes_per_number * weights + overhead)
  bytes_per_number * (for_all + F64(runs) * for_each) + further_bytes
}

// What a layer takes beyond its numbers. The allocator rounds a list up by as much as a quarter,
// but the system only gives memory to the pages that are used.
fn overhead_of(layer_bytes: F64) -> F64 {
  bookkeeping_per_layer + min(layer_bytes / 4.0, bytes_per_page)
}
