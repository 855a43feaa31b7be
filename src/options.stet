// The command line.
import cli
import ./dataset { Header, Width }
import ./network { Shape }
import ./schedule { Cell, Peak, Rate, Step, Warmup }
import ./search { Jobs }
import ./seeds { Seeds }
import ./training { Growth }

// Finds the highest stable peak learning rate for each warmup length.
pub data Options {
  dataset: cli.File,          // a CSV file, with each example's inputs and then its targets
  header: Header?,            // whether the first row is a header (guessed, unless you say)
  layers: Layers,             // the width of each layer, from inputs to outputs, as in 2,16,1
  seed: Int?,                 // picks the starting weights (either this or --seeds is required)
  seeds: SeedList?,           // several seeds, which must all be stable, as in 1,2,3
  steps: Step,                // how many steps each run takes
  warmups: Warmups,           // the warmup lengths to try, in steps, as in 0,10,100
  peaks: Peaks,               // the peak rates to try, as in 0.01,0.1,1
  final_rate: FinalRate?,     // after warmup, fall in a straight line to R (0 to the lowest peak)
  max_growth: Growth = 10.0,  // a run diverges if its loss passes this multiple of its start
  jobs: Jobs?,                // how many runs go at once (one for each core, unless you say)
}
  where (seed is none) != (seeds is none), "give either --seed or --seeds, but not both",
    warmups.items.all(warmup => warmup <= steps),
    "a warmup is longer than --steps, so it would never reach its peak",
    not passes_a_peak(warmups.items, peaks.items, steps, final_rate?.rate),
    "--final-rate is above one of the peaks, but the rate may never pass its peak"

fn passes_a_peak(warmups: [Warmup], peaks: [Peak], steps: Step, final_rate: Rate?) -> Bool {
  warmups.any(warmup => peaks.any(peak => Cell { warmup, peak }.would_pass_peak(steps, final_rate)))
}

pub Options is cli.Cli {
  dataset as "DATASET",
  header as "--header yes|no",
  layers as "--shape WIDTHS",
  seeds as "--seeds LIST",
  warmups as "--warmups LIST",
  peaks as "--peaks LIST",
  final_rate as "--final-rate R",
  max_growth as "--max-growth MULTIPLE"
}

pub fn Options.all_seeds(self) -> Seeds {
  claim if @seed is some(seed) { result.numbers == [seed] }
  claim if @seeds is some(list) {
    (every seed in list.items { result.numbers.has(seed) })
      and every seed in result.numbers { list.items.has(seed) }
  }

  numbers: List<Int> = if @seeds is some(list) {
    list.items
  } else {
    [@seed else panic("one of the two options was given")]
  }

  Seeds.of(numbers) else panic("a list has at least one item")
}

pub data SeedList { items: List<Int> }
pub data Warmups { items: List<Warmup> }
pub data Peaks { items: List<Peak> }

SeedList is Shown {
  fn text(self) -> Text { show_list(@items) }
}

SeedList is FromText {
  misfit = "must be whole numbers, with commas between them"
  fn read(text: Str) -> SeedList? {
    SeedList { items: try parse_list(text, item => item.to_int()) }
  }
}

Warmups is Shown {
  fn text(self) -> Text { show_list(@items) }
}

Warmups is FromText {
  misfit = "must be whole numbers of 0 or more, with commas between them"
  fn read(text: Str) -> Warmups? {
    Warmups { items: try parse_list(text, item => Warmup.of(try item.to_int())) }
  }
}

Peaks is Shown {
  fn text(self) -> Text { show_list(@items) }
}

Peaks is FromText {
  misfit = "must be numbers above 0, with commas between them"
  fn read(text: Str) -> Peaks? {
    Peaks { items: try parse_list(text, item => Peak.of(try item.to_float())) }
  }
}

pub data FinalRate { rate: Rate }

FinalRate is Shown {
  fn text(self) -> Text { "{@rate}" }
}

// A plain float option would refuse the spaces that a peak may have around it.
FinalRate is FromText {
  misfit = "must be a finite number of 0 or more"
  fn read(text: Str) -> FinalRate? { FinalRate { rate: try Rate.of(try text.trim().to_float()) } }
}

pub data Layers { shape: Shape }

Layers is Shown {
  fn text(self) -> Text { show_list(@shape.widths) }
}

Layers is FromText {
  misfit = "must be two or more widths of at least 1, with commas between them, that fit in memory"
  fn read(text: Str) -> Layers? {
    widths = try parse_list(text, item => Width.of(try item.to_int()))
    Layers { shape: try Shape.of(widths) }
  }
}

// Returns none if any item is wrong or empty.
fn parse_list<T: Owned>(text: Str, parse_item: fn(Str) -> T?) -> List<T>? {
  var items = List<T>()
  for item in text.split(',') { items.push(try parse_item(item.trim())) }
  items
}

fn show_list<T: Shown>(items: [T]) -> Text { items.map(item => "{item}").join(",") }
