import sim { always }
import system { FakeLog }
import ./samples { exclusive_or, parabola, setup_for, train_alone, xor_with }
import ./schedule { Peak, Warmup }
import ./seeds { SeedCount }

with Log = FakeLog.new()

// With four steps, 1.5 diverges unless its warmup takes all four, and 3 always does.
fn small_board() -> Board { Board([0, 2, 4], [0.5, 1.5, 3.0]) }

fn labels(board: Board) -> Text {
  board.entries.map(entry => entry.status.label(board.seed_count)).join(" ")
}

test "one job runs no cell that an earlier one rules out" {
  expect labels(search(parabola(4), small_board(), 1))
    == "stable stable stable stable diverged@4 inferred diverged@3 inferred inferred"
}

type Count = Int where 0 <= it <= 4
type Counts = List<Count> where it.size <= 4

// The lists may be empty, unsorted or repeat themselves, and there may be more jobs than cells.
test "a search settles its grid, with the same stable cells as training each one" (
  warmups: Counts,
  heights: Counts,
  extra_jobs: Count,
) {
  setup = parabola(4)
  board = Board(warmups.map(warmup => warmup), heights.map(height => 0.75 + F64(height) * 0.25))
  cells = board.entries.map(entry => entry.cell)
  diverging = cells.filter(cell => train_alone(setup, cell) != :finished)

  settled = simulate(only: [], () => search(setup, board, 1 + extra_jobs))
  expect settled.entries.map(entry => entry.cell) == cells
  for entry in settled.entries {
    is_unstable =
      diverging.any(cell => cell.peak <= entry.cell.peak and cell.warmup >= entry.cell.warmup)
    expect if is_unstable {
      entry.status is :diverged(_) | :ruled_out(_)
    } else {
      entry.status is :finished
    }
  }
}

test "each divergence is logged with the cells that it rules out" {
  _ = search(parabola(4), Board([0, 2], [1.5, 3.0]), 1)
  expect Log.lines == [
    "info: diverged warmup=2 peak=1.5 step=4 loss=16",
    `info: ruled out warmup=0 peak=1.5 status="inferred"`,
    `info: ruled out warmup=2 peak=3 status="inferred"`,
    `info: ruled out warmup=0 peak=3 status="inferred"`,
  ]
}

fn has_dominating_divergence(entries: [Entry], cell: Cell) -> Bool {
  entries.any(
    other => other.status is :diverged(_)
      and other.cell.peak <= cell.peak
      and other.cell.warmup >= cell.warmup
  )
}

fn no_dominated_cell_runs() -> Bool {
  entries = Cells.snapshot().entries
  entries.all(
    entry => entry.status is not :running or not has_dominating_divergence(entries, entry.cell)
  )
}

// What the board answered each time that this cell's run asked whether to go on.
fn clearances(id: Id) -> List<Bool> {
  Cells.is_running.calls.filter(call => call.args.id == id).filter_map(call => call.result)
}

test "no cell runs after a divergence dominates it" with Cells = small_board() {
  setup = parabola(4)
  jobs = each(2, 4, 9)
  always(no_dominated_cell_runs, () => simulate(only: [], () => train_all(setup, jobs)))

  // Each job goes on until it's told that no cell is waiting.
  expect Cells.start_next.calls.count(call => call.result is some(none)) == jobs

  // If runs never overlapped, `always` would have nothing to catch. Cell 5 diverges at its second
  // step, so these are the answers that it gets if it's stopped after its first.
  sim.need_for_release(
    "an order of threads that stops a run between its steps",
    "No simulated order with {jobs} jobs stopped a run between its steps.",
    unless: clearances(5) == [true, false],
  )

  board = Cells.snapshot()
  expect [0, 2, 4].map(warmup => board.highest_stable_peak(warmup)) == [0.5, 0.5, 1.5]
  for entry in board.entries {
    expect match entry.status {
      :waiting | :running => false
      :finished => train_alone(setup, entry.cell) == :finished
      :diverged(divergence) => train_alone(setup, entry.cell) == :diverged(divergence)
      :ruled_out(_) => has_dominating_divergence(board.entries, entry.cell)
    }
  }

  // Each unstable cell is logged once.
  expect Log.lines.size == 5
}

// Reads the cell from a line of the log.
fn logged_cell(line: Str) -> Cell? {
  warmup = try (try line.cut_text("warmup=").1).cut(' ').0.to_int()
  peak = try (try line.cut_text("peak=").1).cut(' ').0.to_float()
  Cell { warmup: try Warmup.of(warmup), peak: try Peak.of(peak) }
}

test "a cell is logged below a divergence that rules it out, even if two come at once" {
  (setup, board) = each((parabola(4), small_board()), (xor_with([2, 4, 6]), xor_board(3)))
  _ = simulate(only: [], () => search(setup, board, each(2, 4, 9)))
  var diverged: Cell? = none
  for line in Log.lines {
    cell = logged_cell(line) else panic("each line names a cell")
    if line.starts_with("info: diverged") {
      diverged = cell
    } else {
      expect diverged is some(cause) and cause.peak <= cell.peak and cause.warmup >= cell.warmup
    }
  }
}

test "a run that's cut short takes no step, and records nothing"
    with Cells = Board([0], [1.5, 3.0]) {
  (low, low_cell, seed_id) = Cells.start_next() else panic("there are two cells")
  (high, high_cell, _) = Cells.start_next() else panic("there are two cells")
  train(parabola(4), low, low_cell, seed_id)

  asked = Cells.is_running.calls.size
  train(parabola(4), high, high_cell, seed_id)
  expect Cells.is_running.calls.size == asked + 1

  // It may have been in the middle of a step that diverged.
  record_divergence(high, high_cell, Divergence { seed: 0, step: 1, loss: 25.0 }, 1)
  expect labels(Cells.snapshot()) == "diverged@2 cut-short"
  expect Log.lines == [
    "info: diverged warmup=0 peak=1.5 step=2 loss=16",
    `info: ruled out warmup=0 peak=3 status="cut-short"`,
  ]
}

// Stands in for another thread, whose run of cell 0 diverges once the board has cleared
// `steps_left` more steps.
locked type Rival { board: Board, steps_left: Int }

Rival is Cells {
  fn is_running(edit self, id: Id) -> Bool {
    if @steps_left == 0 {
      _ = @board.record_divergence(0, Divergence { seed: 0, step: 1, loss: 99.0 })
    }

    @steps_left -= 1
    @board.is_running(id)
  }

  fn record_divergence(edit self, id: Id, divergence: Divergence) -> List<Entry> {
    @board.record_divergence(id, divergence)
  }

  fn start_next(edit self) -> (Id, Cell, SeedId)? { @board.start_next() }
  fn finish(edit self, id: Id, seed_id: SeedId) { @board.finish(id, seed_id) }
  fn snapshot(self) -> Board { @board }
}

test "a run is stopped before whichever step follows the divergence" {
  steps_taken = each(0..10)
  with Cells = Rival { board: Board([0], [0.25, 0.5]), steps_left: steps_taken } {
    _ = Cells.start_next()
    always(no_dominated_cell_runs, () => train_all(parabola(10), 1))
    expect labels(Cells.snapshot()) == "diverged@1 cut-short"
    expect clearances(1) == List.filled(steps_taken, true) + [false]
  }
}

fn xor_board(seed_count: SeedCount) -> Board { Board([0, 5, 10], [0.5, 0.7, 1.0], seed_count) }

type Seed = Int where -20 <= it <= 20
type SeedList = List<Seed> where 1 <= it.size <= 4

// Whether each seed's run in this cell finishes, if nothing stops it.
fn finishes(setup: Setup, cell: Cell) -> List<Bool> {
  List.filled_by(setup.starts.size, seed_id => train_alone(setup, cell, seed_id) == :finished)
}

test "with several seeds, a search agrees with training every run" (
  seeds: SeedList,
  extra_jobs: Count,
) {
  setup = xor_with(seeds.map(seed => seed))
  board = xor_board(setup.starts.size)
  diverging =
    board.entries.map(entry => entry.cell).filter(cell => finishes(setup, cell).has(false))

  settled = simulate(only: [], () => search(setup, board, 1 + 2 * extra_jobs))
  for Entry { cell, status } in settled.entries {
    is_unstable = diverging.any(other => other.peak <= cell.peak and other.warmup >= cell.warmup)
    expect (status is :finished) == not is_unstable
    if status is :ruled_out(timing) {
      expect has_dominating_divergence(settled.entries, cell)
      if extra_jobs == 0 { expect timing is :inferred }
    }

    if status is :diverged(divergence) {
      expect train_alone(xor_with([divergence.seed]), cell) == :diverged(divergence)
      lowest = setup.starts[try finishes(setup, cell).find(false)].seed
      if extra_jobs == 0 { expect divergence.seed == lowest }
    }
  }

  expect Log.lines.size == settled.entries.count(entry => entry.status is not :finished)
}

test "no seed runs after another's divergence dominates its cell" with Cells = xor_board(3) {
  setup = xor_with([2, 4, 6])
  jobs = each(2, 4, 9)
  always(no_dominated_cell_runs, () => simulate(only: [], () => train_all(setup, jobs)))

  board = Cells.snapshot()
  expect [0, 5, 10].map(warmup => board.highest_stable_peak(warmup)) == [0.5, 0.7, 1.0]

  // Calls overlap, so it's their indexes and not their places in the list that put them in order.
  for record in Cells.record_divergence.calls {
    diverged = board.entries[record.args.id]
    for asked in Cells.is_running.calls {
      if has_dominating_divergence([diverged], board.entries[asked.args.id].cell) {
        expect asked.start_index < try record.end_index or asked.result == false
      }
    }
  }

  // In a stable cell, each of the three seeds was cleared for each of its ten steps.
  for id, entry in board.entries {
    if entry.status is :finished { expect clearances(id) == List.filled(30, true) }
  }
}

test "a cell's seeds run at once, and its first divergence stops the others"
    with Cells = Board([0], [1.5], 3) {
  setup = parabola(4, seeds: [4, 5, 6])
  runs = List.filled_by(3, _ => Cells.start_next() else panic("there are three runs"))
  (id, cell, _) = runs[0]
  for at in [1, 0, 2] { train(setup, id, cell, runs[at].2) }

  // Seed 5 takes two steps and is asked once more for its record. The others take none.
  expect clearances(id) == [true, true, true, false, false]

  // Another seed may have been in the middle of a step that diverged.
  record_divergence(id, cell, Divergence { seed: 4, step: 1, loss: 25.0 }, 3)
  expect labels(Cells.snapshot()) == "diverged@2(seed=5)"
  expect Log.lines == ["info: diverged warmup=0 peak=1.5 seed=5 step=2 loss=16"]
}

// Both seeds finish with no warmup, but seed 10 diverges with one.
test "a cell is only overruled if all of its seeds finished" with Cells = Board([0, 10], [0.7], 2) {
  (order, expected) = each(([2, 3, 0, 1], "overruled"), ([2, 0, 1, 3], "cut-short"))
  setup = setup_for(exclusive_or, [2, 3, 1], [3, 10], 30, 2.0)
  runs = List.filled_by(4, _ => Cells.start_next() else panic("there are four runs"))
  for at in order {
    (id, cell, seed_id) = runs[at]
    train(setup, id, cell, seed_id)
  }

  expect Log.lines[1..] == ["info: ruled out warmup=0 peak=0.7 status=\"{expected}\""]
}
