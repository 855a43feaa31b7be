// The state of every cell in the grid, and what a divergence means for the others.
import ./schedule { Cell, Peak, Warmup }
import ./seeds { SeedCount, SeedId }
import ./training { Divergence }

// A cell has a run for each seed. It's running from when the first begins until the last finishes.
pub type Status = waiting | running | finished | diverged(Divergence) | ruled_out(Timing)

// Whether a cell was ruled out before, during or after its runs.
pub type Timing = inferred | cut_short | overruled

pub fn Status.label(self, seed_count: SeedCount) -> Text {
  claim (result == "stable") == (self is :finished)
  claim result.starts_with("diverged@") == (self is :diverged(_))
  claim (result == "inferred") == (self is :ruled_out(:inferred))
  claim (result == "cut-short") == (self is :ruled_out(:cut_short))
  claim (result == "overruled") == (self is :ruled_out(:overruled))

  match self {
    :waiting => "waiting"
    :running => "running"
    :finished => "stable"
    :diverged(divergence) if seed_count == 1 => "diverged@{divergence.step}"
    :diverged(divergence) => "diverged@{divergence.step}(seed={divergence.seed})"
    :ruled_out(:inferred) => "inferred"
    :ruled_out(:cut_short) => "cut-short"
    :ruled_out(:overruled) => "overruled"
  }
}

pub data Entry { cell: Cell, status: Status }

// The place of an entry on its board.
pub type Id = Size

// How far a cell's runs have got. They begin in the order of their seeds, and only those that a job
// holds or has stopped are listed, so the board doesn't grow with the number of seeds.
type Progress { begun: Size = 0, unfinished: List<SeedId> = [] }
  claim every seed in @unfinished { seed < @begun }

spec fn Progress.has_finished(self, seed: Int) -> Bool {
  seed < @begun and every other in @unfinished { other != seed }
}

// `entries` are in the order in which they start, and none before `next` has a run that's waiting.
// `progress` has an item for each entry.
pub type Board {
  pub readonly entries: List<Entry>,
  pub readonly seed_count: SeedCount,
  progress: List<Progress>,
  next: Size = 0,
}
  claim @next <= @entries.size == @progress.size
  claim every id in 0..@next {
    not has_waiting_run(@entries[id], @progress[id], @seed_count)
  }

  // The marks say truly how far each cell's runs got.
  claim every id, entry in @entries { describes(entry.status, @progress[id], @seed_count) }

  // No cell is on the board twice.
  claim every later in 0..@entries.size {
    every earlier in 0..later { starts_before(@entries[earlier].cell, @entries[later].cell) }
  }

  // Only a recorded divergence rules a cell out.
  claim every entry in @entries {
    if entry.status is :ruled_out(_) { is_dominated(entry.cell, @entries) }
  }

  // No cell that a divergence dominates can start, go on running or count as stable.
  claim every entry in @entries {
    if entry.status is :waiting | :running | :finished { not is_dominated(entry.cell, @entries) }
  }

  // The grid stays the same, and a cell or a run only becomes finished when a run says so.
  claim every method {
    @entries.size == (old @entries).size
      and @seed_count == old @seed_count
      and every id, entry in @entries { identical(entry.cell, (old @entries)[id].cell) }
  }
  claim every method except [finish] {
    every id, entry in @entries {
      if entry.status is :finished { (old @entries)[id].status is :finished }
    }
  }
  claim every method except [finish] {
    every id, runs in @progress {
      every seed in 0..@seed_count {
        runs.has_finished(seed) == (old @progress)[id].has_finished(seed)
      }
    }
  }

  // A run only begins when it's handed out.
  claim every method except [start_next] {
    every id, runs in @progress { runs.begun == (old @progress)[id].begun }
  }

  // A settled cell never runs again, and its first divergence is never replaced.
  claim every method {
    every id, entry in @entries { may_become((old @entries)[id].status, entry.status) }
  }

spec fn has_waiting_run(entry: Entry, runs: Progress, seed_count: Int) -> Bool {
  entry.status is :waiting | :running and runs.begun < seed_count
}

spec fn describes(status: Status, runs: Progress, seed_count: Int) -> Bool {
  have_all_finished = every seed in 0..seed_count { runs.has_finished(seed) }
  runs.begun <= seed_count and match status {
    :waiting | :ruled_out(:inferred) => runs.begun == 0
    :finished | :ruled_out(:overruled) => have_all_finished
    :running | :ruled_out(:cut_short) | :diverged(_) => runs.begun > 0 and not have_all_finished
  }
}

spec fn may_become(earlier: Status, later: Status) -> Bool {
  identical(later, earlier) or match earlier {
    :waiting => later is :running | :ruled_out(:inferred)
    :running => later is :finished | :diverged(_) | :ruled_out(:cut_short)
    :finished => later is :ruled_out(:overruled)
    :diverged(_) | :ruled_out(_) => false
  }
}

pub spec fn is_dominated(cell: Cell, entries: [Entry]) -> Bool {
  any other in entries {
    other.status is :diverged(_)
      and other.cell.peak <= cell.peak
      and other.cell.warmup >= cell.warmup
  }
}

fn starts_before(a: Cell, b: Cell) -> Bool {
  a.peak < b.peak or (a.peak == b.peak and a.warmup > b.warmup)
}

fn dominates(diverged: Cell, cell: Cell) -> Bool {
  diverged.peak <= cell.peak and diverged.warmup >= cell.warmup
}

// Low peaks start first, and long warmups first among those. So each cell starts after all the
// cells that could rule it out, and as little work as possible is wasted.
pub fn Board.new(warmups: [Warmup], peaks: [Peak], seed_count: SeedCount = 1) -> Board {
  claim every entry in result.entries { entry.status is :waiting }
  claim result.seed_count == seed_count

  // It holds each cell that was asked for, and no other.
  claim every warmup in warmups {
    every peak in peaks {
      result.entries.any(entry => entry.cell == Cell { warmup, peak })
    }
  }

  claim every entry in result.entries {
    warmups.has(entry.cell.warmup) and peaks.has(entry.cell.peak)
  }

  var cells = peaks.flat_map(peak => warmups.map(warmup => Cell { warmup, peak }))
  prove every cell in cells { warmups.has(cell.warmup) and peaks.has(cell.peak) }
  prove every warmup in warmups {
    every peak in peaks { cells.has(Cell { warmup, peak }) }
  }

  spec asked = cells
  cells.sort_by(cell => (cell.peak, -cell.warmup))
  cells.dedup()
  prove every cell in asked { cells.has(cell) }
  Board {
    entries: cells.map(cell => Entry { cell, status: :waiting }),
    seed_count,
    progress: cells.map(_ => Progress {}),
  }
}

// Begins the next run that's waiting, and marks its cell as running.
pub fn Board.start_next(edit self) -> (Id, Cell, SeedId)? {
  claim (result is none) == every id, entry in old @entries {
    not has_waiting_run(entry, (old @progress)[id], @seed_count)
  }

  // It's the lowest seed that hasn't begun, in the first cell that has one.
  claim if result is some((id, cell, seed)) {
    id < @entries.size
      and has_waiting_run((old @entries)[id], (old @progress)[id], @seed_count)
      and @entries[id].status is :running
      and identical(@entries[id].cell, cell)
      and seed == (old @progress)[id].begun
      and @progress[id].begun == seed + 1
      and every earlier in 0..id {
        not has_waiting_run(@entries[earlier], @progress[earlier], @seed_count)
      }
  }

  claim every other, entry in @entries {
    (identical(entry, (old @entries)[other]) and @progress[other] == (old @progress)[other])
      or (result is some((id, _, _)) and id == other)
  }

  while @next < @entries.size {
    id = @next
    seed = @progress[id].begun
    if @entries[id].status is :waiting | :running and seed < @seed_count {
      @entries[id].status = :running
      @progress[id].begun += 1
      @progress[id].unfinished.push(seed)
      return (id, @entries[id].cell, seed)
    }

    @next += 1
  }

  none
}

pub fn Board.snapshot(self) -> Board {
  claim identical(result, self)

  self
}

pub fn Board.is_running(self, id: Id) -> Bool {
  require id < @entries.size

  claim result == (@entries[id].status is :running)

  // No seed's run is cleared for a step once a divergence dominates its cell, or is in that cell.
  claim if is_dominated(@entries[id].cell, @entries) { not result }

  @entries[id].status is :running
}

pub fn Board.is_settled(self) -> Bool {
  @entries.all(entry => entry.status is not :waiting | :running)
}

// Records that one seed's run took every step. A cell that was settled during that run's last step
// stays as it is.
pub fn Board.finish(edit self, id: Id, seed: SeedId) {
  require id < @entries.size

  // It finishes this run, and no other.
  claim if (old @entries)[id].status is :running and seed < (old @progress)[id].begun {
    @progress[id].has_finished(seed)
  }

  claim every other in 0..@seed_count {
    if other != seed {
      @progress[id].has_finished(other) == (old @progress)[id].has_finished(other)
    }
  }

  claim if (old @entries)[id].status is :running { @entries[id].status is :running | :finished }
  claim every other, entry in @entries {
    if other != id {
      identical(entry, (old @entries)[other]) and @progress[other] == (old @progress)[other]
    }
  }

  if @entries[id].status is not :running { return }

  // `retain` would keep the list's memory, for every finished cell of a large grid.
  edit runs = @progress[id]
  runs.unfinished = runs.unfinished.filter(other => other != seed)

  // Any run that's still listed keeps the cell from being stable.
  prove every other in runs.unfinished { not runs.has_finished(other) }
  if runs.begun == @seed_count and runs.unfinished.is_empty() { @entries[id].status = :finished }
}

// Returns the entries that this divergence is the first to rule out.
pub fn Board.record_divergence(edit self, id: Id, divergence: Divergence) -> List<Entry> {
  require id < @entries.size, @entries[id].status is :running

  // It records this divergence, and makes up no other.
  claim @entries[id].status is :diverged(recorded) and identical(recorded, divergence)
  claim every other, entry in @entries {
    if other != id and entry.status is :diverged(_) { identical(entry, (old @entries)[other]) }
  }

  // The log is written from the result.
  claim every entry in result {
    entry.status is :ruled_out(_) and any other, now in @entries {
      identical(now, entry) and (old @entries)[other].status is not :ruled_out(_)
    }
  }

  claim every other, entry in @entries {
    if entry.status is :ruled_out(_) and (old @entries)[other].status is not :ruled_out(_) {
      result.any(listed => identical(listed, entry))
    }
  }

  diverged = @entries[id].cell
  @entries[id].status = :diverged(divergence)

  var ruled_out = List<Entry>()
  for edit entry in @entries {
    if dominates(diverged, entry.cell) and timing_for(entry.status) is some(timing) {
      entry.status = :ruled_out(timing)
      ruled_out.push(entry)
    }
  }

  ruled_out
}

// A cell that's already known to be unstable keeps its status.
table timing_for(status: Status) -> Timing? {
  :waiting      => :inferred
  :running      => :cut_short
  :finished     => :overruled
  :diverged(_)  => none
  :ruled_out(_) => none
}

// Returns none if the cell isn't in the grid.
pub fn Board.status_of(self, cell: Cell) -> Status? {
  claim (result is not none) == @entries.any(entry => entry.cell == cell)
  claim every entry in @entries {
    if entry.cell == cell { identical(result, some(entry.status)) }
  }

  id = @entries.partition_point(entry => starts_before(entry.cell, cell))
  entry = try @entries.get(id)
  if entry.cell == cell { entry.status } else { none }
}

pub fn Board.highest_stable_peak(self, warmup: Warmup) -> Peak? {
  claim if result is some(peak) {
    any entry in @entries {
      entry.status is :finished and entry.cell.warmup == warmup and entry.cell.peak == peak
    }
  }

  claim every entry in @entries {
    if entry.status is :finished and entry.cell.warmup == warmup {
      result is some(peak) and entry.cell.peak <= peak
    }
  }

  // Nobody is told to use a peak when one that's no higher diverged with at least as long a warmup.
  claim every entry in @entries {
    if result is some(peak) and entry.status is :diverged(_) and entry.cell.warmup >= warmup {
      peak < entry.cell.peak
    }
  }

  var highest: Peak? = none
  for entry in @entries {
    if entry.status is not :finished or entry.cell.warmup != warmup { continue }
    if highest is some(peak) and peak >= entry.cell.peak { continue }
    highest = entry.cell.peak
  }

  highest
}

// Two searches of one grid find the same stable cells, whichever runs ended first. That only needs
// a cell's training to end the same way in both, if both let it end.
pub proof fn order_is_ignored(a: Board, b: Board) {
  require a.is_settled(), b.is_settled(), a.entries.size == b.entries.size
  require every id, entry in a.entries {
    entry.cell == b.entries[id].cell
      and not (entry.status is :finished and b.entries[id].status is :diverged(_))
      and not (entry.status is :diverged(_) and b.entries[id].status is :finished)
  }

  claim every id, entry in a.entries {
    (entry.status is :finished) == (b.entries[id].status is :finished)
  }

  claim every warmup: Warmup {
    a.highest_stable_peak(warmup) == b.highest_stable_peak(warmup)
  }
}

// Searching all the seeds together gives the lowest of the answers that they give one at a time.
// That only needs each run to end the same way in both searches, if both let it end.
pub proof fn answer_is_the_lowest(together: Board, alone: [Board], warmup: Warmup) {
  require together.is_settled(), alone.size >= 1
  require every single in alone {
    single.is_settled()
      and single.entries.size == together.entries.size
      and every id, entry in together.entries {
        entry.cell == single.entries[id].cell
          and not (entry.status is :finished and single.entries[id].status is :diverged(_))
      }
  }

  require every id, entry in together.entries {
    if entry.status is :diverged(_) {
      any single in alone { single.entries[id].status is not :finished }
    }
  }

  // A cell is stable together just if it's stable for each seed.
  claim every id, entry in together.entries {
    (entry.status is :finished) == every single in alone { single.entries[id].status is :finished }
  }

  // No seed's answer is lower, and some seed's is the same.
  claim if together.highest_stable_peak(warmup) is some(peak) {
    every single in alone {
      single.highest_stable_peak(warmup) is some(own) and peak <= own
    }
  }

  claim any single in alone {
    single.highest_stable_peak(warmup) == together.highest_stable_peak(warmup)
  }

  // The seed to show is the one with the lowest answer, since that peak is stable for every seed.
  heights = alone.map(single => single.highest_stable_peak(warmup) else 0.0)
  at = heights.find_min_by(height => height) else return
  lowest = alone[at]
  prove every single in alone {
    every id, entry in lowest.entries {
      if entry.status is :finished and entry.cell.warmup == warmup {
        single.entries[id].status is :finished
      }
    }
  }
}
