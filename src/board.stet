// The state of every cell in the grid, and what a divergence means for the others.
import ./schedule { Cell, Peak, Warmup }
import ./seeds { SeedCount, SeedId, names_seeds }
import ./training { Divergence }

// A cell has a run for each seed. It's running from when the first begins until the last finishes.
pub type Status = waiting | running | finished | diverged(Divergence) | ruled_out(Timing)

// Whether a cell was ruled out before, during or after its runs.
pub type Timing = inferred | cut_short | overruled

pub fn Status.label(self, seed_count: SeedCount) -> Text {
  claim (result == "stable") == (self is :finished)
  claim result.starts_with("diverged@") == (self is :diverged(_))
  claim (result == "inferred") == (self is :ruled_out(:inferred))
  claim (result == "cut-short") == (self is :ruled_out(:cut_short))
  claim (result == "overruled") == (self is :ruled_out(:overruled))

  match self {
    :waiting => "waiting"
    :running => "running"
    :finished => "stable"
    :diverged(divergence) if names_seeds(seed_count) =>
      "diverged@{divergence.step}(seed={divergence.seed})"
    :diverged(divergence) => "diverged@{divergence.step}"
    :ruled_out(:inferred) => "inferred"
    :ruled_out(:cut_short) => "cut-short"
    :ruled_out(:overruled) => "overruled"
  }
}

pub data Entry { cell: Cell, status: Status }

// The place of an entry on its board.
pub type Id = Size

// How far the runs have got. They begin in order, so it's enough to know which is next and which
// are under way. It says nothing about a cell that has diverged or been ruled out.
type Progress { next: Id = 0, next_seed_id: SeedId = 0, under_way: List<(Id, SeedId)> = [] }

spec fn Progress.has_begun(self, id: Int, seed_id: Int) -> Bool {
  id < @next or (id == @next and seed_id < @next_seed_id)
}

spec fn Progress.has_finished(self, id: Int, seed_id: Int) -> Bool {
  @has_begun(id, seed_id) and every run in @under_way { run.0 != id or run.1 != seed_id }
}

// `entries` are in the order in which they start.
pub type Board {
  pub readonly entries: List<Entry>,
  pub readonly seed_count: SeedCount,
  progress: Progress = Progress {},
}
  claim @progress.next <= @entries.size and @progress.next_seed_id <= @seed_count
  claim every run in @progress.under_way {
    run.0 < @entries.size and run.1 < @seed_count and @progress.has_begun(run.0, run.1)
  }

  // A cell is waiting until its first run begins, and finished once every seed's run has.
  claim every id, entry in @entries { describes(entry.status, id, @progress, @seed_count) }

  // No cell is on the board twice.
  claim every later in 0..@entries.size {
    every earlier in 0..later { starts_before(@entries[earlier].cell, @entries[later].cell) }
  }

  // Only a recorded divergence rules a cell out.
  claim every entry in @entries {
    if entry.status is :ruled_out(_) { is_dominated(entry.cell, @entries) }
  }

  // No cell that a divergence dominates can start, go on running or count as stable.
  claim every entry in @entries {
    if entry.status is :waiting | :running | :finished { not is_dominated(entry.cell, @entries) }
  }

  // The grid stays the same, and a cell or a run only becomes finished when a run says so.
  claim every method {
    @entries.size == (old @entries).size
      and @seed_count == old @seed_count
      and every id, entry in @entries { identical(entry.cell, (old @entries)[id].cell) }
  }
  claim every method except [finish] {
    every id, entry in @entries {
      if entry.status is :finished { (old @entries)[id].status is :finished }
    }
  }
  claim every method except [finish] {
    every id, entry in @entries {
      every seed_id in 0..@seed_count {
        if entry.status is :waiting | :running | :finished {
          @progress.has_finished(id, seed_id) == (old @progress).has_finished(id, seed_id)
        }
      }
    }
  }

  // A run only begins when it's handed out.
  claim every method except [start_next] {
    @progress.next == (old @progress).next
      and @progress.next_seed_id == (old @progress).next_seed_id
  }

  // The marks say truly how far each cell's runs got, a settled cell never runs again, and its
  // first divergence is never replaced.
  claim every method {
    every id, entry in @entries { may_become((old @entries)[id].status, entry.status) }
  }

spec fn is_waiting(entry: Entry, id: Int, seed_id: Int, progress: Progress) -> Bool {
  entry.status is :waiting | :running and not progress.has_begun(id, seed_id)
}

spec fn describes(status: Status, id: Int, progress: Progress, seed_count: Int) -> Bool {
  have_all_finished = every seed_id in 0..seed_count { progress.has_finished(id, seed_id) }
  match status {
    :waiting => not progress.has_begun(id, 0)
    :running => progress.has_begun(id, 0) and not have_all_finished
    :finished => have_all_finished
    :diverged(_) | :ruled_out(_) => true
  }
}

spec fn may_become(earlier: Status, later: Status) -> Bool {
  identical(later, earlier) or match earlier {
    :waiting => later is :running | :ruled_out(:inferred)
    :running => later is :finished | :diverged(_) | :ruled_out(:cut_short)
    :finished => later is :ruled_out(:overruled)
    :diverged(_) | :ruled_out(_) => false
  }
}

pub spec fn is_dominated(cell: Cell, entries: [Entry]) -> Bool {
  any other in entries {
    other.status is :diverged(_)
      and other.cell.peak <= cell.peak
      and other.cell.warmup >= cell.warmup
  }
}

fn starts_before(a: Cell, b: Cell) -> Bool {
  a.peak < b.peak or (a.peak == b.peak and a.warmup > b.warmup)
}

fn dominates(diverged: Cell, cell: Cell) -> Bool {
  diverged.peak <= cell.peak and diverged.warmup >= cell.warmup
}

// Low peaks start first, and long warmups first among those. So each cell starts after all the
// cells that could rule it out, and as little work as possible is wasted.
pub fn Board.new(warmups: [Warmup], peaks: [Peak], seed_count: SeedCount = 1) -> Board {
  claim every entry in result.entries { entry.status is :waiting }
  claim result.seed_count == seed_count

  // It holds each cell that was asked for, and no other.
  claim every warmup in warmups {
    every peak in peaks {
      result.entries.any(entry => entry.cell == Cell { warmup, peak })
    }
  }

  claim every entry in result.entries {
    warmups.has(entry.cell.warmup) and peaks.has(entry.cell.peak)
  }

  var cells = peaks.flat_map(peak => warmups.map(warmup => Cell { warmup, peak }))
  prove every cell in cells { warmups.has(cell.warmup) and peaks.has(cell.peak) }
  prove every warmup in warmups {
    every peak in peaks { cells.has(Cell { warmup, peak }) }
  }

  spec asked = cells
  cells.sort_by(cell => (cell.peak, -cell.warmup))
  cells.dedup()
  prove every cell in asked { cells.has(cell) }
  Board { entries: cells.map(cell => Entry { cell, status: :waiting }), seed_count }
}

// Begins the next run that's waiting, and marks its cell as running.
pub fn Board.start_next(edit self) -> (Id, Cell, SeedId)? {
  claim if result is none {
    every id, entry in old @entries {
      every seed_id in 0..@seed_count { not is_waiting(entry, id, seed_id, old @progress) }
    }
  }

  claim if result is some((id, cell, seed_id)) {
    id < @entries.size
      and seed_id < @seed_count
      and is_waiting((old @entries)[id], id, seed_id, old @progress)
      and @entries[id].status is :running
      and identical(@entries[id].cell, cell)
  }

  // It passes over no run that's waiting, and leaves just the later ones to begin.
  claim if result is some((started, _, started_seed_id)) {
    every id, entry in @entries {
      every seed_id in 0..@seed_count {
        is_later = id > started or (id == started and seed_id > started_seed_id)
        was_waiting = is_waiting((old @entries)[id], id, seed_id, old @progress)
        is_waiting(entry, id, seed_id, @progress) == (was_waiting and is_later)
          and if was_waiting { is_later or (id == started and seed_id == started_seed_id) }
      }
    }
  }

  claim every other, entry in @entries {
    identical(entry, (old @entries)[other]) or (result is some((id, _, _)) and id == other)
  }

  while @progress.next < @entries.size {
    (id, seed_id) = (@progress.next, @progress.next_seed_id)
    if @entries[id].status is :waiting | :running and seed_id < @seed_count {
      @entries[id].status = :running
      @progress.next_seed_id += 1
      @progress.under_way.push((id, seed_id))
      return (id, @entries[id].cell, seed_id)
    }

    @progress.next += 1
    @progress.next_seed_id = 0
  }

  none
}

pub fn Board.snapshot(self) -> Board {
  claim identical(result, self)

  self
}

pub fn Board.is_running(self, id: Id) -> Bool {
  require id < @entries.size

  claim result == (@entries[id].status is :running)

  // No seed's run is cleared for a step once a divergence dominates its cell, or is in that cell.
  claim if is_dominated(@entries[id].cell, @entries) { not result }

  @entries[id].status is :running
}

pub fn Board.is_settled(self) -> Bool {
  @entries.all(entry => entry.status is not :waiting | :running)
}

// Records that one seed's run took every step. A cell that was settled during that run's last step
// stays as it is.
pub fn Board.finish(edit self, id: Id, seed_id: SeedId) {
  require id < @entries.size

  // It finishes this run, and no other.
  claim if (old @entries)[id].status is :running and (old @progress).has_begun(id, seed_id) {
    @progress.has_finished(id, seed_id)
  }

  claim every other_id in 0..@entries.size {
    every other_seed_id in 0..@seed_count {
      if other_id != id or other_seed_id != seed_id {
        @progress.has_finished(other_id, other_seed_id)
          == (old @progress).has_finished(other_id, other_seed_id)
      }
    }
  }

  claim if (old @entries)[id].status is :running { @entries[id].status is :running | :finished }
  claim every other, entry in @entries {
    if other != id { identical(entry, (old @entries)[other]) }
  }

  if @entries[id].status is not :running { return }
  @progress.under_way.retain(run => run != (id, seed_id))

  // Any run that's still under way keeps its cell from being stable.
  prove every run in @progress.under_way { not @progress.has_finished(run.0, run.1) }
  have_all_begun = id < @progress.next or @progress.next_seed_id == @seed_count
  if have_all_begun and @progress.under_way.all(run => run.0 != id) {
    @entries[id].status = :finished
  }
}

// Returns the entries that this divergence is the first to rule out.
pub fn Board.record_divergence(edit self, id: Id, divergence: Divergence) -> List<Entry> {
  require id < @entries.size, @entries[id].status is :running

  // It records this divergence, and makes up no other.
  claim @entries[id].status is :diverged(recorded) and identical(recorded, divergence)
  claim every other, entry in @entries {
    if other != id and entry.status is :diverged(_) { identical(entry, (old @entries)[other]) }
  }

  // The log is written from the result.
  claim every entry in result {
    entry.status is :ruled_out(_) and any other, now in @entries {
      identical(now, entry) and (old @entries)[other].status is not :ruled_out(_)
    }
  }

  claim every other, entry in @entries {
    if entry.status is :ruled_out(_) and (old @entries)[other].status is not :ruled_out(_) {
      result.any(listed => identical(listed, entry))
    }
  }

  diverged = @entries[id].cell
  @entries[id].status = :diverged(divergence)

  var ruled_out = List<Entry>()
  for edit entry in @entries {
    if dominates(diverged, entry.cell) and timing_for(entry.status) is some(timing) {
      entry.status = :ruled_out(timing)
      ruled_out.push(entry)
    }
  }

  @progress.under_way.retain(run => @entries[run.0].status is :running)
  ruled_out
}

// A cell that's already known to be unstable keeps its status.
table timing_for(status: Status) -> Timing? {
  :waiting      => :inferred
  :running      => :cut_short
  :finished     => :overruled
  :diverged(_)  => none
  :ruled_out(_) => none
}

// Returns none if the cell isn't in the grid.
pub fn Board.status_of(self, cell: Cell) -> Status? {
  claim (result is not none) == @entries.any(entry => entry.cell == cell)
  claim every entry in @entries {
    if entry.cell == cell { identical(result, some(entry.status)) }
  }

  id = @entries.partition_point(entry => starts_before(entry.cell, cell))
  entry = try @entries.get(id)
  if entry.cell == cell { entry.status } else { none }
}

pub fn Board.highest_stable_peak(self, warmup: Warmup) -> Peak? {
  claim if result is some(peak) {
    any entry in @entries {
      entry.status is :finished and entry.cell.warmup == warmup and entry.cell.peak == peak
    }
  }

  claim every entry in @entries {
    if entry.status is :finished and entry.cell.warmup == warmup {
      result is some(peak) and entry.cell.peak <= peak
    }
  }

  // Nobody is told to use a peak when one that's no higher diverged with at least as long a warmup.
  claim every entry in @entries {
    if result is some(peak) and entry.status is :diverged(_) and entry.cell.warmup >= warmup {
      peak < entry.cell.peak
    }
  }

  // Peaks rise along the board, so this goes down them from the highest, and looks at one cell of
  // each.
  var end = @entries.size
  while end > 0 {
    peak = @entries[end - 1].cell.peak
    if @status_of(Cell { warmup, peak }) is some(:finished) { return peak }
    end = @entries.partition_point(entry => entry.cell.peak < peak)
  }

  none
}

// Two searches of one grid find the same stable cells, whichever runs ended first. That only needs
// a cell's training to end the same way in both, if both let it end.
pub proof fn order_is_ignored(a: Board, b: Board) {
  require a.is_settled(), b.is_settled(), a.entries.size == b.entries.size
  require every id, entry in a.entries {
    entry.cell == b.entries[id].cell
      and not (entry.status is :finished and b.entries[id].status is :diverged(_))
      and not (entry.status is :diverged(_) and b.entries[id].status is :finished)
  }

  claim every id, entry in a.entries {
    (entry.status is :finished) == (b.entries[id].status is :finished)
  }

  claim every warmup: Warmup {
    a.highest_stable_peak(warmup) == b.highest_stable_peak(warmup)
  }
}

// Searching all the seeds together gives the lowest of the answers that they give one at a time.
// That only needs each run to end the same way in both searches, if both let it end.
pub proof fn answer_is_the_lowest(together: Board, alone: [Board], warmup: Warmup) {
  require together.is_settled(), alone.size >= 1
  require every single in alone {
    single.is_settled()
      and single.entries.size == together.entries.size
      and every id, entry in together.entries {
        entry.cell == single.entries[id].cell
          and not (entry.status is :finished and single.entries[id].status is :diverged(_))
      }
  }

  require every id, entry in together.entries {
    if entry.status is :diverged(_) {
      any single in alone { single.entries[id].status is not :finished }
    }
  }

  // A cell is stable together just if it's stable for each seed.
  claim every id, entry in together.entries {
    (entry.status is :finished) == every single in alone { single.entries[id].status is :finished }
  }

  // No seed's answer is lower, and some seed's is the same.
  claim if together.highest_stable_peak(warmup) is some(peak) {
    every single in alone {
      single.highest_stable_peak(warmup) is some(own) and peak <= own
    }
  }

  claim any single in alone {
    single.highest_stable_peak(warmup) == together.highest_stable_peak(warmup)
  }

  // The seed to show is the one with the lowest answer, since that peak is stable for every seed.
  heights = alone.map(single => single.highest_stable_peak(warmup) else 0.0)
  at = heights.find_min_by(height => height) else return
  lowest = alone[at]
  prove every single in alone {
    every id, entry in lowest.entries {
      if entry.status is :finished and entry.cell.warmup == warmup {
        single.entries[id].status is :finished
      }
    }
  }
}
