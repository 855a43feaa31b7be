// The state of every cell in the grid, and what a divergence means for the others.
import ./schedule { Cell, Peak, Warmup }
import ./training { Divergence }

pub type Status = waiting | running | finished | diverged(Divergence) | ruled_out(Timing)

// Whether a cell was ruled out before, during or after its run.
pub type Timing = inferred | cut_short | overruled

pub fn Status.label(self) -> Text {
  claim (result == "stable") == (self is :finished)
  claim result.starts_with("diverged@") == (self is :diverged(_))
  claim (result == "inferred") == (self is :ruled_out(:inferred))
  claim (result == "cut-short") == (self is :ruled_out(:cut_short))
  claim (result == "overruled") == (self is :ruled_out(:overruled))

  match self {
    :waiting => "waiting"
    :running => "running"
    :finished => "stable"
    :diverged(divergence) => "diverged@{divergence.step}"
    :ruled_out(:inferred) => "inferred"
    :ruled_out(:cut_short) => "cut-short"
    :ruled_out(:overruled) => "overruled"
  }
}

pub data Entry { cell: Cell, status: Status }

// The place of an entry on its board.
pub type Id = Size

// `entries` are in the order in which they start, and none before `next` is waiting.
pub type Board { pub readonly entries: List<Entry>, next: Size = 0 }
  claim @next <= @entries.size
  claim every id in 0..@next { @entries[id].status is not :waiting }

  // No cell is on the board twice.
  claim every later in 0..@entries.size {
    every earlier in 0..later { starts_before(@entries[earlier].cell, @entries[later].cell) }
  }

  // Only a recorded divergence rules a cell out.
  claim every entry in @entries {
    if entry.status is :ruled_out(_) { is_dominated(entry.cell, @entries) }
  }

  // No cell that a divergence dominates can start, go on running or count as stable.
  claim every entry in @entries {
    if entry.status is :waiting | :running | :finished { not is_dominated(entry.cell, @entries) }
  }

  // The grid stays the same, and a cell only becomes finished when its run says so.
  claim every method {
    @entries.size == (old @entries).size
      and every id, entry in @entries { identical(entry.cell, (old @entries)[id].cell) }
  }
  claim every method except [finish] {
    every id, entry in @entries {
      if entry.status is :finished { (old @entries)[id].status is :finished }
    }
  }

  // The marks say truly how far each run got, and a settled cell never runs again.
  claim every method {
    every id, entry in @entries { may_become((old @entries)[id].status, entry.status) }
  }

spec fn may_become(earlier: Status, later: Status) -> Bool {
  identical(later, earlier) or match earlier {
    :waiting => later is :running | :ruled_out(:inferred)
    :running => later is :finished | :diverged(_) | :ruled_out(:cut_short)
    :finished => later is :ruled_out(:overruled)
    :diverged(_) | :ruled_out(_) => false
  }
}

pub spec fn is_dominated(cell: Cell, entries: [Entry]) -> Bool {
  any other in entries {
    other.status is :diverged(_)
      and other.cell.peak <= cell.peak
      and other.cell.warmup >= cell.warmup
  }
}

fn starts_before(a: Cell, b: Cell) -> Bool {
  a.peak < b.peak or (a.peak == b.peak and a.warmup > b.warmup)
}

fn dominates(diverged: Cell, cell: Cell) -> Bool {
  diverged.peak <= cell.peak and diverged.warmup >= cell.warmup
}

// Low peaks start first, and long warmups first among those. So each cell starts after all the
// cells that could rule it out, and as little work as possible is wasted.
pub fn Board.new(warmups: [Warmup], peaks: [Peak]) -> Board {
  claim every entry in result.entries { entry.status is :waiting }

  // It holds each cell that was asked for, and no other.
  claim every warmup in warmups {
    every peak in peaks {
      result.entries.any(entry => entry.cell == Cell { warmup, peak })
    }
  }

  claim every entry in result.entries {
    warmups.has(entry.cell.warmup) and peaks.has(entry.cell.peak)
  }

  var cells = peaks.flat_map(peak => warmups.map(warmup => Cell { warmup, peak }))
  prove every cell in cells { warmups.has(cell.warmup) and peaks.has(cell.peak) }
  prove every warmup in warmups {
    every peak in peaks { cells.has(Cell { warmup, peak }) }
  }

  spec asked = cells
  cells.sort_by(cell => (cell.peak, -cell.warmup))
  cells.dedup()
  prove every cell in asked { cells.has(cell) }
  Board { entries: cells.map(cell => Entry { cell, status: :waiting }) }
}

// Marks the next waiting cell as running.
pub fn Board.start_next(edit self) -> (Id, Cell)? {
  claim (result is none) == (old @entries).all(entry => entry.status is not :waiting)
  claim if result is some((id, cell)) {
    id < @entries.size
      and (old @entries)[id].status is :waiting
      and @entries[id].status is :running
      and identical(@entries[id].cell, cell)
  }

  claim every other, entry in @entries {
    identical(entry, (old @entries)[other]) or (result is some((id, _)) and id == other)
  }

  while @next < @entries.size {
    id = @next
    @next += 1
    if @entries[id].status is :waiting {
      @entries[id].status = :running
      return (id, @entries[id].cell)
    }
  }

  none
}

pub fn Board.snapshot(self) -> Board {
  claim identical(result, self)

  self
}

pub fn Board.is_running(self, id: Id) -> Bool {
  require id < @entries.size

  claim result == (@entries[id].status is :running)

  // A run is never cleared for a step once a divergence dominates it.
  claim if is_dominated(@entries[id].cell, @entries) { not result }

  @entries[id].status is :running
}

pub fn Board.is_settled(self) -> Bool {
  @entries.all(entry => entry.status is not :waiting | :running)
}

// A cell that was cut short during its last step stays cut short.
pub fn Board.finish(edit self, id: Id) {
  require id < @entries.size

  claim if (old @entries)[id].status is :running { @entries[id].status is :finished }
  claim every other, entry in @entries {
    if other != id { identical(entry, (old @entries)[other]) }
  }

  if @entries[id].status is :running { @entries[id].status = :finished }
}

// Returns the entries that this divergence is the first to rule out.
pub fn Board.record_divergence(edit self, id: Id, divergence: Divergence) -> List<Entry> {
  require id < @entries.size, @entries[id].status is :running

  // It records this divergence, and makes up no other.
  claim @entries[id].status is :diverged(recorded) and identical(recorded, divergence)
  claim every other, entry in @entries {
    if other != id and entry.status is :diverged(_) { identical(entry, (old @entries)[other]) }
  }

  // The log is written from the result.
  claim every entry in result {
    entry.status is :ruled_out(_) and any other, now in @entries {
      identical(now, entry) and (old @entries)[other].status is not :ruled_out(_)
    }
  }

  claim every other, entry in @entries {
    if entry.status is :ruled_out(_) and (old @entries)[other].status is not :ruled_out(_) {
      result.any(listed => identical(listed, entry))
    }
  }

  diverged = @entries[id].cell
  @entries[id].status = :diverged(divergence)

  var ruled_out = List<Entry>()
  for edit entry in @entries {
    if dominates(diverged, entry.cell) and timing_for(entry.status) is some(timing) {
      entry.status = :ruled_out(timing)
      ruled_out.push(entry)
    }
  }

  ruled_out
}

// A cell that's already known to be unstable keeps its status.
table timing_for(status: Status) -> Timing? {
  :waiting      => :inferred
  :running      => :cut_short
  :finished     => :overruled
  :diverged(_)  => none
  :ruled_out(_) => none
}

// Returns none if the cell isn't in the grid.
pub fn Board.status_of(self, cell: Cell) -> Status? {
  claim (result is not none) == @entries.any(entry => entry.cell == cell)
  claim every entry in @entries {
    if entry.cell == cell { identical(result, some(entry.status)) }
  }

  id = @entries.partition_point(entry => starts_before(entry.cell, cell))
  entry = try @entries.get(id)
  if entry.cell == cell { entry.status } else { none }
}

pub fn Board.highest_stable_peak(self, warmup: Warmup) -> Peak? {
  claim if result is some(peak) {
    any entry in @entries {
      entry.status is :finished and entry.cell.warmup == warmup and entry.cell.peak == peak
    }
  }

  claim every entry in @entries {
    if entry.status is :finished and entry.cell.warmup == warmup {
      result is some(peak) and entry.cell.peak <= peak
    }
  }

  // Nobody is told to use a peak when one that's no higher diverged with at least as long a warmup.
  claim every entry in @entries {
    if result is some(peak) and entry.status is :diverged(_) and entry.cell.warmup >= warmup {
      peak < entry.cell.peak
    }
  }

  var highest: Peak? = none
  for entry in @entries {
    if entry.status is not :finished or entry.cell.warmup != warmup { continue }
    if highest is some(peak) and peak >= entry.cell.peak { continue }
    highest = entry.cell.peak
  }

  highest
}

// Two searches of one grid find the same stable cells, whichever runs ended first. That only needs
// a cell's training to end the same way in both, if both let it end.
pub proof fn order_is_ignored(a: Board, b: Board) {
  require a.is_settled(), b.is_settled(), a.entries.size == b.entries.size
  require every id, entry in a.entries {
    entry.cell == b.entries[id].cell
      and not (entry.status is :finished and b.entries[id].status is :diverged(_))
      and not (entry.status is :diverged(_) and b.entries[id].status is :finished)
  }

  claim every id, entry in a.entries {
    (entry.status is :finished) == (b.entries[id].status is :finished)
  }

  claim every warmup: Warmup {
    a.highest_stable_peak(warmup) == b.highest_stable_peak(warmup)
  }
}
