// Trains the cells of a board on several threads at once.
import cores
import logging
import ./board { Board, Entry, Id }
import ./schedule { Cell }
import ./seeds { SeedCount, SeedId, names_seeds }
import ./training { Divergence, Run, Setup }

// `cores.each` can't start more threads than this.
pub type Jobs = Int where 1 <= it <= 256

locked port Cells = Board { start_next, is_running, finish, record_divergence, snapshot }

// Returns the board once every cell is settled.
pub fn search(setup: Setup, take board: Board, jobs: Jobs) -> Board {
  require board.seed_count == setup.starts.size

  claim every entry in result.entries { entry.status is not :waiting | :running }

  // Nothing but a cell's runs settle it.
  claim never uses Cells.start_next except [train_waiting]
  claim never uses train except [train_waiting]
  claim never uses Cells.finish except [train]
  claim never uses Cells.record_divergence except [train]
  claim never uses Board.finish except [train]
  claim never uses Board.record_divergence except [train]

  settled = with Cells = board {
    train_all(setup, jobs)
    Cells.snapshot()
  }

  // A proof can't follow the board from one thread to another, so this is checked here. A cell that
  // was left out could hide a divergence, and make a higher peak look stable.
  if not settled.is_settled() {
    panic("every job ended, but a cell is still waiting or running")
  }

  settled
}

fn train_all(setup: Setup, jobs: Jobs) {
  claim train_waiting.calls.size == jobs

  // Each run trains the cell and the seed that the board handed out.
  claim before train(trained_setup, id, cell, seed_id) {
    identical(trained_setup, setup)
      and any Cells.start_next returned started { identical(started, some((id, cell, seed_id))) }
  }

  cores.each(jobs, _ => train_waiting(setup))
}

// This is one job's work.
fn train_waiting(setup: Setup) {
  // It trains every run that it starts, and only stops when none is waiting.
  claim after Cells.start_next returned some((started, _, started_seed_id)) {
    train(id: started, seed_id: started_seed_id) returned _
  }

  claim last Cells.start_next returned none

  while Cells.start_next() is some((id, cell, seed_id)) { train(setup, id, cell, seed_id) }
}

fn train(setup: Setup, id: Id, cell: Cell, seed_id: SeedId) {
  // There's one run, which starts from this seed's weights.
  claim before Run.new(shared_setup, _, run_seed_id) {
    identical(shared_setup, setup) and run_seed_id == seed_id and Run.new never called
  }

  // The board is asked again before every step.
  claim before Run.step(run) {
    identical(run.cell, cell)
      and identical(run.start, setup.starts[seed_id])
      and last Cells.is_running(id) returned true
      and Cells.is_running.calls.size == Run.step.calls.size + 1
  }

  // The board is only told what this run found.
  claim before record_divergence(diverged, _, _, _) {
    diverged == id and last Run.step returned some(:diverged(_))
  }

  claim before Cells.record_divergence(diverged, divergence) {
    diverged == id
      and last Cells.is_running(id) returned true
      and last Run.step returned outcome
      and identical(outcome, some(:diverged(divergence)))
  }

  claim before Cells.finish(finished, finished_seed_id) {
    finished == id
      and finished_seed_id == seed_id
      and Run.step.calls.size == setup.steps
      and last Run.step returned some(:finished)
  }

  // It never leaves its run open in a cell that's still running.
  claim Cells.finish(id, seed_id) called
    or Cells.record_divergence(id) called
    or last Cells.is_running(id) returned false

  var run = Run(setup, cell, seed_id)
  while Cells.is_running(id) {
    outcome = run.step() else continue
    match outcome {
      :finished => Cells.finish(id, seed_id)
      :diverged(divergence) => record_divergence(id, cell, divergence, setup.starts.size)
    }

    return
  }
}

// This is one step, so that no other thread can cut the run short between the test and the record,
// or log in the middle of this divergence's lines.
fn record_divergence(id: Id, cell: Cell, divergence: Divergence, seed_count: SeedCount) {
  atomic Cells {
    if Cells.is_running(id) {
      log_divergence(cell, divergence, Cells.record_divergence(id, divergence), seed_count)
    }
  }
}

fn log_divergence(cell: Cell, divergence: Divergence, ruled_out: [Entry], seed_count: SeedCount) {
  var fields: List<(LogLine, LogLine)> = [("warmup", "{cell.warmup}"), ("peak", "{cell.peak}")]
  if names_seeds(seed_count) { fields.push(("seed", "{divergence.seed}")) }
  fields.push(("step", "{divergence.step}"))
  fields.push(("loss", "{divergence.loss}"))
  logging.info("diverged", fields)

  for entry in ruled_out {
    logging.info("ruled out", [
      ("warmup", "{entry.cell.warmup}"),
      ("peak", "{entry.cell.peak}"),
      ("status", "{entry.status.label(seed_count)}"),
    ])
  }
}
