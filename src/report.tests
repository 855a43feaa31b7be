import runtime
import ./training { Divergence }

test "the table has each warmup's highest stable peak, and marks every cell" {
  var board = Board([50, 900, 0], [0.25, 0.001])
  ids = List.filled_by(5, _ => (board.start_next() else panic("there are six cells")).0)
  for at in [0, 2, 3] { board.finish(ids[at], 0) }
  _ = board.record_divergence(ids[1], Divergence { seed: 0, step: 61, loss: 99.0 })

  expect render(board) == """
    warmup  highest stable  peak 0.001   peak 0.25
    0       none            overruled    inferred
    50      none            diverged@61  cut-short
    900     0.25            stable       stable

    {one_seed_legend}
    """
}

test "with several seeds, a divergence names its seed" {
  var board = Board([50, 900, 0], [0.25, 0.001], 2)
  for _ in 0..9 { _ = board.start_next() }
  for (id, seed_id) in [(0, 0), (0, 1), (2, 0), (2, 1), (3, 0), (3, 1), (4, 0)] {
    board.finish(id, seed_id)
  }

  _ = board.record_divergence(1, Divergence { seed: -3, step: 61, loss: 99.0 })

  expect render(board) == """
    warmup  highest stable  peak 0.001            peak 0.25
    0       none            overruled             inferred
    50      none            diverged@61(seed=-3)  cut-short
    900     0.25            stable                stable

    stable              every seed ran every step without diverging
    diverged@N(seed=S)  seed S diverged at step N
    inferred            no seed ran, because a divergence ruled it out
    cut-short           was left unfinished, because a divergence ruled it out
    overruled           every seed ran every step, but a divergence then ruled it out

    """
}

fn work_so_far() -> Int {
  runtime.read(:test_steps) else panic("a test's steps are counted")
}

// Lays out 2,000 cells. The one at `diverging` rules out others, and all the rest are stable.
fn work_to_render(warmup_count: Int, diverging: Int) -> Int {
  peaks: List<Peak> = List.filled_by(2000 / warmup_count, at => F64(at + 1))
  var board = Board(List.filled_by(warmup_count, at => at), peaks)
  while board.start_next() is some((id, _, seed_id)) {
    if id == diverging {
      _ = board.record_divergence(id, Divergence { seed: 0, step: 1, loss: 99.0 })
    } else {
      board.finish(id, seed_id)
    }
  }

  before = work_so_far()
  _ = render(board)
  work_so_far() - before
}

test "a table takes about as much work as a square one with as many cells" {
  diverging = each(0, 999, 1999)
  expect work_to_render(each(1, 4, 500, 2000), diverging) <= 3 * work_to_render(40, diverging)
}
