const blow_up = Divergence { step: 1, loss: 99.0 }

fn Board.start(edit self) -> Id { (@start_next() else panic("a cell is waiting")).0 }

fn Board.statuses(self) -> List<Status> { @entries.map(entry => entry.status) }

test "each cell is on the board once, after all that could rule it out" {
  board = Board([0, 9, 0], [2.0, 1.0, 2.0])
  expect board.entries.map(entry => "{entry.cell.peak}/{entry.cell.warmup}")
    == ["1/9", "1/0", "2/9", "2/0"]
}

test "a cell's status is found only if it's in the grid" {
  var board = Board([1, 9], [1.0, 2.0])
  _ = board.start()
  expect board.status_of(Cell { warmup: 9, peak: 1.0 }) == :running
  expect board.status_of(Cell { warmup: 1, peak: 2.0 }) == :waiting
  expect board.status_of(Cell { warmup: each(0, 5, 10), peak: each(0.5, 1.0, 2.0, 3.0) }) is none
}

test "a divergence rules out cells before, during and after their runs" {
  var board = Board([0, 5, 9], [1.0, 2.0])
  ids = List.filled_by(5, _ => board.start())
  board.finish(ids[2])
  expect board.record_divergence(ids[1], blow_up) == [
    Entry { cell: Cell { warmup: 0, peak: 1.0 }, status: :ruled_out(:overruled) },
    Entry { cell: Cell { warmup: 5, peak: 2.0 }, status: :ruled_out(:cut_short) },
    Entry { cell: Cell { warmup: 0, peak: 2.0 }, status: :ruled_out(:inferred) },
  ]

  expect board.start_next() is none
  for id in [0, 3, 4] { board.finish(ids[id]) }
  expect board.statuses() == [
    :finished,
    :diverged(blow_up),
    :ruled_out(:overruled),
    :finished,
    :ruled_out(:cut_short),
    :ruled_out(:inferred),
  ]

  expect [0, 5, 9].map(warmup => board.highest_stable_peak(warmup)) == [none, none, 2.0]
}

test "a later divergence leaves alone what's already unstable" {
  var board = Board([0], [1.0, 2.0, 3.0])
  ids = List.filled_by(2, _ => board.start())
  expect board.record_divergence(ids[1], blow_up).size == 1
  expect board.record_divergence(ids[0], blow_up) == []
  expect board.statuses() == [:diverged(blow_up), :diverged(blow_up), :ruled_out(:inferred)]
}

type Third = Int where 0 <= it < 3
type Move = start | end(which: u8)

// Any cells may be the ones that diverge, as `(warmup, peak - 1)`, and runs may end in any order.
test "the answer doesn't depend on the order of the runs" (
  bad: List<(Third, Third)>,
  moves: List<Move>,
) {
  var board = Board([0, 1, 2], [1.0, 2.0, 3.0])
  for move in moves + List.filled(9, Move.start) + List.filled(9, Move.end(0)) {
    :end(which) = move else {
      _ = board.start_next()
      continue
    }

    running = List.filled_by(9, id => id).filter(id => board.is_running(id))
    if running.is_empty() { continue }
    id = running[Int(which) % running.size]
    cell = board.entries[id].cell
    if bad.any(((warmup, row)) => warmup == cell.warmup and F64(row + 1) == cell.peak) {
      _ = board.record_divergence(id, blow_up)
    } else {
      board.finish(id)
    }
  }

  for warmup in 0..3 {
    stable_count = bad.filter(pair => pair.0 >= warmup).map(pair => Int(pair.1)).min() else 3
    expected: F64? = if stable_count == 0 { none } else { F64(stable_count) }
    expect board.highest_stable_peak(warmup) == expected
  }
}
