const blow_up = Divergence { seed: 0, step: 1, loss: 99.0 }

fn Board.start(edit self) -> Id { (@start_next() else panic("a cell is waiting")).0 }

fn Board.statuses(self) -> List<Status> { @entries.map(entry => entry.status) }

test "each cell is on the board once, after all that could rule it out" {
  board = Board([0, 9, 0], [2.0, 1.0, 2.0])
  expect board.entries.map(entry => "{entry.cell.peak}/{entry.cell.warmup}")
    == ["1/9", "1/0", "2/9", "2/0"]
}

test "a cell's status is found only if it's in the grid" {
  var board = Board([1, 9], [1.0, 2.0])
  _ = board.start()
  expect board.status_of(Cell { warmup: 9, peak: 1.0 }) == :running
  expect board.status_of(Cell { warmup: 1, peak: 2.0 }) == :waiting
  expect board.status_of(Cell { warmup: each(0, 5, 10), peak: each(0.5, 1.0, 2.0, 3.0) }) is none
}

test "a divergence rules out cells before, during and after their runs" {
  var board = Board([0, 5, 9], [1.0, 2.0])
  ids = List.filled_by(5, _ => board.start())
  board.finish(ids[2], 0)
  expect board.record_divergence(ids[1], blow_up) == [
    Entry { cell: Cell { warmup: 0, peak: 1.0 }, status: :ruled_out(:overruled) },
    Entry { cell: Cell { warmup: 5, peak: 2.0 }, status: :ruled_out(:cut_short) },
    Entry { cell: Cell { warmup: 0, peak: 2.0 }, status: :ruled_out(:inferred) },
  ]

  expect board.start_next() is none
  for id in [0, 3, 4] { board.finish(ids[id], 0) }
  expect board.statuses() == [
    :finished,
    :diverged(blow_up),
    :ruled_out(:overruled),
    :finished,
    :ruled_out(:cut_short),
    :ruled_out(:inferred),
  ]

  expect [0, 5, 9].map(warmup => board.highest_stable_peak(warmup)) == [none, none, 2.0]
}

test "a later divergence leaves alone what's already unstable" {
  var board = Board([0], [1.0, 2.0, 3.0])
  ids = List.filled_by(2, _ => board.start())
  expect board.record_divergence(ids[1], blow_up).size == 1
  expect board.record_divergence(ids[0], blow_up) == []
  expect board.statuses() == [:diverged(blow_up), :diverged(blow_up), :ruled_out(:inferred)]
}

test "a cell's runs start from its lowest seed up, before the next cell's" {
  var board = Board([0], [1.0, 2.0], 3)
  expect List.filled_by(7, _ => board.start_next().map(((id, _, seed_id)) => (id, seed_id)))
    == [(0, 0), (0, 1), (0, 2), (1, 0), (1, 1), (1, 2), none]
}

test "a cell is only stable once every seed has finished" {
  var board = Board([0], [1.0], 3)
  board.finish(board.start(), 0)
  for _ in 0..2 { _ = board.start() }
  for seed_id in [0, 2, 2] { board.finish(0, seed_id) }
  expect board.statuses() == [:running]

  board.finish(0, 1)
  expect board.statuses() == [:finished]
}

test "one seed's divergence settles its cell, and skips or stops the other seeds" {
  var board = Board([0], [1.0], each(2, 3))
  ids = List.filled_by(2, _ => board.start())
  expect board.record_divergence(ids[1], blow_up) == []
  expect board.start_next() is none and not board.is_running(ids[0])

  board.finish(ids[0], 0)
  expect board.statuses() == [:diverged(blow_up)]
}

test "a ruled-out cell's mark says whether none, some or all of its runs got through" {
  (begun, finished, timing) = each(
    (0, 0, Timing.inferred),
    (1, 0, Timing.cut_short),
    (1, 1, Timing.cut_short),
    (2, 1, Timing.cut_short),
    (2, 2, Timing.overruled),
  )
  var board = Board([0], [1.0, 2.0], 2)
  for _ in 0..2 + begun { _ = board.start() }
  for seed_id in 0..finished { board.finish(1, seed_id) }
  expect board.record_divergence(0, blow_up).map(entry => entry.status) == [:ruled_out(timing)]
  expect board.start_next() is none
}

type Third = Int where 0 <= it < 3
type Move = start | end(which: u8)

// Any runs may be the ones that diverge, as `(warmup, peak - 1, seed_id)`, and they may end in any
// order.
test "the answer doesn't depend on the order of the runs" (
  drawn: List<(Third, Third, Third)>,
  moves: List<Move>,
) {
  seed_count = each(1, 2, 3)
  bad = drawn.map(((warmup, row, seed_id)) => (warmup, row, seed_id % seed_count))
  var board = Board([0, 1, 2], [1.0, 2.0, 3.0], seed_count)
  var under_way = List<(Id, Cell, SeedId)>()
  for move in moves + List.filled(27, Move.start) + List.filled(27, Move.end(0)) {
    :end(which) = move else {
      if board.start_next() is some(run) { under_way.push(run) }
      continue
    }

    under_way.retain(run => board.is_running(run.0))
    if under_way.is_empty() { continue }
    (id, cell, seed_id) = under_way.remove(Int(which) % under_way.size)
    if bad.any(run => run.0 == cell.warmup and F64(run.1 + 1) == cell.peak and run.2 == seed_id) {
      _ = board.record_divergence(id, blow_up)
    } else {
      board.finish(id, seed_id)
    }
  }

  for warmup in 0..3 {
    stable_count = bad.filter(run => run.0 >= warmup).map(run => Int(run.1)).min() else 3
    expected: F64? = if stable_count == 0 { none } else { F64(stable_count) }
    expect board.highest_stable_peak(warmup) == expected
  }
}
