import ./training { Divergence }

test "the table has each warmup's highest stable peak, and marks every cell" {
  var grid = Board([50, 900, 0], [0.25, 0.001])
  ids = List.filled_by(5, _ => (grid.start_next() else panic("there are six cells")).0)
  for at in [0, 2, 3] { grid.finish(ids[at], 0) }
  _ = grid.record_divergence(ids[1], Divergence { seed: 0, step: 61, loss: 99.0 })

  expect render(grid) == """
    warmup  highest stable  peak 0.001   peak 0.25
    0       none            overruled    inferred
    50      none            diverged@61  cut-short
    900     0.25            stable       stable

    {legend}
    """
}
