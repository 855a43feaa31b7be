// The whole command with --seeds.
import server/scenarios { CommandResult, run_command }
import ./main { answers, refusal, small_xor, table_in, with_tool, xor_grid }

test "with several seeds, it names the lowest that diverges in a cell" with scenarios {
  with_tool(() => {
    expect run_command("{small_xor} --seeds 2,4,6 --warmups 0,5,10 --peaks 0.5,0.7,1,1.5 --jobs 1")
      == CommandResult {
        stdout: """
          warmup  highest stable  peak 0.5  peak 0.7            peak 1               peak 1.5
          0       0.5             stable    diverged@7(seed=6)  inferred             inferred
          5       0.7             stable    stable              diverged@10(seed=4)  inferred
          10      1               stable    stable              stable               diverged@10(seed=4)

          stable              every seed ran every step without diverging
          diverged@N(seed=S)  seed S diverged at step N
          inferred            no seed ran, because a divergence ruled it out
          cut-short           was left unfinished, because a divergence ruled it out
          overruled           every seed ran every step, but a divergence then ruled it out

          """,
        stderr: """
          info: diverged warmup=0 peak=0.7 seed=6 step=7 loss=24.728500518696904
          info: ruled out warmup=0 peak=1 status="inferred"
          info: ruled out warmup=0 peak=1.5 status="inferred"
          info: diverged warmup=5 peak=1 seed=4 step=10 loss=11.560028329773283
          info: ruled out warmup=5 peak=1.5 status="inferred"
          info: diverged warmup=10 peak=1.5 seed=4 step=10 loss=6.169716822253296

          """,
      }
  })
}

test "a peak is only stable if it is for every seed" with scenarios {
  (command, expected) = each(
    (
      "{small_xor} --seeds 7,10,-2,1,7 --warmups 0,5 --peaks 0.5,1,1.5",
      """
        warmup  highest stable  peak 0.5  peak 1               peak 1.5
        0       0.5             stable    inferred             inferred
        5       0.5             stable    diverged@8(seed=-2)  inferred
        """,
    ),
    (
      "{small_xor} --seeds 2,7 --warmups 0,10 --peaks 0.7,1",
      """
        warmup  highest stable  peak 0.7             peak 1
        0       none            inferred             inferred
        10      none            diverged@10(seed=7)  inferred
        """,
    ),
    (
      "slope.csv --shape 1,1 --seeds 1,2 --steps 3 --warmups 0,3 --peaks 0.05,0.6,0.7 --max-growth 4",
      """
        warmup  highest stable  peak 0.05  peak 0.6            peak 0.7
        0       0.05            stable     diverged@3(seed=1)  inferred
        3       0.7             stable     stable              stable
        """,
    ),
  )
  with_tool(() => {
    result = run_command("{command} --jobs 1")
    expect result.exit_code == 0
    expect table_in(result.stdout) == expected
  })
}

test "one distinct seed gives just what --seed does" with scenarios {
  seed = each("7", "-2", "+05", "{Int.min_value()}", "{Int.max_value()}")
  command = each(small_xor, "huge.csv --shape 1,1 --steps 10")
  grid = "--warmups 0,5,10 --peaks 0.5,0.7,1 --jobs 1"
  with_tool(() => {
    result = run_command("{command} {grid} --seeds {each(seed, "{seed},{seed}")}")
    expect result.exit_code == if command == small_xor { 0 } else { 2 }
    expect result == run_command("{command} {grid} --seed {seed}")
  })
}

// "none" is below every peak.
fn lowest(answers: [Text]) -> Text {
  answers.min_by(answer => answer.to_float() else 0.0) else panic("there's an answer")
}

// The seeds may come in any order, or repeat themselves.
test "each answer is the lowest that the seeds give one at a time" (seeds: [i8; 3]) with scenarios {
  jobs = each(1, 2, 8)
  command = each(xor_grid, "{xor_grid} --final-rate 0.4")
  with_tool(() => {
    alone = seeds.map(seed => answers(run_command("{command} --seed {seed}").stdout))
    list = seeds.map(seed => "{seed}").join(",")
    result = simulate(only: [], () => run_command("{command} --seeds {list} --jobs {jobs}"))
    expect answers(result.stdout) == [0, 1].map(row => lowest(alone.map(column => column[row])))
  })
}

test "a dataset is refused for the lowest seed whose loss isn't finite" with scenarios {
  with_tool(() => {
    expect run_command(
      "borderline.csv --shape 1,1 --seeds 16,1,9 --steps 10 --warmups 0,8 --peaks 0.5 --jobs 1"
    ) == refusal("the loss for seed 9 isn't finite even before training, so scale the dataset down")
  })
}

test "a refusal doesn't name a seed that's only repeated" with scenarios {
  with_tool(() => {
    expect run_command("huge.csv --shape 1,1 --seeds 5,5 --steps 4 --warmups 0 --peaks 1 --jobs 1")
      == refusal("the loss isn't finite even before training, so scale the dataset down")
  })
}

test "the seeds have to be whole numbers, given by exactly one option" with scenarios {
  (arguments, message) = each(
    (
      each("", "--seeds 1 --seed 1", "--seed 1 --seeds 2,3"),
      "give either --seed or --seeds, but not both",
    ),
    (
      "--seeds={each("", "1,,2", "1,", ",1", "1,x", "1.0", "1,9223372036854775808")}",
      "--seeds must be whole numbers, with commas between them",
    ),
  )
  with_tool(() => {
    expect run_command("parabola.csv --shape 1,1 --steps 10 --warmups 0,8 --peaks 0.5 {arguments}")
      == refusal("{message} (see --help)")
  })
}
