// These tests run the real main on a simulated machine.
import server/scenarios { CommandResult, run_command }
import ./samples { exclusive_or, setup_for, train_alone }
import ./schedule { Cell }

pub fn with_tool(scene: fn()) {
  scenarios.run(
    main,
    autostart: false,
    files: [
      ("parabola.csv", "0,1\n"),
      ("xor.csv", exclusive_or),
      ("huge.csv", "0,1e200\n"),
      ("borderline.csv", "1.3e154,0\n"),
      ("slope.csv", "1,0\n"),
      ("quote.csv", "0,\"1\n"),
      ("empty.csv", "x,y\n"),
      ("typo.csv", "0,1\n2,3o\n"),
    ],
    scene,
  )
}

// Returns what was printed before the legend.
pub fn table_in(output: Str) -> Str { output.cut_text("\n\n").0 }

// Returns the "highest stable" column.
fn answers(output: Str) -> List<Text> {
  table_in(output)
    .lines()[1..]
    .map(line => copy (line.words().get(1) else panic("a row has an answer")))
}

pub fn refusal(message: Str) -> CommandResult {
  CommandResult { exit_code: 2, stderr: "warmup-finder: {message}\n" }
}

pub fn search_file(contents: Str, options: Str = "", shape: Str = "2,1") -> CommandResult {
  scenarios.write_file("data.csv", contents)
  run_command(
    "data.csv --shape {shape} --seed 1 --steps 10 --warmups 0,8 --peaks 0.5,0.9,2 --jobs 1 {options}"
  )
}

// What `search_file` gives for one example whose inputs are 0.
pub const one_example_table = """
  warmup  highest stable  peak 0.5  peak 0.9  peak 2
  0       0.9             stable    stable    diverged@2
  8       2               stable    stable    stable
  """

test "it prints the table, and logs the divergences" with scenarios {
  with_tool(() => {
    expect run_command(
      "parabola.csv --shape 1,1 --seed 1 --steps 4 --warmups 4,0,2 --peaks 3,0.5,1.5 --jobs 1"
    )
      == CommandResult {
        stdout: """
          warmup  highest stable  peak 0.5  peak 1.5    peak 3
          0       0.5             stable    inferred    inferred
          2       0.5             stable    diverged@4  inferred
          4       1.5             stable    stable      diverged@3

          stable      ran every step without diverging
          diverged@N  ran, and diverged at step N
          inferred    never ran, because a divergence ruled it out
          cut-short   was stopped, because a divergence ruled it out
          overruled   ran every step, but a divergence then ruled it out

          """,
        stderr: """
          info: diverged warmup=2 peak=1.5 step=4 loss=16
          info: ruled out warmup=0 peak=1.5 status="inferred"
          info: ruled out warmup=2 peak=3 status="inferred"
          info: ruled out warmup=0 peak=3 status="inferred"
          info: diverged warmup=4 peak=3 step=3 loss=12.25

          """,
      }
  })
}

// One step at these peaks multiplies the loss by 9.9999996 and by 10.0000009.
test "a run diverges above ten times its starting loss, unless another multiple is given"
    with scenarios {
  (option, expected) =
    each(("", "2.0811388"), ("--max-growth 9.99", "none"), ("--max-growth 10.01", "2.0811389"))
  with_tool(() => {
    result = run_command(
      "parabola.csv --shape 1,1 --seed 1 --steps 1 --warmups 0 --peaks 2.0811388,2.0811389 {option}"
    )
    expect answers(result.stdout) == [expected]
  })
}

// The slow way: train every cell, and then take the peaks that have no divergence at or below them.
fn answers_from_every_run(seed: Int) -> List<Text> {
  setup = setup_for(exclusive_or, [2, 3, 1], [seed], 30, 2.0)
  var found: List<Text> = ["none", "none"]
  for peak in [0.5, 0.6, 0.7, 0.8] {
    if train_alone(setup, Cell { warmup: 10, peak }) != :finished { break }
    found[1] = "{peak}"
  }

  for peak in [0.5, 0.6, 0.7, 0.8] {
    if [0, 10].any(warmup => train_alone(setup, Cell { warmup, peak }) != :finished) { break }
    found[0] = "{peak}"
  }

  found
}

const xor_grid =
  "xor.csv --shape 2,3,1 --steps 30 --warmups 0,10 --peaks 0.5,0.6,0.7,0.8 --max-growth 2"

test "the answers match training every cell" (seed: u16) with scenarios {
  with_tool(() => {
    expect answers(run_command("{xor_grid} --seed {seed}").stdout) == answers_from_every_run(seed)
  })
}

// With seed 10, every peak finishes without a warmup, but with one, 0.7 diverges at its last step.
// With seed 16 and no warmup, 0.8 finishes although 0.6 diverges.
test "the answers don't depend on which run ends first" with scenarios {
  (seed, expected) = each((10, "0.6 0.6"), (16, "0.5 0.6"))
  with_tool(() => {
    result = simulate(only: [], () => run_command("{xor_grid} --seed {seed} --jobs 8"))
    expect answers(result.stdout).join(" ") == expected
  })
}

test "an option that's out of range is refused" with scenarios {
  (arguments, message) = each(
    (
      "--shape 1,1 --warmups 0,5 --peaks 1",
      "a warmup is longer than --steps, so it would never reach its peak",
    ),
    (
      "--shape 1,1 --warmups 0,-1 --peaks 1",
      "--warmups must be whole numbers of 0 or more, with commas between them",
    ),
    (
      "--shape 1,1 --warmups 0 --peaks {each("0", "1,", "1,nan", "1e999")}",
      "--peaks must be numbers above 0, with commas between them",
    ),
    (
      "--shape {each("1", "1,0,1")} --warmups 0 --peaks 1",
      "--shape must be two or more widths of at least 1, with commas between them, that fit in memory",
    ),
    ("--shape 1,1 --warmups 0 --peaks 1 --max-growth 0.5", "--max-growth: must be at least 1"),
    ("--shape 1,1 --warmups 0 --peaks 1 --jobs 0", "--jobs must be 1 to 256"),
    (
      "--shape 1,1 --warmups 0 --peaks 1 --header={each("", "YES", "y", "true", "1", "auto")}",
      "--header has to be one of yes, no",
    ),
  )
  with_tool(() => {
    expect run_command("parabola.csv --seed 1 --steps 4 {arguments}")
      == refusal("{message} (see --help)")
  })
}

// Each has two valid values. `--seed` and `--seeds` are left out, since only one may be given.
const options_except_seeds: List<(Text, Text, Text)> = [
  ("--header", "no", "yes"),
  ("--shape", "2,1", "2,3,1"),
  ("--steps", "10", "20"),
  ("--warmups", "0", "8"),
  ("--peaks", "0.1", "0.2"),
  ("--final-rate", "0", "0.05"),
  ("--max-growth", "10", "2"),
  ("--jobs", "1", "2"),
]

test "an option that's given twice is refused, however it's written" with scenarios {
  seed_option: (Text, Text, Text) = each(("--seed", "1", "2"), ("--seeds", "1,2", "3"))
  every_option = options_except_seeds + [seed_option]
  (name, value, other_value) = each(every_option)
  again = "{name}{each(" ", "=")}{each(value, other_value)}"
  once = every_option.map(option => "{option.0} {option.1}").join(" ")
  with_tool(() => {
    scenarios.write_file("data.csv", "0,0,1\n1,1,0\n")
    expect run_command("data.csv {once}").exit_code == 0
    expect run_command(each("data.csv {once} {again}", "{again} data.csv {once}"))
      == refusal("{name} was given twice (see --help)")
  })
}

test "repeats inside one list are dropped" with scenarios {
  command = "parabola.csv --shape 1,1 --seed 1 --steps 4 --jobs 1"
  with_tool(() => {
    result = run_command("{command} --warmups 2,0,2 --peaks 0.5,3,0.5")
    expect result.exit_code == 0
    expect result == run_command("{command} --warmups 0,2 --peaks 0.5,3")
  })
}

const small_xor = "xor.csv --shape 2,2,1 --steps 10"

test "with several seeds, it names the lowest that diverges in a cell" with scenarios {
  with_tool(() => {
    expect run_command("{small_xor} --seeds 2,4,6 --warmups 0,5,10 --peaks 0.5,0.7,1,1.5 --jobs 1")
      == CommandResult {
        stdout: """
          warmup  highest stable  peak 0.5  peak 0.7            peak 1               peak 1.5
          0       0.5             stable    diverged@7(seed=6)  inferred             inferred
          5       0.7             stable    stable              diverged@10(seed=4)  inferred
          10      1               stable    stable              stable               diverged@10(seed=4)

          stable              every seed ran every step without diverging
          diverged@N(seed=S)  seed S diverged at step N
          inferred            no seed ran, because a divergence ruled it out
          cut-short           was left unfinished, because a divergence ruled it out
          overruled           every seed ran every step, but a divergence then ruled it out

          """,
        stderr: """
          info: diverged warmup=0 peak=0.7 seed=6 step=7 loss=24.728500518696904
          info: ruled out warmup=0 peak=1 status="inferred"
          info: ruled out warmup=0 peak=1.5 status="inferred"
          info: diverged warmup=5 peak=1 seed=4 step=10 loss=11.560028329773283
          info: ruled out warmup=5 peak=1.5 status="inferred"
          info: diverged warmup=10 peak=1.5 seed=4 step=10 loss=6.169716822253296

          """,
      }
  })
}

test "a peak is only stable if it is for every seed" with scenarios {
  (command, expected) = each(
    (
      "{small_xor} --seeds 7,10,-2,1,7 --warmups 0,5 --peaks 0.5,1,1.5",
      """
        warmup  highest stable  peak 0.5  peak 1               peak 1.5
        0       0.5             stable    inferred             inferred
        5       0.5             stable    diverged@8(seed=-2)  inferred
        """,
    ),
    (
      "{small_xor} --seeds 2,7 --warmups 0,10 --peaks 0.7,1",
      """
        warmup  highest stable  peak 0.7             peak 1
        0       none            inferred             inferred
        10      none            diverged@10(seed=7)  inferred
        """,
    ),
    (
      "slope.csv --shape 1,1 --seeds 1,2 --steps 3 --warmups 0,3 --peaks 0.05,0.6,0.7 --max-growth 4",
      """
        warmup  highest stable  peak 0.05  peak 0.6            peak 0.7
        0       0.05            stable     diverged@3(seed=1)  inferred
        3       0.7             stable     stable              stable
        """,
    ),
  )
  with_tool(() => {
    result = run_command("{command} --jobs 1")
    expect result.exit_code == 0
    expect table_in(result.stdout) == expected
  })
}

test "one distinct seed gives just what --seed does" with scenarios {
  seed = each("7", "-2", "+05", "{Int.min_value()}", "{Int.max_value()}")
  command = each(small_xor, "huge.csv --shape 1,1 --steps 10")
  grid = "--warmups 0,5,10 --peaks 0.5,0.7,1 --jobs 1"
  with_tool(() => {
    result = run_command("{command} {grid} --seeds {each(seed, "{seed},{seed}")}")
    expect result.exit_code == if command == small_xor { 0 } else { 2 }
    expect result == run_command("{command} {grid} --seed {seed}")
  })
}

// "none" is below every peak.
fn lowest(answers: [Text]) -> Text {
  answers.min_by(answer => answer.to_float() else 0.0) else panic("there's an answer")
}

// The seeds may come in any order, or repeat themselves.
test "each answer is the lowest that the seeds give one at a time" (seeds: [i8; 3]) with scenarios {
  jobs = each(1, 2, 8)
  command = each(xor_grid, "{xor_grid} --final-rate 0.4")
  with_tool(() => {
    alone = seeds.map(seed => answers(run_command("{command} --seed {seed}").stdout))
    list = seeds.map(seed => "{seed}").join(",")
    result = simulate(only: [], () => run_command("{command} --seeds {list} --jobs {jobs}"))
    expect answers(result.stdout) == [0, 1].map(row => lowest(alone.map(column => column[row])))
  })
}

test "a dataset is refused for the lowest seed whose loss isn't finite" with scenarios {
  with_tool(() => {
    expect run_command(
      "borderline.csv --shape 1,1 --seeds 16,1,9 --steps 10 --warmups 0,8 --peaks 0.5 --jobs 1"
    ) == refusal("the loss for seed 9 isn't finite even before training, so scale the dataset down")
  })
}

test "the seeds have to be whole numbers, given by exactly one option" with scenarios {
  (arguments, message) = each(
    (
      each("", "--seeds 1 --seed 1", "--seed 1 --seeds 2,3"),
      "give either --seed or --seeds, but not both",
    ),
    (
      "--seeds={each("", "1,,2", "1,", ",1", "1,x", "1.0", "1,9223372036854775808")}",
      "--seeds must be whole numbers, with commas between them",
    ),
  )
  with_tool(() => {
    expect run_command("parabola.csv --shape 1,1 --steps 10 --warmups 0,8 --peaks 0.5 {arguments}")
      == refusal("{message} (see --help)")
  })
}

const one_job_on_parabola = "parabola.csv --shape 1,1 --seed 1 --jobs 1"

test "with --final-rate, each run winds down after its warmup" with scenarios {
  (arguments, expected, logged) = each(
    (
      "--steps 6 --warmups 2 --peaks 1.5,1.75,2 --final-rate 0.5",
      """
        warmup  highest stable  peak 1.5  peak 1.75   peak 2
        2       1.5             stable    diverged@3  inferred
        """,
      "step=3",
    ),
    (
      "--steps 5 --warmups 0 --peaks 1,1.5,1.625 --final-rate 0",
      """
        warmup  highest stable  peak 1  peak 1.5  peak 1.625
        0       1.5             stable  stable    diverged@2
        """,
      "",
    ),
    (
      "--steps 2 --warmups 1 --peaks 1.75,2,2.25 --final-rate 1.5 --max-growth 36",
      """
        warmup  highest stable  peak 1.75  peak 2  peak 2.25
        1       2               stable     stable  diverged@2
        """,
      "loss=49",
    ),
    (
      "--steps 4 --warmups 2,4 --peaks 1.5,2,2.5,3 --final-rate 0",
      """
        warmup  highest stable  peak 1.5  peak 2  peak 2.5    peak 3
        2       2               stable    stable  inferred    inferred
        4       2               stable    stable  diverged@4  inferred
        """,
      "",
    ),
    (
      "--steps 9 --warmups 1,5 --peaks 1.25,1.5,2,2.5 --final-rate 0.5",
      """
        warmup  highest stable  peak 1.25  peak 1.5    peak 2      peak 2.5
        1       1.25            stable     diverged@2  inferred    inferred
        5       1.5             stable     stable      diverged@7  inferred
        """,
      "",
    ),
  )
  with_tool(() => {
    result = run_command("{one_job_on_parabola} {arguments}")
    expect result.exit_code == 0
    expect table_in(result.stdout) == expected
    expect result.stderr.contains(logged)
  })
}

test "one final rate serves every seed" with scenarios {
  with_tool(() => {
    result = run_command(
      "{small_xor} --seeds 2,4,6 --warmups 0,3,6 --peaks 0.5,0.7,1,1.5 --final-rate 0.05 --jobs 1"
    )
    expect result.exit_code == 0
    expect table_in(result.stdout) == """
      warmup  highest stable  peak 0.5  peak 0.7  peak 1              peak 1.5
      0       0.7             stable    stable    diverged@2(seed=6)  inferred
      3       1               stable    stable    stable              inferred
      6       1               stable    stable    stable              diverged@6(seed=4)
      """
  })
}

test "a final rate has to be a finite number of 0 or more" with scenarios {
  option = each(
    "--final-rate{each(" ", "=")}{each("-0.1", "inf", "nan", "1e999", "x", "0.1,0.2", "10%")}",
    "--final-rate={each("", "-inf")}",
  )
  with_tool(() => {
    expect run_command("{one_job_on_parabola} --steps 5 --warmups 0,2 --peaks 1,1.5 {option}")
      == refusal("--final-rate must be a finite number of 0 or more (see --help)")
  })
}

test "a final rate is written as a peak is, and changes nothing if it's the peak" with scenarios {
  rate = each("1.5", "+1.5", "15e-1", ".15E1", "01.50", "' 1.5 '")
  command = "{one_job_on_parabola} --steps 6 --warmups 2 --peaks {rate}"
  with_tool(() => {
    result = run_command("{command} --final-rate {rate}")
    expect result.exit_code == 0
    expect result == run_command(command)
  })
}

test "a final rate that would take a run past its peak is refused" with scenarios {
  arguments = each(
    "--steps 6 --warmups 2 --peaks 0.5",
    "--steps 6 --warmups 2 --peaks 2,0.9999999999999999,1",
    "--steps 6 --warmups 6,5 --peaks 0.5",
    "--steps 2 --warmups {each(0, 1)} --peaks 0.5",
  )
  with_tool(() => {
    expect run_command("{one_job_on_parabola} {arguments} --final-rate 1") == refusal(
      "--final-rate is above one of the peaks, but the rate may never pass its peak (see --help)"
    )
  })
}

test "any final rate changes nothing if no run has a step after its warmup" with scenarios {
  budget = each("--steps 4 --warmups 4", "--steps 1 --warmups 0,1")
  command = "{one_job_on_parabola} {budget} --peaks 0.5,1.5,3"
  with_tool(() => {
    result = run_command("{command} --final-rate {each("0", "1", "1e300")}")
    expect result.exit_code == 0
    expect result == run_command(command)
  })
}

test "--help describes the final rate" with scenarios {
  with_tool(() => {
    expect run_command("--help").stdout
      .lines()
      .any(line => line.contains("--final-rate R") and line.contains("straight line"))
  })
}
