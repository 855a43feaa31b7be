// These tests run the real main on a simulated machine. This file has the search itself, and the
// helpers that the main_*.tests files share, each of which has one subject.
import server/scenarios { CommandResult, run_command }
import ./samples { exclusive_or, setup_for, train_alone }
import ./schedule { Cell }

pub fn with_tool(scene: fn()) {
  scenarios.run(
    main,
    autostart: false,
    files: [
      ("parabola.csv", "0,1\n"),
      ("xor.csv", exclusive_or),
      ("huge.csv", "0,1e200\n"),
      ("borderline.csv", "1.3e154,0\n"),
      ("slope.csv", "1,0\n"),
      ("quote.csv", "0,\"1\n"),
      ("empty.csv", "x,y\n"),
      ("typo.csv", "0,1\n2,3o\n"),
    ],
    scene,
  )
}

pub fn search_file(contents: Str, options: Str = "", shape: Str = "2,1") -> CommandResult {
  scenarios.write_file("data.csv", contents)
  run_command(
    "data.csv --shape {shape} --seed 1 --steps 10 --warmups 0,8 --peaks 0.5,0.9,2 --jobs 1 {options}"
  )
}

// What `search_file` gives for one example whose inputs are 0.
pub const one_example_table = """
  warmup  highest stable  peak 0.5  peak 0.9  peak 2
  0       0.9             stable    stable    diverged@2
  8       2               stable    stable    stable
  """

// Returns what was printed before the legend.
pub fn table_in(output: Str) -> Str { output.cut_text("\n\n").0 }

// Returns the "highest stable" column.
pub fn answers(output: Str) -> List<Text> {
  table_in(output)
    .lines()[1..]
    .map(line => copy (line.words().get(1) else panic("a row has an answer")))
}

pub fn refusal(message: Str) -> CommandResult {
  CommandResult { exit_code: 2, stderr: "warmup-finder: {message}\n" }
}

pub const xor_grid =
  "xor.csv --shape 2,3,1 --steps 30 --warmups 0,10 --peaks 0.5,0.6,0.7,0.8 --max-growth 2"

pub const small_xor = "xor.csv --shape 2,2,1 --steps 10"

test "it prints the table, and logs the divergences" with scenarios {
  with_tool(() => {
    expect run_command(
      "parabola.csv --shape 1,1 --seed 1 --steps 4 --warmups 4,0,2 --peaks 3,0.5,1.5 --jobs 1"
    )
      == CommandResult {
        stdout: """
          warmup  highest stable  peak 0.5  peak 1.5    peak 3
          0       0.5             stable    inferred    inferred
          2       0.5             stable    diverged@4  inferred
          4       1.5             stable    stable      diverged@3

          stable      ran every step without diverging
          diverged@N  ran, and diverged at step N
          inferred    never ran, because a divergence ruled it out
          cut-short   was stopped, because a divergence ruled it out
          overruled   ran every step, but a divergence then ruled it out

          """,
        stderr: """
          info: diverged warmup=2 peak=1.5 step=4 loss=16
          info: ruled out warmup=0 peak=1.5 status="inferred"
          info: ruled out warmup=2 peak=3 status="inferred"
          info: ruled out warmup=0 peak=3 status="inferred"
          info: diverged warmup=4 peak=3 step=3 loss=12.25

          """,
      }
  })
}

test "a divergence rules out the same peak with a shorter warmup" with scenarios {
  lists = "--warmups 10,0,10 --peaks 0.8,0.5,0.7,0.6,0.50"
  with_tool(() => {
    result =
      run_command("xor.csv --shape 2,3,1 --seed 10 --steps 30 {lists} --max-growth 2 --jobs 1")
    expect result.exit_code == 0 and result.stderr.contains("ruled out")
    expect table_in(result.stdout) == """
      warmup  highest stable  peak 0.5  peak 0.6  peak 0.7     peak 0.8
      0       0.6             stable    stable    inferred     inferred
      10      0.6             stable    stable    diverged@30  inferred
      """
  })
}

// One step at these peaks multiplies the loss by 9.9999996 and by 10.0000009.
test "a run diverges above ten times its starting loss, unless another multiple is given"
    with scenarios {
  (option, expected) =
    each(("", "2.0811388"), ("--max-growth 9.99", "none"), ("--max-growth 10.01", "2.0811389"))
  with_tool(() => {
    result = run_command(
      "parabola.csv --shape 1,1 --seed 1 --steps 1 --warmups 0 --peaks 2.0811388,2.0811389 {option}"
    )
    expect answers(result.stdout) == [expected]
  })
}

// The slow way: train every cell, and then take the peaks that have no divergence at or below them.
fn answers_from_every_run(seed: Int) -> List<Text> {
  setup = setup_for(exclusive_or, [2, 3, 1], [seed], 30, 2.0)
  var found: List<Text> = ["none", "none"]
  for peak in [0.5, 0.6, 0.7, 0.8] {
    if train_alone(setup, Cell { warmup: 10, peak }) != :finished { break }
    found[1] = "{peak}"
  }

  for peak in [0.5, 0.6, 0.7, 0.8] {
    if [0, 10].any(warmup => train_alone(setup, Cell { warmup, peak }) != :finished) { break }
    found[0] = "{peak}"
  }

  found
}

test "the answers match training every cell" (seed: u16) with scenarios {
  with_tool(() => {
    expect answers(run_command("{xor_grid} --seed {seed}").stdout) == answers_from_every_run(seed)
  })
}

// With seed 10, every peak finishes without a warmup, but with one, 0.7 diverges at its last step.
// With seed 16 and no warmup, 0.8 finishes although 0.6 diverges.
test "the answers don't depend on which run ends first" with scenarios {
  (seed, expected) = each((10, "0.6 0.6"), (16, "0.5 0.6"))
  with_tool(() => {
    result = simulate(only: [], () => run_command("{xor_grid} --seed {seed} --jobs 8"))
    expect answers(result.stdout).join(" ") == expected
  })
}
