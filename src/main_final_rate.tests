// The whole command with --final-rate.
import server/scenarios { run_command }
import ./main { refusal, small_xor, table_in, with_tool }

const one_job_on_parabola = "parabola.csv --shape 1,1 --seed 1 --jobs 1"

test "with --final-rate, each run winds down after its warmup" with scenarios {
  (arguments, expected, logged) = each(
    (
      "--steps 6 --warmups 2 --peaks 1.5,1.75,2 --final-rate 0.5",
      """
        warmup  highest stable  peak 1.5  peak 1.75   peak 2
        2       1.5             stable    diverged@3  inferred
        """,
      "step=3",
    ),
    (
      "--steps 5 --warmups 0 --peaks 1,1.5,1.625 --final-rate 0",
      """
        warmup  highest stable  peak 1  peak 1.5  peak 1.625
        0       1.5             stable  stable    diverged@2
        """,
      "",
    ),
    (
      "--steps 2 --warmups 1 --peaks 1.75,2,2.25 --final-rate 1.5 --max-growth 36",
      """
        warmup  highest stable  peak 1.75  peak 2  peak 2.25
        1       2               stable     stable  diverged@2
        """,
      "loss=49",
    ),
    (
      "--steps 4 --warmups 2,4 --peaks 1.5,2,2.5,3 --final-rate 0",
      """
        warmup  highest stable  peak 1.5  peak 2  peak 2.5    peak 3
        2       2               stable    stable  inferred    inferred
        4       2               stable    stable  diverged@4  inferred
        """,
      "",
    ),
    (
      "--steps 9 --warmups 1,5 --peaks 1.25,1.5,2,2.5 --final-rate 0.5",
      """
        warmup  highest stable  peak 1.25  peak 1.5    peak 2      peak 2.5
        1       1.25            stable     diverged@2  inferred    inferred
        5       1.5             stable     stable      diverged@7  inferred
        """,
      "",
    ),
  )
  with_tool(() => {
    result = run_command("{one_job_on_parabola} {arguments}")
    expect result.exit_code == 0
    expect table_in(result.stdout) == expected
    expect result.stderr.contains(logged)
  })
}

test "one final rate serves every seed" with scenarios {
  with_tool(() => {
    result = run_command(
      "{small_xor} --seeds 2,4,6 --warmups 0,3,6 --peaks 0.5,0.7,1,1.5 --final-rate 0.05 --jobs 1"
    )
    expect result.exit_code == 0
    expect table_in(result.stdout) == """
      warmup  highest stable  peak 0.5  peak 0.7  peak 1              peak 1.5
      0       0.7             stable    stable    diverged@2(seed=6)  inferred
      3       1               stable    stable    stable              inferred
      6       1               stable    stable    stable              diverged@6(seed=4)
      """
  })
}

test "a final rate has to be a finite number of 0 or more" with scenarios {
  option = each(
    "--final-rate{each(" ", "=")}{each("-0.1", "inf", "nan", "1e999", "x", "0.1,0.2", "10%")}",
    "--final-rate={each("", "-inf")}",
  )
  with_tool(() => {
    expect run_command("{one_job_on_parabola} --steps 5 --warmups 0,2 --peaks 1,1.5 {option}")
      == refusal("--final-rate must be a finite number of 0 or more (see --help)")
  })
}

test "a final rate is written as a peak is, and changes nothing if it's the peak" with scenarios {
  rate = each("1.5", "+1.5", "15e-1", ".15E1", "01.50", "' 1.5 '")
  command = "{one_job_on_parabola} --steps 6 --warmups 2 --peaks {rate}"
  with_tool(() => {
    result = run_command("{command} --final-rate {rate}")
    expect result.exit_code == 0
    expect result == run_command(command)
  })
}

const above_a_peak =
  "--final-rate is above one of the peaks, but the rate may never pass its peak (see --help)"

test "a final rate that would take a run past its peak is refused" with scenarios {
  arguments = each(
    "--steps 6 --warmups 2 --peaks 0.5",
    "--steps 6 --warmups 2 --peaks 2,0.9999999999999999,1",
    "--steps 6 --warmups 6,5 --peaks 0.5",
    "--steps 2 --warmups {each(0, 1)} --peaks 0.5",
  )
  with_tool(() => {
    expect run_command("{one_job_on_parabola} {arguments} --final-rate 1") == refusal(above_a_peak)
  })
}

test "any final rate changes nothing if no run has a step after its warmup" with scenarios {
  budget = each("--steps 4 --warmups 4", "--steps 1 --warmups 0,1")
  command = "{one_job_on_parabola} {budget} --peaks 0.5,1.5,3"
  with_tool(() => {
    result = run_command("{command} --final-rate {each("0", "1", "1e300")}")
    expect result.exit_code == 0
    expect result == run_command(command)
  })
}

test "a final rate may be above some of the peaks only if every warmup fills the budget"
    with scenarios {
  command = "{one_job_on_parabola} --steps 4 --peaks 0.5,1.5,3 --final-rate 2"
  with_tool(() => {
    result = run_command("{command} --warmups 4")
    expect result.exit_code == 0
    expect table_in(result.stdout) == """
      warmup  highest stable  peak 0.5  peak 1.5  peak 3
      4       1.5             stable    stable    diverged@3
      """

    expect run_command("{command} --warmups 3,4") == refusal(above_a_peak)
  })
}

test "--help describes the final rate" with scenarios {
  with_tool(() => {
    expect run_command("--help").stdout
      .lines()
      .any(line => line.contains("--final-rate R") and line.contains("straight line"))
  })
}
