// How the whole command reads its options. Seeds and final rates have files of their own.
import server/scenarios { run_command }
import ./main { refusal, with_tool }

test "an option that's out of range is refused" with scenarios {
  (arguments, message) = each(
    (
      "--shape 1,1 --warmups 0,5 --peaks 1",
      "a warmup is longer than --steps, so it would never reach its peak",
    ),
    (
      "--shape 1,1 --warmups 0,-1 --peaks 1",
      "--warmups must be whole numbers of 0 or more, with commas between them",
    ),
    (
      "--shape 1,1 --warmups 0 --peaks {each("0", "1,", "1,nan", "1e999")}",
      "--peaks must be numbers above 0, with commas between them",
    ),
    (
      "--shape {each("1", "1,0,1")} --warmups 0 --peaks 1",
      "--shape must be two or more widths of at least 1, with commas between them, that fit in memory",
    ),
    ("--shape 1,1 --warmups 0 --peaks 1 --max-growth 0.5", "--max-growth: must be at least 1"),
    ("--shape 1,1 --warmups 0 --peaks 1 --jobs 0", "--jobs must be 1 to 256"),
    (
      "--shape 1,1 --warmups 0 --peaks 1 --header={each("", "YES", "y", "true", "1", "auto")}",
      "--header has to be one of yes, no",
    ),
  )
  with_tool(() => {
    expect run_command("parabola.csv --seed 1 --steps 4 {arguments}")
      == refusal("{message} (see --help)")
  })
}

// Each has two valid values. `--seed` and `--seeds` are left out, since only one may be given.
const options_except_seeds: List<(Text, Text, Text)> = [
  ("--header", "no", "yes"),
  ("--shape", "2,1", "2,3,1"),
  ("--steps", "10", "20"),
  ("--warmups", "0", "8"),
  ("--peaks", "0.1", "0.2"),
  ("--final-rate", "0", "0.05"),
  ("--max-growth", "10", "2"),
  ("--jobs", "1", "2"),
]

test "an option that's given twice is refused, however it's written" with scenarios {
  seed_option: (Text, Text, Text) = each(("--seed", "1", "2"), ("--seeds", "1,2", "3"))
  every_option = options_except_seeds + [seed_option]
  (name, value, other_value) = each(every_option)
  again = "{name}{each(" ", "=")}{each(value, other_value)}"
  once = every_option.map(option => "{option.0} {option.1}").join(" ")
  with_tool(() => {
    scenarios.write_file("data.csv", "0,0,1\n1,1,0\n")
    expect run_command("data.csv {once}").exit_code == 0
    expect run_command(each("data.csv {once} {again}", "{again} data.csv {once}"))
      == refusal("{name} was given twice (see --help)")
  })
}

test "repeats inside one list are dropped" with scenarios {
  command = "parabola.csv --shape 1,1 --seed 1 --steps 4 --jobs 1"
  with_tool(() => {
    result = run_command("{command} --warmups 2,0,2 --peaks 0.5,3,0.5")
    expect result.exit_code == 0
    expect result == run_command("{command} --warmups 0,2 --peaks 0.5,3")
  })
}
