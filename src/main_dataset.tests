// What the whole command makes of a dataset's rows. main_header.tests has the first row.
import server/scenarios { run_command }
import ./main { one_example_table, refusal, search_file, table_in, with_tool }

test "a dataset that can't be trained on is refused" with scenarios {
  (file, message) = each(
    ("missing.csv", `"missing.csv": no such file or folder`),
    ("xor.csv", "xor.csv: line 1: the shape needs 2 columns, but there are 3"),
    ("quote.csv", "quote.csv: line 1: a quote isn't closed"),
    ("empty.csv", "empty.csv: there are no examples"),
    ("typo.csv", "typo.csv: line 2: column 2 isn't a finite number"),
    ("huge.csv", "the loss isn't finite even before training, so scale the dataset down"),
  )
  with_tool(() => {
    expect run_command("{file} --shape 1,1 --seed 1 --steps 4 --warmups 0 --peaks 1")
      == refusal(message)
  })
}

test "a spreadsheet's export with two targets is trained on" with scenarios {
  with_tool(() => {
    scenarios.write_file("data.csv", "\u{feff}\"x, in m\",a,b\r\n0,\"1\",-1\r\n")
    result =
      run_command("data.csv --shape 1,2 --seed 1 --steps 4 --warmups 0,2,4 --peaks 1,3,6 --jobs 1")
    expect result.exit_code == 0 and result.stderr.contains("loss=12.25")
    expect table_in(result.stdout) == """
      warmup  highest stable  peak 1  peak 3      peak 6
      0       1               stable  inferred    inferred
      2       1               stable  diverged@4  inferred
      4       3               stable  stable      diverged@3
      """
  })
}

test "a line of spaces and tabs is skipped" with scenarios {
  (contents, option) = each(("0,1\n ", ""), (" \t\r\n5,7\r\n\t\r\n0,1\r\n  \r\n", "--header yes"))
  with_tool(() => {
    result = search_file(contents, option, "1,1")
    expect result.exit_code == 0
    expect table_in(result.stdout) == one_example_table
  })
}

test "a line of spaces and tabs counts as a line, but not as an example" with scenarios {
  (contents, message) = each(
    (" \n0,1\n\t\n0,x\n", "line 4: column 2 isn't a finite number"),
    ("0,1\n , \n", "line 2: column 1 isn't a finite number"),
    ("0,1\n \n\" \"\n", "line 3: the shape needs 2 columns, but there are 1"),
    (" \n\t\n", "there are no examples"),
  )
  with_tool(() => {
    expect search_file(contents, shape: "1,1") == refusal("data.csv: {message}")
  })
}

test "a very small target gives the same table as an ordinary one" with scenarios {
  with_tool(() => {
    expect table_in(search_file("0,1e-150\n", shape: "1,1").stdout) == one_example_table
  })
}

test "a tiny target counts as 0, which is fitted from the start" with scenarios {
  with_tool(() => {
    scenarios.write_file("data.csv", "0,1e-250\n")
    result =
      run_command("data.csv --shape 1,1 --seed 1 --steps 100 --warmups 0 --peaks 0.5,100 --jobs 1")
    expect result.exit_code == 0
    expect table_in(result.stdout) == """
      warmup  highest stable  peak 0.5  peak 100
      0       100             stable    stable
      """
  })
}
