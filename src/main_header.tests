// What the whole command makes of a dataset's first row, with and without --header.
import server/scenarios { run_command }
import ./main { one_example_table, refusal, search_file, table_in, with_tool }
import ./samples { Spelling }

const ambiguous_first_row =
  "data.csv: line 1: these may be column numbers, so give --header yes or --header no"

// What `search_file` gives for the examples 0,1,2 and 0,0,1.
const two_examples_table = """
  warmup  highest stable  peak 0.5  peak 0.9    peak 2
  0       0.5             stable    diverged@4  inferred
  8       0.9             stable    stable      diverged@7
  """

test "a header of column numbers is refused, and not trained on" with scenarios {
  with_tool(() => {
    expect search_file("0,1,2\n0,0,1\n") == refusal(ambiguous_first_row)
  })
}

test "without --header, a first row of numbers is an example unless it numbers 3 columns or more"
    with scenarios {
  width = each(2, 3, 4, 12)
  (before, after) = each(("", ""), (" ", "  "), (`"`, `"`), (`" `, ` "`))
  var cells = List.filled_by(width, column => "{column}")
  at = each(0, 1, width - 1)
  cells[at] = each("{at}", "{at}.0", "+{at}", "0{at}", "{at + 1}")
  row = cells.map(cell => "{before}{cell}{after}").join(",")
  contents = "{row}\n{"0,".repeat(width - 1)}1\n"
  shape = "{width - 1},1"

  with_tool(() => {
    result = search_file(contents, shape: shape)
    if width > 2 and cells[at] == "{at}" {
      expect result == refusal(ambiguous_first_row)
    } else {
      expect result.exit_code == 0
      expect result == search_file("{"x,".repeat(width - 1)}y\n{contents}", shape: shape)
    }
  })
}

test "a first row of numbers is trained on, unless it's said to be a header" with scenarios {
  (contents, option, shape, expected) = each(
    ("0,1,2\n0,0,1\n", "--header yes", "2,1", one_example_table),
    ("0,1,target\n0,0,1\n", "--header yes", "2,1", one_example_table),
    ("0,1,2\n0,0,1\n", "--header no", "2,1", two_examples_table),
    ("0.0,1.0,2.0\n0,0,1\n", "", "2,1", two_examples_table),
    ("0,1\n", "", "1,1", one_example_table),
  )
  with_tool(() => {
    result = search_file(contents, option, shape)
    expect result.exit_code == 0
    expect table_in(result.stdout) == expected
  })
}

test "a first row of words is refused if it's said to be an example" with scenarios {
  with_tool(() => {
    expect search_file("NA,NA,NA\n0,0,1\n", "--header no")
      == refusal("data.csv: line 1: column 1 isn't a finite number")
  })
}

test "a first row has to be CSV and UTF-8, even if it's said to be a header" with scenarios {
  latin_1_name: List<u8> = [0xb5]
  row = each(concat([`x,y"y,z`]), concat([`"0", "1", "2"`]), concat(["x,y,", latin_1_name]))
  with_tool(() => {
    scenarios.write_file("data.csv", concat([row, "\n0,0,1\n"]))
    result =
      run_command("data.csv --header yes --shape 2,1 --seed 1 --steps 1 --warmups 0 --peaks 1")
    expect result.exit_code == 2 and result.stdout == ""
    expect result.stderr.contains(if row.is_ascii() { "quote" } else { "UTF-8" })
  })
}

// The log has the loss at each divergence, so a whole result shows which examples were trained on.
test "--header decides whether the first row counts, whatever it holds" (cells: [Spelling; 3])
    with scenarios {
  row = each(cells.map(cell => cell.written()).join(","), "0,1,2")
  with_tool(() => {
    expect search_file("{row}\n0,0,1\n", "--header yes") == search_file("x,y,z\n0,0,1\n")

    // The blank line puts the row on line 2 in both files, in case a message names it.
    expect search_file("\n{row}\n0,0,1\n", "--header no") == search_file("x,y,z\n{row}\n0,0,1\n")
  })
}
