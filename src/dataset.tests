import ./samples { Spelling }

test "rows are read in order, with or without a header" {
  examples = parse(each("", "x,y\n", "\u{feff}\"x, in m\",y\r\n") + "1, 2.5\r\n\n-3e2,\"4\"", 2)
  expect examples.numbers == [1.0, 2.5, -300.0, 4.0]
  expect examples.example_count() == 2
}

test "what is written reads back the same" (first: (i32, i32), rest: List<(i32, i32)>) {
  numbers = ([first] + rest).flat_map(((x, y)) => [F64(x) / 7.0, F64(y) / 7.0])
  text = numbers.chunks(2).map(row => "{row[0]},{row[1]}\n").join("")
  expect parse(text, 2).numbers == numbers
}

test "only a number that's smaller than 1e-200 is read as 0" {
  expect parse("1e-200,-1e-200\n9.9e-201,-5e-324\n", 2).numbers == [1e-200, -1e-200, 0.0, 0.0]
}

test "a file without examples is refused" {
  expect parse(each("", "\n\n", "x,y\n"), 2) fails Problem.no_examples
}

test "a cell that isn't a finite number is refused" {
  cell = each("", "one", "nan", "inf", "1e999")
  expect parse("1,2\n\n3,{cell}\n", 2) fails Problem.not_a_number(3, 2)
}

test "only a first row without numbers is a header" {
  expect parse("1,2o\n3,4\n", 2) fails Problem.not_a_number(1, 2)
  expect parse("x,y\nx,y\n3,4\n", 2) fails Problem.not_a_number(2, 1)
}

test "a row of another width is refused" {
  expect parse("1,2\n3\n", 2) fails Problem.wrong_width(2, 1, 2)
  expect parse("x,y,z\n1,2\n", 2) fails Problem.wrong_width(1, 3, 2)
}

test "a first row of numbers that aren't finite is refused, and not taken for a header" {
  row = each("1e999,-1e999", "inf,-inf", "nan,nan")
  expect parse("{row}\n3,4\n", 2) fails Problem.not_a_number(1, 1)
}

test "a first row is read like any other, unless it has a name and no number, or is 0,1,2" (
  drawn: [Spelling; 3],
) {
  column_numbers: [Spelling; 3] = [:number(0), :number(8), :number(16)]  // These are in eighths.
  cells = each(drawn, column_numbers)
  padding = each("", " ")
  row = cells.map(cell => "{padding}{cell.written()}{padding}").join(",")
  text = "{row}\n1,2,3\n"

  has_number = cells.any(cell => cell is :number(_) | :too_large(_))
  if cells.any(cell => cell is :name(_)) and not has_number {
    expect parse(text, 3).numbers == [1.0, 2.0, 3.0]
  } else if cells.find_where(cell => cell is not :number(_)) is some(at) {
    expect parse(text, 3) fails Problem.not_a_number(1, column) and column == at + 1
  } else if cells == column_numbers {
    expect parse(text, 3) fails Problem.ambiguous_first_row(1)
  } else {
    expect parse(text, 3).example_count() == 2
  }
}

test "column numbers are refused in the first row, even if the shape has another width" {
  (start, line) = each(("", 1), ("\u{feff}", 1), ("\r\n\n", 3))
  expect parse("{start}0,1,2\r\n", each(2, 3, 4)) fails Problem.ambiguous_first_row(at)
    and at == line
}

test "a declared header has to be CSV of the right width, with an example after it" {
  expect parse("0,1,2\n3,4\n", 2, :yes) fails Problem.wrong_width(1, 3, 2)
  expect parse("x,\"y\n3,4\n", 2, :yes) fails Problem.not_csv(_)
  expect parse(each("", "1,2\n", "\n1,2\n\n"), 2, :yes) fails Problem.no_examples
}

test "later rows are always examples" {
  header: Header? = each(none, some(:yes), some(:no))
  expect parse("5,6,7\n0,1,2\n", 3, header).numbers.last_items(3) == [0.0, 1.0, 2.0]
  expect parse("5,6,7\nx,y,z\n0,0,1\n", 3, header) fails Problem.not_a_number(2, 1)
}

type Line = example(u8) | names | quote | blank(List<Bool>)

// A blank line has a tab for each `true` and a space for each `false`, unless it's emptied.
fn Line.written(self, is_emptied: Bool) -> Text {
  match self {
    :example(n) => " {n},\t1"
    :names => "x,y"
    :quote => `1,"2` + "\n\n\""  // This row takes three lines.
    :blank(_) if is_emptied => ""
    :blank(tabs) => tabs.map(is_tab => if is_tab { "\t" } else { " " }).join("")
  }
}

// Returns the numbers, or the message.
fn outcome(text: Str, header: Header?) -> Text {
  examples = parse(text, 2, header) catch e { return "{e}" }
  "{examples.numbers}"
}

test "a line of spaces and tabs gives just what an empty line does" (
  lines: List<(Line, Bool)>,
  last: Line,
) {
  start = each("", "\u{feff}")
  header: Header? = each(none, some(:yes), some(:no))
  [spaced, emptied] = [false, true].map(is_emptied => {
    ended =
      lines.map(((line, has_cr)) => line.written(is_emptied) + if has_cr { "\r\n" } else { "\n" })
    "{start}{ended.join("")}{last.written(is_emptied)}"
  }) else panic("there are two")

  expect outcome(spaced, header) == outcome(emptied, header)
}

test "a line with anything but spaces and tabs is a row" {
  line = each(`""`, `" "`, "\"\t\"", "\" \n \"", " x", "\u{b}", " \u{c}", "\u{a0}", " \u{feff}")
  (before, line_number) =
    each(("", 1), ("\u{feff}", 1), ("\n \r\n", 3), ("\"x\n \n\",y\n\t\n1,2\n", 6))
  expect parse("{before}{line}{each("", "\n", "\r\n3,4\n")}", 2) fails Problem.wrong_width(at, 1, 2)
    and at == line_number
}
