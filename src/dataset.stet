// Reads the examples to train on, from CSV.
import csv
import system
import ./tiny

pub type Width = Int where it >= 1

// Each example is a row of numbers: its inputs, and then its targets.
pub type Dataset { pub readonly width: Width, pub readonly numbers: List<F64> }
  claim @numbers.size > 0

// Whether the first row is a header.
pub type Header = yes | no

pub type Problem =
  | not_csv(csv.ParseError)
  | no_examples
  | ambiguous_first_row(line: Int)
  | wrong_width(line: Int, found: Int, expected: Int)
  | not_a_number(line: Int, column: Int)

Problem is Shown {
  fn text(self) -> LogLine {
    match self {
      :not_csv(e) => "line {e.line}: {system.unquoted_line("{e.kind.message()}")}"
      :no_examples => "there are no examples"
      :ambiguous_first_row(line) =>
        "line {line}: these may be column numbers, so give --header yes or --header no"
      :wrong_width(line, found, expected) =>
        "line {line}: the shape needs {expected} columns, but there are {found}"
      :not_a_number(line, column) => "line {line}: column {column} isn't a finite number"
    }
  }
}

// Every row needs `width` columns. The first may be a header, which is guessed if `header` is none.
pub fn parse(text: Str, width: Width, header: Header? = none) -> Dataset {
  // It reads to the end, where the last call finds no row. If the user has said whether there is a
  // header, every other row gives an example.
  claim if succeeds { last next_row returned false }
  claim if succeeds and header is some(said) {
    holds_rows(result.numbers, width, next_row.calls.size - 1, said)
  }

  var reader = csv.reader(text, ','), lines = Lines { rest: text }
  if not next_row(edit reader, edit lines) { fail Problem.no_examples }

  var numbers = List<F64>()
  if not starts_with_header(reader, width, header) { add_example(edit numbers, reader, width) }
  while next_row(edit reader, edit lines) {
    invariant if header is some(said) { holds_rows(numbers, width, next_row.calls.size, said) }

    add_example(edit numbers, reader, width)
  }

  if numbers.is_empty() { fail Problem.no_examples }
  Dataset { width, numbers }
}

spec fn holds_rows(numbers: [F64], width: Int, row_count: Int, header: Header) -> Bool {
  numbers.size == width * if header is :yes { row_count - 1 } else { row_count }
}

// Judges the first row, which the reader is on. The order of these rules decides the message.
// Column numbers are refused first, even if they don't fit the shape. The width is checked next, so
// that a header has to fit the shape too.
fn starts_with_header(reader: csv.Reader, width: Width, header: Header?) -> Bool {
  if header is none and is_column_numbers(reader.row) {
    fail Problem.ambiguous_first_row(reader.line)
  }

  check_width(reader, width)
  is_header(reader.row, header)
}

// Adds the row that the reader is on.
fn add_example(edit numbers: List<F64>, reader: csv.Reader, width: Width) {
  check_width(reader, width)
  for index, cell in reader.row {
    number = parse_finite(cell) else fail Problem.not_a_number(reader.line, index + 1)
    numbers.push(tiny.flush(number))
  }
}

fn check_width(reader: csv.Reader, width: Width) {
  if reader.row.size != width {
    fail Problem.wrong_width(reader.line, reader.row.size, width)
  }
}

// The reader skips empty lines, but gives a line of spaces and tabs as a row. Only the line itself
// tells that from a row whose spaces are in quotes.
fn next_row(edit reader: csv.Reader, edit lines: Lines) -> Bool {
  // It only passes over rows of spaces and tabs, and only returns false at the end.
  claim before csv.Reader.next(passed) {
    csv.Reader.next never called
      or (passed.row.size == 1 and every byte in passed.row[0].bytes { byte is ' ' | '\t' })
  }

  claim if succeeds { last csv.Reader.next returned found and found == result }

  loop {
    has_row = reader.next() catch e { fail Problem.not_csv(e) }
    if not has_row { return false }
    if not is_spacing(reader.row) or lines.has_quote_in(reader.line) { return true }
  }
}

fn is_spacing(row: [Text]) -> Bool {
  row.size == 1 and row[0].bytes.all(byte => byte is ' ' | '\t')
}

// A text from the start of one of its lines. It only moves forward.
type Lines { rest: Str, line_number: Int = 1 }

fn Lines.has_quote_in(edit self, line_number: Int) -> Bool {
  while @line_number < line_number {
    @rest = @rest.cut('\n').1 else panic("the reader found a row on this line")
    @line_number += 1
  }

  @rest.cut('\n').0.has('"')
}

// Data tools head unnamed columns 0,1,2 and so on. With two columns, that's a likely example.
fn is_column_numbers(row: [Text]) -> Bool {
  for index, cell in row {
    if cell.trim() != "{index}" { return false }
  }

  row.size >= 3
}

// Unless the user has said, a header has a name, and no number. Any other row is an example, so
// that a typo or a missing value in it is reported and not skipped.
fn is_header(row: [Text], header: Header?) -> Bool {
  if header is some(said) { return said is :yes }
  row.any(cell => is_name(cell.trim())) and not row.any(cell => is_numeral(cell.trim()))
}

// "inf" and "nan" are neither names nor numerals, so a header may have them beside a name.
fn is_name(word: Str) -> Bool {
  not word.is_empty() and not is_numeral(word) and word.bytes.to_inf_or_nan() is none
}

// This is true even if the number is too large for a float.
fn is_numeral(word: Str) -> Bool {
  _ = word.parse_float() catch e { return e is :too_large }
  true
}

fn parse_finite(text: Str) -> F64? {
  number = try text.trim().to_float()
  if number.is_finite() { number } else { none }
}

pub fn Dataset.example_count(self) -> Int { @numbers.size / @width }
