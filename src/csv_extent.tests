import csv

type Piece = digit | comma | line_end | crlf | quoted

test "a text's extent is that of the rows which the CSV reader finds" (pieces: List<Piece>) {
  text = pieces
    .map(piece => match piece {
      :digit => "7"
      :comma => ","
      :line_end => "\n"
      :crlf => "\r\n"
      :quoted => ",\"a,\n\"\"\","
    })
    .join("")
  rows = csv.rows(text, ',')

  extent = extent_of(text.bytes)
  expect extent.numbers
    == rows.filter(row => row.size > 1).sum(row => row.count(cell => cell != ""))
  expect extent.columns == (rows.map(row => row.size).max() else 1)
  expect rows.all(row => row.all(cell => cell.size <= extent.longest_cell))
}
