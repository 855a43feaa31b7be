// Measures CSV text without copying any of it, to tell beforehand what parsing it will take.

const csv_marks = ascii_set(",\"\r\n")

// `numbers` counts the cells that could hold one of an example's, and `columns` is the most cells
// in any row.
pub data Extent { numbers: Int = 0, columns: Int = 1, longest_cell: Int = 0 }

pub fn extent_of(text: [u8]) -> Extent {
  var extent = Extent {}, at = 0, cell_start = 0, column = 1, is_quoted = false
  while text[at..].find_in(csv_marks) is some(offset) {
    mark = text[at + offset]
    at += offset + 1
    if mark == '"' { is_quoted = not is_quoted }
    if mark == '"' or is_quoted { continue }

    extent.add_cell(at - 1 - cell_start, column, ends_row: mark != ',')
    cell_start = at
    column = if mark == ',' { column + 1 } else { 1 }
  }

  extent.add_cell(text.size - cell_start, column, ends_row: true)
  extent
}

fn Extent.add_cell(edit self, size: Int, column: Int, ends_row: Bool) {
  // An example has at least an input and a target. So a row of one cell never gives a number: it's
  // either a line of spaces, which is skipped, or a fault.
  is_alone = column == 1 and ends_row
  if size > 0 and not is_alone { @numbers += 1 }
  @columns = max(@columns, column)
  @longest_cell = max(@longest_cell, size)
}
