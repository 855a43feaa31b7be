// Lays out a settled board as a table, with a row for each warmup and a column for each peak.
import unicode
import ./board { Board, Entry }
import ./schedule { Cell, Peak, Warmup }
import ./seeds { names_seeds }

const one_seed_legend = """
  stable      ran every step without diverging
  diverged@N  ran, and diverged at step N
  inferred    never ran, because a divergence ruled it out
  cut-short   was stopped, because a divergence ruled it out
  overruled   ran every step, but a divergence then ruled it out

  """

const several_seeds_legend = """
  stable              every seed ran every step without diverging
  diverged@N(seed=S)  seed S diverged at step N
  inferred            no seed ran, because a divergence ruled it out
  cut-short           was left unfinished, because a divergence ruled it out
  overruled           every seed ran every step, but a divergence then ruled it out

  """

pub fn render(board: Board) -> Text {
  claim result.starts_with(unicode.format_table(table_of(board), []))

  legend = if names_seeds(board.seed_count) { several_seeds_legend } else { one_seed_legend }
  "{unicode.format_table(table_of(board), [])}\n{legend}"
}

fn table_of(board: Board) -> List<List<Text>> {
  // Every cell is shown.
  claim every entry in board.entries {
    any row in result[1..] {
      any column in 2..row.size { shows(result[0], row, column, board, entry) }
    }
  }

  // Every mark is that of the cell which its row and column name.
  claim every row in result[1..] {
    every column in 2..row.size {
      any entry in board.entries { shows(result[0], row, column, board, entry) }
    }
  }

  // Every answer is for its own row's warmup.
  claim every row in result[1..] {
    any entry in board.entries { answers(row, board, entry.cell.warmup) }
  }

  warmups = distinct(board.entries.map(entry => entry.cell.warmup))
  peaks = distinct(board.entries.map(entry => entry.cell.peak))
  titles = titles_of(peaks)
  rows = warmups.map(warmup => row_of(board, warmup, peaks))
  prove every at, warmup in warmups {
    every column, peak in peaks {
      every entry in board.entries {
        if entry.cell == Cell { warmup, peak } { shows(titles, rows[at], 2 + column, board, entry) }
      }
    }
  }

  [titles] + rows
}

spec fn shows(titles: [Text], row: [Text], column: Int, board: Board, entry: Entry) -> Bool {
  2 <= column < row.size == titles.size
    and row[0] == "{entry.cell.warmup}"
    and titles[column] == title_of(entry.cell.peak)
    and row[column] == entry.status.label(board.seed_count)
}

spec fn answers(row: [Text], board: Board, warmup: Warmup) -> Bool {
  row.size >= 2 and row[0] == "{warmup}" and match board.highest_stable_peak(warmup) {
    some(peak) => row[1] == "{peak}"
    none => row[1] == "none"
  }
}

fn titles_of(peaks: [Peak]) -> List<Text> {
  claim result.size == 2 + peaks.size
  claim every at, peak in peaks { result[2 + at] == title_of(peak) }

  titles: List<Text> = ["warmup", "highest stable"]
  titles + peaks.map(peak => title_of(peak))
}

fn title_of(peak: Peak) -> Text { "peak {peak}" }

fn row_of(board: Board, warmup: Warmup, peaks: [Peak]) -> List<Text> {
  claim result.size == 2 + peaks.size
  claim answers(result, board, warmup)
  claim every at, peak in peaks {
    board.status_of(Cell { warmup, peak }) is some(status)
      and result[2 + at] == status.label(board.seed_count)
  }

  highest: Text = if board.highest_stable_peak(warmup) is some(peak) { "{peak}" } else { "none" }
  var row: List<Text> = ["{warmup}", highest]
  for peak in peaks {
    status =
      board.status_of(Cell { warmup, peak }) else panic("each warmup is tried with each peak")
    row.push(status.label(board.seed_count))
  }

  row
}

fn distinct<T: Ordered + Equal + Copy>(take items: List<T>) -> List<T> {
  claim every item in old items {
    if item == item { result.has(item) }
  }

  claim every item in result { (old items).any(given => identical(given, item)) }

  items.sort()
  items.dedup()
  items
}
