// Lays out a settled board as a table, with a row for each warmup and a column for each peak.
import unicode
import ./board { Board }

const legend = """
  stable      ran every step without diverging
  diverged@N  ran, and diverged at step N
  inferred    never ran, because a divergence ruled it out
  cut-short   was stopped, because a divergence ruled it out
  overruled   ran every step, but a divergence then ruled it out

  """

pub fn render(grid: Board) -> Text {
  entries = grid.entries.sorted_by(entry => (entry.cell.warmup, entry.cell.peak))
  var rows = List<List<Text>>()
  for row in entries.chunks_by(entry => entry.cell.warmup) {
    if rows.is_empty() {
      titles: List<Text> = ["warmup", "highest stable"]
      rows.push(titles + row.map(entry => "peak {entry.cell.peak}"))
    }

    warmup = row[0].cell.warmup
    highest: Text = if grid.highest_stable_peak(warmup) is some(peak) { "{peak}" } else { "none" }
    answer: List<Text> = ["{warmup}", highest]
    rows.push(answer + row.map(entry => entry.status.label()))
  }

  "{unicode.format_table(rows, [])}\n{legend}"
}
