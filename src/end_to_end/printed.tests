// Reads what the command prints, so that a test can find a cell by its column's heading.
import csv
import ../audit { Printed }

pub fn csv_rows(output: Str) -> List<Printed> {
  lines = csv.rows(output, ',')
  lines[1..].map(cells => by_heading(lines[0], cells))
}

// Reads the table for people, in which every row has to have figures. A heading is a column's title
// and its unit, as in "Heat %LHV".
pub fn grid_rows(output: Str) -> List<Printed> {
  (grid, _notes) = output.cut_text("\n\n")
  lines = words_by_line(grid)
  (titles, units, rows) = (lines[0], lines[1], lines[2..])
  headings = List.filled_by(titles.size, i => "{titles[i]} {units[i]}")
  rows.map(cells => by_heading(headings, cells))
}

pub fn words_by_line(output: Str) -> List<List<Text>> {
  output.lines().map(line => line.words().map(word => "{word}"))
}

fn by_heading(headings: [Text], cells: [Text]) -> Printed {
  expect cells.size == headings.size
  Map.of_pairs(List.filled_by(cells.size, i => (headings[i], cells[i])))
}
