// Finds ditto marks in notes.csv. To a CSV reader, two of them are the quotes around one cell, so
// the evidence between them would be lost without a word.
import csv
import ./papers { Run, is_same_name }

// What lies between two ditto marks.
pub table Loss | message: Str {
  rows         | "a quote takes in another row; is it a ditto mark?"
  cells        | "a quote takes in other cells; is it a ditto mark?"
}

pub fn loss_in(row: [Text], column_count: Int, separator: csv.Separator, runs: [Run]) -> Loss? {
  if row.any(cell => holds_a_row(cell, separator, runs)) { return :rows }
  if row.size < column_count and row.any(cell => holds_cells(cell, separator)) { return :cells }

  none
}

// Two stray quotes make one cell of all that's between them. A comment may have several lines too,
// but a ditto mark has nothing after it in its own cell, and a row has a cell that names its paper.
fn holds_a_row(cell: Str, separator: csv.Separator, runs: [Run]) -> Bool {
  (first_line, some(_)) = cell.cut('\n') else return false
  if first_line.cut(separator).0.is_blank() { return true }

  cell.has(separator) and cell.lines().any(line => {
    line.split(separator).any(piece => runs.any(run => is_same_name(run.paper, piece)))
  })
}

// Two ditto marks in one row make a cell that begins and ends with the separator.
fn holds_cells(cell: Str, separator: csv.Separator) -> Bool {
  (first, some(_)) = cell.cut(separator) else return false
  first.is_blank() and cell.cut_last(separator).1 is some(last) and last.is_blank()
}
