// Reads the cells of one row of notes.csv, as the names of the columns or as a note.
import time
import ./days
import ./evidence { Number }
import ./mistakes { BadLine }
import ./notes { Note, OwnDate, SolutionDay, has_no_stray_solution_day, is_input_file }
import ./papers { Run, is_same_name }

pub type Column = file | paper | run | number | date | weekday | solution | solution_day | comment

type SolutionCell = previous | number(Number)
data Row { cells: Map<Column, Text> }

// Returns none for a blank cell, or one that the file has no column for.
fn Row.get(self, column: Column) -> Str? {
  cell = (try @cells.get(column)).trim()
  if cell.is_empty() { none } else { cell }
}

// An unknown column is refused, since a misspelled one would silently lose its evidence. One with
// a blank name is none.
pub fn read_header(cells: [Text]) -> List<Column?> {
  var columns = List<Column?>()
  for cell in cells {
    if cell.is_blank() {
      columns.push(none)
      continue
    }

    column = Column.from_name(cell.trim().lower_ascii().replace(" ", "_")) else {
      known = Column.all.map(each => each.name).join(", ")
      fail BadLine { message: "\"{cell}\" isn't a column; the columns are {known}" }
    }

    if columns.has(column) {
      fail BadLine { message: "the column {column.name} is repeated" }
    }

    columns.push(column)
  }

  if not columns.has(:file) or not columns.has(:paper) {
    fail BadLine { message: "the columns file and paper are required" }
  }

  columns
}

// A row may leave out its last cells.
fn row_of(columns: [Column?], cells: [Text]) -> Row {
  var row = Row { cells: Map() }
  for index, cell in cells {
    match columns.get(index) {
      some(some(column)) => row.cells[column] = cell
      _ if cell.is_blank() => {}
      some(none) => fail BadLine {
        message: "\"{cell}\" is in column {index + 1}, which has no name",
      }
      none => fail BadLine { message: "there are more cells than columns" }
    }
  }

  row
}

pub fn read_note(columns: [Column?], cells: [Text], runs: [Run], line: Int) -> Note {
  claim if succeeds { has_no_stray_solution_day(result) }

  row = row_of(columns, cells)
  var note = Note { line, run: find_run(row, runs) }
  if row.get(:file) is some(text) { note.file = read_file_name(text) }
  if row.get(:number) is some(text) { note.number = read_number(text) }
  if row.get(:date) is some(text) { note.date = read_date(text) }
  if row.get(:weekday) is some(text) {
    note.weekday = days.parse_weekdays(text) else fail bad_cell(text, "a weekday")
  }

  if row.get(:solution_day) is some(text) { note.solution_day = read_solution_day(text) }
  solution = row.get(:solution).map(text => read_solution(text))
  if note.run is some(run) { place_in_run(edit note, solution, runs[run].solution_lag) }

  if note.file is none and note.place is :unknown {
    fail BadLine {
      message: "a row with no file needs a paper, a number, and a run if there's a choice",
    }
  }

  note
}

// Gives the note its solution and its place, working out either from the other by the lag.
fn place_in_run(edit note: Note, cell: SolutionCell?, lag: Number) {
  proved require note.solution is none

  // No puzzle is made up. Only the collector can say that a run had a No 0.
  claim if succeeds and note.solution is some(solved) {
    cell == :number(solved) or (solved >= 1 and note.number is some(own) and own == solved + lag)
  }

  if note.number is some(number) { note.place = :puzzle(number) }
  if cell is some(:number(solved)) {
    note.solution = solved
    if note.number is none {
      by_lag = Number.of(solved + lag) else fail BadLine { message: "{solved} is out of range" }
      note.place = :puzzle(by_lag)
    }
  } else if cell is not none or note.solution_day is not none {
    number = note.number else fail BadLine { message: "the puzzle or its solution needs a number" }
    if number <= lag {
      fail BadLine { message: "No. {number} has no previous puzzle" }
    }

    note.solution = number - lag
  }

  (some(solved), :puzzle(own)) = (note.solution, note.place) else return
  if solved > own {
    fail BadLine { message: "No. {solved} can't be solved before it has appeared" }
  }

  if note.solution_day is some(:yesterday) and solved != own - 1 {
    fail BadLine { message: "No. {solved} can't have appeared the day before No. {own}" }
  }
}

fn find_run(row: Row, runs: [Run]) -> Size? {
  paper = try row.get(:paper)
  first = runs.find_where(run => is_same_name(run.paper, paper))
    else fail bad_cell(paper, "a paper that's in {papers.file_name}")
  name = row.get(:run) else {
    return if runs.count(run => run.paper == runs[first].paper) == 1 { first } else { none }
  }

  runs.find_where(run => run.paper == runs[first].paper and is_same_name(run.name, name))
    else fail bad_cell(name, "one of that paper's runs")
}

fn bad_cell(text: Str, expected: Str) -> BadLine {
  BadLine { message: "expected {expected}, but found \"{text}\"" }
}

fn read_file_name(text: Str) -> Text {
  path = text.trim_prefix("./")
  if path.split('/').any(name => name is "" | "." | "..") or is_input_file(path) {
    fail bad_cell(text, "a scan's path inside the folder")
  }

  path
}

// Papers print large numbers with commas, as in 1,234.
fn read_number(text: Str) -> Number {
  if text.replace(",", "").parse_digits(10) is some(digits) and Number.of(digits) is some(number) {
    if not text.has(',') or text == number.with_commas() { return number }
  }

  fail bad_cell(text, "a puzzle's number")
}

fn read_date(text: Str) -> OwnDate {
  marked = text.strip_suffix("!")
    else return :during(days.parse_span(text) else fail bad_cell(text, days.span_forms))
  date = time.Date.parse(marked)
    else fail bad_cell(text, "one full date straight before the mark, as in 1930-12-25!")
  :printed(date.day_number())
}

fn read_solution(text: Str) -> SolutionCell {
  if text.equals_no_case_ascii("previous") { :previous } else { :number(read_number(text)) }
}

fn read_solution_day(text: Str) -> SolutionDay {
  if text.equals_no_case_ascii("yesterday") { return :yesterday }
  if days.parse_weekdays(text) is some(weekdays) { return :on_weekday(weekdays) }

  :dated(days.parse_span(text) else fail bad_cell(text, "yesterday, a weekday or a date"))
}
