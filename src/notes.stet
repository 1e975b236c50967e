// Reads notes.csv, which has a row for each scan, and for each dated example that has no scan.
import csv
import time
import ./days { Day, Span, Weekdays }
import ./dittos
import ./evidence { Number }
import ./lags
import ./mistakes { BadFile, BadLine, Mistake }
import ./papers { Run, is_same_name }

pub const file_name = "notes.csv"

// What a row's `date` says. A day that's printed on the page is marked with a `!`.
pub type OwnDate = printed(Day) | during(Span)

pub fn OwnDate.span(self) -> Span {
  claim self == :during(result) or (self == :printed(result.first) and result.last == result.first)

  match self {
    :printed(day) => Span { first: day, last: day }
    :during(span) => span
  }
}

// What a clipping says about when the puzzle that it solves appeared.
pub type SolutionDay = yesterday | on_weekday(Weekdays) | dated(Span)

// A row that gives a number and a solution that aren't `solution-lag` apart.
pub data OddLag { line: Int, number: Number, solution: Number }

pub fn OddLag.reason(self) -> Text {
  seen = "{file_name} line {@line} has solution {@solution} with No {@number}"
  "solution-lag can't place it, since {seen}"
}

// Where a note stands in its run's count.
pub type Place =
  | puzzle(Number)    // The puzzle of its day's paper, even if only a solution was clipped.
  | unplaced(OddLag)  // It's a lone solution, and this row speaks against the lag that it needs.
  | unknown           // It has no run, or neither a number nor a solution.

pub fn Place.number(self) -> Number? {
  claim every number: Number { (result == number) == (self == :puzzle(number)) }

  if self is :puzzle(number) { number } else { none }
}

pub data Note {
  line: Int,
  file: Text? = none,
  run: Size? = none,  // A position in the list of runs, or none if the note doesn't say which.
  number: Number? = none,  // The puzzle on the clipping.
  solution: Number? = none,  // The puzzle whose solution is on the clipping.
  place: Place = :unknown,
  date: OwnDate? = none,
  weekday: Weekdays? = none,
  solution_day: SolutionDay? = none,
}

pub fn Note.printed_day(self) -> Day? {
  // A date with no mark is never taken for a printed one.
  claim every day: Day { (result == day) == (@date == :printed(day)) }

  if @date is some(:printed(day)) { day } else { none }
}

type Column = file | paper | run | number | date | weekday | solution | solution_day | comment

type SolutionCell = previous | number(Number)

data Row { cells: Map<Column, Text> }

// Returns none for a blank cell, or one that the file has no column for.
fn Row.get(self, column: Column) -> Str? {
  cell = (try @cells.get(column)).trim()
  if cell.is_empty() { none } else { cell }
}

// No file has two notes.
pub spec fn files_differ(notes: [Note]) -> Bool {
  every a in 0..notes.size {
    every b in a + 1..notes.size { notes[a].file is none or notes[a].file != notes[b].file }
  }
}

// In a known run, a `solution_day` is about some puzzle, and its note has a place or is unplaced.
pub spec fn has_no_stray_solution_day(note: Note) -> Bool {
  if note.run is none or note.solution_day is none { return true }

  note.solution is not none and note.place is not :unknown
}

pub fn parse(text: Str, runs: [Run]) -> List<Note> {
  claim if succeeds { files_differ(result) }
  claim if succeeds { lags.are_rightly_unplaced(runs, result) }
  claim if succeeds {
    every note in result { has_no_stray_solution_day(note) }
  }

  claim if succeeds {
    every note in result { note.place is :unplaced(_) or lags.agrees_with(result, note) }
  }

  separator = csv.guess_separator(text.cut('\n').0)
  var reader = csv.reader(text, separator)
  var notes = List<Note>(), found = List<Mistake>(), files = Set<Text>()
  {
    if not reader.next() { fail BadLine { message: "expected a row of column names" } }
    columns = read_header(reader.row)
    while reader.next() {
      invariant every earlier in notes { earlier.place is not :unplaced(_) }
      invariant every earlier in notes { has_no_stray_solution_day(earlier) }
      invariant files_differ(notes)
      invariant every earlier in notes {
        if earlier.file is some(file) { files.has(file) }
      }

      {
        if dittos.loss_in(reader.row, columns.size, separator, runs) is some(loss) {
          // Lost cells leave one row's cells to read, and a mistake in those is named first.
          if loss is :cells {
            _ = read_note(row_of(columns, reader.row), runs, reader.line)
          }

          fail BadLine { message: loss.message }
        }

        if reader.row.all(cell => cell.is_blank()) { continue }

        note = read_note(row_of(columns, reader.row), runs, reader.line)
        if note.file is some(file) and not files.add(file) {
          fail BadLine { message: "{file} already has a note" }
        }

        notes.push(note)
      } catch e {
        found.push(Mistake { line: reader.line, message: e.message })
      }
    }
  } catch e {
    found.push(match e {
      BadLine(bad) => Mistake { line: reader.line, message: bad.message }
      csv.ParseError(bad) => Mistake { line: bad.line, message: "{bad.kind.message()}" }
    })
  }

  if not found.is_empty() { fail BadFile { name: file_name, mistakes: found } }

  lags.judge(notes, runs)
}

// An unknown column is refused, since a misspelled one would silently lose its evidence. One with
// a blank name is none.
fn read_header(cells: [Text]) -> List<Column?> {
  var columns = List<Column?>()
  for cell in cells {
    if cell.is_blank() {
      columns.push(none)
      continue
    }

    column = Column.from_name(cell.trim().lower_ascii().replace(" ", "_")) else {
      known = Column.all.map(each => each.name).join(", ")
      fail BadLine { message: "\"{cell}\" isn't a column; the columns are {known}" }
    }

    if columns.has(column) {
      fail BadLine { message: "the column {column.name} is repeated" }
    }

    columns.push(column)
  }

  if not columns.has(:file) or not columns.has(:paper) {
    fail BadLine { message: "the columns file and paper are required" }
  }

  columns
}

// A row may leave out its last cells.
fn row_of(columns: [Column?], cells: [Text]) -> Row {
  var row = Row { cells: Map() }
  for index, cell in cells {
    match columns.get(index) {
      some(some(column)) => row.cells[column] = cell
      _ if cell.is_blank() => {}
      some(none) => fail BadLine {
        message: "\"{cell}\" is in column {index + 1}, which has no name",
      }
      none => fail BadLine { message: "there are more cells than columns" }
    }
  }

  row
}

fn read_note(row: Row, runs: [Run], line: Int) -> Note {
  claim if succeeds { has_no_stray_solution_day(result) }

  var note = Note { line, run: find_run(row, runs) }
  if row.get(:file) is some(text) { note.file = read_file_name(text) }
  if row.get(:number) is some(text) { note.number = read_number(text) }
  if row.get(:date) is some(text) { note.date = read_date(text) }
  if row.get(:weekday) is some(text) {
    note.weekday = days.parse_weekdays(text) else fail bad_cell(text, "a weekday")
  }

  if row.get(:solution_day) is some(text) { note.solution_day = read_solution_day(text) }
  solution = row.get(:solution).map(text => read_solution(text))
  if note.run is some(run) { note.add_solution(solution, runs[run].solution_lag) }

  if note.file is none and note.place is :unknown {
    fail BadLine {
      message: "a row with no file needs a paper, a number, and a run if there's a choice",
    }
  }

  note
}

// Works out the solution's number from the puzzle's, or the other way round.
fn Note.add_solution(edit self, cell: SolutionCell?, lag: Number) {
  proved require @solution is none

  // No puzzle is made up. Only the collector can say that a run had a No 0.
  claim if succeeds and @solution is some(solved) {
    cell == :number(solved) or (solved >= 1 and @number is some(own) and own == solved + lag)
  }

  if @number is some(number) { @place = :puzzle(number) }
  if cell is some(:number(solved)) {
    @solution = solved
    if @number is none {
      by_lag = Number.of(solved + lag) else fail BadLine { message: "{solved} is out of range" }
      @place = :puzzle(by_lag)
    }
  } else if cell is not none or @solution_day is not none {
    number = @number else fail BadLine { message: "the puzzle or its solution needs a number" }
    if number <= lag {
      fail BadLine { message: "No. {number} has no previous puzzle" }
    }

    @solution = number - lag
  }

  (some(solved), :puzzle(own)) = (@solution, @place) else return
  if solved > own {
    fail BadLine { message: "No. {solved} can't be solved before it has appeared" }
  }

  if @solution_day is some(:yesterday) and solved != own - 1 {
    fail BadLine { message: "No. {solved} can't have appeared the day before No. {own}" }
  }
}

fn find_run(row: Row, runs: [Run]) -> Size? {
  paper = try row.get(:paper)
  first = runs.find_where(run => is_same_name(run.paper, paper))
    else fail bad_cell(paper, "a paper that's in {papers.file_name}")
  name = row.get(:run) else {
    return if runs.count(run => run.paper == runs[first].paper) == 1 { first } else { none }
  }

  runs.find_where(run => run.paper == runs[first].paper and is_same_name(run.name, name))
    else fail bad_cell(name, "one of that paper's runs")
}

fn bad_cell(text: Str, expected: Str) -> BadLine {
  BadLine { message: "expected {expected}, but found \"{text}\"" }
}

fn read_file_name(text: Str) -> Text {
  path = text.trim_prefix("./")
  if path.split('/').any(name => name is "" | "." | "..") or is_input_file(path) {
    fail bad_cell(text, "a scan's path inside the folder")
  }

  path
}

// Case is ignored because some disks ignore it.
pub fn is_input_file(path: Str) -> Bool {
  path.equals_no_case_ascii(file_name) or path.equals_no_case_ascii(papers.file_name)
}

// Papers print large numbers with commas, as in 1,234.
fn read_number(text: Str) -> Number {
  if text.replace(",", "").parse_digits(10) is some(digits) and Number.of(digits) is some(number) {
    if not text.has(',') or text == number.with_commas() { return number }
  }

  fail bad_cell(text, "a puzzle's number")
}

fn read_date(text: Str) -> OwnDate {
  marked = text.strip_suffix("!")
    else return :during(days.parse_span(text) else fail bad_cell(text, days.span_forms))
  date = time.Date.parse(marked)
    else fail bad_cell(text, "one full date straight before the mark, as in 1930-12-25!")
  :printed(date.day_number())
}

fn read_solution(text: Str) -> SolutionCell {
  if text.equals_no_case_ascii("previous") { :previous } else { :number(read_number(text)) }
}

fn read_solution_day(text: Str) -> SolutionDay {
  if text.equals_no_case_ascii("yesterday") { return :yesterday }
  if days.parse_weekdays(text) is some(weekdays) { return :on_weekday(weekdays) }

  :dated(days.parse_span(text) else fail bad_cell(text, "yesterday, a weekday or a date"))
}
