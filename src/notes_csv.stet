// Reads notes.csv a row at a time, and gathers its mistakes.
import csv
import ./cells { Column }
import ./dittos
import ./lags
import ./mistakes { BadFile, BadLine, Mistake }
import ./notes { Note, file_name, files_differ, has_no_stray_solution_day }
import ./papers { Run }

pub fn parse(text: Str, runs: [Run]) -> List<Note> {
  claim if succeeds { files_differ(result) }
  claim if succeeds { lags.are_rightly_unplaced(runs, result) }
  claim if succeeds {
    every note in result { has_no_stray_solution_day(note) }
  }

  claim if succeeds {
    every note in result { note.place is :unplaced(_) or lags.agrees_with(result, note) }
  }

  separator = csv.guess_separator(text.cut('\n').0)
  var reader = csv.reader(text, separator)
  columns = read_columns(edit reader)
  var notes = List<Note>(), found = List<Mistake>(), files = Set<Text>()
  while next_row(edit reader, edit found) {
    invariant every earlier in notes { earlier.place is not :unplaced(_) }
    invariant every earlier in notes { has_no_stray_solution_day(earlier) }
    invariant files_differ(notes)
    invariant every earlier in notes {
      if earlier.file is some(file) { files.has(file) }
    }

    {
      note = read_row(reader, columns, separator, runs) else continue
      if note.file is some(file) and not files.add(file) {
        fail BadLine { message: "{file} already has a note" }
      }

      notes.push(note)
    } catch e {
      found.push(Mistake { line: reader.line, message: e.message })
    }
  }

  if not found.is_empty() { fail BadFile { name: file_name, mistakes: found } }

  lags.judge(notes, runs)
}

// No row can be read without the columns, so a mistake here is the only one that's given.
fn read_columns(edit reader: csv.Reader) -> List<Column?> {
  {
    if not reader.next() { fail BadLine { message: "expected a row of column names" } }
    cells.read_header(reader.row)
  } catch e {
    mistake = match e {
      BadLine(bad) => Mistake { line: reader.line, message: bad.message }
      csv.ParseError(bad) => csv_mistake(bad)
    }

    fail BadFile { name: file_name, mistakes: [mistake] }
  }
}

// Text that isn't CSV ends the rows, since nothing says where the next one would start.
fn next_row(edit reader: csv.Reader, edit found: List<Mistake>) -> Bool {
  reader.next() catch e {
    found.push(csv_mistake(e))
    false
  }
}

fn csv_mistake(bad: csv.ParseError) -> Mistake {
  Mistake { line: bad.line, message: "{bad.kind.message()}" }
}

// Returns none for a blank row.
fn read_row(
  reader: csv.Reader,
  columns: [Column?],
  separator: csv.Separator,
  runs: [Run],
) -> Note? {
  if dittos.loss_in(reader.row, columns.size, separator, runs) is some(loss) {
    // A row that has only lost cells can still be read. A mistake in it is named first, since that
    // is certain and the ditto marks are a guess.
    if loss is :cells { _ = cells.read_note(columns, reader.row, runs, reader.line) }

    fail BadLine { message: loss.message }
  }

  if reader.row.all(cell => cell.is_blank()) { return none }

  cells.read_note(columns, reader.row, runs, reader.line)
}
