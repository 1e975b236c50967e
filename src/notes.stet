// What a row of notes.csv says. There's one for each scan, and each dated example that has no scan.
import ./days { Day, Span, Weekdays }
import ./evidence { Number }
import ./papers

pub const file_name = "notes.csv"

// What a row's `date` says. A day that's printed on the page is marked with a `!`.
pub type OwnDate = printed(Day) | during(Span)

pub fn OwnDate.span(self) -> Span {
  claim self == :during(result) or (self == :printed(result.first) and result.last == result.first)

  match self {
    :printed(day) => Span { first: day, last: day }
    :during(span) => span
  }
}

// What a clipping says about when the puzzle that it solves appeared.
pub type SolutionDay = yesterday | on_weekday(Weekdays) | dated(Span)

// A row that gives a number and a solution that aren't `solution-lag` apart.
pub data OddLag { line: Int, number: Number, solution: Number }

pub fn OddLag.reason(self) -> Text {
  seen = "{file_name} line {@line} has solution {@solution} with No {@number}"
  "solution-lag can't place it, since {seen}"
}

// Where a note stands in its run's count.
pub type Place =
  | puzzle(Number)    // The puzzle of its day's paper, even if only a solution was clipped.
  | unplaced(OddLag)  // It's a lone solution, and this row speaks against the lag that it needs.
  | unknown           // It has no run, or neither a number nor a solution.

pub fn Place.number(self) -> Number? {
  claim every number: Number { (result == number) == (self == :puzzle(number)) }

  if self is :puzzle(number) { number } else { none }
}

pub data Note {
  line: Int,
  file: Text? = none,
  run: Size? = none,  // A position in the list of runs, or none if the note doesn't say which.
  number: Number? = none,  // The puzzle on the clipping.
  solution: Number? = none,  // The puzzle whose solution is on the clipping.
  place: Place = :unknown,
  date: OwnDate? = none,
  weekday: Weekdays? = none,
  solution_day: SolutionDay? = none,
}

pub fn Note.printed_day(self) -> Day? {
  // A date with no mark is never taken for a printed one.
  claim every day: Day { (result == day) == (@date == :printed(day)) }

  if @date is some(:printed(day)) { day } else { none }
}

// No file has two notes.
pub spec fn files_differ(notes: [Note]) -> Bool {
  every a in 0..notes.size {
    every b in a + 1..notes.size { notes[a].file is none or notes[a].file != notes[b].file }
  }
}

// In a known run, a `solution_day` is about some puzzle, and its note has a place or is unplaced.
pub spec fn has_no_stray_solution_day(note: Note) -> Bool {
  if note.run is none or note.solution_day is none { return true }

  note.solution is not none and note.place is not :unknown
}

// Case is ignored because some disks ignore it.
pub fn is_input_file(path: Str) -> Bool {
  path.equals_no_case_ascii(file_name) or path.equals_no_case_ascii(papers.file_name)
}
