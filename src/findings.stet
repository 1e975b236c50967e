// Works out what could be found by looking a puzzle up, and what each finding would settle.
import ./calendar { Calendar }
import ./counting
import ./days { Day, Span }
import ./evidence { Clue, Number }

const max_listed_days = 6

// A day that a puzzle may turn out to have, and how many scans that would make exact.
pub data Finding { day: Day, settles: Int }

pub type Findings = listed(List<Finding>) | some_day(Span)

// The range of dates of each puzzle that some clues mention.
pub type Ranges = Map<Number, Span>

// Returns none if the clues conflict.
pub fn ranges_by(calendar: Calendar, clues: [Clue]) -> Ranges? {
  in_order = evidence.sorted(clues)
  spans = try counting.narrow(calendar, in_order)
  var ranges: Ranges = Map()
  for i, clue in in_order { ranges[clue.number] = spans[i] }
  ranges
}

// A dated example that's on no line of the notes.
pub fn example(number: Number, first: Day, last: Day) -> Clue {
  Clue { number, fact: :dated(Span { first, last }), line: 0 }
}

// Returns the days that the clues allow a puzzle, or none if there are too many to list. A day
// inside its range may be ruled out by a hint on another puzzle, so each is found by a new count.
fn allowed_days(calendar: Calendar, clues: [Clue], number: Number, range: Span) -> List<Day>? {
  var found: List<Day> = [range.first], day = range.first
  while day < range.last {
    if found.size == max_listed_days { return none }

    later = ranges_by(calendar, clues + [example(number, day + 1, range.last)])
      else panic("the last day of a range is allowed")
    day = later[number].first
    found.push(day)
  }

  found
}

fn finding_on(
  calendar: Calendar,
  clues: [Clue],
  open: [Number],
  number: Number,
  day: Day,
) -> Finding {
  ranges = ranges_by(calendar, clues + [example(number, day, day)]) else panic("the day is allowed")
  Finding { day, settles: open.count(scan => ranges[scan].is_one_day()) }
}

// `range` is the puzzle's own, and `open` has the puzzle of each scan that isn't exact yet.
pub fn of(
  calendar: Calendar,
  clues: [Clue],
  open: [Number],
  number: Number,
  range: Span,
) -> Findings {
  allowed = allowed_days(calendar, clues, number, range) else return :some_day(range)
  :listed(allowed.map(day => finding_on(calendar, clues, open, number, day)))
}
