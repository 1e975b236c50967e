// Works out what could be found by looking a puzzle up, and what each finding would settle.
import ./calendar { Calendar }
import ./counting
import ./days { Day, Span }
import ./evidence { Clue, Number }
import ./histories { History, can_all_be_true, could_be_on, explains, is_exact, is_range_of }

const max_listed_days = 6

// A day that a puzzle may turn out to have, and how many scans that would make exact.
pub data Finding { day: Day, settles: Int }

pub type Findings = listed(List<Finding>) | some_day(Span)

// The range of dates of each puzzle that some clues mention.
pub type Ranges = Map<Number, Span>

pub spec fn mentions(clues: [Clue], number: Int) -> Bool {
  any clue in clues { clue.number == number }
}

pub spec fn are_ranges_by(calendar: Calendar, clues: [Clue], ranges: Ranges) -> Bool {
  every number: Number {
    ranges.has(number) == mentions(clues, number)
      and if ranges.get(number) is some(span) {
        is_range_of(calendar, clues, number, span)
          and is_exact(calendar, clues, number) == (span.first == span.last)
      }
  }
}

// The clues, once the collector has noted a puzzle's day.
pub spec fn noting(clues: [Clue], number: Number, day: Day) -> [Clue] {
  clues + [Clue { number, fact: :dated(Span { first: day, last: day }), line: 0 }]
}

pub spec fn becomes_exact(
  calendar: Calendar,
  clues: [Clue],
  number: Number,
  day: Day,
  scan: Int,
) -> Bool {
  not is_exact(calendar, clues, scan) and is_exact(calendar, noting(clues, number, day), scan)
}

pub spec fn are_rising(listed: [Day]) -> Bool {
  every i in 1..listed.size { listed[i - 1] < listed[i] }
}

spec fn has_over_six_days(calendar: Calendar, clues: [Clue], number: Int) -> Bool {
  any seven: List<Day> {
    seven.size == 7
      and are_rising(seven)
      and every day in seven { could_be_on(calendar, clues, number, day) }
  }
}

// Just the days that the clues allow are listed, in order. Noting one causes no conflict, and makes
// as many of these scans exact as it says.
pub spec fn are_findings_of(
  calendar: Calendar,
  clues: [Clue],
  scans: [Number],
  number: Number,
  findings: Findings,
) -> Bool {
  opaque
  match findings {
    :listed(found) => found.size <= 6
      and are_rising(found.map(finding => finding.day))
      and (every day: Day {
        could_be_on(calendar, clues, number, day) == any finding in found { finding.day == day }
      })
      and every finding in found {
        can_all_be_true(calendar, noting(clues, number, finding.day))
          and finding.settles
            == scans.count(scan => becomes_exact(calendar, clues, number, finding.day, scan))
      }
    :some_day(span) =>
      is_range_of(calendar, clues, number, span) and has_over_six_days(calendar, clues, number)
  }
}

// Returns none if the clues conflict.
pub fn ranges_by(calendar: Calendar, clues: [Clue]) -> Ranges? {
  claim (result is not none) == can_all_be_true(calendar, clues)
  claim if result is some(found) { are_ranges_by(calendar, clues, found) }

  in_order = evidence.sorted(clues)
  prove every history: History {
    explains(calendar, history, in_order) == explains(calendar, history, clues)
  }

  spans = try counting.narrow(calendar, in_order)
  var ranges: Ranges = Map()
  for i, clue in in_order {
    invariant every number: Number {
      ranges.has(number) == mentions(in_order[..i], number)
        and if ranges.get(number) is some(span) { is_range_of(calendar, clues, number, span) }
    }

    ranges[clue.number] = spans[i]
  }

  ranges
}

// A dated example that's on no line of the notes.
pub fn dated_clue(number: Number, first: Day, last: Day) -> Clue {
  Clue { number, fact: :dated(Span { first, last }), line: 0 }
}

// Returns the days that the clues allow a puzzle, or none if there are too many to list. A day
// inside its range may be ruled out by a hint on another puzzle, so each is found by a new count.
fn allowed_days(calendar: Calendar, clues: [Clue], number: Number, range: Span) -> List<Day>? {
  proved require is_range_of(calendar, clues, number, range)
  claim if result is some(listed) {
    listed.size <= 6
      and are_rising(listed)
      and every day: Day { listed.has(day) == could_be_on(calendar, clues, number, day) }
  } else {
    has_over_six_days(calendar, clues, number)
  }

  var found: List<Day> = [range.first], day = range.first
  while day < range.last {
    invariant 1 <= found.size <= 6 and are_rising(found) and found[found.size - 1] == day
    invariant every other: Day {
      found.has(other) == (other <= day and could_be_on(calendar, clues, number, other))
    }

    prove are_rising(found + [range.last])
    if found.size == max_listed_days { return none }

    later = ranges_by(calendar, clues + [dated_clue(number, day + 1, range.last)])
      else panic("the last day of a range is allowed")
    day = later[number].first
    found.push(day)
  }

  found
}

fn finding_on(
  calendar: Calendar,
  clues: [Clue],
  open: [Number],
  number: Number,
  day: Day,
) -> Finding {
  proved require every scan in open { not is_exact(calendar, clues, scan) }
  claim result.day == day and can_all_be_true(calendar, noting(clues, number, day))
  claim result.settles == open.count(scan => becomes_exact(calendar, clues, number, day, scan))

  ranges =
    ranges_by(calendar, clues + [dated_clue(number, day, day)]) else panic("the day is allowed")
  Finding { day, settles: open.count(scan => ranges[scan].is_one_day()) }
}

// `range` is the puzzle's own, and `open` has the puzzle of each scan that isn't exact yet.
pub fn of(
  calendar: Calendar,
  clues: [Clue],
  open: [Number],
  number: Number,
  range: Span,
) -> Findings {
  proved require is_range_of(calendar, clues, number, range)
  proved require every scan in open { not is_exact(calendar, clues, scan) }
  claim are_findings_of(calendar, clues, open, number, result)

  allowed = allowed_days(calendar, clues, number, range) else return :some_day(range)
  :listed(allowed.map(day => finding_on(calendar, clues, open, number, day)))
}
