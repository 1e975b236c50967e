// Turns the notes into clues, and the runs' dates into a verdict on each note.
part proofs/dating

import ./calendar { Calendar, Schedule, is_calendar_of }
import ./conflicts { Conflict }
import ./counting
import ./days { Day, Span }
import ./evidence { Clue, Number }
import ./histories { History, is_range_of }
import ./notes { Note, OddLag }
import ./papers { Run }
import ./runs { is_disputed }

pub type Undated =
  | no_run
  | no_evidence
  | off_calendar
  | disputed
  | disputed_solution_day(Number)
  | unplaced(OddLag)

pub fn Undated.reason(self) -> Text {
  match self {
    :no_run => "its note doesn't say which paper or run it's from"
    :no_evidence => "its note has no number or date"
    :off_calendar => "its date and weekday fit no publishing day"
    :disputed => "it's caught in a conflict"
    :disputed_solution_day(solved) =>
      "its solution_day is about No {solved}, which is caught in a conflict"
    :unplaced(odd) => odd.reason()
  }
}

pub type Verdict = dated(Span) | undated(Undated)

pub fn Verdict.dates(self) -> Span? {
  if self is :dated(span) { span } else { none }
}

pub data RunConflict { run: Size, conflict: Conflict }

// There's a verdict for each note, in the notes' order.
pub data Dating { verdicts: List<Verdict>, conflicts: List<RunConflict> }

// Whether this is one of the things that the note says.
pub spec fn says(note: Note, clue: Clue) -> Bool {
  if note.place is not :puzzle(_) or clue.line != note.line { return false }

  is_own = note.place == :puzzle(clue.number)
  is_solved = note.solution == clue.number
  match clue.fact {
    :appeared => is_own or is_solved
    :dated(span) =>
      (is_own and note.date?.span() == span) or (is_solved and note.solution_day == :dated(span))
    :on_weekday(weekdays) => (is_own and note.weekday == weekdays)
      or (is_solved and note.solution_day == :on_weekday(weekdays))
    :day_after_previous => is_own and note.solution is not none and note.solution_day == :yesterday
  }
}

pub spec fn is_said(all_notes: [Note], run: Int, clue: Clue) -> Bool {
  any note in all_notes { note.run == run and says(note, clue) }
}

// The calendar comes from the run's schedule, and the printed days of just its own notes.
pub spec fn is_run_calendar(
  schedule: Schedule,
  all_notes: [Note],
  run: Int,
  calendar: Calendar,
) -> Bool {
  printed = all_notes.filter(note => note.run == run).filter_map(note => note.printed_day())
  is_calendar_of(schedule, printed, calendar)
}

// What one run's dates are worked out from.
pub spec data Grounds { calendar: Calendar, clues: [Clue], conflicts: [Conflict], trusted: [Clue] }

// The calendar is the run's own, the clues are just what its notes say, and the conflicts are the
// ones that are reported for it.
pub spec fn are_grounds_of(
  schedule: Schedule,
  all_notes: [Note],
  run: Int,
  reported: [RunConflict],
  grounds: Grounds,
) -> Bool {
  opaque
  is_run_calendar(schedule, all_notes, run, grounds.calendar)
    and (every clue: Clue { grounds.clues.has(clue) == is_said(all_notes, run, clue) })
    and runs.are_conflicts_of(grounds.calendar, grounds.clues, grounds.conflicts)
    and runs.are_undisputed(grounds.clues, grounds.conflicts, grounds.trusted)
    and grounds.conflicts == conflicts_in(reported, run)
}

pub spec fn conflicts_in(reported: [RunConflict], run: Int) -> [Conflict] {
  reported.filter(found => found.run == run).map(found => found.conflict)
}

// Its printed date needs no lag, and it has no `solution_day` to be lost without one.
pub spec fn can_do_without_lag(note: Note) -> Bool {
  note.date is some(:printed(_)) and note.solution_day is none
}

// Its `solution_day` gives a weekday or a date for a puzzle that a conflict covers.
pub spec fn has_disputed_solution_day(found: [Conflict], note: Note) -> Bool {
  note.solution_day is some(:on_weekday(_) | :dated(_))
    and note.solution is some(solved)
    and conflicts.is_covered(found, solved, solved)
}

// A note that's in dispute, even just by its `solution_day`, has no dates. Nor has one that needs
// to be placed first. Any other has the range of its day's puzzle, or else goes by its own date.
pub spec fn are_dates_of(grounds: Grounds, note: Note, dates: Span?) -> Bool {
  opaque
  if note.place is :unplaced(_) and not can_do_without_lag(note) { return dates is none }

  :puzzle(number) = note.place else return are_own_dates(grounds.calendar, note, dates)
  if is_disputed(grounds.conflicts, note.line, number) { return dates is none }
  if has_disputed_solution_day(grounds.conflicts, note) { return dates is none }

  dates is some(span) and is_range_of(grounds.calendar, grounds.trusted, number, span)
}

spec fn suits(note: Note, day: Day) -> Bool {
  note.date?.span() is some(span)
    and span.first <= day <= span.last
    and if note.weekday is some(weekdays) { days.falls_on(day, weekdays) }
}

// The range runs from the first issue that suits the note's date and weekday to the last.
spec fn are_own_dates(calendar: Calendar, note: Note, dates: Span?) -> Bool {
  span = dates else return every issue in calendar.issues { not suits(note, issue.day) }
  (any issue in calendar.issues { issue.day == span.first and suits(note, issue.day) })
    and (any issue in calendar.issues { issue.day == span.last and suits(note, issue.day) })
    and every issue in calendar.issues {
      if suits(note, issue.day) { span.has(issue.day) }
    }
}

// What a note says about the day of its own clipping, on which puzzle `number` appeared.
fn own_clues(note: Note, number: Number) -> List<Clue> {
  line = note.line
  var clues: List<Clue> = [Clue { number, fact: :appeared, line }]
  if note.date is some(date) { clues.push(Clue { number, fact: :dated(date.span()), line }) }
  if note.weekday is some(weekdays) {
    clues.push(Clue { number, fact: :on_weekday(weekdays), line })
  }

  clues
}

fn clues_of(note: Note) -> List<Clue> {
  claim every clue: Clue { result.has(clue) == says(note, clue) }

  :puzzle(own) = note.place else return []
  var clues = own_clues(note, own)
  number = note.solution else return clues
  line = note.line
  clues.push(Clue { number, fact: :appeared, line })
  day = note.solution_day else return clues
  clues.push(match day {
    :yesterday => Clue { number: own, fact: :day_after_previous, line }
    :on_weekday(weekdays) => Clue { number, fact: :on_weekday(weekdays), line }
    :dated(span) => Clue { number, fact: :dated(span), line }
  })

  clues
}

pub fn calendar_of_run(schedule: Schedule, all_notes: [Note], run: Size) -> Calendar {
  claim is_run_calendar(schedule, all_notes, run, result)

  printed = all_notes.filter(note => note.run == run).filter_map(note => note.printed_day())
  schedule.calendar(printed)
}

pub fn clues_in_run(all_notes: [Note], run: Size) -> List<Clue> {
  claim evidence.in_order(result)
  claim every clue: Clue { result.has(clue) == is_said(all_notes, run, clue) }

  evidence.sorted(all_notes.filter(note => note.run == run).flat_map(note => clues_of(note)))
}

// A note with no place in the count only has its own date and weekday to go by.
fn date_alone(calendar: Calendar, note: Note) -> Verdict {
  claim are_own_dates(calendar, note, result.dates())

  if note.date is none { return :undated(:no_evidence) }

  clues = evidence.sorted(own_clues(note, 0))

  prove every at, issue in calendar.issues {
    if suits(note, issue.day) { histories.could_be_on(calendar, clues, 0, issue.day) }
  } by {
    prove histories.explains(calendar, History { first: 0, positions: [at] }, clues)
  }

  spans = counting.narrow(calendar, clues) else return :undated(:off_calendar)
  :dated(spans[0])
}

// The range of each trusted clue, by its line and number.
type Spans = Map<(Int, Int), Span>

// `number` is the note's place, or the puzzle that it solves. The note gives a clue that each of
// those appeared, and `runs.date_run` trusts every clue that isn't disputed. So nothing but a
// dispute can leave one without a range.
fn range_unless_disputed(spans: Spans, note: Note, number: Number) -> Span? {
  spans.get((note.line, number))
}

fn date_by_count(spans: Spans, note: Note, number: Number) -> Verdict {
  span = range_unless_disputed(spans, note, number) else return :undated(:disputed)

  // A "yesterday" is a clue about the note's own puzzle, so it's been counted.
  if note.solution_day is some(:on_weekday(_) | :dated(_))
      and note.solution is some(solved)
      and range_unless_disputed(spans, note, solved) is none {
    return :undated(:disputed_solution_day(solved))
  }

  :dated(span)
}

// A printed date needs no lag. But a `solution_day` isn't counted while its note is unplaced, and
// would be dropped without a word if the scan were filed.
fn can_stand_alone(note: Note) -> Bool {
  note.printed_day() is not none and note.solution_day is none
}

fn verdict_on(calendar: Calendar, spans: Spans, note: Note) -> Verdict {
  match note.place {
    :puzzle(number) => date_by_count(spans, note, number)
    :unplaced(_) if can_stand_alone(note) => date_alone(calendar, note)
    :unplaced(odd) => :undated(:unplaced(odd))
    :unknown => date_alone(calendar, note)
  }
}

// Gives its verdict to each note in this run, and returns the run's conflicts.
fn date_notes(
  schedule: Schedule,
  all_notes: [Note],
  run: Size,
  edit verdicts: List<Verdict>,
) -> List<RunConflict> {
  proved require verdicts.size == all_notes.size
  claim verdicts.size == all_notes.size
  claim every index, note in all_notes {
    note.run == run or verdicts[index] == (old verdicts)[index]
  }

  claim every found in result { found.run == run }
  claim is_run_dated(schedule, all_notes, run, result, verdicts)

  calendar = calendar_of_run(schedule, all_notes, run)
  clues = clues_in_run(all_notes, run)
  dated = runs.date_run(calendar, clues)
  spec grounds = Grounds { calendar, clues, conflicts: dated.conflicts, trusted: dated.trusted }

  var spans: Spans = Map()
  for i, clue in dated.trusted {
    invariant every done in dated.trusted[..i] { spans.has((done.line, done.number)) }
    invariant every key: (Int, Int) {
      if spans.get(key) is some(span) {
        is_range_of(calendar, dated.trusted, key.1, span)
          and not is_disputed(dated.conflicts, key.0, key.1)
      }
    }

    spans[(clue.line, clue.number)] = dated.spans[i]
  }

  for index, note in all_notes {
    invariant every at in 0..all_notes.size {
      if at < index and all_notes[at].run == run {
        are_dates_of(grounds, all_notes[at], verdicts[at].dates())
      } else {
        verdicts[at] == (old verdicts)[at]
      }
    }

    if note.run != run { continue }
    prove if note.place is :puzzle(number) {
      clues.has(Clue { number, fact: :appeared, line: note.line })
    }

    prove if note.place is :puzzle(_) and note.solution is some(number) {
      clues.has(Clue { number, fact: :appeared, line: note.line })
    }

    verdicts[index] = verdict_on(calendar, spans, note)
  }

  found = dated.conflicts.map(conflict => RunConflict { run, conflict })
  prove are_grounds_of(schedule, all_notes, run, found, grounds)
  found
}

pub spec fn is_run_dated(
  schedule: Schedule,
  all_notes: [Note],
  run: Int,
  reported: [RunConflict],
  verdicts: [Verdict],
) -> Bool {
  opaque
  verdicts.size == all_notes.size and any grounds: Grounds {
    are_grounds_of(schedule, all_notes, run, reported, grounds) and every index, note in all_notes {
      if note.run == run { are_dates_of(grounds, note, verdicts[index].dates()) }
    }
  }
}

pub fn date_all(all_runs: [Run], all_notes: [Note]) -> Dating {
  claim result.verdicts.size == all_notes.size
  claim every run, details in all_runs {
    is_run_dated(details.schedule, all_notes, run, result.conflicts, result.verdicts)
  }

  // No run is guessed.
  claim every index, note in all_notes {
    (note.run is some(run) and run < all_runs.size) or result.verdicts[index] == :undated(:no_run)
  }

  claim every found in result.conflicts { found.run < all_runs.size }
  claim terminates

  var verdicts = List.filled(all_notes.size, Verdict.undated(:no_run))
  var found = List<RunConflict>()
  for run, details in all_runs {
    invariant verdicts.size == all_notes.size and every each in found { each.run < run }

    // The runs that are done stay dated.
    invariant every done in 0..run {
      is_run_dated(all_runs[done].schedule, all_notes, done, found, verdicts)
    }

    spec had = verdicts
    more = date_notes(details.schedule, all_notes, run, edit verdicts)
    prove every done in 0..=run {
      is_run_dated(all_runs[done].schedule, all_notes, done, found + more, verdicts)
    } by {
      if done < run {
        run_stays_dated(
          all_runs[done].schedule,
          all_notes,
          done,
          found,
          found + more,
          had,
          verdicts,
        )
      } else {
        run_stays_dated(details.schedule, all_notes, run, more, found + more, verdicts, verdicts)
      }
    }

    found.append(more)
  }

  Dating { verdicts, conflicts: found }
}
