import ./calendar { Issue, Schedule }
import ./evidence { Fact }
import ./helpers { appeared, dated, march, on_weekday, period, span, weekdays }

// Returns the days of the month that are left for each clue.
fn narrowed(calendar: Calendar, clues: [Clue]) -> Text? {
  spans = try narrow(calendar, clues)
  spans.map(range => "{days.date_of(range.first).day}-{days.date_of(range.last).day}").join(" ")
}

test "counts that agree give an exact date" {
  clues = [dated(10, "1930-03-06"), appeared(13), dated(15, "1930-03-12")]
  expect narrowed(march(), clues) == "6-6 10-10 12-12"
}

test "a spare publishing day leaves a range" {
  clues = [dated(10, "1930-03-06"), appeared(12), dated(15, "1930-03-13")]
  expect narrowed(march(), clues) == "6-6 8-10 13-13"
  expect narrowed(march(is_complete: true), clues) is none
}

test "one example only pins its neighbors if the calendar is complete" {
  clues = [appeared(8), dated(10, "1930-03-06"), appeared(13)]
  expect narrowed(march(), clues) == "1-4 6-6 10-31"
  expect narrowed(march(is_complete: true), clues) == "4-4 6-6 10-10"
}

test "a weekday hint also narrows the neighbors" {
  clues = [dated(10, "1930-03-06"), appeared(11), on_weekday(12, "sat"), dated(15, "1930-03-13")]
  expect narrowed(march(), clues) == "6-6 7-7 8-8 13-13"
}

test "yesterday's solution rules out a Monday, and a skipped day" {
  yesterday = Clue { number: 12, fact: :day_after_previous, line: 1 }
  clues = [dated(10, "1930-03-06"), appeared(11), yesterday, dated(15, "1930-03-13")]
  expect narrowed(march(), clues) == "6-6 7-7 8-8 13-13"
}

test "yesterday counts in full when no other clue is about the previous puzzle" {
  calendar = Schedule {
    periods: [period("mon-sat", "1930-03")],
    complete: [span("1930")],
    doubtful: [:once(span("1930-03-05"))],
  }.calendar()

  // No 11 was on the 4th, so No 12 can't have waited until the 6th.
  yesterday = Clue { number: 12, fact: :day_after_previous, line: 1 }
  expect narrowed(calendar, [dated(10, "1930-03-03"), yesterday]) == "3-3 5-5"
}

test "the highest number doesn't overflow the count" {
  expect narrowed(march(), [dated(0, "1930-03-06"), appeared(1 << 56)]) is none
}

type Small = Int where 0 <= it <= 3
type Offset = Int where 0 <= it <= 10
type Hint = nothing | between(Offset, Small) | monday_or_friday | midweek | yesterday
type DayKind = closed | possible | sure

fn fact_for(hint: Hint) -> Fact {
  match hint {
    :nothing => :appeared
    :between(first, more) => :dated(Span { first, last: first + more })
    :monday_or_friday => :on_weekday(weekdays("mon/fri"))
    :midweek => :on_weekday(weekdays("tue-thu"))
    :yesterday => :day_after_previous
  }
}

// Whether the hint is true, if puzzle n appeared on `history[n]`.
fn is_true(hint: Hint, history: [Int], n: Int) -> Bool {
  day = history.get(n) else return false
  match hint {
    :nothing => true
    :between(first, more) => first <= day <= first + more
    :monday_or_friday => days.date_of(day).weekday() is 1 | 5
    :midweek => days.date_of(day).weekday() is 2..=4
    :yesterday => history.get(n - 1) == day - 1
  }
}

// Lists every history that the paper could have had, as the days on which it had a puzzle.
fn histories(kinds: [DayKind]) -> List<List<Int>> {
  var found: List<List<Int>> = [[]]
  for day, kind in kinds {
    longer = found.map(history => history + [day])
    found = match kind {
      :closed => found
      :possible => found + longer
      :sure => longer
    }
  }

  found
}

fn compare_with_histories(kinds: [DayKind], hints: [(Small, Hint)], mentions_previous: Bool) {
  var calendar = Calendar.new(), clues = List<Clue>()
  for day, kind in kinds {
    if kind is not :closed { calendar.add(Issue { day, is_sure: kind is :sure }) }
  }

  for (step, hint) in hints {
    clues.push(Clue { number: 10 + step, fact: fact_for(hint), line: 1 })
    if hint is :yesterday and mentions_previous { clues.push(appeared(9 + step)) }
  }

  clues = evidence.sorted(clues)
  var possible = List<List<Int>>()
  for history in histories(kinds) {
    for start in -3..history.size {
      if hints.all(((step, hint)) => is_true(hint, history, start + step)) {
        possible.push(clues.map(clue => history[start + clue.number - 10]))
      }
    }
  }

  spans = narrow(calendar, clues)
  expect (spans is none) == possible.is_empty()
  for i, range in spans else [] {
    expect possible.map(dates => dates[i]).min() == range.first
    expect possible.map(dates => dates[i]).max() == range.last
  }
}

test "the ranges are those found by trying every history" (
  kinds: [DayKind; 11],
  hints: [(Small, Hint); 3],
  mentions_previous: Bool,
) {
  compare_with_histories(kinds, hints, mentions_previous)
}

// Random clues seldom agree, so this tries all the pairs that a five-day calendar has room for.
test "so are those of any two clues, in any short calendar" {
  var calendars: List<List<DayKind>> = [[]]
  for _ in 0..5 {
    calendars = calendars.flat_map(kinds => DayKind.all.map(kind => kinds + [kind]))
  }

  first = each(Hint.between(0, 0), :between(1, 1), :yesterday)
  second = each(Hint.nothing, :between(3, 1), :monday_or_friday, :yesterday)
  for kinds in calendars {
    for step in 0..=3 {
      compare_with_histories(kinds, [(0, first), (step, second)], false)
    }
  }
}
