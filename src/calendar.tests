import ./helpers { period, span }

// Lists the days of the month, with a ! after each that surely had a puzzle.
fn listed(schedule: Schedule, printed: [Text] = []) -> Text {
  schedule.calendar(printed.map(text => span(text).first)).issues
    .map(issue => "{days.date_of(issue.day).day}{if issue.is_sure { "!" } else { "" }}")
    .join(" ")
}

test "publishing days can change, and periods can overlap or come in any order" {
  periods = [period("mon-sat", "1930-03-13..1930-03-17"), period("wed/sat", "1930-03..1930-03-15")]
  expect listed(Schedule { periods }) == "1 5 8 12 13 14 15 17"
  expect listed(Schedule {}) == ""
}

test "breaks are left out, once or every year" {
  schedule = Schedule {
    periods: [period("mon-sat", "1930-12-22..1930-12-31"), period("fri", "1931-12-18..1931-12")],
    breaks: [:yearly(12, 25), :once(span("1930-12-27..1930-12-30"))],
  }

  expect listed(schedule) == "22 23 24 26 31 18"
}

test "an issue is only sure where the calendar is complete and not in doubt" {
  schedule = Schedule {
    periods: [period("mon-sat", "1930-03-03..1930-03-10")],
    complete: [span("1930-03-04..1930-03-09")],
    doubtful: [:once(span("1930-03-06"))],
  }

  expect listed(schedule) == "3 4! 5! 6 7! 8! 10"

  calendar = schedule.calendar()
  expect calendar.sure_between(1, 5) == 2
  expect calendar.sure_between(-1, 7) == 4
  expect calendar.sure_between(2, 2) == 0

  sunday = span("1930-03-09").first
  expect calendar.last_until(sunday) == 5 and calendar.first_from(sunday) == 6
}

test "a printed day that the schedule lacks is added as doubtful, and no other day changes" {
  schedule = Schedule {
    periods: [period("mon-sat", "1930-03-03..1930-03-10")],
    breaks: [:once(span("1930-03-05..1930-03-06"))],
    complete: [span("1930")],
    doubtful: [:yearly(3, 7)],
  }

  expect listed(schedule) == "3! 4! 7 8! 10!"
  expect listed(schedule, ["1930-03-04", "1930-03-07"]) == "3! 4! 7 8! 10!"
  expect listed(schedule, ["1930-03-09", "1930-03-05", "1930-03-09"]) == "3! 4! 5 7 8! 9 10!"
  expect listed(schedule, ["1930-03-20", "1930-02-26"]) == "26 3! 4! 7 8! 10! 20"
}
