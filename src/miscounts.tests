import ./calendar { Schedule }
import ./helpers { dated, march, on_weekday, period, span }

// Returns the lines of each pair of examples, and what's wrong with them.
fn faults(calendar: Calendar, clues: [Clue]) -> Text {
  find(calendar, clues).map(pair => "{pair.earlier.line}-{pair.later.line} {pair.fault}").join(", ")
}

test "a calendar is short of any publishing days, but only over by sure ones" {
  clues = [dated(1, "1930-03-03"), dated(5, "1930-03-04"), dated(6, "1930-03-10")]
  expect faults(march(), clues) == "1-5 short(3)"
  expect faults(march(is_complete: true), clues) == "1-5 short(3), 5-6 over(4)"
}

test "a doubtful day mends a calendar that's over" {
  clues = [dated(1, "1930-03-03"), dated(3, "1930-03-06")]
  var schedule = Schedule { periods: [period("mon-sat", "1930")], complete: [span("1930")] }
  expect faults(schedule.calendar(), clues) == "1-3 over(1)"

  schedule.doubtful.push(:once(span("1930-03-04..1930-03-05")))
  expect faults(schedule.calendar(), clues) == ""
}

test "dates that are out of order aren't counted between" {
  expect faults(march(), [dated(1, "1930-03-05"), dated(9, each("1930-03-04", "1930-03-05"))])
    == "1-9 out_of_order"
}

test "examples are in order of number, date and line" {
  clues = [(7, "1930-03-05"), (4, "1930-03-04"), (6, "1930-03-05"), (5, "1930-03-04")].map(
    ((line, date)) => Clue { ..dated(2, date), line }
  )
  expect faults(march(), [dated(3, "1930-03-05")] + clues) == "5-6 two_dates, 7-3 out_of_order"
}

// The 9th was a Sunday.
test "hints, ranges and days without a puzzle are passed over" {
  between = each(
    on_weekday(2, "sun"),
    dated(2, "1930-03-09"),
    dated(2, "1930-03-08..1930-03-09"),
    dated(2, "1931-01-01"),
  )
  expect faults(march(), [dated(1, "1930-03-03"), between, dated(4, "1930-03-05")])
    == "1-4 short(1)"
}
