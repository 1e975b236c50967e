import ./helpers { appeared, dated, march, on_weekday }

// Returns each day of the month that the puzzle may have, with how many scans it would settle.
fn outcome(calendar: Calendar, clues: [Clue], open: [Number], number: Number) -> Text {
  ranges = ranges_by(calendar, clues) else panic("the clues conflict")
  match of(calendar, clues, open, number, ranges[number]) {
    :listed(found) => found.map(one => "{days.date_of(one.day).day}:{one.settles}").join(" ")
    :some_day(span) => span.describe()
  }
}

test "a finding settles the scans on the side that has no day to spare" {
  clues = [
    dated(10, "1930-03-03"),
    appeared(11),
    appeared(12),
    appeared(13),
    dated(14, "1930-03-08"),
  ]
  expect outcome(march(), clues, [11, 11, 12, 13], 12) == "5:3 6:2"
}

test "a day is left out if a hint on another puzzle rules it out" {
  clues = [appeared(10), on_weekday(12, "mon")]
  expect outcome(march(is_complete: true), clues, [10, 12], 10) == "7:2 14:2 21:2 28:2"
}

test "six days are listed, and seven are only a range" {
  start = [dated(10, "1930-03-03"), appeared(11)]
  expect outcome(march(), start + [dated(12, "1930-03-11")], [11], 11) == "4:1 5:1 6:1 7:1 8:1 10:1"
  expect outcome(march(), start + [dated(12, "1930-03-12")], [11], 11) == "1930-03-04 to 1930-03-11"
}
