import ./notes_csv

const papers_text = """
  paper Echo
  days mon-sat 1930-03
  paper Courier
  run old
  days mon-sat 1930-03-01..1930-03-15
  run new
  days mon-sat 1930-03-16..1930-03-31
  """

// Returns the days of the month that are left for each row, or why it has none.
fn verdicts(rows: Str) -> Text {
  all_runs = papers.parse(papers_text)
  text = "file,paper,run,number,date,weekday,solution,solution_day\n" + rows.replace(" ", "\n")
  date_all(all_runs, notes_csv.parse(text, all_runs)).verdicts
    .map(verdict => match verdict {
      :dated(span) => "{days.date_of(span.first).day}-{days.date_of(span.last).day}"
      :undated(why) => "{why}"
    })
    .join(" ")
}

// There's one publishing day to spare between these.
const examples = ",Echo,,10,1930-03-06 ,Echo,,15,1930-03-13 "

test "each kind of hint narrows a date" {
  expect verdicts(examples + "a,Echo,,12") == "6-6 13-13 8-10"
  expect verdicts(examples + "a,Echo,,12,,mon") == "6-6 13-13 10-10"
  expect verdicts(examples + "a,Echo,,12,,,,sat") == "6-6 13-13 10-10"
  expect verdicts(examples + "a,Echo,,12,,,,yesterday") == "6-6 13-13 8-8"
  expect verdicts(examples + "a,Echo,,12,,,11,1930-03-08") == "6-6 13-13 10-10"
  expect verdicts(examples + "a,Echo,,12 b,Echo,,15,,,12,sat") == "6-6 13-13 8-8 13-13"
}

test "Friday's solution may have appeared on Saturday or, after a skipped day, on Monday" {
  expect verdicts(examples + "a,Echo,,12,,,,fri") == "6-6 13-13 8-10"
}

test "a solution by itself is from the day of the next puzzle" {
  expect verdicts("a,Echo,,10,1930-03-06 b,Echo,,,,,9") == "6-6 6-6"
}

test "an unplaced solution has no dates, and its row neither dates nor disputes another" {
  hints = each("1930-03-10,,11", ",mon,11", ",,12,mon", ",,12,1930-03-10", "1930-03-31,,11")
  expect verdicts(examples + "a,Echo,,12,,,10 b,Echo,,,{hints}")
    .starts_with("6-6 13-13 8-10 unplaced")
}

test "two scans of one puzzle share their evidence" {
  expect verdicts(examples + "a,Echo,,12 b,Echo,,12,,sat") == "6-6 13-13 8-8 8-8"
}

test "runs are counted apart, and a conflict in one leaves the others alone" {
  rows = "a,Courier,old,9,1930-03-14 b,Courier,old,10 c,Courier,new,9,1930-03-20 d,Courier,new,10,1930-03-19"
  expect verdicts(rows) == "14-14 15-15 disputed disputed"
}

test "a clipping is held if what it says about a solution is in conflict" {
  expect verdicts(examples + "a,Echo,,20,,,15,1930-03-14") == "6-6 disputed disputed"
}

test "a clipping with no number goes by its own date" {
  expect verdicts("a,Echo,,,1930-03,sat b,Echo,,,1930-03-09 c,Echo,,,,sat d,Courier,,5")
    == "1-29 off_calendar no_evidence no_run"
}

test "a printed Sunday is open to its own run's notes, and needs a run" {
  rows = "a,Courier,old,,1930-03-09! b,Courier,old,,1930-03-09 c,Echo,,,1930-03-09"
  expect verdicts(rows) == "9-9 9-9 off_calendar"
  expect verdicts("a,Courier,,,1930-03-09! b,,,,1930-03-09! c,Courier,old,,1930-03-09")
    == "no_run no_run off_calendar"
}

test "a printed date doesn't lift its scan out of a conflict" {
  expect verdicts("a,Echo,,10,1930-03-09! b,Echo,,11,1930-03-02!") == "disputed disputed"
  expect verdicts(",Echo,,10,1930-03-06 a,Echo,,13,1930-03-09! ,Echo,,20,1930-03-04")
    == "disputed disputed disputed"

  // The mark adds no day for the puzzle before.
  expect verdicts("a,Echo,,10,1930-02-20!,,previous") == "disputed"
}

test "a printed date doesn't overrule its row's weekday" {
  expect verdicts("a,Echo,,10,1930-03-09!,sun b,Echo,,,1930-03-09!,sun") == "9-9 9-9"
  expect verdicts("a,Echo,,10,1930-03-09!,mon b,Echo,,,1930-03-09!,mon") == "disputed off_calendar"
}

test "an unplaced solution goes by its printed date, and only adds that day for the others" {
  odd = examples + "a,Echo,,12,,,10 "
  expect verdicts(odd + "b,Echo,,,1930-03-31!,,11") == "6-6 13-13 8-10 31-31"
  expect verdicts(odd + "b,Echo,,,1930-03-09!,,11 c,Echo,,13") == "6-6 13-13 8-10 9-9 9-11"
}

test "an unplaced solution's printed date doesn't hide that its solution_day isn't counted" {
  expect verdicts(examples + "a,Echo,,12,,,10 b,Echo,,,1930-03-31!,,11,{each("sat", "1930-03-08")}")
    .starts_with("6-6 13-13 8-10 unplaced")
}
