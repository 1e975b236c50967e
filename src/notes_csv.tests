const papers_text = """
  paper Echo
  days mon-sat 1930
  paper Courier
  days mon-sat 1930
  run daily
  run prize
  solution-lag 6
  """

pub const header = "file,paper,run,number,date,weekday,solution,solution_day\n"

pub fn notes_in(text: Str) -> List<Note> { parse(text, papers.parse(papers_text)) }

pub fn mistakes_in(text: Str) -> List<Text> {
  _ = notes_in(text) catch e { return e.mistakes.map(each => "{each.line}: {each.message}") }
  []
}

test "a spreadsheet's file is read, with columns in any order" {
  notes =
    notes_in("\u{feff}Number;Paper;File;Solution day;Comment\r\n;;;;\r\n7;Echo;;yesterday;torn\r\n")
  expect notes == [
    Note { line: 3, run: 0, number: 7, solution: 6, place: :puzzle(7), solution_day: :yesterday },
  ]
}

test "every mistake is reported with its line" {
  rows = """
    a,Ecko
    b,Echo,daily
    c,Echo,,"1,2"
    d,Echo,,1,3/4/1930
    e,Echo,,1,,someday
    f,Echo,,1,,,2
    g,Echo,,5,,,3,yesterday
    h,Echo,,,,,,sat
    i,Echo,,0,,,previous
    j,Echo,,5,,,,soon
    ../k,Echo
    Notes.csv,Echo
    ,Courier,,5,1930
    l,Echo,,,,,,,extra
    m,Echo
    m,Echo
    n,Echo,,99999999999999999999
    "o,Echo
    """
  expect mistakes_in(header + rows) == [
    `2: expected a paper that's in papers.txt, but found "Ecko"`,
    `3: expected one of that paper's runs, but found "daily"`,
    `4: expected a puzzle's number, but found "1,2"`,
    `5: expected a date such as 1930-03-04, 1930-03, 1930 or 1930-03-04..1931, but found "3/4/1930"`,
    `6: expected a weekday, but found "someday"`,
    `7: No. 2 can't be solved before it has appeared`,
    `8: No. 3 can't have appeared the day before No. 5`,
    `9: the puzzle or its solution needs a number`,
    `10: No. 0 has no previous puzzle`,
    `11: expected yesterday, a weekday or a date, but found "soon"`,
    `12: expected a scan's path inside the folder, but found "../k"`,
    `13: expected a scan's path inside the folder, but found "Notes.csv"`,
    `14: a row with no file needs a paper, a number, and a run if there's a choice`,
    `15: there are more cells than columns`,
    `17: m already has a note`,
    `18: expected a puzzle's number, but found "99999999999999999999"`,
    `19: a quote isn't closed`,
  ]
}
