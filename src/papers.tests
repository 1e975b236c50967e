import ./helpers { period, span }

fn mistakes_in(text: Str) -> List<Text> {
  _ = parse(text) catch e { return e.mistakes.map(each => "{each.line}: {each.message}") }
  []
}

test "a paper with one run" {
  text = """
    # From the library's microfilm
    paper Daily Courier
      days mon, wed 1925-07-30 .. 1929
      DAYS\tmon-sat 1930..1939  # It went daily.
      break 1926-05-04..1926-05-17
      break every 02-29
      complete 1930
      doubtful every 12-26
    """
  schedule = Schedule {
    periods: [period("mon/wed", "1925-07-30..1929"), period("mon-sat", "1930..1939")],
    breaks: [:once(span("1926-05-04..1926-05-17")), :yearly(2, 29)],
    complete: [span("1930")],
    doubtful: [:yearly(12, 26)],
  }

  expect parse(text) == [Run { paper: "Daily Courier", schedule, line: 2 }]
}

test "runs share the lines before the first of them, and no others" {
  runs = parse("""
    paper Courier
    break 1926
    run daily
    days mon-sat 1925..1939
    run prize
    days sun 1930
    solution-lag 2
    paper Echo
    days sat 1931
    """)
  expect runs.map(run => run.title()) == ["Courier (daily)", "Courier (prize)", "Echo"]
  expect runs.map(run => run.schedule.breaks.size) == [1, 1, 0]
  expect runs.map(run => run.schedule.periods.size) == [1, 1, 1]
  expect runs.map(run => run.solution_lag) == [1, 2, 1]
}

test "a file from Windows is read" {
  expect parse("\u{feff}paper Echo\r\ndays sat 1931\r\n").map(run => run.title()) == ["Echo"]
}

test "every mistake is reported with its line" {
  text = """
    days sat 1931
    paper ../Echo
    days sat
    days 1931
    brake 1931
    break every 02-30
    solution-lag -1
    paper Courier
    paper COURIER
    run [a]
    """
  expect mistakes_in(text) == [
    "1: expected a `paper` line first",
    "2: expected a name with no slash, square bracket or leading dot",
    "3: expected a date such as 1930-03-04, 1930-03, 1930 or 1930-03-04..1931",
    "4: expected weekdays and dates, as in `days mon-sat 1925..1939`",
    "5: expected paper, run, days, break, complete, doubtful or solution-lag",
    "6: expected a month and a day, as in `every 12-25`",
    "7: -1 is out of range",
    "9: \"COURIER\" is listed twice",
    "10: expected a name with no slash, square bracket or leading dot",
  ]
}

test "no date here takes the mark of a printed one" {
  keyword = each("days mon-sat", "break", "complete", "doubtful")
  date = each("1930-12-25!", "1930..1930-12-25!", "1930-12-25!..1931")
  expect mistakes_in("paper Echo\n{keyword} {date}\nbreak every 12-25!")
    == ["2: expected {days.span_forms}", "3: expected a month and a day, as in `every 12-25`"]
}

test "a run needs publishing days" {
  expect mistakes_in("paper Echo\nrun a\ndays sat 1931\nrun b")
    == ["4: Echo (b) has no `days` line"]
}

test "no text makes it panic" (keyword: Text, rest: Text) {
  _ = mistakes_in("paper a\n{keyword} {rest}\ndays {rest}\nbreak every {rest}")
}

test "an unindented line is reported in order with the other mistakes, and only once" {
  text = """
    paper Echo
    run a
    days sat 1931
    rnu b
      days sat
    """
  expect mistakes_in(text) == [
    "3: indent this line further than its `run` line, or move it above the first run",
    "4: expected paper, run, days, break, complete, doubtful or solution-lag",
    "5: expected {days.span_forms}",
  ]
}

table Indent    | text: Str  | width: Int {
  flush         | ""         | 0
  two           | "  "       | 2
  eight         | "        " | 8
  tab           | "\t"       | 8
  space_and_tab | " \t"      | 9
}

data RunLayout { heading: Indent, lines: [Indent?; 2] }

// Each `break` is for the year of its line's number, which shows the runs that it has reached.
test "in any layout, a line is its run's, unless it breaks the pattern of indented runs" (
  layouts: [[RunLayout; 2]; 2],
  elsewhere: Indent,
) {
  var lines = List<Text>(), refused = List<Int>(), breaks = List<List<Dates>>()
  for paper, runs in layouts {
    lines.extend(["{elsewhere.text}paper {paper}", "{elsewhere.text}days sat 1931"])
    var is_indented = false, not_indented = List<Int>()
    for run, layout in runs {
      lines.push("{layout.heading.text}Run {run}")
      var own = List<Dates>()
      for drawn in layout.lines {
        indent = drawn else {
          lines.extend(["{elsewhere.text}# a comment", "{elsewhere.text}"])
          continue
        }

        year = (lines.size + 1).zero_pad(4)
        lines.push("{indent.text}break {year}")
        own.push(:once(span(year)))
        if indent.width > layout.heading.width {
          is_indented = true
        } else {
          not_indented.push(lines.size)
        }
      }

      breaks.push(own)
    }

    if is_indented { refused.append(not_indented) }
  }

  parsed = parse(lines.join("\n")) catch e {
    expect e.mistakes.map(mistake => mistake.line) == refused
    return
  }

  expect refused == []
  expect parsed.map(run => run.schedule.breaks) == breaks
}
