import ./helpers { span, weekdays }
import ./notes_csv { header, mistakes_in, notes_in }

data Gap { at: u8, name_has_space: Bool, cell_has_space: Bool }

test "the header is checked" {
  expect mistakes_in("") == ["1: expected a row of column names"]
  expect mistakes_in("file,number") == ["1: the columns file and paper are required"]
  expect mistakes_in("file,paper,File") == ["1: the column file is repeated"]
  expect mistakes_in("file,paper,wekday")[0].starts_with(`1: "wekday" isn't a column`)
}

test "columns with no name change nothing, and whatever is put in one is a mistake" (
  gaps: List<Gap>,
) {
  separator = each(",", ";", "\t")
  var names: List<Text> = ["file", "paper", "number"], cells: List<Text> = ["a", "Echo", "7"]
  for gap in gaps {
    at = gap.at % (names.size + 1)
    names.insert(at, if gap.name_has_space { " " } else { "" })
    cells.insert(at, if gap.cell_has_space { " " } else { "" })
    top = names.join(separator) + "\n"
    expect notes_in(top + cells.join(separator)) == notes_in("file,paper,number\na,Echo,7")

    var used = copy cells
    used[at] = "x"
    mistake = "\"x\" is in column {at + 1}, which has no name"
    expect mistakes_in("{top}{used.join(separator)}\n{separator.repeat(at)}x")
      == ["2: {mistake}", "3: {mistake}"]
  }
}

test "every column is read" {
  expect notes_in(header + "./box/a.jpg, courier ,DAILY,\"1,204\",1930-03,Mon,1203,Sat") == [
    Note {
      line: 2,
      file: "box/a.jpg",
      run: 1,
      number: 1204,
      solution: 1203,
      place: :puzzle(1204),
      date: :during(span("1930-03")),
      weekday: weekdays("mon"),
      solution_day: :on_weekday(weekdays("sat")),
    },
  ]
}

test "a run isn't guessed" {
  expect notes_in(header + "a,Courier,,10\nb,,,10").all(note => note.run is none)
}

test "a solution's number and its day's puzzle follow from each other" {
  rows = "a,Echo,,,,,9\nb,Echo,,10,,,previous\nc,Courier,prize,,,,9\nd,Courier,prize,10,,,,sat\ne,Courier,daily,10,,,3"
  expect notes_in(header + rows)
      .map(note => "{note.solution else -1} in {note.place.number() else -1}")
    == ["9 in 10", "9 in 10", "9 in 15", "4 in 10", "3 in 10"]
}

test "a previous puzzle is No 1 or later, but a No 0 may be written" {
  cells = each("previous", ",sat", ",yesterday", "previous,1930-03")
  expect mistakes_in(header + "a,Echo,,1,,,{cells}\nb,Courier,prize,6,,,{cells}")
    == ["2: No. 1 has no previous puzzle", "3: No. 6 has no previous puzzle"]

  rows = "a,Echo,,2,,,previous\nb,Courier,prize,7,,,,sat\nc,Echo,,1,,,0,yesterday\nd,Echo,,,,,0"
  expect notes_in(header + rows).map(note => note.solution else -1) == [1, 1, 0, 0]
}

test "a solution's cell is checked even if the run isn't known" {
  expect mistakes_in(header + "a,Courier,,10,,,nine")
    == [`2: expected a puzzle's number, but found "nine"`]
}

test "a mark says that a date is printed" {
  day = span("1930-12-25")
  notes = notes_in(header + "a,Echo,,,1930-12-25!\n,Echo,,303, 1930-12-25! \nb,Echo,,,1930-12-25")
  expect notes.filter_map(note => note.date)
    == [:printed(day.first), :printed(day.first), :during(day)]
}

test "the mark only goes straight after a single full date" {
  cell = each(
    "1930-03!",
    "1930!",
    "1930..1930-03-04!",
    "1930-03-04..1930-03-04!",
    "!",
    "1930-03-04 !",
    "1930-03-04!!",
    "1930-02-30!",
  )
  expect mistakes_in(header + "a,Echo,,10,{cell}") == [
    "2: expected one full date straight before the mark, as in 1930-12-25!, but found \"{cell}\"",
  ]
}

test "the mark is a mistake inside a date, and in solution_day" {
  cell = each("!1930-03-04", "1930-03-04!..1930-03-05")
  expect mistakes_in(header + "a,Echo,,10,{cell}\nb,Echo,,11,,,previous,1930-03-03!") == [
    "2: expected {days.span_forms}, but found \"{cell}\"",
    `3: expected yesterday, a weekday or a date, but found "1930-03-03!"`,
  ]
}

test "a row with no file needs a place in the count, even if its date is printed" {
  expect mistakes_in(header + ",Echo,,,1930-03-09!")
    == ["2: a row with no file needs a paper, a number, and a run if there's a choice"]
  expect mistakes_in(header + ",Echo,,,1930-03-09!,,20\na,Echo,,12,,,10")
    == ["2: solution-lag can't place it, since notes.csv line 3 has solution 10 with No 12"]
}

test "every column that has a form refuses nonsense, whatever is known of the run" {
  column = each(Column.all)
  if column is :file | :paper | :run | :comment { return }

  paper = each("Echo", "Courier", "")
  mistakes = mistakes_in("file,paper,{column.name}\na,{paper},nonsense")
  expect mistakes.size == 1 and mistakes[0].ends_with(`but found "nonsense"`)
}

test "no cell makes it panic" (cells: List<Text>) {
  _ = mistakes_in(header + "a,Echo,," + cells.join(","))
}
