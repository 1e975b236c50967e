import ./notes_csv { header, mistakes_in, notes_in }

test "a lone solution is only refused if its own run shows it with another puzzle" {
  rows = "a,Echo,,,,,9\nb,Echo,,10,,,9\nc,Courier,daily,15,,,9\nd,Echo,,10,,,4\n"
  expect mistakes_in(header + rows).is_empty()
  expect mistakes_in(header + rows + "e,Echo,,15,,,9")
    == ["2: line 6 has this solution with No. 15, against solution-lag, so this row needs a number"]
}

test "a lone solution is unplaced by the first row of its run that's against the lag" {
  rows = """
    a,Courier,prize,,,,9
    b,Courier,prize,15,,,9
    c,Courier,daily,15,,,2
    d,Courier,prize,30,,,previous
    e,Courier,prize,21,,,20
    f,Courier,prize,12,,,4
    g,Echo,,,,,9
    """
  notes = notes_in(header + rows)
  expect notes[0].place == :unplaced(OddLag { line: 6, number: 21, solution: 20 })
  expect notes.map(note => note.place.number() else -1) == [-1, 15, 15, 30, 21, 12, 10]
  expect notes[3].solution == 24
}

test "each lone solution with no file gets one mistake, in the order of the lines" {
  expect mistakes_in(header + ",Echo,,,,,20\n,Echo,,,,,10\na,Echo,,12,,,10") == [
    "2: solution-lag can't place it, since notes.csv line 4 has solution 10 with No 12",
    "3: line 4 has this solution with No. 12, against solution-lag, so this row needs a number",
  ]
}
