// What `lookups` prints.
import server/scenarios { CommandResult, remove_file, run_command, write_file }
import ../main { echo_and_sunday_post, header, open_echo, with_collection }

test "a lookup that's noted leads to the next one" with scenarios {
  rows = """
    ,Echo,,10,1930-03-03,,,
    a.jpg,Echo,,11,,,,
    b.jpg,Echo,,13,,,,
    c.jpg,Echo,,14,,,,
    d.jpg,Echo,,17,,,,
    e.jpg,Echo,,19,,,,
    f.jpg,Echo,,20,1930-03-15,,,
    """
  stdout = """
    Echo: look up No 14 (5 open, No 11 to No 19)
      1930-03-07 Friday settles 3
      1930-03-08 Saturday settles 3

    Lookups: 1. Open scans: 5. Runs with a conflict: 0.

    """
  next = """
    Echo: look up No 17 (2 open, No 17 to No 19)
      1930-03-11 Tuesday settles 1
      1930-03-12 Wednesday settles 2

    Lookups: 1. Open scans: 2. Runs with a conflict: 0.

    """
  scans: List<Text> = ["a.jpg", "b.jpg", "c.jpg", "d.jpg", "e.jpg", "f.jpg"]
  with_collection(open_echo, header + rows, scans, () => {
    expect run_command("lookups c") == CommandResult { stdout }

    write_file("c/notes.csv", header + rows + "\n,Echo,,14,1930-03-07,,,")
    expect run_command("lookups c") == CommandResult { stdout: next }
  })
}

test "lone solutions and second scans are open, and the days may have gaps" with scenarios {
  rows = """
    ,Echo,,10,1930-03-03,,,
    a.jpg,Echo,,11,,,,
    b.jpg,Echo,,14,,,previous,yesterday
    c.jpg,Echo,,14,,,,
    d.jpg,Echo,,,,,15,
    e.jpg,Echo,,,1930-03-01..1930-03-31,,,
    ,Echo,,18,1930-03-15,,,
    """
  stdout = """
    Echo: look up No 14 (4 open, No 11 to No 16)
      1930-03-07 Friday settles 3
      1930-03-08 Saturday settles 2
      1930-03-11 Tuesday settles 3

    Lookups: 1. Open scans: 4. Runs with a conflict: 0.

    """
  with_collection(open_echo, header + rows, ["a.jpg", "b.jpg", "c.jpg", "d.jpg", "e.jpg"], () => {
    expect run_command("lookups c") == CommandResult { stdout }
  })
}

test "a solution's exact date parts two stretches, and many days are one line" with scenarios {
  rows = """
    ,Echo,,10,1930-03-03,,,
    a.jpg,Echo,,11,,,,
    ,Echo,,12,1930-03-11,,,
    b.jpg,Echo,,13,,,,
    c.jpg,Echo,,17,,,15,1930-03-21
    d.jpg,Echo,,18,,,,
    ,Echo,,20,1930-03-28,,,
    e.jpg,Echo,,,,,12,
    """
  stdout = """
    Echo: look up No 17 (2 open, No 17 to No 18)
      1930-03-24 Monday settles 1
      1930-03-25 Tuesday settles 2

    Echo: look up No 11 (1 open, No 11 to No 11)
      1930-03-04 Tuesday settles 1
      1930-03-05 Wednesday settles 1
      1930-03-06 Thursday settles 1
      1930-03-07 Friday settles 1
      1930-03-08 Saturday settles 1
      1930-03-10 Monday settles 1

    Echo: look up No 13 (1 open, No 13 to No 13)
      some day from 1930-03-12 to 1930-03-19

    Lookups: 3. Open scans: 4. Runs with a conflict: 0.

    """
  with_collection(open_echo, header + rows, ["a.jpg", "b.jpg", "c.jpg", "d.jpg", "e.jpg"], () => {
    expect run_command("lookups c") == CommandResult { exit_code: 1, stdout }
  })
}

test "with nothing to look up, there are only the totals" with scenarios {
  rows = """
    ,Echo,,10,1930-03-03,,,
    a.jpg,Echo,,11,,,,
    ,Echo,,12,1930-03-05,,,
    """
  stdout = """
    Lookups: 0. Open scans: 0. Runs with a conflict: 0.

    """
  with_collection(open_echo, header + rows, ["a.jpg"], () => {
    expect run_command("lookups c") == CommandResult { stdout }
  })
}

test "a missing scan is open, and an unplaced solution is no evidence" with scenarios {
  rows = """
    ,Echo,,10,1930-03-03,,8,
    gone.jpg,Echo,,11,,,,
    a.jpg,Echo,,,,,12,1930-03-05
    b.jpg,Echo,,13,,,,
    ,Echo,,14,1930-03-08,,,
    """
  stdout = """
    Echo: look up No 11 (2 open, No 11 to No 13)
      1930-03-04 Tuesday settles 1
      1930-03-05 Wednesday settles 2

    Lookups: 1. Open scans: 2. Runs with a conflict: 0.

    """
  with_collection(open_echo, header + rows, ["a.jpg", "b.jpg"], () => {
    expect run_command("lookups c") == CommandResult { exit_code: 1, stdout }
  })
}

// With a puzzle on the Sunday, No 14's Monday may be the 10th as well as the 17th.
test "a marked answer only changes another lookup if it adds a day to the calendar" with scenarios {
  rows = ",Echo,,10,1930-03-06\na,Echo,,13\n,Echo,,14,,mon\nb,Echo,,15\n,Echo,,16,1930-03-20"
  (answer, listed) = each(
    ("1930-03-10!", "1930-03-18 Tuesday settles 1\n  1930-03-19 Wednesday settles 1"),
    ("1930-03-09!", "some day from 1930-03-11 to 1930-03-19"),
  )
  stdout = """
    Echo: look up No 15 (1 open, No 15 to No 15)
      {listed}

    Lookups: 1. Open scans: 1. Runs with a conflict: 0.

    """
  with_collection(open_echo, header + "{rows}\n,Echo,,13,{answer}", ["a", "b"], () => {
    expect run_command("lookups c") == CommandResult { stdout }
  })
}

test "a run with a conflict shows where its calendar is over, and others get lookups"
    with scenarios {
  papers_text = """
    paper Echo
    run daily
      days mon-sat 1930
      complete 1930
      doubtful 1930-03-20
    run prize
      days sun 1930
    """
  rows = """
    ,Echo,daily,10,1930-03-03,,,
    ,Echo,daily,16,1930-03-10,,,
    a.jpg,Echo,daily,20,,,,
    ,Echo,daily,25,1930-03-24,,,
    ,Echo,daily,31,1930-03-31,,,
    b.jpg,Echo,daily,40,,,,
    ,Echo,prize,1,1930-01-05,,,
    c.jpg,Echo,prize,2,,,,
    ,Echo,prize,3,1930-01-26,,,
    """
  stdout = """
    Echo (daily): settle its conflict first
      No 16 (1930-03-10, line 3) to No 25 (1930-03-24, line 5): the calendar is 2 over

    Echo (prize): look up No 2 (1 open, No 2 to No 2)
      1930-01-12 Sunday settles 1
      1930-01-19 Sunday settles 1

    Lookups: 1. Open scans: 1. Runs with a conflict: 1.

    """
  with_collection(papers_text, header + rows, ["a.jpg", "b.jpg", "c.jpg"], () => {
    expect run_command("lookups c") == CommandResult { exit_code: 1, stdout }
  })
}

test "each two neighboring examples that can't both be right get a line" with scenarios {
  rows = """
    ,Echo,,10,1930-03-03,,,
    ,Echo,,12,1930-03-01..1930-03-31,,,
    ,Echo,,15,1930-03-09,,,
    ,Echo,,20,1930-03-12,,,
    a.jpg,Echo,,30,1930-03-26,,,
    ,Echo,,30,1930-03-25,,,
    b.jpg,Echo,,41,,,previous,1930-03-26
    ,Echo,,50,1930-05-01,,,
    """
  stdout = """
    Echo: settle its conflict first
      No 10 (1930-03-03, line 2) to No 20 (1930-03-12, line 5): the calendar is 2 short
      No 30 (1930-03-25, line 7) to No 30 (1930-03-26, line 6): one puzzle has two dates
      No 30 (1930-03-26, line 6) to No 40 (1930-03-26, line 8): the dates are out of order

    Lookups: 0. Open scans: 0. Runs with a conflict: 1.

    """
  with_collection(open_echo, header + rows, ["a.jpg", "b.jpg"], () => {
    expect run_command("lookups c") == CommandResult { exit_code: 1, stdout }
  })
}

test "a conflict among hints has only its heading" with scenarios {
  rows = """
    ,Echo,,10,1930-03-03,,,
    a.jpg,Echo,,11,,fri,,
    ,Echo,,12,1930-03-05,,,
    ,Post,,40,1930-10-05,,,
    p.jpg,Post,,42,,,,
    """
  stdout = """
    Echo: settle its conflict first

    Lookups: 0. Open scans: 0. Runs with a conflict: 1.

    """
  with_collection(echo_and_sunday_post, header + rows, ["a.jpg", "p.jpg"], () => {
    expect run_command("lookups c") == CommandResult { exit_code: 1, stdout }
  })
}

test "lookups has the preview's mistakes" with scenarios {
  with_collection(open_echo, header + "a.jpg,Echo,,ten\nb.jpg,Echo,,1,,noday", [], () => {
    if each(false, true) { remove_file("c/papers.txt") }
    refused = run_command("lookups c")
    expect refused.exit_code == 2 and refused == run_command("preview c")
  })
}
