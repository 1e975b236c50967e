// How conflicts are shown, and which scans they hold.
import server/scenarios { CommandResult, read_file, run_command }
import ../main { complete_echo, echo_and_globe, header, open_echo, with_collection }

test "conflicts are named, and so is each scan that isn't moved" with scenarios {
  rows = """
    a.jpg,Echo,,10,1930-03-06
    b.jpg,Echo,,12
    ,Echo,,15,1930-03-10
    c.jpg,Echo,,20,1930-03-24,,,yesterday
    gone.jpg,Echo,,30
    """
  stdout = """
    Conflict in Echo from No 10 to No 15. By its calendar, these can't all be right:
      notes.csv line 2 (a.jpg): No 10 is dated 1930-03-06
      notes.csv line 4: No 15 is dated 1930-03-10

    Conflict in Echo at No 20. By its calendar, these can't all be right:
      notes.csv line 5 (c.jpg): No 20 appeared the day after No 19
      notes.csv line 5 (c.jpg): No 20 is dated 1930-03-24

    Not moved:
      a.jpg: it's caught in a conflict
      b.jpg: it's caught in a conflict
      c.jpg: it's caught in a conflict
      gone.jpg: it isn't in the folder

    Files with no note:
      odd\u{fffd}[2J.jpg

    0 to rename, 0 already filed, 4 not moved.

    """
  with_collection(open_echo, header + rows, ["a.jpg", "b.jpg", "c.jpg", "odd\u{1b}[2J.jpg"], () => {
    expect run_command("preview c") == CommandResult { exit_code: 1, stdout }
  })
}

test "each kind of conflict is shown with its clues, under its own paper" with scenarios {
  rows = """
    ,Echo,,10,1930-03-13
    ,Echo,,13,,tue
    ,Echo,,15,1930-03-19
    ,Globe,,10,1930-03-09
    ,Globe,,20,1930-12-31
    ,Globe,,21
    """
  stdout = """
    Conflict in Echo from No 10 to No 15. By its calendar, these can't all be right:
      notes.csv line 2: No 10 is dated 1930-03-13
      notes.csv line 3: No 13 appeared on a Tuesday
      notes.csv line 4: No 15 is dated 1930-03-19

    Conflict in Globe at No 10. By its calendar, this can't be right:
      notes.csv line 5: No 10 is dated 1930-03-09

    Conflict in Globe from No 20 to No 21. By its calendar, these can't all be right:
      notes.csv line 6: No 20 is dated 1930-12-31
      notes.csv line 7: there was a No 21

    0 to rename, 0 already filed, 0 not moved.

    """
  with_collection(echo_and_globe, header + rows, [], () => {
    expect run_command("preview c") == CommandResult { exit_code: 1, stdout }
  })
}

test "an example that contradicts several others is named once, ahead of them" with scenarios {
  rows = ",Echo,,10,1930-03-06\n,Echo,,15,1930-03-13\n,Echo,,20,1930-01-20\n,Echo,,30,1930-04-01"
  stdout = """
    Conflict in Echo from No 10 to No 20. By its calendar, the first of these contradicts each of the others:
      notes.csv line 4: No 20 is dated 1930-01-20
      notes.csv line 2: No 10 is dated 1930-03-06
      notes.csv line 3: No 15 is dated 1930-03-13

    0 to rename, 0 already filed, 0 not moved.

    """
  with_collection(open_echo, header + rows, [], () => {
    expect run_command("preview c") == CommandResult { exit_code: 1, stdout }
  })
}

test "a group of conflicts holds each scan in it, and none past it" with scenarios {
  rows = """
    a.jpg,Echo,,10,1930-03-03,,,
    b.jpg,Echo,,12,,,,
    ,Echo,,15,1930-03-08,,,
    c.jpg,Echo,,20,1930-02-14,,,
    d.jpg,Echo,,25,1930-03-20,,,
    """
  stdout = """
    Echo/1930/
      1930-03-20 No 25 [d].jpg  <- d.jpg

    Conflict in Echo from No 10 to No 20. By its calendar, the first of these contradicts each of the others:
      notes.csv line 5 (c.jpg): No 20 is dated 1930-02-14
      notes.csv line 2 (a.jpg): No 10 is dated 1930-03-03
      notes.csv line 4: No 15 is dated 1930-03-08

    Not moved:
      a.jpg: it's caught in a conflict
      b.jpg: it's caught in a conflict
      c.jpg: it's caught in a conflict

    1 to rename, 0 already filed, 3 not moved.

    """
  with_collection(open_echo, header + rows, ["a.jpg", "b.jpg", "c.jpg", "d.jpg"], () => {
    expect run_command("preview c") == CommandResult { exit_code: 1, stdout }
  })
}

test "the clippings between conflicting examples stay, and the others are filed" with scenarios {
  rows =
    "a.jpg,Echo,,10,1930-03-06\nb.jpg,Echo,,12\n,Echo,,15,1930-03-10\nc.jpg,Echo,,40,1930-05-01"
  with_collection(open_echo, header + rows, ["a.jpg", "b.jpg", "c.jpg"], () => {
    expect run_command("rename c").exit_code == 1
    expect read_file("c/a.jpg") == "a.jpg" and read_file("c/b.jpg") == "b.jpg"
    expect read_file("c/Echo/1930/1930-05-01 No 40 [c].jpg") == "c.jpg"
  })
}

// The calendar misses Good Friday, so counting from No 1 puts No 6 on the Saturday.
test "a scan with Saturday's solution isn't filed on that Saturday, beside a conflict"
    with scenarios {
  rows = """
    1.jpg,Echo,,1,1930-04-14,,,
    4.jpg,Echo,,4,,Thursday,,
    5.jpg,Echo,,5,,Saturday,,
    6.jpg,Echo,,6,,,,Saturday
    """
  stdout = """
    Echo/1930/
      1930-04-14 No 1 [1].jpg  <- 1.jpg

    Conflict in Echo from No 4 to No 5. By its calendar, these can't all be right:
      notes.csv line 3 (4.jpg): No 4 appeared on a Thursday
      notes.csv line 4 (5.jpg): No 5 appeared on a Saturday

    Not moved:
      4.jpg: it's caught in a conflict
      5.jpg: it's caught in a conflict
      6.jpg: its solution_day is about No 5, which is caught in a conflict

    1 to rename, 0 already filed, 3 not moved.
    Done.

    """
  with_collection(complete_echo, header + rows, ["1.jpg", "4.jpg", "5.jpg", "6.jpg"], () => {
    expect run_command("rename c") == CommandResult { exit_code: 1, stdout }
    expect read_file("c/6.jpg") == "6.jpg"
  })
}

test "a disputed solution_day holds a printed date or a lone solution, but yesterday doesn't"
    with scenarios {
  rows = """
    a.jpg,Echo,,5,,Sunday,,
    b.jpg,Echo,,6,1930-04-23!,,,1930-04-22
    c.jpg,Echo,,,,,5,Tuesday
    d.jpg,Echo,,6,,,previous,yesterday
    e.jpg,Echo,,,,,5,
    f.jpg,Echo,,7,,,previous,Wednesday
    ,Echo,,6,1930-04,,,Tuesday
    """
  previewed = """
    Echo/1930/
      1930-04-23 No 6 with solution 5 [d].jpg  <- d.jpg
          solution: Echo/1930/1930-04-24 No 7 with solution 6 [f].jpg
      1930-04-23 solution 5 [e].jpg  <- e.jpg
      1930-04-24 No 7 with solution 6 [f].jpg  <- f.jpg

    Conflict in Echo at No 5. By its calendar, this can't be right:
      notes.csv line 2 (a.jpg): No 5 appeared on a Sunday

    Not moved:
      a.jpg: it's caught in a conflict
      b.jpg: its solution_day is about No 5, which is caught in a conflict
      c.jpg: its solution_day is about No 5, which is caught in a conflict

    3 to rename, 0 already filed, 3 not moved.

    """
  indexed = """
    file,paper,run,number,earliest,latest,now_at,solution_at
    "a.jpg","Echo","","5","","","a.jpg","b.jpg; c.jpg; d.jpg; e.jpg"
    b.jpg,Echo,,6,,,b.jpg,f.jpg
    c.jpg,Echo,,,,,c.jpg,
    d.jpg,Echo,,6,1930-04-23,1930-04-23,d.jpg,f.jpg
    e.jpg,Echo,,,1930-04-23,1930-04-23,e.jpg,
    f.jpg,Echo,,7,1930-04-24,1930-04-24,f.jpg,

    """
  scans: List<Text> = ["a.jpg", "b.jpg", "c.jpg", "d.jpg", "e.jpg", "f.jpg"]
  with_collection(complete_echo, header + rows, scans, () => {
    expect run_command("preview c") == CommandResult { exit_code: 1, stdout: previewed }
    expect run_command("index c") == CommandResult { exit_code: 1, stdout: indexed }
  })
}

test "a scan that's in a conflict keeps that reason, and a held scan's puzzle isn't in doubt"
    with scenarios {
  rows = """
    ,Echo,,10,1930-03-04,,,
    a.jpg,Echo,,12,,,,Wednesday
    ,Echo,,14,1930-03-05,,,
    b.jpg,Echo,,15,,,12,Thursday
    c.jpg,Echo,,16,,,15,1930-03-10
    ,Echo,,17,1930-03-12,,,
    """
  stdout = """
    Echo/1930/
      1930-03-11 No 16 with solution 15 [c].jpg  <- c.jpg

    Conflict in Echo from No 10 to No 14. By its calendar, these can't all be right:
      notes.csv line 2: No 10 is dated 1930-03-04
      notes.csv line 4: No 14 is dated 1930-03-05

    Not moved:
      a.jpg: it's caught in a conflict
      b.jpg: its solution_day is about No 12, which is caught in a conflict

    1 to rename, 0 already filed, 2 not moved.

    """
  with_collection(open_echo, header + rows, ["a.jpg", "b.jpg", "c.jpg"], () => {
    expect run_command("preview c") == CommandResult { exit_code: 1, stdout }
  })
}
