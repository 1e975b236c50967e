// Links to solutions, and clippings that have only a solution.
import server/scenarios { CommandResult, read_file, run_command, write_file }
import ../main {
  complete_echo, echo_and_globe, echo_and_sunday_post, header, open_echo, with_collection,
}

test "puzzles are linked to their solutions, wherever those are" with scenarios {
  rows = "a.jpg,Echo,,10,1930-03-06\nb.jpg,Echo,,,,,10,yesterday\nc.jpg,Echo\ngone.jpg,Echo,,,,,10"
  with_collection(open_echo, header + rows, ["a.jpg", "b.jpg", "c.jpg"], () => {
    expect run_command("index c").stdout.lines()[1]
      == "a.jpg,Echo,,10,1930-03-06,1930-03-06,a.jpg,b.jpg"
    expect run_command("rename c").stdout.starts_with("""
      Echo/1930/
        1930-03-06 No 10 [a].jpg  <- a.jpg
            solution: Echo/1930/1930-03-07 solution 10 [b].jpg
        1930-03-07 solution 10 [b].jpg  <- b.jpg

      """)

    stdout = """
      file,paper,run,number,earliest,latest,now_at,solution_at
      a.jpg,Echo,,10,1930-03-06,1930-03-06,Echo/1930/1930-03-06 No 10 [a].jpg,Echo/1930/1930-03-07 solution 10 [b].jpg
      b.jpg,Echo,,,1930-03-07,1930-03-07,Echo/1930/1930-03-07 solution 10 [b].jpg,
      c.jpg,Echo,,,,,c.jpg,
      gone.jpg,Echo,,,1930-03-07,1930-03-07,,

      """
    expect run_command("index c") == CommandResult { exit_code: 1, stdout }
  })
}

test "the index only links a puzzle to a solution from its own paper" with scenarios {
  rows = """
    a,Echo,,10,1930-03-06
    b,Globe,,11,1930-03-07,,10
    c,Globe,,10,1930-03-06
    d,Echo,,,1930-03-07,,10
    """
  stdout = """
    file,paper,run,number,earliest,latest,now_at,solution_at
    a,Echo,,10,1930-03-06,1930-03-06,a,d
    b,Globe,,11,1930-03-07,1930-03-07,b,
    c,Globe,,10,1930-03-06,1930-03-06,c,b
    d,Echo,,,1930-03-07,1930-03-07,d,

    """
  with_collection(echo_and_globe, header + rows, ["a", "b", "c", "d"], () => {
    expect run_command("index c") == CommandResult { stdout }
  })
}

// No 1 carries the last solution of the run before, and could have appeared on the 3rd or the 4th.
test "No 1 isn't dated by a No 0 that never was" with scenarios {
  rows = "a.jpg,Echo,,1,,,previous,\n,Echo,,3,1930-03-06,,,\n"
  with_collection("paper Echo\ndays mon-sat 1930-03-03..1930\n", header + rows, ["a.jpg"], () => {
    stderr = "clipfile: notes.csv line 2: No. 1 has no previous puzzle\n"
    expect run_command("preview c") == CommandResult { exit_code: 2, stderr }

    write_file("c/notes.csv", header + rows.replace("previous", ""))
    expect run_command("preview c").stdout.contains("1930-03-03 to 1930-03-04 No 1 [a].jpg")
  })
}

// No 10 was a Saturday's prize puzzle, whose solution came a week later.
test "a solution isn't dated by its lag when another note shows it elsewhere" with scenarios {
  rows = ",Echo,,10,1930-03-08\na.jpg,Echo,,16,1930-03-15,,10\nb.jpg,Echo,,,,,10"
  with_collection(open_echo, header + rows, ["a.jpg", "b.jpg"], () => {
    stderr = """
      clipfile: notes.csv line 4: line 3 has this solution with No. 16, against solution-lag, so this row needs a number

      """
    expect run_command("rename c") == CommandResult { exit_code: 2, stderr }

    write_file("c/notes.csv", header + rows.replace("b.jpg,Echo,,", "b.jpg,Echo,,16"))
    expect run_command("rename c").exit_code == 0
    expect read_file("c/Echo/1930/1930-03-15 No 16 with solution 10 [b].jpg") == "b.jpg"
  })
}

test "a lone solution stays put until solution-lag agrees with the notes" with scenarios {
  rows = """
    ,Echo,,10,1930-03-03,,,
    a.jpg,Echo,,12,,,10,
    b.jpg,Echo,,13,,,11,
    c.jpg,Echo,,,,,20,
    d.jpg,Echo,,20,,,,
    """
  held = """
    Echo/1930/
      1930-03-05 No 12 with solution 10 [a].jpg  <- a.jpg
      1930-03-06 No 13 with solution 11 [b].jpg  <- b.jpg
      1930-03-14 No 20 [d].jpg  <- d.jpg
          solution: c.jpg

    Not moved:
      c.jpg: solution-lag can't place it, since notes.csv line 3 has solution 10 with No 12

    3 to rename, 0 already filed, 1 not moved.

    """
  placed = """
    Echo/1930/
      1930-03-05 No 12 with solution 10 [a].jpg  <- a.jpg
      1930-03-06 No 13 with solution 11 [b].jpg  <- b.jpg
      1930-03-14 No 20 [d].jpg  <- d.jpg
          solution: Echo/1930/1930-03-17 solution 20 [c].jpg
      1930-03-17 solution 20 [c].jpg  <- c.jpg

    4 to rename, 0 already filed, 0 not moved.

    """
  scans: List<Text> = ["a.jpg", "b.jpg", "c.jpg", "d.jpg"]
  with_collection(complete_echo + "solution-lag 2", header + rows, scans, () => {
    expect run_command("preview c") == CommandResult { stdout: placed }

    write_file("c/papers.txt", complete_echo)
    expect run_command("preview c") == CommandResult { exit_code: 1, stdout: held }
    expect run_command("rename c").exit_code == 1 and read_file("c/c.jpg") == "c.jpg"
  })
}

test "an odd lag holds a dated solution, but not yesterday's or another run's" with scenarios {
  rows = """
    ,Echo,,10,1930-03-03,,,
    b.jpg,Echo,,12,,,,
    c.jpg,Echo,,,1930-03-06,,12,
    y.jpg,Echo,,,,,18,yesterday
    a.jpg,Echo,,21,1930-03-17,,15,
    ,Post,,40,1930-10-05,,,
    p.jpg,Post,,,,,40,
    """
  stdout = """
    file,paper,run,number,earliest,latest,now_at,solution_at
    b.jpg,Echo,,12,1930-03-05,1930-03-06,b.jpg,c.jpg
    c.jpg,Echo,,,,,c.jpg,
    y.jpg,Echo,,,1930-03-13,1930-03-14,y.jpg,
    a.jpg,Echo,,21,1930-03-17,1930-03-17,a.jpg,
    p.jpg,Post,,,1930-10-12,1930-10-12,p.jpg,

    """
  scans: List<Text> = ["a.jpg", "b.jpg", "c.jpg", "y.jpg", "p.jpg"]
  with_collection(echo_and_sunday_post, header + rows, scans, () => {
    expect run_command("index c") == CommandResult { exit_code: 1, stdout }
  })
}

test "an unplaced solution needs a printed date, no solution_day and no other weekday"
    with scenarios {
  rows = """
    a.jpg,Echo,,12,1930-03-05,,10,
    b.jpg,Echo,,,1930-03-17!,,20,
    c.jpg,Echo,,,1930-03-18!,,21,Saturday
    d.jpg,Echo,,,1930-03-19,,22,
    e.jpg,Echo,,,1930-03-20!,Friday,23,
    """
  stdout = """
    Echo/1930/
      1930-03-05 No 12 with solution 10 [a].jpg  <- a.jpg
      1930-03-17 solution 20 [b].jpg  <- b.jpg

    Not moved:
      c.jpg: solution-lag can't place it, since notes.csv line 2 has solution 10 with No 12
      d.jpg: solution-lag can't place it, since notes.csv line 2 has solution 10 with No 12
      e.jpg: its date and weekday fit no publishing day

    2 to rename, 0 already filed, 3 not moved.

    """
  with_collection(open_echo, header + rows, ["a.jpg", "b.jpg", "c.jpg", "d.jpg", "e.jpg"], () => {
    expect run_command("preview c") == CommandResult { exit_code: 1, stdout }
  })
}

test "an example that the lag can't place is a mistake" with scenarios {
  rows = ",Echo,,,1930-03-17,,20,\na.jpg,Echo,,12,,,10,\n"
  stderr = """
    clipfile: notes.csv line 2: solution-lag can't place it, since notes.csv line 3 has solution 10 with No 12

    """
  with_collection(complete_echo, header + rows, ["a.jpg"], () => {
    expect run_command("rename c") == CommandResult { exit_code: 2, stderr }
  })
}
