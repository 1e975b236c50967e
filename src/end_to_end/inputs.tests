// How papers.txt and notes.csv are read, and the mistakes that stop every command.
import server/scenarios { CommandResult, read_file, remove_file, run_command, write_file }
import ../main { complete_echo, header, open_echo, with_collection }

test "bad input exits with 2" with scenarios {
  with_collection(open_echo, header + "a.jpg,Echo,,ten\nb.jpg,Echo,,1,,noday", [], () => {
    stderr = """
      clipfile: notes.csv line 2: expected a puzzle's number, but found "ten"
      clipfile: notes.csv line 3: expected a weekday, but found "noday"

      """
    expect run_command("preview c") == CommandResult { exit_code: 2, stderr }

    remove_file("c/papers.txt")
    expect run_command("preview c")
      == CommandResult { exit_code: 2, stderr: "clipfile: c/papers.txt: no such file or folder\n" }
    expect run_command("preview").exit_code == 2
  })
}

test "a line that's below indented runs, and isn't indented itself, stops everything"
    with scenarios {
  level_break = """
    paper Echo
      run daily
        days mon-sat 1930
        complete 1930
      run prize
        days sun 1930
      break every 12-25
    """
  outdented_lag = """
    paper Echo
      days mon-sat 1930
      run daily
    \tcomplete 1930
      run junior
    solution-lag 2
    """
  (command, papers_text, line) = each(("rename c", level_break, 7), ("lookups c", outdented_lag, 6))
  rows = ",Echo,daily,10,1930-12-24,,,\na.jpg,Echo,daily,11,,,,\n"
  advised = "indent this line further than its `run` line, or move it above the first run"
  with_collection(papers_text, header + rows, ["a.jpg"], () => {
    stderr = "clipfile: papers.txt line {line}: {advised}\n"
    expect run_command(command) == CommandResult { exit_code: 2, stderr }
    expect read_file("c/a.jpg") == "a.jpg"
  })
}

test "comments needn't be indented, nor the runs of another paper" with scenarios {
  papers_text = """
    paper Echo
      break every 12-25
      run daily
        days mon-sat 1930
    # from the bound volumes

    \tcomplete 1930
    paper Post
      days mon-sat 1930
      complete 1930
      run early
      run late
      break every 12-25
    """
  rows = """
    ,Echo,daily,10,1930-12-24,,,
    a.jpg,Echo,daily,11,,,,
    ,Post,early,10,1930-12-24,,,
    b.jpg,Post,early,11,,,,
    ,Post,late,10,1930-12-24,,,
    c.jpg,Post,late,11,,,,
    """
  stdout = """
    file,paper,run,number,earliest,latest,now_at,solution_at
    a.jpg,Echo,daily,11,1930-12-26,1930-12-26,a.jpg,
    b.jpg,Post,early,11,1930-12-25,1930-12-25,b.jpg,
    c.jpg,Post,late,11,1930-12-26,1930-12-26,c.jpg,

    """
  with_collection(papers_text, header + rows, ["a.jpg", "b.jpg", "c.jpg"], () => {
    expect run_command("index c") == CommandResult { stdout }
  })
}

test "one example dates the scans of a paper that's still going" with scenarios {
  papers_text = "paper Echo\n  days mon-sat 1926..9999\n  complete 1926..9999\n  break 1926-04-02\n"
  rows = """
    a.jpg,Echo,,1,1926-01-01,Friday,,
    b.jpg,Echo,,100,,Wednesday,,
    c.jpg,Echo,,3000,,Friday,,
    """
  stdout = """
    file,paper,run,number,earliest,latest,now_at,solution_at
    a.jpg,Echo,,1,1926-01-01,1926-01-01,a.jpg,
    b.jpg,Echo,,100,1926-04-28,1926-04-28,b.jpg,
    c.jpg,Echo,,3000,1935-08-02,1935-08-02,c.jpg,

    """
  with_collection(papers_text, header + rows, ["a.jpg", "b.jpg", "c.jpg"], () => {
    expect run_command("index c") == CommandResult { stdout }
  })
}

test "a spreadsheet may have its own separator, order of columns and spelling" with scenarios {
  rows = """
    \u{feff}Number;Paper;File;Date;Solution day
    1,204;ECHO;;1930-03-08;
    ;;;;
    1205;Echo;./echo/a.jpg;;Sat

    """
  stdout = """
    echo/1930/
      1930-03-10 No 1205 with solution 1204 [echo~a].jpg  <- echo/a.jpg

    1 to rename, 0 already filed, 0 not moved.

    """
  with_collection(complete_echo, rows.replace("\n", "\r\n"), ["echo/a.jpg"], () => {
    expect run_command("preview c") == CommandResult { stdout }
  })
}

test "a spreadsheet's empty columns are passed over, unless a row uses one" with scenarios {
  rows = """
    file,paper,,number,date,comment,,
    ,Echo,,10,1930-03-03,"from the library,
    second reel",,
    a.jpg,Echo, ,11,,,,
    """
  stdout = """
    Echo/1930/
      1930-03-04 No 11 [a].jpg  <- a.jpg

    1 to rename, 0 already filed, 0 not moved.

    """
  with_collection(complete_echo, rows, ["a.jpg"], () => {
    expect run_command("preview c") == CommandResult { stdout }

    strayed = "file,paper,number,date,,\n,Echo,10,1930-03-03,,\na.jpg,Echo,11,,1930-03-05,\n"
    write_file("c/notes.csv", strayed)
    stderr = "clipfile: notes.csv line 3: \"1930-03-05\" is in column 5, which has no name\n"
    expect run_command("preview c") == CommandResult { exit_code: 2, stderr }
  })
}

// To a CSV reader, all that's between the two ditto marks is one comment.
test "ditto marks don't hide a conflicting example" with scenarios {
  rows = """
    file,paper,number,date,comment
    ,Echo,10,1930-03-06,library
    ,Echo,15,1930-03-12,"
    ,Echo,13,1930-03-13,"
    a.jpg,Echo,11
    """
  with_collection(open_echo, rows, ["a.jpg"], () => {
    stderr = "clipfile: notes.csv line 3: a quote takes in another row; is it a ditto mark?\n"
    expect run_command("rename c") == CommandResult { exit_code: 2, stderr }
    expect read_file("c/a.jpg") == "a.jpg"
  })
}

test "ditto marks don't hide an example whose paper is misspelled" with scenarios {
  rows = """
    file,paper,number,date,comment
    ,Echo,10,1930-03-03,"
    ,Ecko,12,1930-03-04,"
    a.jpg,Echo,11,,
    ,Echo,13,1930-03-06,
    """
  with_collection(open_echo, rows, ["a.jpg"], () => {
    stderr = "clipfile: notes.csv line 2: a quote takes in another row; is it a ditto mark?\n"
    expect run_command("preview c") == CommandResult { exit_code: 2, stderr }
  })
}

test "a cell's own mistake is named ahead of the ditto marks in its row" with scenarios {
  rows = "file,paper,number,comment,date,weekday\na.jpg,Ecko,12,\",1930-03-04,\"\n"
  stderr = "clipfile: notes.csv line 2: expected a paper that's in papers.txt, but found \"Ecko\"\n"
  with_collection(open_echo, rows, ["a.jpg"], () => {
    expect run_command("rename c") == CommandResult { exit_code: 2, stderr }
    expect read_file("c/a.jpg") == "a.jpg"
  })
}
