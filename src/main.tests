// These tests run the real main on a simulated machine, whose collection is in the folder c.
import server/scenarios { CommandResult, read_file, remove_file, run_command, write_file }

const header = "file,paper,number,date,weekday,solution,solution_day\n"

// There's one publishing day to spare between the two examples.
const usual_notes = """
  a.jpg,Echo,10,1930-03-06
  box/b.jpg,Echo,12
  ,Echo,15,1930-03-13
  """

// The scans hold their own first names, so that a test can tell them apart wherever they go.
fn with_collection(rows: Str, scans: [Text], scene: fn()) {
  scenarios.run(main, autostart: false, () => {
    write_file("c/papers.txt", "paper Echo\ndays mon-sat 1930\n")
    write_file("c/notes.csv", header + rows)
    for scan in scans { write_file("c/{scan}", scan) }
    scene()
  })
}

fn with_usual_collection(scene: fn()) {
  with_collection(usual_notes, ["a.jpg", "box/b.jpg"], scene)
}

const usual_preview = """
  Echo/1930/
    1930-03-06 No 10 [a].jpg  <- a.jpg
    1930-03-08 to 1930-03-10 No 12 [box~b].jpg  <- box/b.jpg

  2 to rename, 0 already filed, 0 not moved.

  """

test "a preview shows the folders, and moves nothing" with scenarios {
  with_usual_collection(() => {
    expect run_command("preview c") == CommandResult { stdout: usual_preview }
    expect read_file("c/a.jpg") == "a.jpg"
  })
}

test "conflicts are named, and so is each scan that isn't moved" with scenarios {
  rows = """
    a.jpg,Echo,10,1930-03-06
    b.jpg,Echo,12
    ,Echo,15,1930-03-10
    c.jpg,Echo,20,1930-03-24,,,yesterday
    gone.jpg,Echo,30
    """
  stdout = """
    Conflict in Echo from No 10 to No 15. By its calendar, these can't all be right:
      notes.csv line 2 (a.jpg): No 10 is dated 1930-03-06
      notes.csv line 4: No 15 is dated 1930-03-10

    Conflict in Echo at No 20. By its calendar, these can't all be right:
      notes.csv line 5 (c.jpg): No 20 appeared the day after No 19
      notes.csv line 5 (c.jpg): No 20 is dated 1930-03-24

    Not moved:
      a.jpg: it's caught in a conflict
      b.jpg: it's caught in a conflict
      c.jpg: it's caught in a conflict
      gone.jpg: it isn't in the folder

    Files with no note:
      odd\u{fffd}[2J.jpg

    0 to rename, 0 already filed, 4 not moved.

    """
  with_collection(rows, ["a.jpg", "b.jpg", "c.jpg", "odd\u{1b}[2J.jpg"], () => {
    expect run_command("preview c") == CommandResult { exit_code: 1, stdout }
  })
}

test "bad input exits with 2" with scenarios {
  with_collection("a.jpg,Echo,ten\nb.jpg,Echo,1,,noday", [], () => {
    stderr = """
      clipfile: notes.csv line 2: expected a puzzle's number, but found "ten"
      clipfile: notes.csv line 3: expected a weekday, but found "noday"

      """
    expect run_command("preview c") == CommandResult { exit_code: 2, stderr }

    remove_file("c/papers.txt")
    expect run_command("preview c")
      == CommandResult { exit_code: 2, stderr: "clipfile: c/papers.txt: no such file or folder\n" }
    expect run_command("preview").exit_code == 2
  })
}
