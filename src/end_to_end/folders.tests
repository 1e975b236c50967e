// Which folders are used, kept and removed.
import server/scenarios { CommandResult, main_host, read_file, run_command, write_file }
import ../main {
  MarchDay, after_moves_in, echo_and_globe, files_on_disk, header, open_echo, with_collection,
}

fn has_folder(path: Str) -> Bool {
  var is_there = false
  main_host().edit_disk(disk => { is_there = disk.is_folder("c/{path}") })
  is_there
}

type Spelling = lower | title | upper

table spelled(spelling: Spelling) -> Str {
  :lower => "echo"
  :title => "Echo"
  :upper => "ECHO"
}

data Round { paper: Spelling, run: Spelling, day: MarchDay }

test "a range over New Year has a folder of both years, until its scan moves on" with scenarios {
  rows = """
    ,Echo,,300,1930-12-30,,,
    box 1/b.jpg,Echo,,301,,,,
    c.jpg,Echo,,302,1931-01-02,,previous,
    """
  renamed = """
    Echo/1930-1931/
      1930-12-31 to 1931-01-01 No 301 [box 1~b].jpg  <- box 1/b.jpg
          solution: Echo/1931/1931-01-02 No 302 with solution 301 [c].jpg

    Echo/1931/
      1931-01-02 No 302 with solution 301 [c].jpg  <- c.jpg

    2 to rename, 0 already filed, 0 not moved.
    Done.

    """
  indexed = """
    file,paper,run,number,earliest,latest,now_at,solution_at
    box 1/b.jpg,Echo,,301,1930-12-31,1931-01-01,Echo/1930-1931/1930-12-31 to 1931-01-01 No 301 [box 1~b].jpg,Echo/1931/1931-01-02 No 302 with solution 301 [c].jpg
    c.jpg,Echo,,302,1931-01-02,1931-01-02,Echo/1931/1931-01-02 No 302 with solution 301 [c].jpg,

    """
  refiled = """
    Echo/1931/
      1931-01-01 No 301 [box 1~b].jpg  <- Echo/1930-1931/1930-12-31 to 1931-01-01 No 301 [box 1~b].jpg
          solution: Echo/1931/1931-01-02 No 302 with solution 301 [c].jpg
      1931-01-02 No 302 with solution 301 [c].jpg

    1 to rename, 1 already filed, 0 not moved.
    Done.

    """
  scans: List<Text> = ["box 1/b.jpg", "c.jpg"]
  with_collection("paper Echo\ndays mon-sat 1930..1931\n", header + rows, scans, () => {
    expect run_command("rename c") == CommandResult { stdout: renamed }
    expect read_file("c/Echo/1930-1931/1930-12-31 to 1931-01-01 No 301 [box 1~b].jpg") == scans[0]
    expect read_file("c/Echo/1931/1931-01-02 No 302 with solution 301 [c].jpg") == scans[1]
    expect run_command("index c") == CommandResult { stdout: indexed }

    write_file("c/notes.csv", header + rows.replace("previous,", "previous,yesterday"))
    expect run_command("rename c") == CommandResult { stdout: refiled }
    expect not has_folder("Echo/1930-1931")
  })
}

test "a folder that scans first came from is kept, even if they were filed in it" with scenarios {
  (file, has_year) = each(("Echo/1930/a.jpg", true), ("Echo/a.jpg", false))
  with_collection(open_echo, header + "{file},Echo,,10,1930-03-06", [file], () => {
    expect run_command("rename c").exit_code == 0
    write_file("c/papers.txt", echo_and_globe)
    write_file("c/notes.csv", header + "{file},Globe,,10,1930-03-06")
    expect run_command("rename c").exit_code == 0
    expect has_folder("Echo") and has_folder("Echo/1930") == has_year
  })
}

test "a file in a folder that only starts with a year isn't taken for a scan" with scenarios {
  stray = "Letters/1930 loose/1930-03-01 [1].jpg"
  with_collection(open_echo, header + "1.jpg,Echo,,10,1930-03-06", [stray], () => {
    stdout = """
      Not moved:
        1.jpg: it isn't in the folder

      Files with no note:
        {stray}

      0 to rename, 0 already filed, 1 not moved.
      Done.

      """
    expect run_command("rename c") == CommandResult { exit_code: 1, stdout }
    expect read_file("c/{stray}") == stray
  })
}

// Most disks on macOS and Windows ignore case.
test "a paper's folder may be there already, in another case" with scenarios {
  with_collection(open_echo, header + "echo/a.jpg,Echo,,10,1930-03-06", ["echo/a.jpg"], () => {
    main_host().edit_disk(disk => { disk.ignores_case = true })
    expect run_command("rename c").exit_code == 0
    stdout = """
      echo/1930/
        1930-03-06 No 10 [echo~a].jpg

      0 to rename, 1 already filed, 0 not moved.
      Done.

      """
    expect run_command("rename c") == CommandResult { stdout }
  })
}

test "however names are spelled, on any disk, a rename does what it shows and is then done" (
  ignores_case: Bool,
  own_folder: Spelling?,
  rounds: [Round; 3],
) with scenarios {
  file = if own_folder is some(spelling) { "{spelled(spelling)}/a.jpg" } else { "a.jpg" }
  with_collection(open_echo, header, [file], () => {
    main_host().edit_disk(disk => { disk.ignores_case = ignores_case })
    for round in rounds {
      names = "paper {spelled(round.paper)}\nrun {spelled(round.run)}"
      write_file("c/papers.txt", "{names}\ndays mon-sun 1930")
      write_file("c/notes.csv", header + "{file},Echo,,10,1930-03-{round.day.zero_pad(2)}")
      before = files_on_disk()
      outcome = run_command("rename c")
      expect outcome.exit_code == 0
      expect files_on_disk() == after_moves_in(outcome.stdout, before)
      expect files_on_disk().any((path, _) => path.contains("/1930-03-{round.day.zero_pad(2)} "))
      expect run_command("preview c").stdout
        .ends_with("0 to rename, 1 already filed, 0 not moved.\n")
    }
  })
}
