// These tests run the real main on a simulated machine, whose collection is in the folder c.
import server/scenarios {
  CommandResult, check_concurrent, main_host, read_file, remove_file, run_command, start_command,
  write_file,
}

pub const header = "file,paper,run,number,date,weekday,solution,solution_day\n"

// An open calendar may have had breaks that it doesn't list.
pub const open_echo = "paper Echo\ndays mon-sat 1930\n"
pub const complete_echo = open_echo + "complete 1930\n"
pub const echo_and_globe = open_echo + "paper Globe\ndays mon-sat 1930\n"
pub const echo_and_sunday_post = open_echo + "paper Post\ndays sun 1930\ncomplete 1930\n"

// There's one publishing day to spare between the two examples.
const usual_notes = """
  a.jpg,Echo,,10,1930-03-06
  box/b.jpg,Echo,,12
  ,Echo,,15,1930-03-13
  """

// The scans hold their own first names, so that a test can tell them apart wherever they go.
pub fn with_collection(papers_text: Str, notes_text: Str, scans: [Text], scene: fn()) {
  scenarios.run(main, autostart: false, () => {
    write_file("c/papers.txt", papers_text)
    write_file("c/notes.csv", notes_text)
    for scan in scans { write_file("c/{scan}", scan) }
    scene()
  })
}

fn with_usual_collection(scene: fn()) {
  with_collection(open_echo, header + usual_notes, ["a.jpg", "box/b.jpg"], scene)
}

const usual_preview = """
  Echo/1930/
    1930-03-06 No 10 [a].jpg  <- a.jpg
    1930-03-08 to 1930-03-10 No 12 [box~b].jpg  <- box/b.jpg

  2 to rename, 0 already filed, 0 not moved.

  """

test "a preview shows the folders, and moves nothing" with scenarios {
  with_usual_collection(() => {
    expect run_command("preview c") == CommandResult { stdout: usual_preview }
    expect read_file("c/a.jpg") == "a.jpg"
  })
}

const filed_a = "c/Echo/1930/1930-03-06 No 10 [a].jpg"
const filed_b = "c/Echo/1930/1930-03-08 to 1930-03-10 No 12 [box~b].jpg"

test "rename does what the preview showed, and has nothing to do the second time" with scenarios {
  with_usual_collection(() => {
    expect run_command("rename c") == CommandResult { stdout: usual_preview + "Done.\n" }
    expect read_file(filed_a) == "a.jpg" and read_file(filed_b) == "box/b.jpg"
    expect read_file("c/a.jpg") is none and read_file("c/box/b.jpg") is none
    expect run_command("rename c").stdout
      .ends_with("0 to rename, 2 already filed, 0 not moved.\nDone.\n")
  })
}

test "new evidence files a scan again" with scenarios {
  with_usual_collection(() => {
    expect run_command("rename c").exit_code == 0
    write_file("c/notes.csv", header + usual_notes + "\n,Echo,,13,,mon")
    expect run_command("rename c").exit_code == 0
    expect read_file("c/Echo/1930/1930-03-08 No 12 [box~b].jpg") == "box/b.jpg"
    expect read_file(filed_b) is none
  })
}

test "a new scan with an old name doesn't replace the filed one" with scenarios {
  with_usual_collection(() => {
    expect run_command("rename c").exit_code == 0
    write_file("c/a.jpg", "another")
    expect run_command("rename c").exit_code == 1
    expect read_file(filed_a) == "a.jpg" and read_file("c/a.jpg") == "another"
  })
}

test "a scan that can't be moved is reported, and doesn't stop the rest" with scenarios {
  with_usual_collection(() => {
    main_host().edit_disk(disk => disk.mount("c/box"))
    write_file("c/box/b.jpg", "box/b.jpg")
    write_file("c/notes.csv", header + "box/b.jpg,Echo,,12\na.jpg,Echo,,10,1930-03-06")
    outcome = run_command("rename c")
    expect outcome.exit_code == 3
    expect outcome.stderr.starts_with("clipfile: couldn't rename box/b.jpg: ")
    expect read_file("c/box/b.jpg") == "box/b.jpg" and read_file(filed_a) == "a.jpg"
  })
}

test "nothing is renamed if the preview can't be shown" with scenarios {
  with_usual_collection(() => {
    process = start_command("rename c")
    process.close_output()
    expect process.wait_for_exit(1m) == 3
    expect read_file("c/a.jpg") == "a.jpg"
  })
}

test "whatever fails, no scan is lost, and another run finishes the job" with scenarios {
  with_usual_collection(() => {
    simulate(() => { _ = run_command("rename c") })
    paths = [("a.jpg", filed_a), ("box/b.jpg", filed_b)]
    for (scan, filed) in paths {
      expect (read_file("c/{scan}") else read_file(filed)) == scan

      // A power cut can save a rename in one folder and not the other. The program never deletes a
      // file, so it leaves that to the collector.
      if read_file("c/{scan}") == read_file(filed) {
        outcome = run_command("rename c")
        expect outcome.exit_code == 1
        expect outcome.stdout.contains(
          "{scan}: it's in more than one place: {filed[2..]} and {scan}"
        )
        expect read_file("c/{scan}") == scan
        remove_file("c/{scan}")
      }
    }

    expect run_command("rename c").exit_code == 0
    expect read_file(filed_a) == "a.jpg" and read_file(filed_b) == "box/b.jpg"
  })
}

test "two commands at once act as if one ran after the other" with scenarios {
  first = each("rename c", "preview c")
  second = each("rename c", "preview c", "lookups c")
  with_usual_collection(() => check_concurrent(first, second))
}

// Returns what each file in the collection holds, by its path.
fn files_on_disk() -> Map<Text, Text> {
  var found = Map<Text, Text>()
  main_host().edit_disk(
    disk => for path, bytes in disk.files {
      if path.strip_prefix("c/") is some(inside) { found[inside] = bytes.utf8_lossy() }
    }
  )

  found
}

// Returns the files as they'd be if the moves in this preview were made by hand.
fn after_moves_in(preview: Str, before: Map<Text, Text>) -> Map<Text, Text> {
  var files = copy before, folder = ""
  for line in preview.lines() {
    if not line.starts_with(" ") { folder = line }
    (name, some(from)) = line.trim().cut_text("  <- ") else continue
    expect not files.has(folder + name)
    files[folder + name] = files.swap_remove(from) else panic("{from} isn't there")
  }

  files
}

// These are easy to mix up, with each other or with a filed name.
const awkward_names: [Text; 6] = [
  "a.jpg",
  "box/a.jpg",
  "box~a.jpg",
  "[a].jpg",
  "Echo/1930/a.jpg",
  "Echo/1930/1930-03-06 No 10 [a].jpg",
]

pub type Serial = Int where 10 <= it <= 14
type MarchDay = Int where 6 <= it <= 13
data Row { is_globe: Bool, number: Serial, day: MarchDay?, is_left_out: Bool }

fn notes_on(rows: [Row]) -> Text {
  var text = copy header
  for at, row in rows {
    if row.is_left_out { continue }
    date = if row.day is some(day) { "1930-03-{day.zero_pad(2)}" } else { "" }
    text.add(
      "{awkward_names[at]},{if row.is_globe { "Globe" } else { "Echo" }},,{row.number},{date}\n"
    )
  }

  text
}

test "as the notes change, each rename does just what its preview showed" (rounds: [[Row; 6]; 3])
    with scenarios {
  with_collection(echo_and_globe, header, awkward_names, () => {
    for rows in rounds {
      write_file("c/notes.csv", notes_on(rows))
      before = files_on_disk()
      expect before.size == awkward_names.size + 2
      preview = run_command("preview c")
      expect preview.exit_code <= 1 and run_command("index c").exit_code == preview.exit_code
      expect run_command("lookups c").exit_code == preview.exit_code
      expect files_on_disk() == before

      expect run_command("rename c")
        == CommandResult { ..preview, stdout: preview.stdout + "Done.\n" }
      expect files_on_disk() == after_moves_in(preview.stdout, before)
    }
  })
}

fn has_folder(path: Str) -> Bool {
  var is_there = false
  main_host().edit_disk(disk => { is_there = disk.is_folder("c/{path}") })
  is_there
}

test "a folder that scans first came from is kept, even if they were filed in it" with scenarios {
  (file, has_year) = each(("Echo/1930/a.jpg", true), ("Echo/a.jpg", false))
  with_collection(open_echo, header + "{file},Echo,,10,1930-03-06", [file], () => {
    expect run_command("rename c").exit_code == 0
    write_file("c/papers.txt", echo_and_globe)
    write_file("c/notes.csv", header + "{file},Globe,,10,1930-03-06")
    expect run_command("rename c").exit_code == 0
    expect has_folder("Echo") and has_folder("Echo/1930") == has_year
  })
}

test "a file in a folder that only starts with a year isn't taken for a scan" with scenarios {
  stray = "Letters/1930 loose/1930-03-01 [1].jpg"
  with_collection(open_echo, header + "1.jpg,Echo,,10,1930-03-06", [stray], () => {
    stdout = """
      Not moved:
        1.jpg: it isn't in the folder

      Files with no note:
        {stray}

      0 to rename, 0 already filed, 1 not moved.
      Done.

      """
    expect run_command("rename c") == CommandResult { exit_code: 1, stdout }
    expect read_file("c/{stray}") == stray
  })
}

// Most disks on macOS and Windows ignore case.
test "a paper's folder may be there already, in another case" with scenarios {
  with_collection(open_echo, header + "echo/a.jpg,Echo,,10,1930-03-06", ["echo/a.jpg"], () => {
    main_host().edit_disk(disk => { disk.ignores_case = true })
    expect run_command("rename c").exit_code == 0
    stdout = """
      echo/1930/
        1930-03-06 No 10 [echo~a].jpg

      0 to rename, 1 already filed, 0 not moved.
      Done.

      """
    expect run_command("rename c") == CommandResult { stdout }
  })
}

type Spelling = lower | title | upper

table spelled(spelling: Spelling) -> Str {
  :lower => "echo"
  :title => "Echo"
  :upper => "ECHO"
}

data Round { paper: Spelling, run: Spelling, day: MarchDay }

test "however names are spelled, on any disk, a rename does what it shows and is then done" (
  ignores_case: Bool,
  own_folder: Spelling?,
  rounds: [Round; 3],
) with scenarios {
  file = if own_folder is some(spelling) { "{spelled(spelling)}/a.jpg" } else { "a.jpg" }
  with_collection(open_echo, header, [file], () => {
    main_host().edit_disk(disk => { disk.ignores_case = ignores_case })
    for round in rounds {
      names = "paper {spelled(round.paper)}\nrun {spelled(round.run)}"
      write_file("c/papers.txt", "{names}\ndays mon-sun 1930")
      write_file("c/notes.csv", header + "{file},Echo,,10,1930-03-{round.day.zero_pad(2)}")
      before = files_on_disk()
      outcome = run_command("rename c")
      expect outcome.exit_code == 0
      expect files_on_disk() == after_moves_in(outcome.stdout, before)
      expect files_on_disk().any((path, _) => path.contains("/1930-03-{round.day.zero_pad(2)} "))
      expect run_command("preview c").stdout
        .ends_with("0 to rename, 1 already filed, 0 not moved.\n")
    }
  })
}
