// A rename does what its preview showed, and loses no scan.
import server/scenarios {
  CommandResult, check_concurrent, main_host, read_file, remove_file, run_command, start_command,
  write_file,
}
import ../main {
  MarchDay, Serial, after_moves_in, echo_and_globe, files_on_disk, header, open_echo,
  with_collection,
}

// There's one publishing day to spare between the two examples.
const usual_notes = """
  a.jpg,Echo,,10,1930-03-06
  box/b.jpg,Echo,,12
  ,Echo,,15,1930-03-13
  """

const usual_preview = """
  Echo/1930/
    1930-03-06 No 10 [a].jpg  <- a.jpg
    1930-03-08 to 1930-03-10 No 12 [box~b].jpg  <- box/b.jpg

  2 to rename, 0 already filed, 0 not moved.

  """

const filed_a = "c/Echo/1930/1930-03-06 No 10 [a].jpg"
const filed_b = "c/Echo/1930/1930-03-08 to 1930-03-10 No 12 [box~b].jpg"

fn with_usual_collection(scene: fn()) {
  with_collection(open_echo, header + usual_notes, ["a.jpg", "box/b.jpg"], scene)
}

// These are easy to mix up, with each other or with a filed name.
const awkward_names: [Text; 6] = [
  "a.jpg",
  "box/a.jpg",
  "box~a.jpg",
  "[a].jpg",
  "Echo/1930/a.jpg",
  "Echo/1930/1930-03-06 No 10 [a].jpg",
]

data Row { is_globe: Bool, number: Serial, day: MarchDay?, is_left_out: Bool }

fn notes_on(rows: [Row]) -> Text {
  var text = copy header
  for at, row in rows {
    if row.is_left_out { continue }
    date = if row.day is some(day) { "1930-03-{day.zero_pad(2)}" } else { "" }
    text.add(
      "{awkward_names[at]},{if row.is_globe { "Globe" } else { "Echo" }},,{row.number},{date}\n"
    )
  }

  text
}

test "a preview shows the folders, and moves nothing" with scenarios {
  with_usual_collection(() => {
    expect run_command("preview c") == CommandResult { stdout: usual_preview }
    expect read_file("c/a.jpg") == "a.jpg"
  })
}

test "rename does what the preview showed, and has nothing to do the second time" with scenarios {
  with_usual_collection(() => {
    expect run_command("rename c") == CommandResult { stdout: usual_preview + "Done.\n" }
    expect read_file(filed_a) == "a.jpg" and read_file(filed_b) == "box/b.jpg"
    expect read_file("c/a.jpg") is none and read_file("c/box/b.jpg") is none
    expect run_command("rename c").stdout
      .ends_with("0 to rename, 2 already filed, 0 not moved.\nDone.\n")
  })
}

test "new evidence files a scan again" with scenarios {
  with_usual_collection(() => {
    expect run_command("rename c").exit_code == 0
    write_file("c/notes.csv", header + usual_notes + "\n,Echo,,13,,mon")
    expect run_command("rename c").exit_code == 0
    expect read_file("c/Echo/1930/1930-03-08 No 12 [box~b].jpg") == "box/b.jpg"
    expect read_file(filed_b) is none
  })
}

test "as the notes change, each rename does just what its preview showed" (rounds: [[Row; 6]; 3])
    with scenarios {
  with_collection(echo_and_globe, header, awkward_names, () => {
    for rows in rounds {
      write_file("c/notes.csv", notes_on(rows))
      before = files_on_disk()
      expect before.size == awkward_names.size + 2
      preview = run_command("preview c")
      expect preview.exit_code <= 1 and run_command("index c").exit_code == preview.exit_code
      expect run_command("lookups c").exit_code == preview.exit_code
      expect files_on_disk() == before

      expect run_command("rename c")
        == CommandResult { ..preview, stdout: preview.stdout + "Done.\n" }
      expect files_on_disk() == after_moves_in(preview.stdout, before)
    }
  })
}

test "a new scan with an old name doesn't replace the filed one" with scenarios {
  with_usual_collection(() => {
    expect run_command("rename c").exit_code == 0
    write_file("c/a.jpg", "another")
    expect run_command("rename c").exit_code == 1
    expect read_file(filed_a) == "a.jpg" and read_file("c/a.jpg") == "another"
  })
}

test "each scan that can't be filed is given its reason" with scenarios {
  papers_text = open_echo + "paper Post\ndays sun 1930\nrun old\nrun new\n"
  rows = """
    gone.jpg,Echo,,9,,,,
    a.jpg,Echo,,10,1930-03-03,,,
    b.jpg,Echo,,,,Monday,,
    c.jpg,Echo,,,1930-03-09,,,
    d.jpg,Post,,4,,,,
    e.jpg,Post,old,5,1930-03-09,,,
    """
  stdout = """
    Not moved:
      gone.jpg: it isn't in the folder
      a.jpg: it's in more than one place: Echo/1930/1930-03-03 No 10 [a].jpg and a.jpg
      b.jpg: its note has no number or date
      c.jpg: its date and weekday fit no publishing day
      d.jpg: its note doesn't say which paper or run it's from
      e.jpg: Post is in the way

    Files with no note:
      Post

    0 to rename, 0 already filed, 6 not moved.

    """
  scans: List<Text> = ["a.jpg", "b.jpg", "c.jpg", "d.jpg", "e.jpg"]
  strays: List<Text> = ["Echo/1930/1930-03-03 No 10 [a].jpg", "Post"]
  with_collection(papers_text, header + rows, scans + strays, () => {
    expect run_command("preview c") == CommandResult { exit_code: 1, stdout }
  })
}

test "a scan that can't be moved is reported, and doesn't stop the rest" with scenarios {
  with_usual_collection(() => {
    main_host().edit_disk(disk => disk.mount("c/box"))
    write_file("c/box/b.jpg", "box/b.jpg")
    write_file("c/notes.csv", header + "box/b.jpg,Echo,,12\na.jpg,Echo,,10,1930-03-06")
    outcome = run_command("rename c")
    expect outcome.exit_code == 3
    expect outcome.stderr.starts_with("clipfile: couldn't rename box/b.jpg: ")
    expect read_file("c/box/b.jpg") == "box/b.jpg" and read_file(filed_a) == "a.jpg"
  })
}

test "nothing is renamed if the preview can't be shown" with scenarios {
  with_usual_collection(() => {
    process = start_command("rename c")
    process.close_output()
    expect process.wait_for_exit(1m) == 3
    expect read_file("c/a.jpg") == "a.jpg"
  })
}

test "whatever fails, no scan is lost, and another run finishes the job" with scenarios {
  with_usual_collection(() => {
    simulate(() => { _ = run_command("rename c") })
    paths = [("a.jpg", filed_a), ("box/b.jpg", filed_b)]
    for (scan, filed) in paths {
      expect (read_file("c/{scan}") else read_file(filed)) == scan

      // A power cut can save a rename in one folder and not the other. The program never deletes a
      // file, so it leaves that to the collector.
      if read_file("c/{scan}") == read_file(filed) {
        outcome = run_command("rename c")
        expect outcome.exit_code == 1
        expect outcome.stdout.contains(
          "{scan}: it's in more than one place: {filed[2..]} and {scan}"
        )
        expect read_file("c/{scan}") == scan
        remove_file("c/{scan}")
      }
    }

    expect run_command("rename c").exit_code == 0
    expect read_file(filed_a) == "a.jpg" and read_file(filed_b) == "box/b.jpg"
  })
}

test "two commands at once act as if one ran after the other" with scenarios {
  first = each("rename c", "preview c")
  second = each("rename c", "preview c", "lookups c")
  with_usual_collection(() => check_concurrent(first, second))
}
