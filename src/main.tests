// What the tests in end_to_end/ share. They run the real main on a simulated machine, whose
// collection is in the folder c.
import server/scenarios { main_host, write_file }

pub const header = "file,paper,run,number,date,weekday,solution,solution_day\n"

// An open calendar may have had breaks that it doesn't list.
pub const open_echo = "paper Echo\ndays mon-sat 1930\n"
pub const complete_echo = open_echo + "complete 1930\n"
pub const echo_and_globe = open_echo + "paper Globe\ndays mon-sat 1930\n"
pub const echo_and_sunday_post = open_echo + "paper Post\ndays sun 1930\ncomplete 1930\n"

// These ranges are small, so that generated notes often bear on each other.
pub type Serial = Int where 10 <= it <= 14
pub type MarchDay = Int where 6 <= it <= 13

// The scans hold their own first names, so that a test can tell them apart wherever they go.
pub fn with_collection(papers_text: Str, notes_text: Str, scans: [Text], scene: fn()) {
  scenarios.run(main, autostart: false, () => {
    write_file("c/papers.txt", papers_text)
    write_file("c/notes.csv", notes_text)
    for scan in scans { write_file("c/{scan}", scan) }
    scene()
  })
}

// Returns what each file in the collection holds, by its path.
pub fn files_on_disk() -> Map<Text, Text> {
  var found = Map<Text, Text>()
  main_host().edit_disk(
    disk => for path, bytes in disk.files {
      if path.strip_prefix("c/") is some(inside) { found[inside] = bytes.utf8_lossy() }
    }
  )

  found
}

// Returns the files as they'd be if the moves in this preview were made by hand.
pub fn after_moves_in(preview: Str, before: Map<Text, Text>) -> Map<Text, Text> {
  var files = copy before, folder = ""
  for line in preview.lines() {
    if not line.starts_with(" ") { folder = line }
    (name, some(from)) = line.trim().cut_text("  <- ") else continue
    expect not files.has(folder + name)
    files[folder + name] = files.swap_remove(from) else panic("{from} isn't there")
  }

  files
}
