import ./helpers { span }

const runs = [Run { paper: "Echo", line: 1 }]
const filed = "Echo/1930/1930-03-08 No 12 [a].jpg"
const stale = "Echo/1930/1930-03-08 to 1930-03-10 No 12 [a].jpg"

fn note_on(file: Str) -> Note { Note { line: 2, file, run: 0, number: 12 } }

fn files(paths: [Text]) -> Listing { Map.of(paths, path => (path, FileKind.file)) }

fn plan_for(all_notes: [Note], listing: Listing) -> Plan {
  make(runs, all_notes, all_notes.map(_ => Verdict.dated(span("1930-03-08"))), listing)
}

fn action_in(listing: Listing) -> Action { plan_for([note_on("a.jpg")], listing).scans[0].action }

test "a scan is found by its first name or by any filed one" {
  expect action_in(files(["a.jpg"])) == :move("a.jpg", filed)
  expect action_in(files([stale])) == :move(stale, filed)
  expect action_in(files([filed])) == :keep(filed)
  expect action_in(files([])) == :hold(none, :missing)
}

test "a new scan with a filed one's first name isn't taken for it" {
  expect action_in(files(["a.jpg", filed])) == :hold(none, :found_twice(["a.jpg", filed]))
}

test "a scan with no date stays where it is, even if it was filed before" {
  path = each("a.jpg", stale)
  plan = make(runs, [note_on("a.jpg")], [:undated(:disputed)], files([path]))
  expect plan.scans[0].action == :hold(path, :undated(:disputed))
}

test "only plain files are moved, and only into real folders" {
  expect action_in(Map.of_pairs([("a.jpg", FileKind.link)])) == :hold(none, :not_a_file)
  expect action_in(files(["a.jpg", "Echo"])) == :hold("a.jpg", :blocked("Echo"))
  expect action_in(files(["a.jpg", "Echo/1930"])) == :hold("a.jpg", :blocked("Echo/1930"))
}

test "a scan doesn't take a name that another note uses" {
  listing = files(each(List<Text>(), [filed]) + ["a.jpg"])
  plan = plan_for([note_on("a.jpg"), note_on(filed)], listing)
  expect plan.scans[0].action == :hold("a.jpg", :blocked(filed))
}

test "a paper's own spelling wins among its folders, and a file isn't one" {
  var listing: Listing = Map.of_pairs([("ECHO", FileKind.file), ("echo", FileKind.folder)])
  expect spelled_as_on_disk(runs, listing)[0].paper == "echo"
  listing["Echo"] = :folder
  expect spelled_as_on_disk(runs, listing)[0].paper == "Echo"

  elsewhere = filed.replace("Echo", "echo")
  listing[elsewhere] = :file
  expect action_in(listing) == :move(elsewhere, filed)
}

test "a name that's too long for the disk is noticed beforehand" {
  long = "a".repeat(237)
  expect plan_for([note_on(long)], files([long])).scans[0].action == :hold(long, :name_too_long)
  expect plan_for([note_on(long[1..])], files([long[1..]])).scans[0].action is :move(_, _)
}

test "files without notes are listed, apart from the inputs and hidden ones" {
  listing = files(["a.jpg", "b.jpg", "notes.csv", "papers.txt", "box/.DS_Store"])
  expect plan_for([note_on("a.jpg")], listing).without_notes == ["b.jpg"]
}
