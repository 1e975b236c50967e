import ./evidence { Number }
import ./notes { Note }

fn scan(run: Size?, number: Number?, solution: Number?) -> Scan {
  Scan { file: "a", note: Note { line: 2, run, number, solution }, dates: none, action: :keep("a") }
}

test "a puzzle is linked to every scan of its solution, in its own run" {
  scans = [scan(0, 10, 9), scan(0, 11, 10), scan(0, none, 10), scan(1, 11, 10)]
  expect "{solutions(scans)}" == "[[1, 2], [], [], []]"
}

test "scans of unknown runs or numbers aren't linked" {
  scans = [scan(none, 10, none), scan(none, 11, 10), scan(0, none, none)]
  expect solutions(scans).all(found => found.is_empty())
}
