// Links each puzzle to the scans that show its solution.
import ./plan { Scan }

// For each run and number, the positions of the scans with that solution.
type Index = Map<(Int, Int), List<Int>>

spec fn solves(solution: Scan, puzzle: Scan) -> Bool {
  puzzle.note.run is not none
    and puzzle.note.number is not none
    and solution.note.run == puzzle.note.run
    and solution.note.solution == puzzle.note.number
}

// Returns, for each scan, the positions of the scans that solve its puzzle.
pub fn solutions(scans: [Scan]) -> List<List<Int>> {
  claim result.size == scans.size
  claim every puzzle in 0..scans.size {
    every at: Int {
      result[puzzle].has(at) == (0 <= at < scans.size and solves(scans[at], scans[puzzle]))
    }
  }

  var index: Index = Map()
  for at, scan in scans {
    invariant every key: (Int, Int) {
      every other: Int {
        (index.get(key) is some(found) and found.has(other))
          == (0 <= other < at
            and scans[other].note.run == key.0
            and scans[other].note.solution == key.1)
      }
    }

    (some(run), some(number)) = (scan.note.run, scan.note.solution) else continue
    index.get_or_insert((run, number), []).push(at)
  }

  scans.map(scan => look_up(index, scan))
}

fn look_up(index: Index, puzzle: Scan) -> List<Int> {
  (some(run), some(number)) = (puzzle.note.run, puzzle.note.number) else return []
  index.get((run, number)) else []
}
