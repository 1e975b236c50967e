// Judges each run's `solution-lag` by all of its rows, and so decides on its lone solutions.
import ./evidence { Number }
import ./mistakes { BadFile, Mistake }
import ./notes { Note, OddLag, file_name }
import ./papers { Run }

// A clipping with only a solution is counted with the puzzle that the other notes show it with.
spec fn solutions_agree(notes: [Note]) -> Bool {
  every note in notes { agrees_with(notes, note) }
}

pub spec fn agrees_with(notes: [Note], note: Note) -> Bool {
  if note.number is not none or note.solution is none { return true }

  every other in notes {
    if other.run == note.run and other.solution == note.solution and other.number is some(number) {
      note.place == :puzzle(number)
    }
  }
}

// The note gives a number and a solution of this run that aren't `lag` apart.
spec fn speaks_against(note: Note, run: Int, lag: Int) -> Bool {
  (some(number), some(solution)) = (note.number, note.solution) else return false
  note.run == run and number != solution + lag
}

// Only the lag could say which puzzle this solution came with, and some note speaks against it.
pub spec fn needs_a_doubtful_lag(runs: [Run], notes: [Note], note: Note) -> Bool {
  note.number is none
    and note.solution is not none
    and note.solution_day != :yesterday
    and note.run is some(run)
    and run < runs.size
    and any other in notes { speaks_against(other, run, runs[run].solution_lag) }
}

// Just the notes that need a doubtful lag are unplaced, and each has a scan to report that on.
pub spec fn are_rightly_unplaced(runs: [Run], notes: [Note]) -> Bool {
  every note in notes {
    (note.place is :unplaced(_)) == needs_a_doubtful_lag(runs, notes, note)
      and if note.place is :unplaced(_) { note.file is not none }
  }
}

// Takes notes whose lone solutions are all placed by the lag, and unplaces those that it can't be
// trusted with. It fails if that leaves something for the collector to mend.
pub fn judge(notes: [Note], runs: [Run]) -> List<Note> {
  proved require every note in notes { note.place is not :unplaced(_) }
  claim if succeeds { are_rightly_unplaced(runs, result) }
  claim if succeeds {
    every note in result { note.place is :unplaced(_) or agrees_with(result, note) }
  }

  // No note is lost, and nothing else about one changes.
  claim if succeeds {
    result.size == notes.size and every at, note in notes {
      result[at] == note
        or (result[at].place is :unplaced(_)
          and result[at] == Note { ..note, place: result[at].place })
    }
  }

  placed = without_doubtful_lags(notes, runs)
  found = misplaced_solutions(notes) + unplaced_examples(placed)
  if found.is_empty() { return placed }

  // A row that has both mistakes is only given the first.
  fail BadFile { name: file_name, mistakes: mistakes.one_per_line(found) }
}

// A run's lag is trusted until one of its rows shows otherwise.
fn without_doubtful_lags(notes: [Note], runs: [Run]) -> List<Note> {
  claim result.size == notes.size and every at, note in notes {
    if needs_a_doubtful_lag(runs, notes, note) {
      result[at].place is :unplaced(odd) and result[at] == Note { ..note, place: :unplaced(odd) }
    } else {
      result[at] == note
    }
  }

  odd_lags = List.filled_by(runs.size, run => first_odd_lag(notes, run, runs[run].solution_lag))
  notes.map(note => {
    if is_placed_by_lag(note) and note.run is some(run) and odd_lags[run] is some(odd) {
      Note { ..note, place: :unplaced(odd) }
    } else {
      note
    }
  })
}

// A clipping that says "yesterday" places itself.
fn is_placed_by_lag(note: Note) -> Bool {
  note.number is none and note.solution is not none and note.solution_day is not some(:yesterday)
}

fn first_odd_lag(notes: [Note], run: Int, lag: Number) -> OddLag? {
  claim (result is not none) == any note in notes { speaks_against(note, run, lag) }

  for note in notes {
    (some(number), some(solution)) = (note.number, note.solution) else continue
    if note.run == run and number - solution != lag {
      return OddLag { line: note.line, number, solution }
    }
  }

  none
}

// With no scan to list under "Not moved", such a row would be dropped without a word.
fn unplaced_examples(notes: [Note]) -> List<Mistake> {
  notes.filter_map(note => {
    (none, :unplaced(odd)) = (note.file, note.place) else return none
    Mistake { line: note.line, message: odd.reason() }
  })
}

// Nothing says whether the lag or the other note is wrong, so the collector has to choose.
fn misplaced_solutions(notes: [Note]) -> List<Mistake> {
  claim result.is_empty() == solutions_agree(notes)

  var by_solution = Map<(Size?, Number), List<Note>>()
  for at, note in notes {
    invariant every key: (Size?, Number) {
      every other: Note {
        (by_solution.get(key) is some(its) and its.has(other))
          == (notes[..at].has(other) and other.run == key.0 and other.solution == key.1)
      }
    }

    solution = note.solution else continue
    by_solution.get_or_insert((note.run, solution), []).push(note)
  }

  var found = List<Mistake>()
  for at, note in notes {
    invariant found.is_empty() == every done in notes[..at] { agrees_with(notes, done) }

    (none, some(solution)) = (note.number, note.solution) else continue
    others = by_solution.get((note.run, solution)) else panic("each solution is listed")
    rival =
      others.first_where(other => other.number is not none and other.number != note.place.number())
    some(Note { line, number: some(number), .. }) = rival else continue
    seen = "line {line} has this solution with No. {number}, against solution-lag"
    found.push(Mistake { line: note.line, message: "{seen}, so this row needs a number" })
  }

  found
}
