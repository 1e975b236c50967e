// Reads a collection's folder, and works out what should be done there.
part proofs/collection

import io
import ./calendar { Calendar }
import ./conflicts
import ./dating { Grounds, RunConflict, Verdict, are_dates_of, are_grounds_of, is_said }
import ./days
import ./evidence { Clue, contradict }
import ./histories
import ./lags { needs_a_doubtful_lag }
import ./notes { Note }
import ./notes_csv
import ./papers { Run }
import ./plan { Listing, Plan, Scan }
import ./runs { is_disputed }

// Whatever is previewed, indexed or renamed comes from one of these, so the rules are claimed here.
pub type Collection {
  pub readonly runs: List<Run>,
  pub readonly notes: List<Note>,
  pub readonly conflicts: List<RunConflict>,
  pub readonly plan: Plan,
  listing: ProofOnly<Listing>,
}
  // There's a scan for each note on a file.
  claim @plan.scans.map(scan => scan.note) == @notes.filter(note => note.file is not none)
  claim every scan in @plan.scans { scan.note.file == scan.file }

  // Rule 1: a scan has the range that its run's evidence leaves its own note.
  claim every run, details in @runs {
    have_their_ranges(details, run, @notes, @conflicts, @plan.scans)
  }
  claim every scan in @plan.scans {
    scan.dates is none or (scan.note.run is some(run) and run < @runs.size)
  }

  // Rule 2: within a run, a higher number's range starts later and ends later.
  claim every a in @plan.scans {
    every b in @plan.scans { are_in_order(a, b) }
  }

  // Rule 3: conflicting examples are named, and the scans between them aren't moved.
  claim every run, details in @runs {
    conflicts_hold_scans(details, run, @notes, @conflicts, @plan.scans)
  }

  // Rule 4: each scan goes to a free name of its own.
  claim plan.are_right_actions(
    plan.spelled_as_on_disk(@runs, @listing),
    @notes,
    @listing,
    @plan.scans,
  )
  claim plan.moves_are_apart(@plan.scans)

  // Rule 7: a lag that the notes speak against dates no lone solution, and nothing by way of one.
  claim every scan in @plan.scans {
    if needs_a_doubtful_lag(@runs, @notes, scan.note) and not dating.can_do_without_lag(scan.note) {
      scan.dates is none and scan.action is not :move(_, _)
    }
  }
  claim every note in @notes {
    if needs_a_doubtful_lag(@runs, @notes, note) {
      every clue: Clue { not dating.says(note, clue) }
    }
  }
  claim lags.are_rightly_unplaced(@runs, @notes)

  // Rule 8: no scan is dated or moved while a date or a weekday in its own row goes uncounted.
  claim every scan in @plan.scans {
    is_counted_in_full(@conflicts, scan.note)
      or (scan.dates is none and scan.action is not :move(_, _))
  }

  // Rule 11: a scan with a printed date never gets another day, or a range.
  claim every scan in @plan.scans { keeps_printed_day(@runs, @conflicts, scan) }

spec fn have_their_ranges(
  details: Run,
  run: Int,
  all_notes: [Note],
  reported: [RunConflict],
  scans: [Scan],
) -> Bool {
  opaque
  any grounds: Grounds {
    are_grounds_of(details.schedule, all_notes, run, reported, grounds) and every scan in scans {
      scan.note.run != run or are_dates_of(grounds, scan.note, scan.dates)
    }
  }
}

// Whatever the schedule says, the scan has just its printed day. It only goes without if it has no
// run, has a `solution_day` that isn't counted, is in dispute or gives another weekday.
spec fn keeps_printed_day(all_runs: [Run], reported: [RunConflict], scan: Scan) -> Bool {
  opaque
  note = scan.note
  some(:printed(day)) = note.date else return true
  if scan.dates is some(span) { return span.first == day and span.last == day }

  run = note.run else return true
  if run >= all_runs.size or (note.place is :unplaced(_) and note.solution_day is not none) {
    return true
  }

  if note.place is :puzzle(number) {
    found = dating.conflicts_in(reported, run)
    is_disputed(found, note.line, number) or dating.has_disputed_solution_day(found, note)
  } else {
    note.weekday is some(weekdays) and not days.falls_on(day, weekdays)
  }
}

// By rule 1, what a note says is counted unless it's in dispute, and a note with no place in the
// count goes by its own date and weekday. A `solution_day` is only said if it has both its puzzles.
spec fn is_counted_in_full(reported: [RunConflict], note: Note) -> Bool {
  opaque
  run = note.run else return false
  if note.solution_day is not none and (note.place is not :puzzle(_) or note.solution is none) {
    return false
  }

  every clue: Clue {
    if dating.says(note, clue) and clue.fact is not :appeared {
      not is_disputed(dating.conflicts_in(reported, run), clue.line, clue.number)
    }
  }
}

spec fn are_in_order(a: Scan, b: Scan) -> Bool {
  opaque
  (:puzzle(low), :puzzle(high)) = (a.note.place, b.note.place) else return true
  (some(earlier), some(later)) = (a.dates, b.dates) else return true
  if a.note.run != b.note.run or low >= high { return true }

  earlier.first < later.first and earlier.last < later.last
}

spec fn conflicts_hold_scans(
  details: Run,
  run: Int,
  all_notes: [Note],
  reported: [RunConflict],
  scans: [Scan],
) -> Bool {
  opaque
  any calendar: Calendar {
    dating.is_run_calendar(details.schedule, all_notes, run, calendar) and every a: Clue {
      every b: Clue {
        if is_said(all_notes, run, a)
            and is_said(all_notes, run, b)
            and a.number <= b.number
            and contradict(calendar, a, b) {
          is_reported(reported, run, a)
            and is_reported(reported, run, b)
            and stay_put(scans, run, a.number, b.number)
        }
      }
    }
  }
}

spec fn is_reported(reported: [RunConflict], run: Int, clue: Clue) -> Bool {
  any found in reported { found.run == run and found.conflict.clues.has(clue) }
}

spec fn stay_put(scans: [Scan], run: Int, low: Int, high: Int) -> Bool {
  every scan in scans {
    if scan.note.run == run and scan.note.place is :puzzle(number) and low <= number <= high {
      scan.dates is none and scan.action is not :move(_, _)
    }
  }
}

// What's in a collection's folder, before anything is worked out from it.
pub type Contents { pub readonly runs: List<Run>, pub readonly notes: List<Note>, listing: Listing }
  claim notes.files_differ(@notes) and lags.are_rightly_unplaced(@runs, @notes)
  claim every note in @notes { notes.has_no_stray_solution_day(note) }

pub fn read(folder: io.Folder) -> Contents {
  claim never uses files except [files.read]

  // No run or note is left out.
  claim if succeeds {
    last papers.parse returned all_runs and identical(all_runs, result.runs)
  }

  claim if succeeds {
    last notes_csv.parse returned parsed and identical(parsed, result.notes)
  }

  runs = papers.parse(folder.read_text(papers.file_name))
  all_notes = notes_csv.parse(folder.read_text(notes.file_name), runs)
  entries = folder.walk("", below => not plan.is_hidden(below))
  listing = Map.of(entries, entry => (entry.name, entry.stat.kind))
  Contents { runs, notes: all_notes, listing }
}

pub fn Collection.new(take contents: Contents) -> Collection {
  claim identical(result.runs, contents.runs) and identical(result.notes, contents.notes)

  Contents { runs, notes: all_notes, listing } = take contents
  dated = dating.date_all(runs, all_notes)
  filing = plan.make(plan.spelled_as_on_disk(runs, listing), all_notes, dated.verdicts, listing)
  proof rules_reach_scans(runs, all_notes, dated.conflicts, dated.verdicts, filing.scans)
  Collection {
    runs,
    notes: all_notes,
    conflicts: dated.conflicts,
    plan: filing,
    listing: proof_only(listing),
  }
}

pub fn Collection.needs_attention(self) -> Bool {
  not @conflicts.is_empty() or @plan.scans.any(scan => scan.action is :hold(_, _))
}
