// Lemmas that carry the rules from a run's notes over to its scans.
part of collection

proof fn rules_reach_scans(
  all_runs: [Run],
  all_notes: [Note],
  reported: [RunConflict],
  verdicts: [Verdict],
  scans: [Scan],
) {
  require verdicts.size == all_notes.size
  require every note in all_notes { notes.has_no_stray_solution_day(note) }
  require every run, details in all_runs {
    dating.is_run_dated(details.schedule, all_notes, run, reported, verdicts)
  }

  require every index, note in all_notes {
    (note.run is some(run) and run < all_runs.size) or verdicts[index] == :undated(:no_run)
  }

  require every scan in scans {
    any index in 0..all_notes.size {
      scan.note == all_notes[index] and scan.dates == verdicts[index].dates()
    }
  }

  require every scan in scans {
    if scan.action is :move(_, _) { scan.dates is not none }
  }

  claim every run, details in all_runs {
    have_their_ranges(details, run, all_notes, reported, scans)
  }

  claim every scan in scans {
    scan.dates is none or (scan.note.run is some(run) and run < all_runs.size)
  }

  claim every a in scans {
    every b in scans { are_in_order(a, b) }
  } by {
    if a.note.run is some(run) and run < all_runs.size {
      ranges_rise(all_runs[run], run, all_notes, reported, scans, a, b)
    }
  }

  claim every run, details in all_runs {
    conflicts_hold_scans(details, run, all_notes, reported, scans)
  } by {
    disputes_hold_scans(details, run, all_notes, reported, scans)
  }

  claim every scan in scans { keeps_printed_day(all_runs, reported, scan) } by {
    if scan.note.run is some(run) and run < all_runs.size {
      prove every grounds: Grounds {
        if are_grounds_of(all_runs[run].schedule, all_notes, run, reported, grounds)
            and are_dates_of(grounds, scan.note, scan.dates) {
          keeps_printed_day(all_runs, reported, scan)
        }
      } by {
        printed_day_is_kept(all_runs, run, all_notes, reported, grounds, scan)
      }
    }
  }

  claim every scan in scans {
    scan.dates is none or is_counted_in_full(reported, scan.note)
  } by {
    if scan.note.run is some(run) and run < all_runs.size {
      dated_rows_count(all_runs[run], run, all_notes, reported, scans, scan)
    }
  }
}

proof fn dated_rows_count(
  details: Run,
  run: Int,
  all_notes: [Note],
  reported: [RunConflict],
  scans: [Scan],
  scan: Scan,
) {
  require have_their_ranges(details, run, all_notes, reported, scans)
  require scans.has(scan), scan.note.run == run, notes.has_no_stray_solution_day(scan.note)
  claim scan.dates is none or is_counted_in_full(reported, scan.note)
}

proof fn printed_day_is_kept(
  all_runs: [Run],
  run: Int,
  all_notes: [Note],
  reported: [RunConflict],
  grounds: Grounds,
  scan: Scan,
) {
  require all_notes.has(scan.note), scan.note.run == run, 0 <= run < all_runs.size
  require are_grounds_of(all_runs[run].schedule, all_notes, run, reported, grounds)
  require are_dates_of(grounds, scan.note, scan.dates)
  claim keeps_printed_day(all_runs, reported, scan)

  if scan.note.date is some(:printed(day)) and scan.note.place is :puzzle(number) {
    span = days.Span { first: day, last: day }
    prove grounds.clues.has(Clue { number, fact: :dated(span), line: scan.note.line })
  }
}

proof fn ranges_rise(
  details: Run,
  run: Int,
  all_notes: [Note],
  reported: [RunConflict],
  scans: [Scan],
  a: Scan,
  b: Scan,
) {
  require have_their_ranges(details, run, all_notes, reported, scans)
  require scans.has(a), scans.has(b), a.note.run == run
  claim are_in_order(a, b)

  prove every grounds: Grounds {
    if are_dates_of(grounds, a.note, a.dates) and are_dates_of(grounds, b.note, b.dates) {
      are_in_order(a, b)
    }
  } by {
    if (a.note.place, b.note.place, a.dates, b.dates)
          is (:puzzle(low), :puzzle(high), some(earlier), some(later))
        and low < high {
      histories.higher_falls_later(grounds.calendar, grounds.trusted, low, earlier, high, later)
    }
  }
}

proof fn disputes_hold_scans(
  details: Run,
  run: Int,
  all_notes: [Note],
  reported: [RunConflict],
  scans: [Scan],
) {
  require have_their_ranges(details, run, all_notes, reported, scans)
  require every scan in scans {
    if scan.action is :move(_, _) { scan.dates is not none }
  }

  claim conflicts_hold_scans(details, run, all_notes, reported, scans)

  prove every grounds: Grounds {
    if are_grounds_of(details.schedule, all_notes, run, reported, grounds) and every scan in scans {
      scan.note.run != run or are_dates_of(grounds, scan.note, scan.dates)
    } {
      conflicts_hold_scans(details, run, all_notes, reported, scans)
    }
  } by {
    prove every a: Clue {
      every b: Clue {
        if is_said(all_notes, run, a)
            and is_said(all_notes, run, b)
            and a.number <= b.number
            and contradict(grounds.calendar, a, b) {
          is_reported(reported, run, a)
            and is_reported(reported, run, b)
            and stay_put(scans, run, a.number, b.number)
        }
      }
    } by {
      prove conflicts.is_named(grounds.conflicts, a) and conflicts.is_named(grounds.conflicts, b)
      prove conflicts.is_covered(grounds.conflicts, a.number, b.number)
    }
  }
}
