// Says what the collector should do next about each run.
import ./calendar { Calendar, Schedule }
import ./dating
import ./evidence { Clue, Number }
import ./histories { can_all_be_true }
import ./lookups { Lookup }
import ./miscounts { Miscount }
import ./notes { Note }
import ./papers { Run }

pub type Advice = look_up(List<Lookup>) | settle_conflict(List<Miscount>)

// The advice rests on the run's own calendar, just what its notes say, and all of its counted
// scans.
spec fn is_advice_on(schedule: Schedule, all_notes: [Note], run: Int, advice: Advice) -> Bool {
  opaque
  with_files = all_notes.filter(note => note.run == run and note.file is not none)
  scans = with_files.filter_map(note => note.place.number())
  any calendar: Calendar {
    any clues: List<Clue> {
      dating.is_run_calendar(schedule, all_notes, run, calendar)
        and (every clue: Clue { clues.has(clue) == dating.is_said(all_notes, run, clue) })
        and can_all_be_true(calendar, clues) == (advice is :look_up(_))
        and match advice {
          :look_up(chosen) => lookups.are_lookups_for(calendar, clues, scans, chosen)
          :settle_conflict(found) => every miscount in found {
            miscounts.is_real_miscount(calendar, clues, miscount)
          }
        }
    }
  }
}

// The puzzle of each scan that has a place in the run's count, whether or not its file is there.
fn counted_scans(all_notes: [Note], run: Size) -> List<Number> {
  all_notes
    .filter(note => note.run == run and note.file is not none)
    .filter_map(note => note.place.number())
}

fn on_run(schedule: Schedule, all_notes: [Note], run: Size) -> Advice {
  claim is_advice_on(schedule, all_notes, run, result)

  calendar = dating.calendar_of_run(schedule, all_notes, run)
  clues = dating.clues_in_run(all_notes, run)
  chosen = lookups.choose(calendar, clues, counted_scans(all_notes, run))
    else return :settle_conflict(miscounts.find(calendar, clues))
  :look_up(chosen)
}

// Returns the advice on each run, in the runs' order.
pub fn on_all(all_runs: [Run], all_notes: [Note]) -> List<Advice> {
  claim result.size == all_runs.size and every run, details in all_runs {
    is_advice_on(details.schedule, all_notes, run, result[run])
  }

  List.filled_by(all_runs.size, run => on_run(all_runs[run].schedule, all_notes, run))
}
