// Says what the collector should do next about each run.
import ./calendar { Schedule }
import ./dating
import ./evidence { Number }
import ./lookups { Lookup }
import ./miscounts { Miscount }
import ./notes { Note }
import ./papers { Run }

pub type Advice = look_up(List<Lookup>) | settle_conflict(List<Miscount>)

// The puzzle of each scan that has a place in the run's count, whether or not its file is there.
fn counted_scans(all_notes: [Note], run: Size) -> List<Number> {
  all_notes
    .filter(note => note.run == run and note.file is not none)
    .filter_map(note => note.printed_with)
}

fn on_run(schedule: Schedule, all_notes: [Note], run: Size) -> Advice {
  calendar = schedule.calendar()
  clues = dating.clues_in_run(all_notes, run)
  chosen = lookups.choose(calendar, clues, counted_scans(all_notes, run))
    else return :settle_conflict(miscounts.find(calendar, clues))
  :look_up(chosen)
}

// Returns the advice on each run, in the runs' order.
pub fn on_all(all_runs: [Run], all_notes: [Note]) -> List<Advice> {
  List.filled_by(all_runs.size, run => on_run(all_runs[run].schedule, all_notes, run))
}
