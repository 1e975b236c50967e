// Reads a collection's folder, and works out what should be done there.
import io
import ./dating { RunConflict }
import ./notes { Note }
import ./papers { Run }
import ./plan { Plan }

pub data Collection { runs: List<Run>, notes: List<Note>, conflicts: List<RunConflict>, plan: Plan }

pub fn survey(folder: io.Folder) -> Collection {
  claim never uses files except [files.read]

  runs = papers.parse(folder.read_text(papers.file_name))
  all_notes = notes.parse(folder.read_text(notes.file_name), runs)
  dated = dating.date_all(runs, all_notes)
  entries = folder.walk("", below => not plan.is_hidden(below))
  listing = Map.of(entries, entry => (entry.name, entry.stat.kind))
  filing = plan.make(runs, all_notes, dated.verdicts, listing)
  Collection { runs, notes: all_notes, conflicts: dated.conflicts, plan: filing }
}

pub fn Collection.needs_attention(self) -> Bool {
  not @conflicts.is_empty() or @plan.scans.any(scan => scan.action is :hold(_, _))
}
