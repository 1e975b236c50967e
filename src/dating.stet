// Turns the notes into clues, and the runs' dates into a verdict on each note.
import ./calendar { Calendar }
import ./conflicts { Conflict }
import ./counting
import ./days { Span }
import ./evidence { Clue, Number }
import ./notes { Note }
import ./papers { Run }
import ./runs

pub table Undated | reason: Str {
  no_run          | "its note doesn't say which paper or run it's from"
  no_evidence     | "its note has no number or date"
  off_calendar    | "its date and weekday fit no publishing day"
  disputed        | "it's caught in a conflict"
}

pub type Verdict = dated(Span) | undated(Undated)

pub data RunConflict { run: Size, conflict: Conflict }

// There's a verdict for each note, in the notes' order.
pub data Dating { verdicts: List<Verdict>, conflicts: List<RunConflict> }

// What a note says about the day of its own clipping, on which puzzle `number` appeared.
fn own_clues(note: Note, number: Number) -> List<Clue> {
  line = note.line
  var clues: List<Clue> = [Clue { number, fact: :appeared, line }]
  if note.date is some(span) { clues.push(Clue { number, fact: :dated(span), line }) }
  if note.weekday is some(weekdays) {
    clues.push(Clue { number, fact: :on_weekday(weekdays), line })
  }

  clues
}

fn clues_of(note: Note) -> List<Clue> {
  own = note.printed_with else return []
  var clues = own_clues(note, own)
  number = note.solution else return clues
  line = note.line
  clues.push(Clue { number, fact: :appeared, line })
  day = note.solution_day else return clues
  clues.push(match day {
    :yesterday => Clue { number: own, fact: :day_after_previous, line }
    :on_weekday(weekdays) => Clue { number, fact: :on_weekday(weekdays), line }
    :dated(span) => Clue { number, fact: :dated(span), line }
  })

  clues
}

// A clipping with no number has no place in the count, so it only has its own date to go by.
fn date_alone(calendar: Calendar, note: Note) -> Verdict {
  if note.date is none { return :undated(:no_evidence) }

  spans = counting.narrow(calendar, evidence.sorted(own_clues(note, 0)))
    else return :undated(:off_calendar)
  :dated(spans[0])
}

pub fn date_all(all_runs: [Run], all_notes: [Note]) -> Dating {
  var verdicts = List.filled(all_notes.size, Verdict.undated(:no_run))
  var found = List<RunConflict>()
  for run, details in all_runs {
    calendar = details.schedule.calendar()
    clues = all_notes.filter(note => note.run == run).flat_map(note => clues_of(note))
    dated = runs.date_run(calendar, evidence.sorted(clues))
    found.extend(dated.conflicts.map(conflict => RunConflict { run, conflict }))

    var spans = Map<(Int, Int), Span>()
    for i, clue in dated.trusted { spans[(clue.line, clue.number)] = dated.spans[i] }

    for index, note in all_notes {
      if note.run != run { continue }
      verdicts[index] = match note.printed_with {
        none => date_alone(calendar, note)
        some(number) => if spans.get((note.line, number)) is some(span) {
          :dated(span)
        } else {
          :undated(:disputed)
        }
      }
    }
  }

  Dating { verdicts, conflicts: found }
}
