// Dates one numbering run, setting aside the evidence that's in dispute.
import ./calendar { Calendar }
import ./conflicts { Conflict, is_named }
import ./counting
import ./days { Span }
import ./evidence { Clue, contradict, fits, in_order }

// `spans` has the dates that are left for each of the `trusted` clues.
pub data DatedRun { trusted: List<Clue>, spans: List<Span>, conflicts: List<Conflict> }

// Nothing says which side of a conflict is wrong. So this drops every clue about a number that's in
// doubt, and all else that was said by a note that a conflict names.
fn undisputed(clues: [Clue], found: [Conflict]) -> List<Clue> {
  claim if in_order(clues) { in_order(result) }
  claim every clue in result {
    clues.has(clue) and every conflict in found { not conflict.covers(clue.number) }
  }

  named = Set.of(found.flat_map(conflict => conflict.clues.map(clue => clue.line)))
  clues.filter(clue => {
    not named.has(clue.line) and not found.any(conflict => conflict.covers(clue.number))
  })
}

pub fn date_run(calendar: Calendar, clues: [Clue]) -> DatedRun {
  proved require in_order(clues)

  // Evidence that agrees is all used, and no conflict is made up.
  claim every truth: List<Int> {
    if fits(calendar, clues, truth) { result.conflicts.is_empty() and result.trusted == clues }
  }

  claim every clue in result.trusted { clues.has(clue) }
  claim counting.are_ranges_of(calendar, result.trusted, result.spans)
  claim counting.higher_is_later(result.trusted, result.spans)

  // Conflicting dated examples are named, and nothing between them gets a date.
  claim every a in 0..clues.size {
    every b in a + 1..clues.size {
      if contradict(calendar, clues[a], clues[b]) {
        is_named(result.conflicts, clues[a])
          and is_named(result.conflicts, clues[b])
          and every clue in result.trusted { not clues[a].number <= clue.number <= clues[b].number }
      }
    }
  }

  if counting.narrow(calendar, clues) is some(spans) {
    return DatedRun { trusted: clues, spans, conflicts: [] }
  }

  var found = conflicts.among_examples(calendar, clues)
  var trusted = undisputed(clues, found)

  // A conflict can hide a wider one around it, which shows once the first has been set aside.
  loop {
    if counting.narrow(calendar, trusted) is some(spans) {
      return DatedRun { trusted, spans, conflicts: found }
    }

    more = conflicts.among_neighbors(calendar, trusted)
    trusted = undisputed(trusted, more)
    found.append(more)
  }
}
