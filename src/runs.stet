// Dates one numbering run, setting aside the evidence that's in dispute.
import ./calendar { Calendar }
import ./conflicts { Conflict, is_real_conflict, names_contradictions }
import ./counting
import ./days { Span }
import ./evidence { Clue, in_order }
import ./histories { can_all_be_true, is_range_of }

// `spans` has the dates that are left for each of the `trusted` clues.
pub data DatedRun { trusted: List<Clue>, spans: List<Span>, conflicts: List<Conflict> }

// Nothing says which side of a conflict is wrong. So every clue about a number that's in doubt is
// in dispute, and so is all else that was said by a note that a conflict names.
pub spec fn is_disputed(found: [Conflict], line: Int, number: Int) -> Bool {
  any conflict in found {
    conflict.first <= number <= conflict.last or any clue in conflict.clues { clue.line == line }
  }
}

pub spec fn are_undisputed(clues: [Clue], found: [Conflict], trusted: [Clue]) -> Bool {
  (every clue in trusted {
    clues.has(clue) and not is_disputed(found, clue.line, clue.number)
  })
    and every clue in clues {
      trusted.has(clue) or is_disputed(found, clue.line, clue.number)
    }
}

// There's a conflict just if the clues can't all be true. Each is real, and together they name all
// the examples that contradict each other.
pub spec fn are_conflicts_of(calendar: Calendar, clues: [Clue], found: [Conflict]) -> Bool {
  found.is_empty() == can_all_be_true(calendar, clues)
    and (every conflict in found { is_real_conflict(calendar, clues, conflict) })
    and names_contradictions(calendar, clues, found)
}

fn undisputed(clues: [Clue], found: [Conflict]) -> List<Clue> {
  claim if in_order(clues) { in_order(result) }
  claim are_undisputed(clues, found, result)
  claim if any clue in clues { is_disputed(found, clue.line, clue.number) } {
    result.size < clues.size
  }

  named = Set.of(found.flat_map(conflict => conflict.clues.map(clue => clue.line)))
  clues.filter(clue => {
    not named.has(clue.line) and not found.any(conflict => conflict.covers(clue.number))
  })
}

pub fn date_run(calendar: Calendar, clues: [Clue]) -> DatedRun {
  proved require in_order(clues)

  // All the evidence that no real conflict disputes is used, and it gives each number its range.
  claim are_conflicts_of(calendar, clues, result.conflicts)
  claim are_undisputed(clues, result.conflicts, result.trusted)
  claim result.spans.size == result.trusted.size and every i, clue in result.trusted {
    is_range_of(calendar, result.trusted, clue.number, result.spans[i])
  }

  claim histories.ends_hold_together(calendar, result.trusted, result.spans)

  // Evidence that agrees is kept just as it came.
  claim if result.conflicts.is_empty() { result.trusted == clues }
  claim terminates

  if counting.narrow(calendar, clues) is some(spans) {
    proof conflicts.nothing_to_name(calendar, clues)
    return DatedRun { trusted: clues, spans, conflicts: [] }
  }

  var found = conflicts.among_examples(calendar, clues)
  var trusted = undisputed(clues, found)

  // A conflict can hide a wider one around it, which shows once the first has been set aside.
  loop {
    invariant in_order(trusted) and are_undisputed(clues, found, trusted)
    invariant names_contradictions(calendar, clues, found)
    decreases trusted.size

    if counting.narrow(calendar, trusted) is some(spans) {
      return DatedRun { trusted, spans, conflicts: found }
    }

    more = conflicts.among_neighbors(calendar, trusted)
    trusted = undisputed(trusted, more)
    found.append(more)
  }
}
