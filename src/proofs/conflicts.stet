// Lemmas about the search for conflicts.
part of conflicts

proof fn contradictions_clash(calendar: Calendar, earlier: Example, later: Example) {
  require has_right_positions(calendar, earlier), has_right_positions(calendar, later)
  require earlier.clue.number <= later.clue.number
  claim clash(calendar, earlier, later) == contradict(calendar, earlier.clue, later.clue)

  gap = later.clue.number - earlier.clue.number
  prove evidence.has_issue(calendar, earlier.span()) == earlier.has_issue()
  prove evidence.has_issue(calendar, later.span()) == later.has_issue()
  if earlier.has_issue() and later.has_issue() {
    // Unless they clash, the examples could be at these positions.
    from = min(earlier.last, later.last - gap)
    to = max(later.first, from + gap)
    prove clash(calendar, earlier, later)
      or (allows(calendar, earlier.clue, from)
        and allows(calendar, later.clue, to)
        and can_follow(calendar, earlier.clue, from, later.clue, to))
  } else {
    // The issues from one date through the other, and then those between the two.
    (first, second) = (earlier.span(), later.span())
    counts_between(calendar, first.first - 1, second.last + 1, earlier.first - 1, later.last + 1)
    counts_between(calendar, first.last, second.first, earlier.last, later.first)
  }
}

proof fn stray_example_conflicts(calendar: Calendar, example: Example) {
  require has_right_positions(calendar, example), not example.has_issue()
  claim conflict_with_none_to_spare(calendar, [example.clue])
}

proof fn pairs_are_named(calendar: Calendar, examples: [Example], found: [Conflict]) {
  require are_examples(calendar, examples)
  require every at in 0..examples.size {
    if is_contradicted(calendar, examples, at) {
      any conflict in found { answers_for(calendar, examples, at, conflict) }
    }
  }

  claim names_contradictions(calendar, examples.map(example => example.clue), found)

  prove every a in examples {
    every b in examples {
      if a.clue.number == b.clue.number and contradict(calendar, a.clue, b.clue) {
        a.clue != b.clue and contradict(calendar, b.clue, a.clue)
      }
    }
  }
}

pub proof fn nothing_to_name(calendar: Calendar, clues: [Clue]) {
  require can_all_be_true(calendar, clues)
  claim names_contradictions(calendar, clues, [])

  prove every history: History {
    every a in clues {
      every b in clues {
        if explains(calendar, history, clues) and a.number <= b.number {
          not contradict(calendar, a, b)
        }
      }
    }
  } by {
    true_examples_agree(calendar, history, a, b)
  }
}

proof fn true_examples_agree(calendar: Calendar, history: History, a: Clue, b: Clue) {
  require histories.could_happen(calendar, history.positions), a.number <= b.number
  require histories.is_true(calendar, history, a), histories.is_true(calendar, history, b)
  claim not contradict(calendar, a, b)

  histories.clues_follow(calendar, history, a, b)
}

proof fn examples_are_enough(calendar: Calendar, clues: [Clue], dated: [Clue], found: [Conflict]) {
  require every clue in clues { clue.fact is not :dated(_) or dated.has(clue) }
  require names_contradictions(calendar, dated, found)
  claim names_contradictions(calendar, clues, found)
}

proof fn one_more_culprit(
  calendar: Calendar,
  clues: [Clue],
  needed: [Clue],
  untried: Int,
  last: Int,
) {
  require 0 <= last < untried <= clues.size
  require can_all_be_true(calendar, clues[..last] + needed)
  require not can_all_be_true(calendar, clues[..last + 1] + needed)
  require every at in 0..needed.size {
    can_all_be_true(calendar, clues[..untried] + needed.without(at))
  }

  claim not can_all_be_true(calendar, clues[..last] + ([clues[last]] + needed))
  claim every at in 0..=needed.size {
    can_all_be_true(calendar, clues[..last] + ([clues[last]] + needed).without(at))
  } by {
    rest = clues[..last] + ([clues[last]] + needed).without(at)
    if at == 0 {
      fewer_agree(calendar, clues[..last] + needed, rest)
    } else {
      prove rest == clues[..last + 1] + needed.without(at - 1)
      fewer_agree(calendar, clues[..untried] + needed.without(at - 1), rest)
    }
  }

  prove clues[..last] + ([clues[last]] + needed) == clues[..last + 1] + needed
}
