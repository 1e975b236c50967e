// Finds the clues that can't all be true.
part proofs/conflicts

import ./calendar { Calendar, counts_between }
import ./counting { agree }
import ./days { Span }
import ./evidence { Clue, Number, allows, can_follow, contradict, in_order }
import ./histories { History, can_all_be_true, explains, fewer_agree }

// Clues that contradict each other or the calendar, and the numbers that they put in doubt.
pub data Conflict { first: Number, last: Number, clues: List<Clue> }

pub fn Conflict.covers(self, number: Number) -> Bool { @first <= number <= @last }

pub spec fn is_named(found: [Conflict], clue: Clue) -> Bool {
  any conflict in found { conflict.clues.has(clue) }
}

pub spec fn is_covered(found: [Conflict], low: Number, high: Number) -> Bool {
  any conflict in found { conflict.first <= low and high <= conflict.last }
}

// Any two dated examples that contradict each other are both named, and one conflict covers all the
// numbers from one to the other.
pub spec fn names_contradictions(calendar: Calendar, clues: [Clue], found: [Conflict]) -> Bool {
  opaque
  every a in clues {
    every b in clues {
      if a.number <= b.number and contradict(calendar, a, b) {
        is_named(found, a) and is_named(found, b) and is_covered(found, a.number, b.number)
      }
    }
  }
}

// The clues can't all be true, but without any one of them the rest could be.
pub spec fn conflict_with_none_to_spare(calendar: Calendar, clues: [Clue]) -> Bool {
  not can_all_be_true(calendar, clues)
    and every at in 0..clues.size { can_all_be_true(calendar, clues.without(at)) }
}

// A conflict isn't made up. It names some of these clues, each of which has a part in it, and it
// only puts in doubt the numbers from the lowest of them to the highest.
pub spec fn is_real_conflict(calendar: Calendar, clues: [Clue], conflict: Conflict) -> Bool {
  opaque
  named = conflict.clues
  named.size > 0
    and (every clue in named {
      clues.has(clue) and conflict.first <= clue.number <= conflict.last
    })
    and conflict.first == named[0].number
    and conflict.last == named[named.size - 1].number
    and (conflict_with_none_to_spare(calendar, named)
      or (named.size == 2 and contradict(calendar, named[0], named[1])))
}

// A dated example, with the positions of the first and last issue that its date allows.
data Example { clue: Clue, first: Int, last: Int }

fn Example.span(self) -> Span {
  :dated(span) = @clue.fact else panic("an example is dated")
  span
}

fn Example.has_issue(self) -> Bool { @first <= @last }

spec fn has_right_positions(calendar: Calendar, example: Example) -> Bool {
  :dated(span) = example.clue.fact else return false
  0 <= example.first <= calendar.issues.size
    and -1 <= example.last < calendar.issues.size
    and every at in 0..calendar.issues.size {
      (at >= example.first) == (calendar.issues[at].day >= span.first)
        and (at <= example.last) == (calendar.issues[at].day <= span.last)
    }
}

fn example_of(calendar: Calendar, clue: Clue) -> Example? {
  claim (result is not none) == (clue.fact is :dated(_))
  claim if result is some(example) {
    example.clue == clue and has_right_positions(calendar, example)
  }

  :dated(span) = clue.fact else return none
  Example { clue, first: calendar.first_from(span.first), last: calendar.last_until(span.last) }
}

fn examples_in(calendar: Calendar, clues: [Clue]) -> List<Example> {
  proved require in_order(clues)
  claim are_examples(calendar, result)
  claim every example in result { clues.has(example.clue) }
  claim every clue in clues {
    if clue.fact is :dated(_) {
      any example in result { example.clue == clue }
    }
  }

  clues.filter_map(clue => example_of(calendar, clue))
}

// Whether there are too few or too many issues between two examples.
fn clash(calendar: Calendar, earlier: Example, later: Example) -> Bool {
  gap = later.clue.number - earlier.clue.number
  if gap == 0 or earlier.first + gap > later.last { return clash_closely(calendar, earlier, later) }

  has_too_many_sure_issues(calendar, earlier, later, gap)
}

// The rare case, kept out of the loop over all the pairs: one number, or seemingly too few issues.
fn clash_closely(calendar: Calendar, earlier: Example, later: Example) -> Bool {
  gap = later.clue.number - earlier.clue.number
  if gap == 0 {
    if earlier.has_issue() and later.has_issue() {
      return earlier.last < later.first or later.last < earlier.first
    }

    return earlier.span().last < later.span().first or later.span().last < earlier.span().first
  }

  // If both examples fall on an issue, they only get here with too few. One that falls on none
  // needs less room, so the pair can pass that test and still fail one of the others.
  has_too_few_issues(earlier, later, gap)
    or are_out_of_order(earlier, later)
    or has_too_many_sure_issues(calendar, earlier, later, gap)
}

// An example that falls on no issue doesn't take one from the numbers between.
fn has_too_few_issues(earlier: Example, later: Example, gap: Int) -> Bool {
  needed = gap - 1 + Int(earlier.has_issue()) + Int(later.has_issue())
  later.last - earlier.first + 1 < needed
}

// Two dates in one break have the same positions, so only the days can show their order.
fn are_out_of_order(earlier: Example, later: Example) -> Bool {
  later.span().last <= earlier.span().first
}

// Each sure issue between the two dates needs one of the `gap - 1` puzzles between the numbers.
fn has_too_many_sure_issues(
  calendar: Calendar,
  earlier: Example,
  later: Example,
  gap: Int,
) -> Bool {
  calendar.sure_between(earlier.last, later.first) >= gap
}

fn between(earlier: Clue, later: Clue) -> Conflict {
  Conflict { first: earlier.number, last: later.number, clues: [earlier, later] }
}

spec fn are_examples(calendar: Calendar, examples: [Example]) -> Bool {
  (every example in examples { has_right_positions(calendar, example) })
    and every a in 0..examples.size {
      every b in a..examples.size { examples[a].clue.number <= examples[b].clue.number }
    }
}

spec fn is_contradicted(calendar: Calendar, examples: [Example], at: Int) -> Bool {
  opaque
  0 <= at < examples.size
    and ((any a in 0..at { contradict(calendar, examples[a].clue, examples[at].clue) })
      or any b in at + 1..examples.size {
        contradict(calendar, examples[at].clue, examples[b].clue)
      })
}

// The conflict names this example, and covers it and each later one that it contradicts.
spec fn answers_for(calendar: Calendar, examples: [Example], at: Int, conflict: Conflict) -> Bool {
  opaque
  0 <= at < examples.size
    and conflict.clues.has(examples[at].clue)
    and every b in at + 1..examples.size {
      if contradict(calendar, examples[at].clue, examples[b].clue) {
        conflict.first <= examples[at].clue.number and examples[b].clue.number <= conflict.last
      }
    }
}

// Pairs an example with the highest numbered one that it contradicts. That puts all the others
// that it contradicts in doubt too, and there are far fewer conflicts to read than pairs.
fn widest_conflict(calendar: Calendar, examples: [Example], at: Int) -> Conflict? {
  proved require are_examples(calendar, examples)
  claim if result is some(conflict) {
    answers_for(calendar, examples, at, conflict)
      and is_real_conflict(calendar, examples.map(example => example.clue), conflict)
  } else {
    not is_contradicted(calendar, examples, at)
  }

  example = examples[at]
  prove every b in at + 1..examples.size {
    clash(calendar, example, examples[b]) == contradict(calendar, example.clue, examples[b].clue)
  } by {
    contradictions_clash(calendar, example, examples[b])
  }

  if examples[at + 1..].last_where(later => clash(calendar, example, later)) is some(later) {
    return between(example.clue, later.clue)
  }

  prove every a in 0..at {
    clash(calendar, examples[a], example) == contradict(calendar, examples[a].clue, example.clue)
  }

  earlier = try examples[..at].last_where(earlier => clash(calendar, earlier, example))
  between(earlier.clue, example.clue)
}

// Names every dated example that contradicts another, or falls on a day without a puzzle.
pub fn among_examples(calendar: Calendar, clues: [Clue]) -> List<Conflict> {
  proved require in_order(clues)
  claim names_contradictions(calendar, clues, result)
  claim every conflict in result { is_real_conflict(calendar, clues, conflict) }

  examples = examples_in(calendar, clues)
  spec dated = examples.map(example => example.clue)
  var found = Set<Conflict>()
  for at, example in examples {
    invariant every conflict: Conflict {
      if found.has(conflict) { is_real_conflict(calendar, dated, conflict) }
    }

    invariant every done in 0..at {
      if is_contradicted(calendar, examples, done) {
        any conflict: Conflict {
          found.has(conflict) and answers_for(calendar, examples, done, conflict)
        }
      }
    }

    if not example.has_issue() {
      proof stray_example_conflicts(calendar, example)
      number = example.clue.number

      found.add(Conflict { first: number, last: number, clues: [example.clue] })
    }

    if widest_conflict(calendar, examples, at) is some(conflict) { found.add(conflict) }
  }

  proof pairs_are_named(calendar, examples, found.keys())
  proof examples_are_enough(calendar, clues, dated, found.keys())
  found.keys()
}

// Returns the size of the shortest prefix of the clues that conflicts. It tries short ones first,
// so that a run with many conflicts isn't counted to its end for each.
fn conflicting_prefix(calendar: Calendar, clues: [Clue]) -> Int? {
  proved require in_order(clues)

  claim if result is some(size) {
    0 < size <= clues.size and not can_all_be_true(calendar, clues[..size])
  } else {
    can_all_be_true(calendar, clues)
  }

  var limit = 1
  while agree(calendar, clues.first_items(limit)) {
    decreases max(clues.size - limit, 0)

    if limit >= clues.size { return none }
    limit *= 2
  }

  min(limit, clues.size).partition_point(size => agree(calendar, clues[..size]))
}

// Returns where the shortest suffix that conflicts begins. It too tries short ones first, since
// each try that conflicts may be counted to the calendar's end.
fn conflicting_suffix(calendar: Calendar, clues: [Clue]) -> Int {
  proved require in_order(clues), not can_all_be_true(calendar, clues)
  claim 0 <= result < clues.size and not can_all_be_true(calendar, clues[result..])

  var limit = 1
  while limit < clues.size and agree(calendar, clues.last_items(limit)) {
    decreases max(clues.size - limit, 0)

    limit *= 2
  }

  clues.size
    - min(limit, clues.size).partition_point(size => agree(calendar, clues.last_items(size)))
}

// Returns the size of the shortest prefix of the clues that conflicts with the `later` ones.
fn enough_to_conflict(calendar: Calendar, clues: [Clue], later: [Clue]) -> Int {
  proved require in_order(clues + later), not can_all_be_true(calendar, clues + later)
  claim 0 <= result <= clues.size and not can_all_be_true(calendar, clues[..result] + later)
  claim result == 0 or can_all_be_true(calendar, clues[..result - 1] + later)

  clues.size.partition_point(size => agree(calendar, clues[..size] + later))
}

// Picks out of some conflicting clues a set that still conflicts, and has none to spare.
fn culprits(calendar: Calendar, clues: [Clue]) -> List<Clue> {
  proved require in_order(clues), not can_all_be_true(calendar, clues)
  claim conflict_with_none_to_spare(calendar, result)
  claim result.size > 0 and in_order(result) and every clue in result { clues.has(clue) }

  var needed = List<Clue>(), untried = clues.size
  loop {
    // The untried clues and the picked ones stay in order.
    invariant every clue in needed {
      every other in clues[..untried] { evidence.comes_before(other, clue) }
    }

    // No clue is made up.
    invariant every clue in needed { clues.has(clue) }

    // What's left still conflicts.
    invariant not can_all_be_true(calendar, clues[..untried] + needed)

    // Each clue that's been picked is needed, even with all the untried ones to help.
    invariant every at in 0..needed.size {
      can_all_be_true(calendar, clues[..untried] + needed.without(at))
    }

    decreases untried

    enough = enough_to_conflict(calendar, clues[..untried], needed)
    prove clues[..untried][..enough] == clues[..enough]

    // The prefix that's one shorter doesn't conflict, which is why its next clue is needed.
    prove enough == 0 or clues[..untried][..enough - 1] == clues[..enough - 1]
    if enough == 0 { return needed }

    proof one_more_culprit(calendar, clues, needed, untried, enough - 1)
    untried = enough - 1
    needed.insert(0, clues[untried])
  }
}

// Finds each stretch of clues that conflicts, and has no shorter such stretch inside it.
pub fn among_neighbors(calendar: Calendar, clues: [Clue]) -> List<Conflict> {
  proved require in_order(clues)

  claim every conflict in result { is_real_conflict(calendar, clues, conflict) }
  claim result.is_empty() == can_all_be_true(calendar, clues)

  var found = List<Conflict>(), start = 0
  while conflicting_prefix(calendar, clues[start..]) is some(size) {
    invariant 0 <= start <= clues.size and (start == 0) == found.is_empty()

    decreases clues.size - start

    end = start + size
    start += conflicting_suffix(calendar, clues[start..end])
    named = culprits(calendar, clues[start..end])
    found.push(Conflict {
      first: named[0].number,
      last: named[named.size - 1].number,
      clues: named,
    })

    start += 1
  }

  found
}
