// Finds the clues that can't all be true.
import ./calendar { Calendar, Issue }
import ./counting
import ./days { Span }
import ./evidence { Clue, Number, allows, can_follow, contradict, in_order }

// Clues that contradict each other or the calendar, and the numbers that they put in doubt.
pub data Conflict { first: Number, last: Number, clues: List<Clue> }

pub fn Conflict.covers(self, number: Number) -> Bool { @first <= number <= @last }

pub spec fn is_named(found: [Conflict], clue: Clue) -> Bool {
  any conflict in found { conflict.clues.has(clue) }
}

pub spec fn is_covered(found: [Conflict], low: Number, high: Number) -> Bool {
  any conflict in found { conflict.first <= low and high <= conflict.last }
}

// A dated example, with the positions of the first and last issue that its date allows.
data Example { clue: Clue, span: Span, first: Int, last: Int }

fn Example.has_issue(self) -> Bool { @first <= @last }

spec fn is_placed(calendar: Calendar, example: Example) -> Bool {
  span = example.span
  example.clue.fact == :dated(span)
    and 0 <= example.first <= calendar.issues.size
    and -1 <= example.last < calendar.issues.size
    and every at in 0..calendar.issues.size {
      (at >= example.first) == (calendar.issues[at].day >= span.first)
        and (at <= example.last) == (calendar.issues[at].day <= span.last)
    }
}

fn example_of(calendar: Calendar, clue: Clue) -> Example? {
  claim (result is not none) == (clue.fact is :dated(_))
  claim if result is some(example) { example.clue == clue and is_placed(calendar, example) }

  :dated(span) = clue.fact else return none
  Example {
    clue,
    span,
    first: calendar.first_from(span.first),
    last: calendar.last_until(span.last),
  }
}

fn examples_in(calendar: Calendar, clues: [Clue]) -> List<Example> {
  proved require in_order(clues)
  claim every example in result { is_placed(calendar, example) }
  claim every a in 0..result.size {
    every b in a..result.size { result[a].clue.number <= result[b].clue.number }
  }

  claim every clue in clues {
    if clue.fact is :dated(_) {
      any example in result { example.clue == clue }
    }
  }

  clues.filter_map(clue => example_of(calendar, clue))
}

// Whether there are too few or too many issues between two examples.
fn clash(calendar: Calendar, earlier: Example, later: Example) -> Bool {
  gap = later.clue.number - earlier.clue.number
  if gap == 0 {
    if earlier.has_issue() and later.has_issue() {
      return earlier.last < later.first or later.last < earlier.first
    }

    return earlier.span.last < later.span.first or later.span.last < earlier.span.first
  }

  issues = later.last - earlier.first + 1
  if issues > gap {
    return calendar.sure_between(earlier.last, later.first) >= gap
  }

  // An example that falls on no issue doesn't take one from the numbers between.
  issues < gap - 1 + Int(earlier.has_issue()) + Int(later.has_issue())
    or later.span.last <= earlier.span.first
    or calendar.sure_between(earlier.last, later.first) >= gap
}

proof fn counts_by_position(issues: [Issue], low: Int, high: Int, first: Int, end: Int) {
  require 0 <= first <= issues.size, 0 <= end <= issues.size
  require every at, issue in issues { (first <= at < end) == (low <= issue.day <= high) }
  claim issues.count(issue => low <= issue.day <= high) == max(end - first, 0)
}

proof fn contradictions_clash(calendar: Calendar, earlier: Example, later: Example) {
  require is_placed(calendar, earlier), is_placed(calendar, later)
  require earlier.clue.number <= later.clue.number
  claim clash(calendar, earlier, later) == contradict(calendar, earlier.clue, later.clue)

  gap = later.clue.number - earlier.clue.number
  prove evidence.has_issue(calendar, earlier.span) == earlier.has_issue()
  prove evidence.has_issue(calendar, later.span) == later.has_issue()
  if earlier.has_issue() and later.has_issue() {
    // Unless they clash, the examples could be at these positions.
    from = min(earlier.last, later.last - gap)
    to = max(later.first, from + gap)
    prove clash(calendar, earlier, later)
      or (allows(calendar, earlier.clue, from)
        and allows(calendar, later.clue, to)
        and can_follow(calendar, earlier.clue, from, later.clue, to))
  } else {
    counts_by_position(
      calendar.issues,
      earlier.span.first,
      later.span.last,
      earlier.first,
      later.last + 1,
    )
    sure_by_position(calendar, earlier.span.last, later.span.first, earlier.last, later.first)
  }
}

proof fn sure_by_position(calendar: Calendar, low: Int, high: Int, after: Int, before: Int) {
  require -1 <= after < calendar.issues.size, 0 <= before <= calendar.issues.size
  require every at, issue in calendar.issues { (after < at < before) == (low < issue.day < high) }
  claim calendar.issues.count(issue => issue.is_sure and low < issue.day < high)
    == calendar.sure_between(after, before)

  issues = calendar.issues
  if after < before {
    prove issues == issues[..after + 1] + issues[after + 1..before] + issues[before..]
    prove issues[..after + 1].count(issue => issue.is_sure and low < issue.day < high) == 0
    prove issues[before..].count(issue => issue.is_sure and low < issue.day < high) == 0
    count_same(
      issues[after + 1..before],
      issue => issue.is_sure and low < issue.day < high,
      issue => issue.is_sure,
    )
  }
}

fn between(earlier: Clue, later: Clue) -> Conflict {
  Conflict { first: earlier.number, last: later.number, clues: [earlier, later] }
}

// Pairs an example with the highest numbered one that it contradicts. That puts all the others
// that it contradicts in doubt too, and there are far fewer conflicts to read than pairs.
fn widest_conflict(calendar: Calendar, examples: [Example], at: Int) -> Conflict? {
  example = examples[at]
  if examples[at + 1..].last_where(later => clash(calendar, example, later)) is some(later) {
    return between(example.clue, later.clue)
  }

  earlier = try examples[..at].last_where(earlier => clash(calendar, earlier, example))
  between(earlier.clue, example.clue)
}

// Names every dated example that contradicts another, or falls on a day without a puzzle.
pub fn among_examples(calendar: Calendar, clues: [Clue]) -> List<Conflict> {
  proved require in_order(clues)
  claim every a in 0..clues.size {
    every b in a + 1..clues.size {
      if contradict(calendar, clues[a], clues[b]) {
        is_named(result, clues[a])
          and is_named(result, clues[b])
          and is_covered(result, clues[a].number, clues[b].number)
      }
    }
  }

  examples = examples_in(calendar, clues)
  var found = Set<Conflict>()
  for at, example in examples {
    invariant every a in 0..examples.size {
      every b in a + 1..examples.size {
        if clash(calendar, examples[a], examples[b]) {
          (b >= at or is_named(found.keys(), examples[b].clue))
            and (a >= at
              or (is_named(found.keys(), examples[a].clue)
                and is_covered(found.keys(), examples[a].clue.number, examples[b].clue.number)))
        }
      }
    }

    if not example.has_issue() {
      number = example.clue.number
      found.add(Conflict { first: number, last: number, clues: [example.clue] })
    }

    if widest_conflict(calendar, examples, at) is some(conflict) { found.add(conflict) }
  }

  prove every earlier in examples {
    every later in examples {
      if earlier.clue.number <= later.clue.number
          and contradict(calendar, earlier.clue, later.clue) {
        clash(calendar, earlier, later)
      }
    }
  } by {
    contradictions_clash(calendar, earlier, later)
  }

  found.keys()
}

fn agree(calendar: Calendar, clues: [Clue]) -> Bool {
  proved require in_order(clues)

  // The search calls this often, and most clues only say that a puzzle appeared. Between two other
  // clues, that's counted anyway.
  var telling = List<Clue>()
  for i, clue in clues {
    is_implied = clue.fact is :appeared and 0 < i < clues.size - 1
    if not is_implied { telling.push(clue) }
  }

  counting.is_consistent(calendar, telling)
}

// Returns the size of the shortest prefix of the clues that conflicts. It tries short ones first,
// so that a run with many conflicts isn't counted to its end for each.
fn conflicting_prefix(calendar: Calendar, clues: [Clue]) -> Int? {
  proved require in_order(clues)

  var limit = 1
  while agree(calendar, clues.first_items(limit)) {
    if limit >= clues.size { return none }
    limit *= 2
  }

  min(limit, clues.size).partition_point(size => agree(calendar, clues[..size]))
}

// Picks out of some conflicting clues a set that still conflicts, and has none to spare.
fn culprits(calendar: Calendar, clues: [Clue]) -> List<Clue> {
  proved require in_order(clues)

  var needed = List<Clue>(), untried = clues.size
  loop {
    invariant 0 <= untried <= clues.size and in_order(needed)
    invariant every clue in needed {
      every other in clues[..untried] { evidence.comes_before(other, clue) }
    }

    enough = untried.partition_point(size => agree(calendar, clues[..size] + needed[..]))
    if enough == 0 { return needed }
    untried = enough - 1
    needed.insert(0, clues[untried])
  }
}

// Finds each stretch of clues that conflicts, and has no shorter such stretch inside it.
pub fn among_neighbors(calendar: Calendar, clues: [Clue]) -> List<Conflict> {
  proved require in_order(clues)

  var found = List<Conflict>(), start = 0
  while conflicting_prefix(calendar, clues[start..]) is some(size) {
    end = start + size
    start += size.partition_point(skipped => not agree(calendar, clues[start + skipped..end])) - 1
    found.push(Conflict {
      first: clues[start].number,
      last: clues[end - 1].number,
      clues: culprits(calendar, clues[start..end]),
    })

    start += 1
  }

  found
}
