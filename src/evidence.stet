// Clues about when puzzles appeared, and what it means for a set of dates to agree with them.
import ./calendar { Calendar }
import ./days { Span, Weekdays }

// A puzzle's serial number.
pub type Number = Size

pub type Fact =
  | appeared     // The puzzle appeared, on a day that we know nothing about.
  | dated(Span)  // A dated example.
  | on_weekday(Weekdays)
  | day_after_previous  // The puzzle before it appeared "yesterday".

// One fact about one puzzle, and the line of the notes that it came from.
pub data Clue { number: Number, fact: Fact, line: Int }

// The numbers rise, and a "yesterday" comes first among its number's clues, so that it's next to a
// clue about an earlier puzzle.
pub spec fn comes_before(a: Clue, b: Clue) -> Bool {
  if a.number != b.number { return a.number < b.number }

  a.fact is :day_after_previous or b.fact is not :day_after_previous
}

pub spec fn in_order(clues: [Clue]) -> Bool {
  every a in 0..clues.size {
    every b in a..clues.size { comes_before(clues[a], clues[b]) }
  }
}

// Whether the clue could be true of the issue at this position.
pub fn allows(calendar: Calendar, clue: Clue, at: Int) -> Bool {
  if not 0 <= at < calendar.issues.size { return false }

  day = calendar.issues[at].day
  match clue.fact {
    :appeared => true
    :dated(span) => span.has(day)
    :on_weekday(weekdays) => weekdays.has(day)
    :day_after_previous => at > 0 and calendar.issues[at - 1].day + 1 == day
  }
}

// Whether puzzles whose numbers are `gap` apart could be at these positions. Each number between
// them needs an issue of its own, and each sure issue between them needs a number.
pub spec fn can_reach(calendar: Calendar, from: Int, to: Int, gap: Int) -> Bool {
  if not (0 <= from <= to < calendar.issues.size) { return false }
  if gap == 0 { return from == to }

  to - from >= gap and calendar.sure_between(from, to) < gap
}

// Whether two clues' puzzles could be at these positions. A "yesterday" also places the puzzle
// before its own, in the issue before.
pub spec fn can_follow(calendar: Calendar, earlier: Clue, from: Int, later: Clue, to: Int) -> Bool {
  gap = later.number - earlier.number
  if gap > 0 and later.fact is :day_after_previous {
    return can_reach(calendar, from, to - 1, gap - 1)
  }

  can_reach(calendar, from, to, gap)
}

// Whether this choice of an issue for each clue agrees with all the evidence. It only compares
// neighbors, and histories.stet proves that that's enough for clues that are in order.
pub spec fn fits(calendar: Calendar, clues: [Clue], positions: [Int]) -> Bool {
  positions.size == clues.size
    and (every i in 0..clues.size { allows(calendar, clues[i], positions[i]) })
    and every i in 1..clues.size {
      can_follow(calendar, clues[i - 1], positions[i - 1], clues[i], positions[i])
    }
}

// Whether these are dated examples that are at odds with each other: either the higher number
// doesn't have the later date, or the count between their dates never works out.
pub spec fn contradict(calendar: Calendar, earlier: Clue, later: Clue) -> Bool {
  opaque
  :dated(first) = earlier.fact else return false
  :dated(second) = later.fact else return false
  if earlier.number < later.number and second.last <= first.first { return true }

  size = calendar.issues.size
  if has_issue(calendar, first) and has_issue(calendar, second) {
    return every from in 0..size {
      every to in 0..size {
        not (allows(calendar, earlier, from)
          and allows(calendar, later, to)
          and can_follow(calendar, earlier, from, later, to))
      }
    }
  }

  // An example with no issue on its date is wrong by itself, or else the calendar is. It isn't at
  // odds with the other unless the numbers between them don't fit.
  if earlier.number == later.number {
    return first.last < second.first or second.last < first.first
  }

  between = later.number - earlier.number - 1
  needed = between + Int(has_issue(calendar, first)) + Int(has_issue(calendar, second))
  calendar.issues.count(issue => first.first <= issue.day <= second.last) < needed
    or calendar.issues.count(issue => issue.is_sure and first.last < issue.day < second.first)
      > between
}

pub spec fn has_issue(calendar: Calendar, span: Span) -> Bool {
  any issue in calendar.issues { span.first <= issue.day <= span.last }
}

pub fn sorted(clues: [Clue]) -> List<Clue> {
  claim in_order(result) and is_permutation(result, clues)

  clues.sorted_by(clue => (clue.number, clue.fact is not :day_after_previous))
}
