// What the clues mean, in terms of what the paper may really have positions. None of this runs.
//
// Nothing here depends on the order of the clues, or on how they're counted. The lemmas show that
// the counting's `fits` says the same.
part proofs/histories

import ./calendar { Calendar }
import ./days { Day, Span }
import ./evidence { Clue, can_reach, fits, in_order }

// A stretch of a run: puzzle `first + k` appeared in the issue at `positions[k]`.
pub spec data History { first: Int, positions: [Int] }

pub spec fn History.has(self, number: Int) -> Bool { @first <= number < @first + @positions.size }

// Returns the position of a puzzle's issue, or -1 if it isn't in this stretch.
pub spec fn History.at(self, number: Int) -> Int {
  if @has(number) { @positions[number - @first] } else { -1 }
}

// Each puzzle comes in a later issue than the last one, and no sure issue goes without a puzzle.
pub spec fn could_happen(calendar: Calendar, positions: [Int]) -> Bool {
  (every at in positions { 0 <= at < calendar.issues.size }) and every k in 1..positions.size {
    positions[k - 1] < positions[k] and calendar.sure_between(positions[k - 1], positions[k]) == 0
  }
}

pub spec fn day_in(calendar: Calendar, history: History, number: Int) -> Day? {
  at = history.at(number)
  if 0 <= at < calendar.issues.size { calendar.issues[at].day } else { none }
}

pub spec fn is_true(calendar: Calendar, history: History, clue: Clue) -> Bool {
  day = day_in(calendar, history, clue.number) else return false
  match clue.fact {
    :appeared => true
    :dated(span) => span.first <= day <= span.last
    :on_weekday(weekdays) => days.falls_on(day, weekdays)
    :day_after_previous => {
      day_in(calendar, history, clue.number - 1) is some(before) and before + 1 == day
    }
  }
}

pub spec fn explains(calendar: Calendar, history: History, clues: [Clue]) -> Bool {
  could_happen(calendar, history.positions)
    and every clue in clues { is_true(calendar, history, clue) }
}

pub spec fn can_all_be_true(calendar: Calendar, clues: [Clue]) -> Bool {
  opaque
  any history: History { explains(calendar, history, clues) }
}

pub proof fn fewer_agree(calendar: Calendar, clues: [Clue], fewer: [Clue]) {
  require every clue in fewer { clues.has(clue) }
  claim if can_all_be_true(calendar, clues) { can_all_be_true(calendar, fewer) }
}

// The span has this puzzle's date in every history that explains the clues, and each of its ends is
// that date in one of them. So it's a single day exactly when the evidence leaves only one.
pub spec fn is_range_of(calendar: Calendar, clues: [Clue], number: Int, span: Span) -> Bool {
  could_be_on(calendar, clues, number, span.first)
    and could_be_on(calendar, clues, number, span.last)
    and every history: History {
      if explains(calendar, history, clues) {
        day_in(calendar, history, number) is some(day) and span.first <= day <= span.last
      }
    }
}

pub spec fn could_be_on(calendar: Calendar, clues: [Clue], number: Int, day: Day) -> Bool {
  any history: History {
    explains(calendar, history, clues) and day_in(calendar, history, number) == day
  }
}

// One history has every clue's puzzle on the first day of its span, and one has each on the last.
pub spec fn ends_hold_together(calendar: Calendar, clues: [Clue], spans: [Span]) -> Bool {
  could_all_be_on(calendar, clues, spans.map(span => span.first))
    and could_all_be_on(calendar, clues, spans.map(span => span.last))
}

spec fn could_all_be_on(calendar: Calendar, clues: [Clue], dates: [Day]) -> Bool {
  dates.size == clues.size and any history: History {
    explains(calendar, history, clues)
      and every i, clue in clues { day_in(calendar, history, clue.number) == dates[i] }
  }
}

// The clues leave this puzzle only one day.
pub spec fn is_exact(calendar: Calendar, clues: [Clue], number: Int) -> Bool {
  opaque
  every a: History {
    every b: History {
      if explains(calendar, a, clues) and explains(calendar, b, clues) {
        day_in(calendar, a, number) == day_in(calendar, b, number)
      }
    }
  }
}

pub proof fn one_day_is_exact(calendar: Calendar, clues: [Clue], number: Int, span: Span) {
  require is_range_of(calendar, clues, number, span)
  claim is_exact(calendar, clues, number) == (span.first == span.last)
}

// The positions that a history gives to the clues fit them.
pub spec fn positions_in(calendar: Calendar, history: History, clues: [Clue]) -> [Int] {
  opaque

  require in_order(clues), explains(calendar, history, clues)
  claim fits(calendar, clues, result)
  claim every i in 0..clues.size { result[i] == history.at(clues[i].number) }

  positions = clues.map(clue => history.at(clue.number))
  prove every i in 0..clues.size { evidence.allows(calendar, clues[i], positions[i]) } by {
    clue_is_allowed(calendar, history, clues[i])
  }

  prove every i in 1..clues.size {
    evidence.can_follow(calendar, clues[i - 1], positions[i - 1], clues[i], positions[i])
  } by {
    clues_follow(calendar, history, clues[i - 1], clues[i])
  }

  positions
}

// Positions that fit the clues are those of a whole history, with an issue for each number between.
pub spec fn history_of(calendar: Calendar, clues: [Clue], positions: [Int]) -> History {
  opaque

  require in_order(clues), fits(calendar, clues, positions)
  claim explains(calendar, result, clues)
  claim every i in 0..clues.size { result.at(clues[i].number) == positions[i] }

  if clues.is_empty() { return History { first: 0, positions: [] } }
  history_until(calendar, clues, positions, clues.size - 1)
}

// A higher number's range starts later and ends later.
pub proof fn higher_falls_later(
  calendar: Calendar,
  clues: [Clue],
  low: Int,
  earlier: Span,
  high: Int,
  later: Span,
) {
  require is_range_of(calendar, clues, low, earlier),
    is_range_of(calendar, clues, high, later),
    low < high
  claim earlier.first < later.first and earlier.last < later.last

  prove every history: History {
    if explains(calendar, history, clues) {
      day_in(calendar, history, low) is some(a)
        and day_in(calendar, history, high) is some(b)
        and a < b
    }
  }
}
