// The steps between a history and the positions that fit its clues.
part of histories

proof fn issues_are_reached(calendar: Calendar, positions: [Int], a: Int, b: Int) {
  require could_happen(calendar, positions), 0 <= a <= b < positions.size
  claim can_reach(calendar, positions[a], positions[b], b - a)

  if a < b { issues_are_reached(calendar, positions, a, b - 1) }
}

proof fn clue_is_allowed(calendar: Calendar, history: History, clue: Clue) {
  require could_happen(calendar, history.positions), is_true(calendar, history, clue)
  claim evidence.allows(calendar, clue, history.at(clue.number))
  claim if clue.fact is :day_after_previous {
    history.at(clue.number - 1) == history.at(clue.number) - 1
  }
}

pub proof fn clues_follow(calendar: Calendar, history: History, earlier: Clue, later: Clue) {
  require could_happen(calendar, history.positions), earlier.number <= later.number
  require is_true(calendar, history, earlier), is_true(calendar, history, later)
  claim evidence.can_follow(
    calendar,
    earlier,
    history.at(earlier.number),
    later,
    history.at(later.number),
  )

  a = earlier.number - history.first
  b = later.number - history.first
  if a < b { issues_are_reached(calendar, history.positions, a, b - 1) }
}

// Adds `gap` more puzzles, the last of them at `to`. They take each sure issue on the way.
spec fn extended(calendar: Calendar, positions: [Int], to: Int, gap: Int) -> [Int] {
  opaque

  require positions.size > 0 and could_happen(calendar, positions)
  require can_reach(calendar, positions[positions.size - 1], to, gap)
  decreases to
  claim result.size == positions.size + gap and result[result.size - 1] == to
  claim every k in 0..positions.size { result[k] == positions[k] }
  claim could_happen(calendar, result)

  if gap == 0 { return positions }
  if gap == 1 { return positions + [to] }

  if calendar.issues[to - 1].is_sure or to - positions[positions.size - 1] == gap {
    return extended(calendar, positions, to - 1, gap - 1) + [to]
  }

  sooner = extended(calendar, positions, to - 1, gap)
  sooner.with_item_at(sooner.size - 1, to)
}

spec fn history_until(calendar: Calendar, clues: [Clue], positions: [Int], last: Int) -> History {
  opaque

  require in_order(clues), fits(calendar, clues, positions), 0 <= last < clues.size
  decreases last
  claim could_happen(calendar, result.positions)
  claim result.first + result.positions.size == clues[last].number + 1
  claim every i in 0..=last {
    result.at(clues[i].number) == positions[i]
      and (clues[i].fact is not :day_after_previous
        or result.at(clues[i].number - 1) == positions[i] - 1)
  }

  clue = clues[last]
  to = positions[last]
  is_yesterday = clue.fact is :day_after_previous
  if last == 0 {
    if is_yesterday {
      return History { first: clue.number - 1, positions: [to - 1, to] }
    }

    return History { first: clue.number, positions: [to] }
  }

  before = history_until(calendar, clues, positions, last - 1)
  gap = clue.number - clues[last - 1].number
  if gap > 0 and is_yesterday {
    longer = extended(calendar, before.positions, to - 1, gap - 1) + [to]
    return History { first: before.first, positions: longer }
  }

  History { first: before.first, positions: extended(calendar, before.positions, to, gap) }
}
