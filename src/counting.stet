// Counts issues forward and backward to find each puzzle's earliest and latest date.
//
// Counting forward starts every puzzle at the first issue, and only moves one later when the
// evidence rules out where it is. So if it comes to rest, no puzzle can be any earlier, and the
// positions agree with all the evidence. Counting backward is its mirror image.
//
// A clue moves its neighbor in one of two ways. If they're too close to leave an issue for each
// number between them, it pushes the neighbor away. If they're so far apart that a sure issue
// between them would have no puzzle, it pulls the neighbor after it.
//
// Two hints that don't suit a complete calendar move each other along it a week at a time, perhaps
// to its end, and mustn't carry the whole run with them each week. So a count spreads out both ways
// from the last clue that moved its neighbor, and meets the nearest one that disagrees first.
part proofs/counting

import ./calendar { Calendar }
import ./days { Span }
import ./evidence { Clue, allows, can_follow, fits, in_order }
import ./histories { History, can_all_be_true, explains, history_of, is_range_of, positions_in }

spec fn none_later(these: [Int], those: [Int]) -> Bool {
  these.size == those.size and every i in 0..these.size { these[i] <= those[i] }
}

// Like `fits`, for just the clues from `start` up to `end`.
spec fn fits_between(
  calendar: Calendar,
  clues: [Clue],
  positions: [Int],
  start: Int,
  end: Int,
) -> Bool {
  0 <= start
    and end <= clues.size
    and positions.size == clues.size
    and (every i in start..end { allows(calendar, clues[i], positions[i]) })
    and every i in start + 1..end {
      can_follow(calendar, clues[i - 1], positions[i - 1], clues[i], positions[i])
    }
}

// Whether there's too much room between two positions for these clues' puzzles to be at them.
fn too_far(calendar: Calendar, earlier: Clue, from: Int, later: Clue, to: Int) -> Bool {
  gap = later.number - earlier.number

  // A "yesterday" puts the puzzle before its own in the issue before, even if that isn't a sure
  // one. So the count only has to get that far, which is one number and one position sooner.
  steps_back = if gap > 0 and later.fact is :day_after_previous { 1 } else { 0 }
  (gap_to_goal, goal) = (gap - steps_back, to - steps_back)

  // One puzzle can't be in two issues, however few sure ones lie between them.
  is_same_puzzle = gap_to_goal == 0
  if is_same_puzzle { return goal > from }

  // Each sure issue on the way needs one of the `gap_to_goal - 1` puzzles between.
  calendar.sure_between(from, goal) >= gap_to_goal
}

// How many more issues lie between two positions than the clues' numbers need. With none to spare
// they can't be too far apart, so neither clue is ever pulled further than this.
fn spare_issues(earlier: Clue, from: Int, later: Clue, to: Int) -> Int {
  to - (later.number - earlier.number) - from
}

// Returns the first position, from `from` on, that isn't too far before the later clue's.
fn first_in_reach(calendar: Calendar, earlier: Clue, from: Int, later: Clue, to: Int) -> Int {
  proved require earlier.number <= later.number
  claim from <= result and not too_far(calendar, earlier, result, later, to)
  claim every at in from..result {
    every further: Int {
      further < to or not can_follow(calendar, earlier, at, later, further)
    }
  }

  if not too_far(calendar, earlier, from, later, to) { return from }

  // The move is usually short, so this only searches as far as the clue could go.
  longest_pull = spare_issues(earlier, from, later, to)
  from + longest_pull.partition_point(step => too_far(calendar, earlier, from + step, later, to))
}

// Returns the last position, up to `to`, that isn't too far after the earlier clue's.
fn last_in_reach(calendar: Calendar, earlier: Clue, from: Int, later: Clue, to: Int) -> Int {
  proved require earlier.number <= later.number
  claim result <= to and not too_far(calendar, earlier, from, later, result)
  claim every at in result + 1..=to {
    every further: Int {
      further > from or not can_follow(calendar, earlier, further, later, at)
    }
  }

  if not too_far(calendar, earlier, from, later, to) { return to }

  longest_pull = spare_issues(earlier, from, later, to)
  to - longest_pull.partition_point(step => too_far(calendar, earlier, from, later, to - step))
}

// Returns the first position that the clue allows, from this one on.
fn first_allowed(calendar: Calendar, clue: Clue, from: Int) -> Int? {
  claim if result is some(found) { from <= found and allows(calendar, clue, found) }
  claim every at in from..calendar.issues.size {
    if allows(calendar, clue, at) { result is some(found) and found <= at }
  }

  if allows(calendar, clue, from) { return from }
  if clue.fact is :dated(span) {
    at = calendar.first_from(span.first)
    return if at > from and allows(calendar, clue, at) { at } else { none }
  }

  for at in from + 1..calendar.issues.size {
    if allows(calendar, clue, at) { return at }
  }

  none
}

// Returns the last position that the clue allows, up to this one.
fn last_allowed(calendar: Calendar, clue: Clue, until: Int) -> Int? {
  claim if result is some(found) { found <= until and allows(calendar, clue, found) }
  claim every at in 0..=until {
    if allows(calendar, clue, at) { result is some(found) and at <= found }
  }

  if allows(calendar, clue, until) { return until }
  if clue.fact is :dated(span) {
    at = calendar.last_until(span.last)
    return if at < until and allows(calendar, clue, at) { at } else { none }
  }

  for at in reverse 0..until {
    if allows(calendar, clue, at) { return at }
  }

  none
}

// Whether a count that has settled the clues from `start` up to `end` takes the one before them
// next, or the one after. The sides take turns while both have clues left.
fn spreads_back(start: Int, end: Int, clue_count: Int) -> Bool {
  start > 0 and (end == clue_count or (end - start) % 2 == 1)
}

// Returns the earliest position of each clue's puzzle, or none if the clues can't all be true.
fn count_forward(calendar: Calendar, clues: [Clue]) -> List<Int>? {
  proved require in_order(clues)
  claim if result is some(found) { fits(calendar, clues, found) }
  claim every truth: List<Int> {
    if fits(calendar, clues, truth) { result is some(found) and none_later(found, truth) }
  }

  var earliest = List.filled(clues.size, 0), start = 0, end = 1
  if clues.is_empty() { return earliest }

  // The clues from `start` up to `end` are settled. One that moves its neighbor unsettles the rest.
  earliest[0] = try first_allowed(calendar, clues[0], 0)
  while end - start < clues.size {
    invariant start < end and fits_between(calendar, clues, earliest, start, end)
    invariant every at in earliest { at >= 0 }
    invariant every truth: List<Int> {
      if fits(calendar, clues, truth) { none_later(earliest, truth) }
    }

    decreases (earliest.sum(at => max(calendar.issues.size - at, 0)), clues.size - (end - start))

    if spreads_back(start, end, clues.size) {
      (clue, next) = (clues[start - 1], clues[start])
      from = first_in_reach(calendar, clue, earliest[start - 1], next, earliest[start])
      earliest[start - 1] = try first_allowed(calendar, clue, from)

      // The next clue may now be too close after this one.
      pushed_to = earliest[start - 1] + next.number - clue.number
      if pushed_to > earliest[start] {
        earliest[start] = pushed_to
        end = start
      }

      start -= 1
    } else {
      (previous, clue) = (clues[end - 1], clues[end])
      from = max(earliest[end], earliest[end - 1] + clue.number - previous.number)
      earliest[end] = try first_allowed(calendar, clue, from)

      // The previous clue may now be too far before this one.
      pulled_to = first_in_reach(calendar, previous, earliest[end - 1], clue, earliest[end])
      if pulled_to > earliest[end - 1] {
        earliest[end - 1] = pulled_to
        start = end
      }

      end += 1
    }
  }

  earliest
}

// Whether the clues can all be true. This only has to count one way.
pub fn agree(calendar: Calendar, clues: [Clue]) -> Bool {
  proved require in_order(clues)

  claim result == can_all_be_true(calendar, clues)

  // Most clues only say that a puzzle appeared. Between two other clues, that's counted anyway.
  var telling = List<Clue>()
  for i, clue in clues {
    invariant in_order(telling)
    invariant every kept in telling { clues[..i].has(kept) }
    invariant every at in 0..i {
      telling.has(clues[at]) or (clues[at].fact is :appeared and 0 < at < clues.size - 1)
    }

    is_implied = clue.fact is :appeared and 0 < i < clues.size - 1
    if not is_implied { telling.push(clue) }
  }

  prove every history: History {
    explains(calendar, history, telling) == explains(calendar, history, clues)
  }

  found = count_forward(calendar, telling)
  prove if found is some(positions) {
    explains(calendar, history_of(calendar, telling, positions), telling)
  }

  prove every history: History {
    if explains(calendar, history, telling) { found is not none }
  } by {
    prove fits(calendar, telling, positions_in(calendar, history, telling))
  }

  found is not none
}

// Returns the latest position of each clue's puzzle, or none if the clues can't all be true.
fn count_backward(calendar: Calendar, clues: [Clue]) -> List<Int>? {
  proved require in_order(clues)
  claim if result is some(found) { fits(calendar, clues, found) }
  claim every truth: List<Int> {
    if fits(calendar, clues, truth) { result is some(found) and none_later(truth, found) }
  }

  size = calendar.issues.size
  var latest = List.filled(clues.size, size - 1), start = clues.size - 1, end = clues.size
  if clues.is_empty() { return latest }

  latest[start] = try last_allowed(calendar, clues[start], size - 1)
  while end - start < clues.size {
    invariant start < end and fits_between(calendar, clues, latest, start, end)
    invariant every truth: List<Int> {
      if fits(calendar, clues, truth) { none_later(truth, latest) }
    }

    decreases (latest.sum(at => max(at + 1, 0)), clues.size - (end - start))

    if spreads_back(start, end, clues.size) {
      (clue, next) = (clues[start - 1], clues[start])
      until = min(latest[start - 1], latest[start] - (next.number - clue.number))
      latest[start - 1] = try last_allowed(calendar, clue, until)

      // The next clue may now be too far after this one.
      pulled_to = last_in_reach(calendar, clue, latest[start - 1], next, latest[start])
      if pulled_to < latest[start] {
        latest[start] = pulled_to
        end = start
      }

      start -= 1
    } else {
      (previous, clue) = (clues[end - 1], clues[end])
      until = last_in_reach(calendar, previous, latest[end - 1], clue, latest[end])
      latest[end] = try last_allowed(calendar, clue, until)

      // The previous clue may now be too close before this one.
      pushed_to = latest[end] - (clue.number - previous.number)
      if pushed_to < latest[end - 1] {
        latest[end - 1] = pushed_to
        start = end
      }

      end += 1
    }
  }

  latest
}

// Returns the range of dates that's left for each clue's puzzle, or none if the clues conflict.
pub fn narrow(calendar: Calendar, clues: [Clue]) -> List<Span>? {
  proved require in_order(clues)

  // The rest of the program rests on these two claims.
  claim (result is not none) == can_all_be_true(calendar, clues)
  claim if result is some(spans) {
    spans.size == clues.size
      and every i in 0..clues.size { is_range_of(calendar, clues, clues[i].number, spans[i]) }
  }

  // No caller needs this one. It says of the whole run what `is_range_of` says of each puzzle.
  claim if result is some(spans) { histories.ends_hold_together(calendar, clues, spans) }

  prove every history: History {
    if explains(calendar, history, clues) {
      any truth: List<Int> { fits(calendar, clues, truth) }
    }
  } by {
    prove fits(calendar, clues, positions_in(calendar, history, clues))
  }

  prove every truth: List<Int> {
    if fits(calendar, clues, truth) { can_all_be_true(calendar, clues) }
  } by {
    prove explains(calendar, history_of(calendar, clues, truth), clues)
  }

  // This is far quicker than the full count to find a conflict between hints that are far apart.
  if not agree(calendar, clues) { return none }

  earliest = try count_forward(calendar, clues)
  latest = try count_backward(calendar, clues)
  spans = List.filled_by(clues.size, i => Span {
    first: calendar.issues[earliest[i]].day,
    last: calendar.issues[latest[i]].day,
  })

  prove every i in 0..clues.size { is_range_of(calendar, clues, clues[i].number, spans[i]) } by {
    ends_make_a_range(calendar, clues, earliest, latest, i, spans[i])
  }

  prove explains(calendar, history_of(calendar, clues, earliest), clues)
  prove explains(calendar, history_of(calendar, clues, latest), clues)
  spans
}
