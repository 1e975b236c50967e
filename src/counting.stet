// Counts issues forward and backward to find each puzzle's earliest and latest date.
//
// Counting forward starts every puzzle at the first issue, and only moves one later when the
// evidence rules out where it is. So if it comes to rest, no puzzle can be any earlier, and the
// positions agree with all the evidence. Counting backward is its mirror image.
part proofs/counting

import ./calendar { Calendar }
import ./days { Span }
import ./evidence { Clue, allows, can_follow, contradict, fits, in_order }
import ./histories { History, can_all_be_true, explains, history_of, is_range_of, positions_in }

spec fn none_later(these: [Int], those: [Int]) -> Bool {
  these.size == those.size and every i in 0..these.size { these[i] <= those[i] }
}

// Like `fits`, for just the clues from `start` up to `end`.
spec fn fits_between(
  calendar: Calendar,
  clues: [Clue],
  positions: [Int],
  start: Int,
  end: Int,
) -> Bool {
  0 <= start
    and end <= clues.size
    and positions.size == clues.size
    and (every i in start..end { allows(calendar, clues[i], positions[i]) })
    and every i in start + 1..end {
      can_follow(calendar, clues[i - 1], positions[i - 1], clues[i], positions[i])
    }
}

// Whether there's too much room between two positions for these clues' puzzles to be at them.
fn too_far(calendar: Calendar, earlier: Clue, from: Int, later: Clue, to: Int) -> Bool {
  gap = later.number - earlier.number
  back = if gap > 0 and later.fact is :day_after_previous { 1 } else { 0 }
  if gap == back { return to - from > gap }

  calendar.sure_between(from, to - back) >= gap - back
}

// Returns the earliest position of each clue's puzzle, or none if the clues can't all be true.
fn count_forward(calendar: Calendar, clues: [Clue]) -> List<Int>? {
  proved require in_order(clues)
  claim if result is some(found) { fits(calendar, clues, found) }
  claim every truth: List<Int> {
    if fits(calendar, clues, truth) { result is some(found) and none_later(found, truth) }
  }

  var earliest = List.filled(clues.size, 0), i = 0
  while i < clues.size {
    invariant 0 <= i <= clues.size and earliest.size == clues.size
    invariant every at in earliest { at >= 0 }
    invariant fits_between(calendar, clues, earliest, 0, i)
    invariant every truth: List<Int> {
      if fits(calendar, clues, truth) { none_later(earliest, truth) }
    }

    invariant every at in earliest { at <= calendar.issues.size }
    decreases (earliest.sum(at => calendar.issues.size - at), clues.size - i)

    clue = clues[i]
    if i > 0 {
      earliest[i] = max(earliest[i], earliest[i - 1] + clue.number - clues[i - 1].number)
    }

    at = earliest[i]
    if at >= calendar.issues.size { return none }

    if not allows(calendar, clue, at) {
      :dated(span) = clue.fact else {
        earliest[i] += 1
        continue
      }

      earliest[i] = calendar.first_from(span.first)
      if earliest[i] <= at { return none }
    } else if i > 0 and too_far(calendar, clues[i - 1], earliest[i - 1], clue, at) {
      // The move is usually short, so this only searches as far as the clue could go.
      from = earliest[i - 1] + 1
      room = at - (clue.number - clues[i - 1].number) - from
      earliest[i - 1] =
        from + room.partition_point(step => too_far(calendar, clues[i - 1], from + step, clue, at))
      i -= 1
    } else {
      i += 1
    }
  }

  earliest
}

// Whether the clues can all be true. This only has to count one way.
pub fn is_consistent(calendar: Calendar, clues: [Clue]) -> Bool {
  proved require in_order(clues)
  claim result == can_all_be_true(calendar, clues)

  found = count_forward(calendar, clues)
  prove if found is some(positions) {
    explains(calendar, history_of(calendar, clues, positions), clues)
  }

  prove every history: History {
    if explains(calendar, history, clues) { found is not none }
  } by {
    prove fits(calendar, clues, positions_in(calendar, history, clues))
  }

  found is not none
}

// Returns the latest position of each clue's puzzle, or none if the clues can't all be true.
fn count_backward(calendar: Calendar, clues: [Clue]) -> List<Int>? {
  proved require in_order(clues)
  claim if result is some(found) { fits(calendar, clues, found) }
  claim every truth: List<Int> {
    if fits(calendar, clues, truth) { result is some(found) and none_later(truth, found) }
  }

  size = calendar.issues.size
  var latest = List.filled(clues.size, size - 1), i = clues.size - 1
  while i >= 0 {
    invariant fits_between(calendar, clues, latest, i + 1, clues.size)
    invariant every truth: List<Int> {
      if fits(calendar, clues, truth) { none_later(truth, latest) }
    }

    invariant every at in latest { at >= -1 }
    decreases (latest.sum(at => at + 1), i + 1)

    clue = clues[i]
    has_next = i + 1 < clues.size
    if has_next {
      latest[i] = min(latest[i], latest[i + 1] - (clues[i + 1].number - clue.number))
    }

    at = latest[i]
    if at < 0 { return none }

    if not allows(calendar, clue, at) {
      :dated(span) = clue.fact else {
        latest[i] -= 1
        continue
      }

      latest[i] = calendar.last_until(span.last)
      if latest[i] >= at { return none }
    } else if has_next and too_far(calendar, clue, at, clues[i + 1], latest[i + 1]) {
      to = latest[i + 1] - 1
      room = to - (clues[i + 1].number - clue.number) - at
      latest[i + 1] =
        to - room.partition_point(step => too_far(calendar, clue, at, clues[i + 1], to - step))
      i += 1
    } else {
      i -= 1
    }
  }

  latest
}

spec fn is_possible(calendar: Calendar, clues: [Clue], dates: [Int]) -> Bool {
  dates.size == clues.size and any positions: List<Int> {
    fits(calendar, clues, positions)
      and every i in 0..clues.size { calendar.issues[positions[i]].day == dates[i] }
  }
}

// Each range has every date that agrees with the clues, and both of its ends do agree with them. So
// it's a single day exactly when the evidence leaves only one.
pub spec fn are_ranges_of(calendar: Calendar, clues: [Clue], spans: [Span]) -> Bool {
  spans.size == clues.size
    and is_possible(calendar, clues, spans.map(span => span.first))
    and is_possible(calendar, clues, spans.map(span => span.last))
    and every truth: List<Int> {
      if fits(calendar, clues, truth) {
        every i in 0..clues.size { spans[i].has(calendar.issues[truth[i]].day) }
      }
    }
}

// A higher number's range both starts and ends later.
pub spec fn higher_is_later(clues: [Clue], spans: [Span]) -> Bool {
  spans.size == clues.size and every a in 0..clues.size {
    every b in 0..clues.size {
      if clues[a].number < clues[b].number {
        spans[a].first < spans[b].first and spans[a].last < spans[b].last
      }
    }
  }
}

// Returns the range of dates that's left for each clue's puzzle, or none if the clues conflict.
pub fn narrow(calendar: Calendar, clues: [Clue]) -> List<Span>? {
  proved require in_order(clues)

  claim if result is none {
    every truth: List<Int> { not fits(calendar, clues, truth) }
  }

  claim (result is not none) == can_all_be_true(calendar, clues)
  claim if result is some(spans) {
    every i in 0..clues.size { is_range_of(calendar, clues, clues[i].number, spans[i]) }
  }

  claim if result is some(spans) { are_ranges_of(calendar, clues, spans) }
  claim if result is some(spans) { higher_is_later(clues, spans) }
  claim if result is not none {
    every a in 0..clues.size {
      every b in a + 1..clues.size { not contradict(calendar, clues[a], clues[b]) }
    }
  }

  prove every history: History {
    if explains(calendar, history, clues) {
      any truth: List<Int> { fits(calendar, clues, truth) }
    }
  } by {
    prove fits(calendar, clues, positions_in(calendar, history, clues))
  }

  earliest = try count_forward(calendar, clues)
  latest = try count_backward(calendar, clues)
  proof dates_rise(calendar, clues, earliest)
  proof dates_rise(calendar, clues, latest)
  proof every_pair_agrees(calendar, clues, earliest)
  spans = List.filled_by(clues.size, i => Span {
    first: calendar.issues[earliest[i]].day,
    last: calendar.issues[latest[i]].day,
  })

  prove every i in 0..clues.size { is_range_of(calendar, clues, clues[i].number, spans[i]) } by {
    ends_make_a_range(calendar, clues, earliest, latest, i, spans[i])
  }

  spans
}
