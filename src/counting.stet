// Counts issues forward and backward to find each puzzle's earliest and latest date.
//
// Counting forward starts every puzzle at the first issue, and only moves one later when the
// evidence rules out where it is. So if it comes to rest, no puzzle can be any earlier, and the
// positions agree with all the evidence. Counting backward is its mirror image.
import ./calendar { Calendar }
import ./days { Span }
import ./evidence { Clue, allows, can_follow, fits, in_order }

// Whether there's too much room between two positions for these clues' puzzles to be at them.
fn too_far(calendar: Calendar, earlier: Clue, from: Int, later: Clue, to: Int) -> Bool {
  gap = later.number - earlier.number
  if gap == 0 or (gap == 1 and later.fact is :day_after_previous) { return to - from > gap }

  calendar.sure_between(from, to) >= gap
}

// Returns the earliest position of each clue's puzzle, or none if the clues can't all be true.
pub fn count_forward(calendar: Calendar, clues: [Clue]) -> List<Int>? {
  var earliest = List.filled(clues.size, 0), i = 0
  while i < clues.size {
    clue = clues[i]
    if i > 0 {
      earliest[i] = max(earliest[i], earliest[i - 1] + clue.number - clues[i - 1].number)
    }

    at = earliest[i]
    if at >= calendar.issues.size { return none }

    if not allows(calendar, clue, at) {
      :dated(span) = clue.fact else {
        earliest[i] += 1
        continue
      }

      earliest[i] = calendar.first_from(span.first)
      if earliest[i] <= at { return none }
    } else if i > 0 and too_far(calendar, clues[i - 1], earliest[i - 1], clue, at) {
      earliest[i - 1] = at.partition_point(from => too_far(calendar, clues[i - 1], from, clue, at))
      i -= 1
    } else {
      i += 1
    }
  }

  earliest
}

// Returns the latest position of each clue's puzzle, or none if the clues can't all be true.
fn count_backward(calendar: Calendar, clues: [Clue]) -> List<Int>? {
  size = calendar.issues.size
  var latest = List.filled(clues.size, size - 1), i = clues.size - 1
  while i >= 0 {
    clue = clues[i]
    has_next = i + 1 < clues.size
    if has_next {
      latest[i] = min(latest[i], latest[i + 1] - (clues[i + 1].number - clue.number))
    }

    at = latest[i]
    if at < 0 { return none }

    if not allows(calendar, clue, at) {
      :dated(span) = clue.fact else {
        latest[i] -= 1
        continue
      }

      latest[i] = calendar.last_until(span.last)
      if latest[i] >= at { return none }
    } else if has_next and too_far(calendar, clue, at, clues[i + 1], latest[i + 1]) {
      latest[i + 1] =
        size.partition_point(to => not too_far(calendar, clue, at, clues[i + 1], to)) - 1
      i += 1
    } else {
      i -= 1
    }
  }

  latest
}

// Returns the range of dates that's left for each clue's puzzle, or none if the clues conflict.
pub fn narrow(calendar: Calendar, clues: [Clue]) -> List<Span>? {
  earliest = try count_forward(calendar, clues)
  latest = try count_backward(calendar, clues)
  List.filled_by(clues.size, i => Span {
    first: calendar.issues[earliest[i]].day,
    last: calendar.issues[latest[i]].day,
  })
}
