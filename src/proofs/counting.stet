// Lemmas about the positions that fit a run's clues.
part of counting

proof fn counts_add_up(calendar: Calendar, clues: [Clue], positions: [Int], a: Int, b: Int) {
  require fits(calendar, clues, positions), in_order(clues), 0 <= a <= b < clues.size
  claim positions[b] - positions[a] >= clues[b].number - clues[a].number
  claim if clues[a].number == clues[b].number {
    positions[a] == positions[b]
  } else {
    calendar.sure_between(positions[a], positions[b]) < clues[b].number - clues[a].number
  }

  if a < b { counts_add_up(calendar, clues, positions, a, b - 1) }
}

proof fn dates_rise(calendar: Calendar, clues: [Clue], positions: [Int]) {
  require fits(calendar, clues, positions), in_order(clues)
  claim every a in 0..clues.size {
    every b in 0..clues.size {
      if clues[a].number < clues[b].number { positions[a] < positions[b] }
    }
  } by {
    // Each number takes an issue of its own, so a higher one is further along.
    if a <= b { counts_add_up(calendar, clues, positions, a, b) }
  }
}

proof fn every_pair_agrees(calendar: Calendar, clues: [Clue], positions: [Int]) {
  require fits(calendar, clues, positions), in_order(clues)
  claim every a in 0..clues.size {
    every b in a + 1..clues.size { not contradict(calendar, clues[a], clues[b]) }
  } by {
    counts_add_up(calendar, clues, positions, a, b)
  }
}

proof fn ends_make_a_range(
  calendar: Calendar,
  clues: [Clue],
  earliest: [Int],
  latest: [Int],
  i: Int,
  span: Span,
) {
  require in_order(clues), fits(calendar, clues, earliest), fits(calendar, clues, latest)
  require every truth: List<Int> {
    if fits(calendar, clues, truth) { none_later(earliest, truth) and none_later(truth, latest) }
  }

  require 0 <= i < clues.size
  require span.first == calendar.issues[earliest[i]].day,
    span.last == calendar.issues[latest[i]].day
  claim is_range_of(calendar, clues, clues[i].number, span)

  number = clues[i].number
  prove histories.day_in(calendar, history_of(calendar, clues, earliest), number) == span.first
  prove histories.day_in(calendar, history_of(calendar, clues, latest), number) == span.last
  prove every history: History {
    if explains(calendar, history, clues) { earliest[i] <= history.at(number) <= latest[i] }
  } by {
    prove fits(calendar, clues, positions_in(calendar, history, clues))
  }
}
