// The step from the two counts' positions to a puzzle's range.
part of counting

proof fn ends_make_a_range(
  calendar: Calendar,
  clues: [Clue],
  earliest: [Int],
  latest: [Int],
  i: Int,
  span: Span,
) {
  require in_order(clues), fits(calendar, clues, earliest), fits(calendar, clues, latest)
  require every truth: List<Int> {
    if fits(calendar, clues, truth) { none_later(earliest, truth) and none_later(truth, latest) }
  }

  require 0 <= i < clues.size
  require span.first == calendar.issues[earliest[i]].day,
    span.last == calendar.issues[latest[i]].day
  claim is_range_of(calendar, clues, clues[i].number, span)

  number = clues[i].number
  prove histories.day_in(calendar, history_of(calendar, clues, earliest), number) == span.first
  prove histories.day_in(calendar, history_of(calendar, clues, latest), number) == span.last
  prove every history: History {
    if explains(calendar, history, clues) { earliest[i] <= history.at(number) <= latest[i] }
  } by {
    prove fits(calendar, clues, positions_in(calendar, history, clues))
  }
}
