// A lemma about counting a calendar's issues.
part of calendar

// The issues strictly between two days can be counted from the positions on either side of them.
pub proof fn counts_between(calendar: Calendar, low: Int, high: Int, after: Int, before: Int) {
  require -1 <= after < calendar.issues.size, 0 <= before <= calendar.issues.size
  require every at, issue in calendar.issues { (after < at < before) == (low < issue.day < high) }
  claim calendar.issues.count(issue => low < issue.day < high) == max(before - after - 1, 0)
  claim calendar.issues.count(issue => issue.is_sure and low < issue.day < high)
    == calendar.sure_between(after, before)
}
