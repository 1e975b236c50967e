// A lemma about two anchors.
part of miscounts

proof fn two_agree(calendar: Calendar, earlier: Anchor, later: Anchor) {
  require earlier.number <= later.number,
    is_on_calendar(calendar, earlier),
    is_on_calendar(calendar, later)
  claim every from, a in calendar.issues {
    every to, b in calendar.issues {
      if a.day == earlier.day and b.day == later.day {
        can_all_be_true(calendar, [earlier.clue(), later.clue()])
          == evidence.can_reach(calendar, from, to, later.number - earlier.number)
      }
    }
  } by {
    pair = [earlier.clue(), later.clue()]
    if evidence.can_reach(calendar, from, to, later.number - earlier.number) {
      prove histories.explains(calendar, histories.history_of(calendar, pair, [from, to]), pair)
    } else {
      prove every history: History { not histories.explains(calendar, history, pair) } by {
        if histories.explains(calendar, history, pair) {
          histories.clues_follow(calendar, history, earlier.clue(), later.clue())
        }
      }
    }
  }
}

proof fn counts_between(calendar: Calendar, low: Int, high: Int, after: Int, before: Int) {
  require -1 <= after < before <= calendar.issues.size
  require every at, issue in calendar.issues { (after < at < before) == (low < issue.day < high) }
  claim calendar.issues.count(issue => low < issue.day < high) == before - after - 1
  claim calendar.issues.count(issue => issue.is_sure and low < issue.day < high)
    == calendar.sure_between(after, before)
}
