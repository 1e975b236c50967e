// A lemma about two anchors.
part of miscounts

proof fn two_agree(calendar: Calendar, earlier: Anchor, later: Anchor) {
  require earlier.number <= later.number,
    is_on_calendar(calendar, earlier),
    is_on_calendar(calendar, later)
  claim every from, a in calendar.issues {
    every to, b in calendar.issues {
      if a.day == earlier.day and b.day == later.day {
        can_all_be_true(calendar, [earlier.clue(), later.clue()])
          == evidence.can_reach(calendar, from, to, later.number - earlier.number)
      }
    }
  } by {
    pair = [earlier.clue(), later.clue()]
    if evidence.can_reach(calendar, from, to, later.number - earlier.number) {
      prove histories.explains(calendar, histories.history_of(calendar, pair, [from, to]), pair)
    } else {
      prove every history: History { not histories.explains(calendar, history, pair) } by {
        if histories.explains(calendar, history, pair) {
          histories.clues_follow(calendar, history, earlier.clue(), later.clue())
        }
      }
    }
  }
}
