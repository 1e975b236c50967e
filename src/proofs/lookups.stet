// Lemmas that a stretch can be counted by itself, since a history can be cut at an exact date and
// carried on as any other.
part of lookups

// The history that follows `left` as far as this puzzle, and `right` from there on.
spec fn joined(calendar: Calendar, left: History, number: Int, right: History) -> History {
  opaque

  require could_happen(calendar, left.positions), could_happen(calendar, right.positions)
  require left.has(number), right.has(number), left.at(number) == right.at(number)
  claim could_happen(calendar, result.positions)
  claim every n: Int {
    result.at(n) == if n <= number { left.at(n) } else { right.at(n) }
  }

  History {
    first: left.first,
    positions: left.positions[..number - left.first + 1]
      + right.positions[number - right.first + 1..],
  }
}

// The history that follows `inner` within the stretch, and `outer` everywhere else.
spec fn spliced(
  calendar: Calendar,
  clues: [Clue],
  stretch: Stretch,
  nearby: [Clue],
  outer: History,
  inner: History,
) -> History {
  opaque

  require stands_for(calendar, clues, stretch, nearby)
  require explains(calendar, outer, clues), explains(calendar, inner, nearby)
  claim explains(calendar, result, clues)
  claim every n: Int {
    result.at(n) == if stretch.has(n) { inner.at(n) } else { outer.at(n) }
  }

  prove explains(calendar, outer, nearby)

  start = if stretch.after is some(low) { joined(calendar, outer, low, inner) } else { inner }
  if stretch.before is some(high) { joined(calendar, start, high, outer) } else { start }
}

// Within the stretch, the nearby clues allow just what all of the clues do.
proof fn same_within(
  calendar: Calendar,
  clues: [Clue],
  stretch: Stretch,
  nearby: [Clue],
  number: Int,
) {
  require stands_for(calendar, clues, stretch, nearby), stretch.has(number)
  claim every day: Day {
    could_be_on(calendar, clues, number, day) == could_be_on(calendar, nearby, number, day)
  }

  claim is_exact(calendar, clues, number) == is_exact(calendar, nearby, number)
  claim every span: Span {
    is_range_of(calendar, clues, number, span) == is_range_of(calendar, nearby, number, span)
  }

  prove every outer: History {
    every inner: History {
      if explains(calendar, outer, clues) and explains(calendar, inner, nearby) {
        any both: History {
          explains(calendar, both, clues) and both.at(number) == inner.at(number)
        }
      }
    }
  } by {
    prove explains(calendar, spliced(calendar, clues, stretch, nearby, outer, inner), clues)
  }
}

// A day that's noted within the stretch tells nothing of a puzzle outside it.
proof fn noting_stays_within(
  calendar: Calendar,
  clues: [Clue],
  stretch: Stretch,
  nearby: [Clue],
  number: Number,
  day: Day,
  other: Int,
) {
  require stands_for(calendar, clues, stretch, nearby), stretch.has(number)
  require could_be_on(calendar, nearby, number, day)
  claim becomes_exact(calendar, clues, number, day, other)
    == (stretch.has(other) and becomes_exact(calendar, nearby, number, day, other))

  noted = noting(clues, number, day)
  same_within(calendar, clues, stretch, nearby, number)
  prove can_all_be_true(calendar, noted)
  prove stands_for(calendar, noted, stretch, noting(nearby, number, day))
  if stretch.has(other) {
    same_within(calendar, clues, stretch, nearby, other)
    same_within(calendar, noted, stretch, noting(nearby, number, day), other)
  } else {
    prove every outer: History {
      every inner: History {
        if explains(calendar, outer, clues)
            and explains(calendar, inner, nearby)
            and day_in(calendar, inner, number) == day {
          any both: History {
            explains(calendar, both, noted) and both.at(other) == outer.at(other)
          }
        }
      }
    } by {
      prove explains(calendar, spliced(calendar, clues, stretch, nearby, outer, inner), noted)
    }
  }
}

// What's found from the nearby clues and the stretch's open scans is right for the whole run.
proof fn findings_carry_over(
  calendar: Calendar,
  clues: [Clue],
  scans: [Number],
  stretch: Stretch,
  nearby: [Clue],
  lookup: Lookup,
) {
  require stands_for(calendar, clues, stretch, nearby), stretch.has(lookup.number)
  require are_open_in(calendar, nearby, scans, stretch, lookup.open)
  require are_findings_of(calendar, nearby, lookup.open, lookup.number, lookup.findings)
  claim are_findings_of(calendar, clues, scans, lookup.number, lookup.findings)

  number = lookup.number
  same_within(calendar, clues, stretch, nearby, number)
  prove every day: Day {
    if could_be_on(calendar, nearby, number, day) {
      can_all_be_true(calendar, noting(clues, number, day))
        and scans.count(scan => becomes_exact(calendar, clues, number, day, scan))
          == lookup.open.count(scan => becomes_exact(calendar, nearby, number, day, scan))
    }
  } by {
    prove every scan in scans {
      becomes_exact(calendar, clues, number, day, scan)
        == (stretch.has(scan) and becomes_exact(calendar, nearby, number, day, scan))
    } by {
      noting_stays_within(calendar, clues, stretch, nearby, number, day, scan)
    }
  }
}

// Evidence about puzzles outside the stretch changes nothing in it.
proof fn others_change_nothing(
  calendar: Calendar,
  clues: [Clue],
  scans: [Number],
  stretch: Stretch,
  nearby: [Clue],
  lookup: Lookup,
  answers: [Clue],
) {
  require stands_for(calendar, clues, stretch, nearby), stretch.has(lookup.number)
  require are_open_in(calendar, nearby, scans, stretch, lookup.open)
  require are_findings_of(calendar, nearby, lookup.open, lookup.number, lookup.findings)
  require can_all_be_true(calendar, clues + answers),
    every answer in answers { not stretch.has(answer.number) }
  claim are_findings_of(calendar, clues + answers, scans, lookup.number, lookup.findings)
  claim every n: Int {
    if stretch.has(n) {
      is_exact(calendar, clues + answers, n) == is_exact(calendar, clues, n)
    }
  } by {
    same_within(calendar, clues + answers, stretch, nearby, n)
  }

  findings_carry_over(calendar, clues + answers, scans, stretch, nearby, lookup)
}

proof fn lookup_is_right(
  calendar: Calendar,
  clues: [Clue],
  scans: [Number],
  stretch: Stretch,
  nearby: [Clue],
  lookup: Lookup,
) {
  require stands_for(calendar, clues, stretch, nearby), lookup.open.has(lookup.number)
  require are_open_in(calendar, clues, scans, stretch, lookup.open)
  require are_findings_of(calendar, nearby, lookup.open, lookup.number, lookup.findings)
  claim is_right(calendar, clues, scans, lookup)

  prove every n: Int {
    if stretch.has(n) {
      is_exact(calendar, clues, n) == is_exact(calendar, nearby, n)
    }
  } by {
    same_within(calendar, clues, stretch, nearby, n)
  }

  prove every scan in scans {
    lookup.open.has(scan) == (stretch.has(scan) and not is_exact(calendar, clues, scan))
  }

  findings_carry_over(calendar, clues, scans, stretch, nearby, lookup)
  prove every answers: List<Clue> {
    if are_elsewhere(calendar, clues, scans, lookup, answers) {
      are_findings_of(calendar, clues + answers, scans, lookup.number, lookup.findings)
        and every scan in lookup.open { not is_exact(calendar, clues + answers, scan) }
    }
  } by {
    others_change_nothing(calendar, clues, scans, stretch, nearby, lookup, answers)
  }
}

proof fn stretches_share_the_scans(
  calendar: Calendar,
  clues: [Clue],
  scans: [Number],
  exact: [Number],
  stretches: [Stretch],
  chosen: [Lookup],
) {
  require chosen.size == stretches.size, stretches.all_distinct(stretch => stretch)
  require every stretch in stretches { is_stretch_of(exact, stretch) }
  require every at, lookup in chosen {
    are_open_in(calendar, clues, scans, stretches[at], lookup.open)
  }

  require every lookup in chosen { is_right(calendar, clues, scans, lookup) }
  require every scan in scans {
    is_exact(calendar, clues, scan) or any stretch in stretches { stretch.has(scan) }
  }

  claim are_lookups_for(calendar, clues, scans, chosen)

  prove every at, lookup in chosen {
    every scan: Number {
      lookup.open.has(scan)
        == (scans.has(scan) and stretches[at].has(scan) and not is_exact(calendar, clues, scan))
    }
  }
}
