// Chooses the puzzles to look up in a run, one for each stretch of scans that aren't exact yet.
part proofs/lookups

import ./calendar { Calendar }
import ./days { Day, Span }
import ./evidence { Clue, Number, in_order }
import ./findings {
  Findings, Ranges, are_findings_of, are_ranges_by, becomes_exact, mentions, noting,
}
import ./histories {
  History, can_all_be_true, could_be_on, could_happen, day_in, explains, is_exact, is_range_of,
}

// `open` has the puzzle of each open scan in the stretch, in order.
pub data Lookup { number: Number, open: List<Number>, findings: Findings }

// The numbers between two puzzles with exact dates, or from one of them to an end of the run.
data Stretch { after: Number?, before: Number? }

// The puzzle at its high end counts, since a "yesterday" on it is about the one before.
spec fn Stretch.has(self, number: Int) -> Bool {
  (if @after is some(low) { low < number }) and if @before is some(high) { number <= high }
}

spec fn Stretch.ends_at(self, number: Int) -> Bool { @after == number or @before == number }

// The nearby clues follow from the run's own, take in all of those within the stretch, and leave
// each of its ends only one day.
spec fn stands_for(calendar: Calendar, clues: [Clue], stretch: Stretch, nearby: [Clue]) -> Bool {
  opaque
  can_all_be_true(calendar, clues)
    and (every history: History {
      if explains(calendar, history, clues) { explains(calendar, history, nearby) }
    })
    and (every clue in clues {
      if stretch.has(clue.number) { nearby.has(clue) }
    })
    and (if stretch.after is some(low) { is_pinned(nearby, low) })
    and if stretch.before is some(high) { is_pinned(nearby, high) }
}

spec fn is_pinned(clues: [Clue], number: Int) -> Bool {
  any clue in clues {
    clue.number == number and clue.fact is :dated(span) and span.first == span.last
  }
}

// The answers can be true, and are about open scans that aren't this lookup's.
spec fn are_elsewhere(
  calendar: Calendar,
  clues: [Clue],
  scans: [Number],
  lookup: Lookup,
  answers: [Clue],
) -> Bool {
  can_all_be_true(calendar, clues + answers) and every answer in answers {
    scans.has(answer.number)
      and not is_exact(calendar, clues, answer.number)
      and not lookup.open.has(answer.number)
  }
}

// A lookup is right now, and stays so however the others are answered. Nor do those answers make
// any of its puzzles exact.
spec fn is_right(calendar: Calendar, clues: [Clue], scans: [Number], lookup: Lookup) -> Bool {
  opaque
  lookup.open.has(lookup.number)
    and is_permutation(lookup.open, scans.filter(scan => lookup.open.has(scan)))
    and are_findings_of(calendar, clues, scans, lookup.number, lookup.findings)
    and every answers: List<Clue> {
      if are_elsewhere(calendar, clues, scans, lookup, answers) {
        are_findings_of(calendar, clues + answers, scans, lookup.number, lookup.findings)
          and every scan in lookup.open { not is_exact(calendar, clues + answers, scan) }
      }
    }
}

// Each scan that isn't exact is open in just one lookup, and the others are in none.
pub spec fn are_lookups_for(
  calendar: Calendar,
  clues: [Clue],
  scans: [Number],
  chosen: [Lookup],
) -> Bool {
  opaque
  (every lookup in chosen { is_right(calendar, clues, scans, lookup) })
    and (every scan in scans {
      is_exact(calendar, clues, scan) != any lookup in chosen { lookup.open.has(scan) }
    })
    and are_apart(chosen)
}

spec fn are_apart(chosen: [Lookup]) -> Bool {
  chosen.all_distinct(lookup => lookup.number) and every a in chosen {
    every b in chosen {
      a == b or every scan in a.open { not b.open.has(scan) }
    }
  }
}

spec fn is_stretch_of(exact: [Number], stretch: Stretch) -> Bool {
  (if stretch.after is some(low) { exact.has(low) })
    and (if stretch.before is some(high) { exact.has(high) })
    and every number in exact { not stretch.has(number) or stretch.before == number }
}

spec fn are_open_in(
  calendar: Calendar,
  clues: [Clue],
  scans: [Number],
  stretch: Stretch,
  open: [Number],
) -> Bool {
  is_permutation(
    open,
    scans.filter(scan => stretch.has(scan) and not is_exact(calendar, clues, scan)),
  )
}

fn stretch_around(exact: [Number], number: Number) -> Stretch {
  proved require exact.is_sorted()
  claim result.has(number) and is_stretch_of(exact, result)

  at = exact.partition_point(other => other < number)
  Stretch { after: exact.get(at - 1), before: exact.get(at) }
}

fn by_stretch(exact: [Number], open: [Number]) -> Map<Stretch, List<Number>> {
  proved require exact.is_sorted()
  claim every stretch, its in result {
    is_stretch_of(exact, stretch) and its == open.filter(scan => stretch.has(scan))
  }

  claim every scan in open {
    any _, its in result { its.has(scan) }
  }

  var groups = Map<Stretch, List<Number>>()
  for at, number in open {
    invariant every stretch: Stretch {
      if groups.get(stretch) is some(its) {
        is_stretch_of(exact, stretch) and its == open[..at].filter(scan => stretch.has(scan))
      } else {
        not is_stretch_of(exact, stretch) or every scan in open[..at] { not stretch.has(scan) }
      }
    }

    invariant every scan in open[..at] {
      any stretch: Stretch { groups.has(stretch) and stretch.has(scan) }
    }

    groups.get_or_insert(stretch_around(exact, number), []).push(number)
  }

  groups
}

// Nothing that's known beyond an exact date can tell on this side of it. So a stretch is counted by
// itself, and a run with thousands of them isn't counted from end to end for each.
fn clues_for(stretch: Stretch, clues: [Clue], ranges: Ranges) -> List<Clue> {
  proved require in_order(clues)
  claim every calendar: Calendar {
    if can_all_be_true(calendar, clues)
        and are_ranges_by(calendar, clues, ranges)
        and every end: Number {
          if stretch.ends_at(end) { is_exact(calendar, clues, end) }
        } {
      stands_for(calendar, clues, stretch, result)
    }
  }

  var start = 0, end = clues.size, ends = List<Clue>()
  if stretch.after is some(low) {
    start = clues.partition_point(clue => clue.number <= low)
    ends.push(findings.dated_clue(low, ranges[low].first, ranges[low].last))
  }

  if stretch.before is some(high) {
    end = clues.partition_point(clue => clue.number <= high)
    ends.push(findings.dated_clue(high, ranges[high].first, ranges[high].last))
  }

  clues[start..end] + ends
}

fn lookup_in(
  calendar: Calendar,
  clues: [Clue],
  ranges: Ranges,
  stretch: Stretch,
  open: [Number],
) -> Lookup {
  proved require in_order(clues),
    can_all_be_true(calendar, clues),
    are_ranges_by(calendar, clues, ranges)
  proved require every end: Number {
    if stretch.ends_at(end) { is_exact(calendar, clues, end) }
  }

  proved require every scan in open { stretch.has(scan) and not is_exact(calendar, clues, scan) }
  claim result.open == open
  claim every scans: List<Number> {
    if are_open_in(calendar, clues, scans, stretch, open) {
      is_right(calendar, clues, scans, result)
    }
  }

  number = open[(open.size - 1) / 2]
  nearby = clues_for(stretch, clues, ranges)
  prove every n: Int {
    if stretch.has(n) {
      is_exact(calendar, clues, n) == is_exact(calendar, nearby, n)
    }
  } by {
    same_within(calendar, clues, stretch, nearby, n)
  }

  proof same_within(calendar, clues, stretch, nearby, number)
  lookup = Lookup {
    number,
    open,
    findings: findings.of(calendar, nearby, open, number, ranges[number]),
  }

  prove every scans: List<Number> {
    if are_open_in(calendar, clues, scans, stretch, open) {
      is_right(calendar, clues, scans, lookup)
    }
  } by {
    lookup_is_right(calendar, clues, scans, stretch, nearby, lookup)
  }

  lookup
}

// `scans` has the puzzle of each scan with a place in the count. Returns none if the clues
// conflict.
pub fn choose(calendar: Calendar, clues: [Clue], scans: [Number]) -> List<Lookup>? {
  proved require in_order(clues)
  claim (result is not none) == can_all_be_true(calendar, clues)
  claim if result is some(chosen) { are_lookups_for(calendar, clues, scans, chosen) }

  ranges = try findings.ranges_by(calendar, clues)
  exact = ranges.keys().filter(number => ranges[number].is_one_day()).sorted()
  open = scans.filter(number => not ranges[number].is_one_day()).sorted()
  prove every number in exact { is_exact(calendar, clues, number) }
  prove is_permutation(open, scans.filter(scan => not is_exact(calendar, clues, scan)))

  stretches = by_stretch(exact, open)
  prove every stretch, its in stretches { are_open_in(calendar, clues, scans, stretch, its) }

  keys = stretches.keys()
  var chosen = List<Lookup>()
  for at, stretch in keys {
    invariant chosen.size == at
      and every lookup in chosen { is_right(calendar, clues, scans, lookup) }
    invariant every done, lookup in chosen {
      are_open_in(calendar, clues, scans, keys[done], lookup.open)
    }

    chosen.push(lookup_in(calendar, clues, ranges, stretch, stretches[stretch]))
  }

  proof stretches_share_the_scans(calendar, clues, scans, exact, keys, chosen)
  chosen.sorted_by(lookup => (-lookup.open.size, lookup.number))
}
