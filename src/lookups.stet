// Chooses the puzzles to look up in a run, one for each stretch of scans that aren't exact yet.
import ./calendar { Calendar }
import ./evidence { Clue, Number }
import ./findings { Findings, Ranges }

// `open` has the puzzle of each open scan in the stretch, in order.
pub data Lookup { number: Number, open: List<Number>, findings: Findings }

// The numbers between two puzzles with exact dates, or from one of them to an end of the run.
data Stretch { after: Number?, before: Number? }

fn stretch_around(exact: [Number], number: Number) -> Stretch {
  at = exact.partition_point(other => other < number)
  Stretch { after: exact.get(at - 1), before: exact.get(at) }
}

// Nothing that's known beyond an exact date can tell on this side of it. So a stretch is counted by
// itself, and a run with thousands of them isn't counted from end to end for each.
fn clues_for(stretch: Stretch, clues: [Clue], ranges: Ranges) -> List<Clue> {
  var start = 0, end = clues.size, ends = List<Clue>()
  if stretch.after is some(low) {
    start = clues.partition_point(clue => clue.number <= low)
    ends.push(findings.example(low, ranges[low].first, ranges[low].last))
  }

  if stretch.before is some(high) {
    end = clues.partition_point(clue => clue.number <= high)
    ends.push(findings.example(high, ranges[high].first, ranges[high].last))
  }

  clues[start..end] + ends
}

fn lookup_in(
  calendar: Calendar,
  clues: [Clue],
  ranges: Ranges,
  stretch: Stretch,
  open: [Number],
) -> Lookup {
  number = open[(open.size - 1) / 2]
  nearby = clues_for(stretch, clues, ranges)
  Lookup { number, open, findings: findings.of(calendar, nearby, open, number, ranges[number]) }
}

// `scans` has the puzzle of each scan with a place in the count. Returns none if the clues
// conflict.
pub fn choose(calendar: Calendar, clues: [Clue], scans: [Number]) -> List<Lookup>? {
  ranges = try findings.ranges_by(calendar, clues)
  exact = ranges.keys().filter(number => ranges[number].is_one_day()).sorted()
  open = scans.filter(number => not ranges[number].is_one_day()).sorted()
  open
    .group_by(number => stretch_around(exact, number))
    .map((stretch, its) => lookup_in(calendar, clues, ranges, stretch, its))
    .sorted_by(lookup => (-lookup.open.size, lookup.number))
}
