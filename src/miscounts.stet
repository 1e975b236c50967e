// Finds where the count goes wrong in a run with a conflict, by comparing neighboring examples.
import ./calendar { Calendar }
import ./days { Day }
import ./evidence { Clue, Number }

// An example that's dated to one day, on which its run may have published.
pub data Example { number: Number, day: Day, line: Int }

pub type Fault =
  | two_dates
  | out_of_order
  | short(Int)  // There are this many fewer publishing days between them than numbers.
  | over(Int)   // There are this many more sure days between them than numbers.

pub data Miscount { earlier: Example, later: Example, fault: Fault }

fn example_of(calendar: Calendar, clue: Clue) -> Example? {
  :dated(span) = clue.fact else return none
  has_issue = calendar.first_from(span.first) <= calendar.last_until(span.last)
  if not (span.is_one_day() and has_issue) { return none }

  Example { number: clue.number, day: span.first, line: clue.line }
}

fn fault_between(calendar: Calendar, earlier: Example, later: Example) -> Fault? {
  if earlier.number == later.number {
    return if earlier.day == later.day { none } else { :two_dates }
  }

  if later.day <= earlier.day { return :out_of_order }

  from = calendar.last_until(earlier.day)
  to = calendar.first_from(later.day)
  numbers = later.number - earlier.number - 1
  issues = to - from - 1
  if issues < numbers { return :short(numbers - issues) }

  sure = calendar.sure_between(from, to)
  if sure > numbers { :over(sure - numbers) } else { none }
}

pub fn find(calendar: Calendar, clues: [Clue]) -> List<Miscount> {
  examples = clues
    .filter_map(clue => example_of(calendar, clue))
    .sorted_by(example => (example.number, example.day, example.line))

  var found = List<Miscount>()
  for at in 1..examples.size {
    (earlier, later) = (examples[at - 1], examples[at])
    if fault_between(calendar, earlier, later) is some(fault) {
      found.push(Miscount { earlier, later, fault })
    }
  }

  found
}
