// Finds where the count goes wrong in a run with a conflict, by comparing neighboring examples.
part proofs/miscounts

import ./calendar { Calendar, counts_between }
import ./days { Day, Span }
import ./evidence { Clue, Number }
import ./histories { History, can_all_be_true }

// An example that's dated to one day, on which its run may have published.
pub data Anchor { number: Number, day: Day, line: Int }

pub type Fault =
  | two_dates
  | out_of_order
  | short(Int)  // There are this many fewer publishing days between them than numbers.
  | over(Int)   // There are this many more sure days between them than numbers.

pub data Miscount { earlier: Anchor, later: Anchor, fault: Fault }

spec fn Anchor.clue(self) -> Clue {
  Clue { number: @number, fact: :dated(Span { first: @day, last: @day }), line: @line }
}

spec fn is_on_calendar(calendar: Calendar, anchor: Anchor) -> Bool {
  any issue in calendar.issues { issue.day == anchor.day }
}

// Whether this is wrong with two examples, counting the days and the numbers strictly between them.
spec fn is_fault_of(calendar: Calendar, earlier: Anchor, later: Anchor, fault: Fault) -> Bool {
  numbers = later.number - earlier.number - 1
  are_in_order = earlier.number < later.number and earlier.day < later.day
  match fault {
    :two_dates => earlier.number == later.number and earlier.day != later.day
    :out_of_order => earlier.number < later.number and later.day <= earlier.day
    :short(count) => are_in_order
      and count > 0
      and numbers - count == calendar.issues.count(issue => earlier.day < issue.day < later.day)
    :over(count) => are_in_order
      and count > 0
      and numbers + count
        == calendar.issues.count(issue => issue.is_sure and earlier.day < issue.day < later.day)
  }
}

// Both examples are among the clues, they can't both be right, and the fault says why.
pub spec fn is_real_miscount(calendar: Calendar, clues: [Clue], miscount: Miscount) -> Bool {
  opaque
  (earlier, later) = (miscount.earlier, miscount.later)
  clues.has(earlier.clue())
    and clues.has(later.clue())
    and not can_all_be_true(calendar, [earlier.clue(), later.clue()])
    and is_fault_of(calendar, earlier, later, miscount.fault)
}

fn anchor_of(calendar: Calendar, clue: Clue) -> Anchor? {
  claim if result is some(anchor) { anchor.clue() == clue and is_on_calendar(calendar, anchor) }

  :dated(span) = clue.fact else return none
  may_publish = calendar.first_from(span.first) <= calendar.last_until(span.last)
  if not (span.is_one_day() and may_publish) { return none }

  Anchor { number: clue.number, day: span.first, line: clue.line }
}

fn fault_between(calendar: Calendar, earlier: Anchor, later: Anchor) -> Fault? {
  proved require earlier.number <= later.number,
    is_on_calendar(calendar, earlier),
    is_on_calendar(calendar, later)
  claim if result is some(fault) { is_fault_of(calendar, earlier, later, fault) }
  claim (result is none) == can_all_be_true(calendar, [earlier.clue(), later.clue()])

  proof two_agree(calendar, earlier, later)
  if earlier.number == later.number {
    return if earlier.day == later.day { none } else { :two_dates }
  }

  if later.day <= earlier.day { return :out_of_order }

  from = calendar.last_until(earlier.day)
  to = calendar.first_from(later.day)
  proof counts_between(calendar, earlier.day, later.day, from, to)
  numbers = later.number - earlier.number - 1
  issues = to - from - 1
  if issues < numbers { return :short(numbers - issues) }

  sure = calendar.sure_between(from, to)
  if sure > numbers { :over(sure - numbers) } else { none }
}

pub fn find(calendar: Calendar, clues: [Clue]) -> List<Miscount> {
  claim every miscount in result { is_real_miscount(calendar, clues, miscount) }

  anchors = clues
    .filter_map(clue => anchor_of(calendar, clue))
    .sorted_by(anchor => (anchor.number, anchor.day, anchor.line))

  var found = List<Miscount>()
  for at in 1..anchors.size {
    (earlier, later) = (anchors[at - 1], anchors[at])
    if fault_between(calendar, earlier, later) is some(fault) {
      found.push(Miscount { earlier, later, fault })
    }
  }

  found
}
