import ./evidence { Fact }
import ./helpers { appeared, dated, march, on_weekday, weekday_of }

// Returns the numbers that each conflict names, and the numbers that still get a date.
fn outcome(calendar: Calendar, clues: [Clue]) -> Text {
  run = date_run(calendar, clues)
  named = run.conflicts.map(conflict => conflict.clues.map(clue => clue.number))
  "{named} {run.trusted.map(clue => clue.number)}"
}

test "examples that are too close hold the numbers between them, and no others" {
  clues = [
    appeared(9),
    dated(10, "1930-03-06"),
    appeared(12),
    dated(15, "1930-03-11"),
    appeared(16),
  ]
  expect outcome(march(), clues) == "[[10, 15]] [9, 16]"
}

test "examples that are too far apart only conflict in a complete calendar" {
  clues = [dated(10, "1930-03-06"), appeared(12), dated(15, "1930-03-13")]
  expect outcome(march(), clues) == "[] [10, 12, 15]"
  expect outcome(march(is_complete: true), clues) == "[[10, 15]] []"
}

test "an example is compared with all the others, and not just its neighbors" {
  clues = [
    dated(1, "1930-03-03"),
    dated(2, "1930-03-20"),
    dated(3, "1930-03-05"),
    appeared(4),
    dated(5, "1930-03-07"),
    dated(8, "1930-03-31"),
  ]
  expect outcome(march(), clues) == "[[2, 5], [2, 3]] [1, 8]"
}

test "two dates for one number conflict, and so do two numbers for one date" {
  expect outcome(march(), [dated(1, "1930-03-03"), dated(1, "1930-03-04")]) == "[[1, 1]] []"
  expect outcome(march(), [dated(1, "1930-03-03"), dated(2, "1930-03-03")]) == "[[1, 2]] []"
  expect outcome(march(), [dated(1, "1930-03-03"), dated(1, "1930-03")]) == "[] [1, 1]"
}

test "an example on a day without a puzzle is named" {
  expect outcome(march(), [appeared(1), dated(2, "1930-03-09")]) == "[[2]] [1]"
  expect outcome(Calendar.new(), [dated(2, "1930-03-09"), appeared(3)]) == "[[2], [3]] []"
}

// The 9th was a Sunday.
test "an example on a day without a puzzle only contradicts those that the count rules out" {
  sunday = dated(10, "1930-03-09")
  expect outcome(march(), [dated(9, "1930-03-08"), sunday]) == "[[10]] [9]"
  expect outcome(march(), [sunday, dated(11, "1930-03-10")]) == "[[10]] [11]"
  expect outcome(march(), [sunday, appeared(13), dated(16, "1930-03-15")]) == "[[10]] [13, 16]"
  expect outcome(march(), [sunday, dated(10, "1930-03")]) == "[[10]] []"

  expect outcome(march(), [sunday, appeared(13), dated(17, "1930-03-15")]) == "[[10], [10, 17]] []"
  expect outcome(march(), [sunday, dated(10, "1930-03-10")]) == "[[10], [10, 10]] []"
  expect outcome(march(), [sunday, dated(11, "1930-03-09")]) == "[[10], [10, 11], [11]] []"
  expect outcome(march(is_complete: true), [sunday, dated(15, "1930-03-15")])
    == "[[10], [10, 15]] []"
}

fn hints_between(first: Str, last: Str) -> List<Clue> {
  [dated(10, first), on_weekday(11, "fri"), on_weekday(13, "tue"), dated(15, last), appeared(17)]
}

test "a wrong hint is named with the examples that rule it out, and without the right hints" {
  expect outcome(march(), hints_between("1930-03-13", "1930-03-19")) == "[[10, 13, 15]] [17]"
}

test "hints can conflict with the start of the calendar" {
  expect outcome(march(), hints_between("1930-03-06", "1930-03-12")) == "[[11, 13, 15]] [10, 17]"
}

test "a number that runs past the calendar is named" {
  expect outcome(march(), [appeared(9), dated(10, "1930-03-28"), appeared(13)]) == "[[10, 13]] [9]"
}

test "a conflict around another one is found too" {
  clues = [
    dated(10, "1930-03-06"),
    on_weekday(11, "sun"),
    on_weekday(13, "tue"),
    dated(15, "1930-03-12"),
  ]
  expect outcome(march(), clues) == "[[11], [10, 13, 15]] []"
}

type Position = Int where 0 <= it <= 25
type Seen = number | date | weekday

fn fact_about(day: days.Day, seen: Seen) -> Fact {
  match seen {
    :number => :appeared
    :date => :dated(Span { first: day, last: day })
    :weekday => :on_weekday(weekday_of(day))
  }
}

// Here puzzle n really appeared in the issue at position n.
test "once a wrong note causes a conflict, it's named and it dates nothing" (
  right: List<(Position, Seen)>,
  wrong: (Position, Position, Seen),
  is_complete: Bool,
) {
  calendar = march(is_complete)
  var clues: List<Clue> = [
    Clue { number: wrong.0, fact: fact_about(calendar.issues[wrong.1].day, wrong.2), line: 0 },
  ]
  for index, (number, seen) in right {
    clues.push(Clue {
      number,
      fact: fact_about(calendar.issues[number].day, seen),
      line: index + 1,
    })
  }

  run = date_run(calendar, evidence.sorted(clues))
  if run.conflicts.is_empty() {
    expect run.trusted.size == clues.size
    return
  }

  for conflict in run.conflicts { expect conflict.clues.any(clue => clue.line == 0) }
  for i, clue in run.trusted { expect run.spans[i].has(calendar.issues[clue.number].day) }
}
