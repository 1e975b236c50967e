import random
import ./calendar { Issue }
import ./evidence { Fact }
import ./findings { Finding }
import ./helpers { appeared, dated, march, weekday_of }

// Returns each lookup's puzzle and open scans, with a scan of each of these numbers.
fn chosen(examples: [Clue], scans: [Number]) -> Text? {
  clues = evidence.sorted(examples + scans.map(number => appeared(number)))
  (try choose(march(), clues, scans)).map(lookup => "{lookup.number} of {lookup.open}").join(", ")
}

test "the lookup is the middle scan's puzzle, or the lower of two" {
  expect chosen([], [9, 2, 3]) == "3 of [2, 3, 9]"
  expect chosen([], [9, 2, 3, 8]) == "3 of [2, 3, 8, 9]"
  expect chosen([], [9, 2, 3, 9, 9]) == "9 of [2, 3, 9, 9, 9]"
  expect chosen([], []) == ""
}

test "exact dates part the stretches, and the fullest comes first" {
  examples = [dated(3, "1930-03-06"), dated(6, "1930-03-12"), dated(8, "1930-03-01..1930-03-20")]
  expect chosen(examples, [1, 3, 4, 7, 9]) == "7 of [7, 9], 1 of [1], 4 of [4]"
}

test "clues that conflict have no lookups" {
  expect chosen([dated(3, "1930-03-06"), dated(6, "1930-03-07")], [9]) is none
}

// What really happened on a day, and what the collector knows of its puzzle.
type Happened = closed | skipped | published | surely_published
type Known = nothing | mention | scan | two_scans | date | three_days | weekday | yesterday
type Days = [(Happened, Known); 11]

// The puzzle on day `history[n]` is No n. Each history is one way that the paper could have run.
type DayByNumber = Map<Int, Int>

fn holds_in(history: DayByNumber, clue: Clue) -> Bool {
  day = history.get(clue.number) else return false
  match clue.fact {
    :appeared => true
    :dated(span) => span.first <= day <= span.last
    :on_weekday(allowed) => allowed.included[days.date_of(day).weekday() - 1]
    :day_after_previous => history.get(clue.number - 1) == day - 1
  }
}

fn histories_for(calendar: Calendar, clues: [Clue]) -> List<DayByNumber> {
  var choices: List<List<Int>> = [[]]
  for issue in calendar.issues {
    longer = choices.map(choice => choice + [issue.day])
    choices = if issue.is_sure { longer } else { choices + longer }
  }

  choices
    .flat_map(
      choice => List.filled_by(
        22,
        first => Map.of_pairs(List.filled_by(choice.size, k => (first + k, choice[k]))),
      )
    )
    .filter(history => clues.all(clue => holds_in(history, clue)))
}

fn days_of(possible: [DayByNumber], number: Int) -> List<Int> {
  Set.of(possible.map(history => history[number])).keys().sorted()
}

// A slow model of `choose`, which works from a list of all the histories that the clues allow.
fn model(calendar: Calendar, clues: [Clue], scans: [Number]) -> List<Lookup> {
  possible = histories_for(calendar, clues)
  exact = clues.map(clue => clue.number).filter(number => days_of(possible, number).size == 1)
  open = scans.filter(number => not exact.has(number)).sorted()
  var stretches = List<List<Number>>()
  for at, number in open {
    if at == 0 or exact.any(other => open[at - 1] < other < number) { stretches.push([]) }
    stretches[stretches.size - 1].push(number)
  }

  stretches.sorted_by(stretch => -stretch.size).map(stretch => {
    number = stretch[stretch.size.ceil_div(2) - 1]
    allowed = days_of(possible, number)
    if allowed.size > 6 {
      span = Span { first: allowed[0], last: allowed[allowed.size - 1] }
      return Lookup { number, open: stretch, findings: :some_day(span) }
    }

    Lookup {
      number,
      open: stretch,
      findings: :listed(allowed.map(day => {
        left = possible.filter(history => history[number] == day)
        Finding { day, settles: open.count(scan => days_of(left, scan).size == 1) }
      })),
    }
  })
}

// The clues are true ones, since random clues seldom agree.
fn compare_with_model(truth: Days) {
  var calendar = Calendar.new(), clues = List<Clue>(), scans = List<Number>(), number = 10
  for day, (happened, known) in truth {
    if happened is :closed { continue }
    calendar.add(Issue { day, is_sure: happened is :surely_published })
    if happened is :skipped { continue }

    number += 1
    follows = day > 0 and truth[day - 1].0 is :published | :surely_published
    fact: Fact = match known {
      :nothing => continue
      :date => :dated(Span { first: day, last: day })
      :three_days => :dated(Span { first: day - 1, last: day + 1 })
      :weekday => :on_weekday(weekday_of(day))
      :yesterday if follows => :day_after_previous
      :mention | :scan | :two_scans | :yesterday => :appeared
    }

    clues.push(Clue { number, fact, line: day })
    if known is not :mention { scans.push(number) }
    if known is :two_scans { scans.insert(0, number) }
  }

  expect choose(calendar, evidence.sorted(clues), scans) == model(calendar, clues, scans)
}

test "the lookups are those found by trying every history" (truth: Days) {
  compare_with_model(truth)
}

// Generated values lean toward the first cases, and so toward runs with few puzzles.
test "so are those of evenly mixed runs" (seed: u32) {
  var rng = random.new(seed)
  var truth: Days = [(:closed, :nothing); 11]
  for edit day in truth { day = (Happened.all[rng.below(4)], Known.all[rng.below(8)]) }
  compare_with_model(truth)
}
