// Short ways for tests to write dates, calendars and clues.
import ./calendar { Calendar, Period, Schedule }
import ./days { Day, Span, Weekdays }
import ./evidence { Clue, Number }

pub fn span(text: Str) -> Span { days.parse_span(text) else panic("not a span") }

pub fn weekdays(text: Str) -> Weekdays { days.parse_weekdays(text) else panic("not weekdays") }

const weekday_words = ["mon", "tue", "wed", "thu", "fri", "sat", "sun"]

pub fn weekday_of(day: Day) -> Weekdays { weekdays(weekday_words[days.date_of(day).weekday() - 1]) }

pub fn period(on: Str, during: Str) -> Period {
  Period { weekdays: weekdays(on), span: span(during) }
}

pub fn appeared(number: Number) -> Clue { Clue { number, fact: :appeared, line: number } }

pub fn dated(number: Number, text: Str) -> Clue {
  Clue { number, fact: :dated(span(text)), line: number }
}

pub fn on_weekday(number: Number, text: Str) -> Clue {
  Clue { number, fact: :on_weekday(weekdays(text)), line: number }
}

// Monday to Saturday in March 1930, which began on a Saturday.
pub fn march(is_complete: Bool = false) -> Calendar {
  complete: List<Span> = if is_complete { [span("1930")] } else { [] }
  Schedule { periods: [period("mon-sat", "1930-03")], complete }.calendar()
}
