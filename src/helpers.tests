// Short ways for tests to write dates and calendars.
import ./calendar { Period }
import ./days { Span, Weekdays }

pub fn span(text: Str) -> Span { days.parse_span(text) else panic("not a span") }

pub fn weekdays(text: Str) -> Weekdays { days.parse_weekdays(text) else panic("not weekdays") }

pub fn period(on: Str, during: Str) -> Period {
  Period { weekdays: weekdays(on), span: span(during) }
}
