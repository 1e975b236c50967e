// Days, spans of days and weekdays, and how the collector writes them.
import time

// A date, as a count of days since 1970-01-01.
pub type Day = time.DayNumber

pub fn date_of(day: Day) -> time.Date { time.Date.from_day_number(day) }

// The days from `first` to `last`, including both.
pub data Span { first: Day, last: Day } where first <= last

pub fn Span.has(self, day: Day) -> Bool { @first <= day <= @last }

pub fn Span.is_one_day(self) -> Bool { @first == @last }

pub fn Span.describe(self) -> Text {
  claim not result.has('[')

  if @is_one_day() { "{date_of(@first)}" } else { "{date_of(@first)} to {date_of(@last)}" }
}

pub const span_forms = "a date such as 1930-03-04, 1930-03, 1930 or 1930-03-04..1931"

// Reads a day (1930-03-04), a month (1930-03) or a year (1930), or two of those with `..` between.
pub fn parse_span(text: Str) -> Span? {
  (start, end) = text.cut_text("..")
  first = (try parse_period(start.trim())).first
  last = (try parse_period((end else start).trim())).last
  if first <= last { Span { first, last } } else { none }
}

fn parse_period(text: Str) -> Span? {
  (first, last) = match text.size {
    4 => (try time.Date.parse("{text}-01-01"), try time.Date.parse("{text}-12-31"))
    7 => {
      month = try time.YearMonth.parse(text)
      (month.first_day(), month.last_day())
    }
    else => (try time.Date.parse(text), try time.Date.parse(text))
  }

  Span { first: first.day_number(), last: last.day_number() }
}

const weekday_names: [Str; 7] = [
  "Monday", "Tuesday", "Wednesday", "Thursday", "Friday", "Saturday", "Sunday",
]

pub fn weekday_name(day: Day) -> Str { weekday_names[date_of(day).weekday() - 1] }

// A set of weekdays, with Monday first.
pub data Weekdays { included: [Bool; 7] }

pub spec fn falls_on(day: Day, weekdays: Weekdays) -> Bool {
  weekdays.included[date_of(day).weekday() - 1]
}

pub fn Weekdays.has(self, day: Day) -> Bool {
  claim result == falls_on(day, self)

  @included[(day + 3).floor_mod(7)]  // Day 0 was a Thursday.
}

pub fn Weekdays.describe(self) -> Text {
  var names = List<Str>()
  for index, name in weekday_names {
    if @included[index] { names.push(name) }
  }

  names.join(" or ")
}

// Reads weekdays such as `Saturday`, `mon-sat` or `wed/sat`. A range may pass Sunday.
pub fn parse_weekdays(text: Str) -> Weekdays? {
  var included = [false; 7]
  for part in text.replace(",", "/").split('/') {
    (start, end) = part.cut('-')
    first = try parse_weekday(start)
    last = try parse_weekday(end else start)
    for step in 0..=(last - first).floor_mod(7) { included[(first + step) % 7] = true }
  }

  Weekdays { included }
}

// A name can be cut short, as far as its first three letters.
fn parse_weekday(text: Str) -> Int? {
  word = text.trim().lower_ascii()
  if word.size < 3 { return none }
  weekday_names.find_where(name => name.lower_ascii().starts_with(word))
}
