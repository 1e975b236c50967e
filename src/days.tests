import time

fn span_text(text: Str) -> Text? { parse_span(text)?.describe() }

test "a span is a day, a month, a year or a range of them" {
  expect span_text("1930-03-04") == "1930-03-04"
  expect span_text("1932-02") == "1932-02-01 to 1932-02-29"
  expect span_text("1930") == "1930-01-01 to 1930-12-31"
  expect span_text("1925-07-30 .. 1939") == "1925-07-30 to 1939-12-31"
}

test "other dates are refused" {
  text = each("", "30", "1930-02-29", "1930-13", "4/3/1930", "1931..1930", "1930..", "..1930")
  expect parse_span(text) is none
}

test "weekdays are names, lists or ranges" {
  expect parse_weekdays("Thurs")?.describe() == "Thursday"
  expect parse_weekdays("sat, WED")?.describe() == "Wednesday or Saturday"
  expect parse_weekdays("sat-mon/wed")?.describe() == "Monday or Wednesday or Saturday or Sunday"
  expect parse_weekdays(each("", "s", "mon-", "mondays", "mon//tue")) is none
}

test "a day has the weekday that the calendar gives it" (date: time.Date) {
  for index, name in weekday_names {
    expect (try parse_weekdays(name)).has(date.day_number()) == (date.weekday() == index + 1)
  }
}
