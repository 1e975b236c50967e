// A numbering run's publishing calendar.
part proofs/calendar

import ./days { Day, Span, Weekdays }

// A day on which a puzzle may have appeared. If it `is_sure`, then one did.
pub data Issue { day: Day, is_sure: Bool }

// The run's issues, in order. Other modules refer to an issue by its position in this list.
pub type Calendar { pub readonly issues: List<Issue>, sure_before: List<Int> }
  claim every a in 0..@issues.size {
    every b in a + 1..@issues.size { @issues[a].day < @issues[b].day }
  }
  claim @sure_before.size == @issues.size + 1
  claim every at in 0..=@issues.size {
    @sure_before[at] == @issues[..at].count(issue => issue.is_sure)
  }

pub fn Calendar.new() -> Calendar { Calendar { issues: [], sure_before: [0] } }

pub fn Calendar.add(edit self, issue: Issue) {
  require @issues.is_empty() or @issues[@issues.size - 1].day < issue.day

  @sure_before.push(@sure_before[@issues.size] + if issue.is_sure { 1 } else { 0 })
  @issues.push(issue)
}

// Counts the issues that surely had a puzzle, after one position and before another.
pub fn Calendar.sure_between(self, after: Int, before: Int) -> Int {
  require -1 <= after and before <= @issues.size
  claim if after < before {
    result == @issues[after + 1..before].count(issue => issue.is_sure)
  }

  if before <= after { 0 } else { @sure_before[before] - @sure_before[after + 1] }
}

// Returns the position of the first issue on or after this day, or the size if there's none.
pub fn Calendar.first_from(self, day: Day) -> Int {
  claim 0 <= result <= @issues.size
  claim every at, issue in @issues { (at >= result) == (issue.day >= day) }

  @issues.partition_point(issue => issue.day < day)
}

// Returns the position of the last issue on or before this day, or -1 if there's none.
pub fn Calendar.last_until(self, day: Day) -> Int {
  claim -1 <= result < @issues.size
  claim every at, issue in @issues { (at <= result) == (issue.day <= day) }

  @issues.partition_point(issue => issue.day <= day) - 1
}

// Some days of the calendar, either once or in every year.
pub type Dates = once(Span) | yearly(month: Int, day: Int)

fn Dates.has(self, day: Day) -> Bool {
  match self {
    :once(span) => span.has(day)
    :yearly(month, day_of_month) => {
      date = days.date_of(day)
      date.month == month and date.day == day_of_month
    }
  }
}

pub data Period { weekdays: Weekdays, span: Span }

// What the collector knows about when a run's puzzles appeared.
pub data Schedule {
  periods: List<Period> = [],  // No puzzle appeared outside these.
  breaks: List<Dates> = [],    // Nor did one appear on these days.
  complete: List<Span> = [],   // In these spans, there were no other breaks...
  doubtful: List<Dates> = [],  // ...except perhaps on these days.
}

spec fn is_among(day: Day, listed: [Dates]) -> Bool {
  any dates in listed {
    match dates {
      :once(span) => span.first <= day <= span.last
      :yearly(month, day_of_month) => {
        days.date_of(day).month == month and days.date_of(day).day == day_of_month
      }
    }
  }
}

spec fn is_publishing_day(schedule: Schedule, day: Day) -> Bool {
  not is_among(day, schedule.breaks) and any period in schedule.periods {
    period.span.first <= day <= period.span.last and days.falls_on(day, period.weekdays)
  }
}

spec fn is_sure_day(schedule: Schedule, day: Day) -> Bool {
  not is_among(day, schedule.doubtful)
    and any span in schedule.complete { span.first <= day <= span.last }
}

// A day that the schedule allows is as sure as it says. Any other has to be printed, and isn't
// sure.
spec fn is_issue_of(schedule: Schedule, printed: [Day], issue: Issue) -> Bool {
  if is_publishing_day(schedule, issue.day) {
    issue.is_sure == is_sure_day(schedule, issue.day)
  } else {
    printed.has(issue.day) and not issue.is_sure
  }
}

// The calendar has just the schedule's days and the printed ones, with just the sure ones marked.
pub spec fn is_calendar_of(schedule: Schedule, printed: [Day], calendar: Calendar) -> Bool {
  (every issue in calendar.issues { is_issue_of(schedule, printed, issue) }) and every day: Day {
    if is_publishing_day(schedule, day) or printed.has(day) {
      any issue in calendar.issues { issue.day == day }
    }
  }
}

fn Schedule.may_publish(self, day: Day) -> Bool {
  claim result == is_publishing_day(self, day)

  @periods.any(period => period.span.has(day) and period.weekdays.has(day))
    and not @breaks.any(dates => dates.has(day))
}

fn Schedule.is_sure_of(self, day: Day) -> Bool {
  claim result == is_sure_day(self, day)

  @complete.any(span => span.has(day)) and not @doubtful.any(dates => dates.has(day))
}

// `printed` has the days that were seen at the top of a page, in any order.
pub fn Schedule.calendar(self, printed: [Day] = []) -> Calendar {
  claim is_calendar_of(self, printed, result)

  var calendar = Calendar.new()
  first = (@periods.map(period => period.span.first) + printed).min() else return calendar
  last = (@periods.map(period => period.span.last) + printed).max() else return calendar
  seen = Set.of(printed)
  for day in first..last + 1 {
    invariant every issue in calendar.issues { is_issue_of(self, printed, issue) }
    invariant every earlier: Day {
      if earlier < day and (is_publishing_day(self, earlier) or printed.has(earlier)) {
        any issue in calendar.issues { issue.day == earlier }
      }
    }

    if @may_publish(day) {
      calendar.add(Issue { day, is_sure: @is_sure_of(day) })
    } else if seen.has(day) {
      calendar.add(Issue { day, is_sure: false })
    }
  }

  calendar
}
