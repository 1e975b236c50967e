// Reads papers.txt, which has each paper's numbering runs and publishing calendar.
import time
import unicode
import ./calendar { Dates, Period, Schedule }
import ./days { Span }
import ./evidence { Number }
import ./mistakes { BadFile, BadLine, Mistake }

pub const file_name = "papers.txt"

const spaces_per_tab = 8

// A name becomes part of each scan's path, where the first bracket starts the scan's tag.
pub type Name = Text where not it.has('[')

pub data Run {
  paper: Name,
  name: Name = "",  // This is empty for a paper that has no `run` lines.
  schedule: Schedule = Schedule {},
  solution_lag: Number = 1,  // Puzzle n's solution appears with puzzle n + solution_lag.
  line: Int,
}

pub fn Run.title(self) -> Text {
  if @name.is_empty() { @paper } else { "{@paper} ({@name})" }
}

pub fn is_same_name(a: Str, b: Str) -> Bool { unicode.name_key(a) == unicode.name_key(b) }

// A paper's section of the file. Each of its runs starts as a copy of `common`.
data Paper {
  common: Run,
  runs: List<Run> = [],
  run_indent: Int = 0,               // That of the latest `run` line.
  has_indented_runs: Bool = false,   // Some line in a run is indented further than its `run` line.
  unindented_lines: List<Int> = [],  // The lines in runs that aren't.
}

// Returns the runs of all the papers.
pub fn parse(text: Str) -> List<Run> {
  var papers = List<Paper>(), found = List<Mistake>()
  for index, line in text.trim_prefix("\u{feff}").lines() {
    content = line.cut('#').0.trim()
    if content.is_empty() { continue }
    read_line(edit papers, content, indent_of(line), index + 1) catch e {
      found.push(Mistake { line: index + 1, message: e.message })
    }
  }

  // A line that can't be read is only given that mistake, since it may be a misspelled `run`.
  found = mistakes.one_per_line(found + papers.flat_map(paper => paper.layout_mistakes()))

  var runs = List<Run>()
  for paper in papers {
    if paper.runs.is_empty() { runs.push(paper.common) } else { runs.extend(paper.runs) }
  }

  if found.is_empty() {
    found = runs
      .filter(run => run.schedule.periods.is_empty())
      .map(run => Mistake { line: run.line, message: "{run.title()} has no `days` line" })
  }

  if not found.is_empty() { fail BadFile { name: file_name, mistakes: found } }
  runs
}

// Among indented runs, a line that isn't indented looks like the whole paper's.
fn Paper.layout_mistakes(self) -> List<Mistake> {
  if not @has_indented_runs { return [] }

  message = "indent this line further than its `run` line, or move it above the first run"
  @unindented_lines.map(line => Mistake { line, message })
}

fn indent_of(line: Str) -> Int {
  margin = line[..line.size - line.trim_start().size]
  margin.count(" ") + spaces_per_tab * margin.count("\t")
}

fn read_line(edit papers: List<Paper>, content: Str, indent: Int, line: Int) {
  (word, rest) = first_word(content)
  keyword = word.lower_ascii()
  if keyword == "paper" {
    is_repeated = papers.any(paper => is_same_name(paper.common.paper, rest))

    // The section starts even if its name is refused, or each of its lines would be a mistake too.
    papers.push(Paper { common: Run { paper: Name.of(rest) else "", line } })
    return check_name(rest, is_repeated)
  }

  if papers.is_empty() { fail BadLine { message: "expected a `paper` line first" } }
  edit paper = papers[papers.size - 1]
  if keyword == "run" {
    paper.run_indent = indent
    check_name(rest, is_repeated: paper.runs.any(run => is_same_name(run.name, rest)))
    paper.runs.push(Run { ..paper.common, name: rest, line })
  } else if paper.runs.is_empty() {
    paper.common.apply(keyword, rest)
  } else {
    if indent > paper.run_indent {
      paper.has_indented_runs = true
    } else {
      paper.unindented_lines.push(line)
    }

    paper.runs[paper.runs.size - 1].apply(keyword, rest)
  }
}

fn first_word(text: Str) -> (Str, Str) {
  end = text.find_in(ascii_set(" \t")) else text.size
  (text[..end], text[end..].trim())
}

// These names become parts of folder and file names, where brackets mark a scan's first name.
fn check_name(name: Str, is_repeated: Bool) {
  has_bad_char = name.chars.any(c => c is '/' | '\\' | '[' | ']' or c.is_unsafe_to_print())
  if name.is_empty() or name.starts_with(".") or has_bad_char {
    fail BadLine { message: "expected a name with no slash, square bracket or leading dot" }
  }

  if is_repeated { fail BadLine { message: "\"{name}\" is listed twice" } }
}

fn Run.apply(edit self, keyword: Str, rest: Str) {
  match keyword {
    "days" => @schedule.periods.push(read_period(rest))
    "break" => @schedule.breaks.push(read_dates(rest))
    "complete" => @schedule.complete.push(read_span(rest))
    "doubtful" => @schedule.doubtful.push(read_dates(rest))
    "solution-lag" => {
      lag = rest.to_int() else fail BadLine { message: "expected a count of puzzles, such as 1" }
      @solution_lag = Number.of(lag) else fail BadLine { message: "{lag} is out of range" }
    }
    else => fail BadLine {
      message: "expected paper, run, days, break, complete, doubtful or solution-lag",
    }
  }
}

fn read_period(text: Str) -> Period {
  dates_at = text.find_in(ascii_set("0123456789")) else text.size
  weekdays = days.parse_weekdays(text[..dates_at])
    else fail BadLine { message: "expected weekdays and dates, as in `days mon-sat 1925..1939`" }
  Period { weekdays, span: read_span(text[dates_at..]) }
}

fn read_span(text: Str) -> Span {
  days.parse_span(text) else fail BadLine { message: "expected {days.span_forms}" }
}

fn read_dates(text: Str) -> Dates {
  (word, rest) = first_word(text)
  if word.lower_ascii() != "every" { return :once(read_span(text)) }

  // 2000 was a leap year, so it has every day that any year does.
  date = time.Date.parse("2000-{rest}")
    else fail BadLine { message: "expected a month and a day, as in `every 12-25`" }
  :yearly(date.month, date.day)
}
