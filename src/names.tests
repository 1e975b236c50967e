import ./helpers { span }

const echo = Run { paper: "Echo", line: 1 }

test "a name has the date or the range, the numbers and the first path" {
  note = Note { line: 2, file: "box 1/a.b.jpg", number: 12 }
  expect filed_path(echo, note, span("1930-03-08")) == "Echo/1930/1930-03-08 No 12 [box 1~a.b].jpg"
  expect filed_path(echo, Note { ..note, solution: 11 }, span("1930-03-08..1930-03-10"))
    == "Echo/1930/1930-03-08 to 1930-03-10 No 12 with solution 11 [box 1~a.b].jpg"
}

test "a range over New Year has a folder of its own, and a run is named" {
  note = Note { line: 2, file: "a", solution: 11 }
  expect filed_path(Run { ..echo, name: "prize" }, note, span("1930-12-31..1931-01-01"))
    == "Echo/1930-1931/1930-12-31 to 1931-01-01 prize solution 11 [a]"
}

test "the collector's own names aren't taken for filed ones" {
  path = each("1930-03-08 [a].jpg", "old/copies/1930-03-08 [a].jpg", "Echo/1930/copy of [a].jpg")
  expect tag_in(path) is none
}

test "every short path has a tag of its own, which is found in its filed name" {
  var paths: List<Text> = [""], tags = Set<Text>()
  for _ in 0..4 {
    paths = paths.flat_map(path => ["a", ".", "/", "~", "%7E", "[", "]"].map(more => path + more))
    for file in paths {
      expect tags.add(tag_of(file))
      expect tag_in(filed_path(echo, Note { line: 2, file }, span("1930"))) == tag_of(file)
    }
  }
}

test "a filed scan is found again, whatever its dates and its names" (
  run: Run,
  file: Text,
  number: Size?,
  solution: Size?,
  dates: Span,
) {
  // papers.txt refuses a name with a slash.
  if run.paper.has('/') or run.name.has('/') { return }

  path = filed_path(run, Note { line: 2, file, number, solution }, dates)
  expect tag_in(path) == tag_of(file)

  [paper, years, name] = path.split('/').list() else panic("a filed path has three parts")
  first = "{days.date_of(dates.first)}"
  last = "{days.date_of(dates.last)}"
  expect paper == run.paper and years.starts_with(first[..4]) and years.ends_with(last[..4])
  expect name.starts_with(if first == last { "{first} " } else { "{first} to {last} " })
}

test "a scan is found again if its run's name looks like the end of a range" {
  run = Run { ..echo, name: "to 1935-06-30" }
  dates = span(each("1930-03-08", "1930", "1930..1931"))
  expect tag_in(filed_path(run, Note { line: 2, file: "a" }, dates)) == "[a]"
}

type Year = Int where 1929 <= it <= 1932

test "a filed name only counts in a folder that its dates could give it" (
  first: Year,
  last: Year,
  suffix: Text,
) {
  dates = span(each("{first}-03-08", "{min(first, last)}..{max(first, last)}"))
  path = filed_path(echo, Note { line: 2, file: "a" }, dates)
  [_, years, name] = path.split('/').list() else panic("a filed path has three parts")
  folder = each("{first}", "{first}-{last}", "{first}-03", "{first}s", years + suffix)

  // A range's name is also that of its first day, in a run that's called "to 1932-12-31".
  expect (tag_in("Echo/{folder}/{name}") is not none) == (folder == years or folder == years[..4])
}
