// Dates that have the `!` mark, and the days that they add to a calendar.
import server/scenarios { CommandResult, read_file, run_command, write_file }
import ../main { Serial, complete_echo, header, open_echo, with_collection }

type NearbyDay = Int where 4 <= it <= 15
type Sighting = undated | penciled(NearbyDay) | printed(NearbyDay)
data Clipping { is_globe: Bool, number: Serial?, sighting: Sighting, says_yesterday: Bool }

// A calendar with no puzzle on the 9th, a Sunday, or the 11th, as the collector would mend it by
// hand to allow for these days of March.
fn mended_by_hand(paper: Str, is_complete: Bool, seen: [NearbyDay]) -> Text {
  var text = "paper {paper}\ndays mon-sat 1930-03-06..1930-03-13\n"
  if is_complete { text.add("complete 1930\n") }
  if not seen.has(11) { text.add("break every 03-11\n") }
  for day in seen {
    if day is 6..=8 | 10 | 12..=13 { continue }
    date = "1930-03-{day.zero_pad(2)}"
    text.add("days mon-sun {date}\ndoubtful {date}\n")
  }

  text
}

test "a printed date files its scan on a day that the calendar rules out" with scenarios {
  papers_text = """
    paper Echo
      days mon-sat 1930
      break every 12-25
    """
  rows = """
    ,Echo,,300,1930-12-22,,,
    a.jpg,Echo,,302,,,,
    b.jpg,Echo,,303,1930-12-25!,,,
    c.jpg,Echo,,304,,,previous,yesterday
    """
  stdout = """
    Echo/1930/
      1930-12-24 No 302 [a].jpg  <- a.jpg
      1930-12-25 No 303 [b].jpg  <- b.jpg
          solution: Echo/1930/1930-12-26 No 304 with solution 303 [c].jpg
      1930-12-26 No 304 with solution 303 [c].jpg  <- c.jpg

    3 to rename, 0 already filed, 0 not moved.
    Done.

    """
  with_collection(papers_text, header + rows, ["a.jpg", "b.jpg", "c.jpg"], () => {
    expect run_command("rename c") == CommandResult { stdout }
    expect read_file("c/Echo/1930/1930-12-25 No 303 [b].jpg") == "b.jpg"
  })
}

test "a day seen on microfilm leaves the other years' breaks alone" with scenarios {
  papers_text = """
    paper Echo
      days mon-sat 1930..1931
      complete 1930..1931
      break every 12-25
    """
  rows = """
    ,Echo,,303,1930-12-25!,,,
    a.jpg,Echo,,302,,,,
    b.jpg,Echo,,615,,,,
    c.jpg,Echo,,616,,,,
    d.jpg,Echo,,,1931-06-01!,,,
    """
  stdout = """
    file,paper,run,number,earliest,latest,now_at,solution_at
    a.jpg,Echo,,302,1930-12-24,1930-12-24,a.jpg,
    b.jpg,Echo,,615,1931-12-24,1931-12-24,b.jpg,
    c.jpg,Echo,,616,1931-12-26,1931-12-26,c.jpg,
    d.jpg,Echo,,,1931-06-01,1931-06-01,d.jpg,

    """
  with_collection(papers_text, header + rows, ["a.jpg", "b.jpg", "c.jpg", "d.jpg"], () => {
    expect run_command("index c") == CommandResult { stdout }
  })
}

test "a printed day may be past the calendar's end, and is only its own run's" with scenarios {
  papers_text = """
    paper Echo
      break every 12-25
    run daily
      days mon-sat 1930
    run junior
      days thu 1930..1931
    """
  rows = """
    a.jpg,Echo,daily,303,1930-12-25!,,,
    b.jpg,Echo,daily,,1931-01-01!,,308,
    c.jpg,Echo,daily,308,,,,
    ,Echo,junior,10,1930-12-18,,,
    j.jpg,Echo,junior,11,,,,
    ,Echo,junior,12,1931-01-08,,,
    """
  stdout = """
    file,paper,run,number,earliest,latest,now_at,solution_at
    a.jpg,Echo,daily,303,1930-12-25,1930-12-25,a.jpg,
    b.jpg,Echo,daily,,1931-01-01,1931-01-01,b.jpg,
    c.jpg,Echo,daily,308,1930-12-31,1930-12-31,c.jpg,b.jpg
    j.jpg,Echo,junior,11,1931-01-01,1931-01-01,j.jpg,

    """
  with_collection(papers_text, header + rows, ["a.jpg", "b.jpg", "c.jpg", "j.jpg"], () => {
    expect run_command("index c") == CommandResult { stdout }
  })
}

test "a printed day with no number is doubtful, in the lookups too" with scenarios {
  rows = """
    ,Echo,,10,1930-03-08,,,
    x.jpg,Echo,,,1930-03-09!,,,
    a.jpg,Echo,,11,,,,
    """
  stdout = """
    Echo/1930/
      1930-03-09 [x].jpg  <- x.jpg
      1930-03-09 to 1930-03-10 No 11 [a].jpg  <- a.jpg

    2 to rename, 0 already filed, 0 not moved.

    """
  to_look_up = """
    Echo: look up No 11 (1 open, No 11 to No 11)
      1930-03-09 Sunday settles 1
      1930-03-10 Monday settles 1

    Lookups: 1. Open scans: 1. Runs with a conflict: 0.

    """
  with_collection(complete_echo, header + rows, ["x.jpg", "a.jpg"], () => {
    expect run_command("preview c") == CommandResult { stdout }
    expect run_command("lookups c") == CommandResult { stdout: to_look_up }
  })
}

test "a printed day leaves the rest of a long break alone" with scenarios {
  papers_text = """
    paper Echo
      days mon-sat 1926
      break 1926-05-04..1926-05-17
    """
  rows = """
    ,Echo,,100,1926-05-03,,,
    a.jpg,Echo,,101,1926-05-10!,,,
    b.jpg,Echo,,102,,,,
    ,Echo,,103,1926-05-19,,,
    """
  stdout = """
    file,paper,run,number,earliest,latest,now_at,solution_at
    a.jpg,Echo,,101,1926-05-10,1926-05-10,a.jpg,
    b.jpg,Echo,,102,1926-05-18,1926-05-18,b.jpg,

    """
  with_collection(papers_text, header + rows, ["a.jpg", "b.jpg"], () => {
    expect run_command("index c") == CommandResult { stdout }
  })
}

test "a misplaced mark stops everything" with scenarios {
  (command, rows, line) = each(
    ("rename c", "a.jpg,Echo,,10,1930-03-03!,,,\nb.jpg,Echo,,11,1930-03!,,,\n", 3),
    ("preview c", "a.jpg,Echo,,11,,,previous,1930-03-03!\n", 2),
  )
  with_collection(open_echo, header + rows, ["a.jpg", "b.jpg"], () => {
    refused = run_command(command)
    expect refused.exit_code == 2 and refused.stdout == ""
    expect refused.stderr.starts_with("clipfile: notes.csv line {line}: ")
    expect read_file("c/a.jpg") == "a.jpg"
  })
}

test "a lone solution is filed by its printed date, even if the lag is wrong" with scenarios {
  rows = ",Echo,,12,1930-03-05,,10\na.jpg,Echo,,,1930-03-16!,,20"
  with_collection(open_echo, header + rows, ["a.jpg"], () => {
    expect run_command("rename c").exit_code == 0
    expect read_file("c/Echo/1930/1930-03-16 solution 20 [a].jpg") == "a.jpg"
  })
}

test "in every command, a mark does what mending its own calendar by hand would" (
  clippings: [Clipping; 4],
  is_complete: Bool,
) with scenarios {
  var rows = copy header, in_echo = List<NearbyDay>(), in_globe = List<NearbyDay>()
  for at, clipping in clippings {
    paper = if clipping.is_globe { "Globe" } else { "Echo" }
    number = clipping.number.map(serial => "{serial}") else ""
    date: Text = match clipping.sighting {
      :undated => ""
      :penciled(day) => "1930-03-{day.zero_pad(2)}"
      :printed(day) => "1930-03-{day.zero_pad(2)}!"
    }

    hint = if clipping.says_yesterday and clipping.number is not none { "yesterday" } else { "" }
    rows.add("{at}.jpg,{paper},,{number},{date},,,{hint}\n")
    edit seen = if clipping.is_globe { in_globe } else { in_echo }
    if clipping.sighting is :printed(day) { seen.push(day) }
  }

  unmended = mended_by_hand("Echo", is_complete, []) + mended_by_hand("Globe", is_complete, [])
  mended =
    mended_by_hand("Echo", is_complete, in_echo) + mended_by_hand("Globe", is_complete, in_globe)
  commands = ["preview c", "index c", "lookups c"]
  with_collection(unmended, rows, ["0.jpg", "1.jpg", "2.jpg", "3.jpg"], () => {
    with_marks = commands.map(command => run_command(command))
    expect with_marks.all(outcome => outcome.exit_code <= 1)

    write_file("c/papers.txt", mended)
    write_file("c/notes.csv", rows.replace("!", ""))
    expect commands.map(command => run_command(command)) == with_marks
  })
}
