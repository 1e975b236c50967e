// The preview, the index and the lookups that the collector reads.
import csv
import printf
import ./advice { Advice }
import ./collection { Collection }
import ./conflicts { Conflict }
import ./days
import ./evidence { Clue }
import ./links
import ./lookups { Lookup }
import ./miscounts { Anchor, Miscount }
import ./notes
import ./papers { Run }
import ./plan { Hold, Scan }

pub fn preview(collection: Collection) -> Text {
  filing = collection.plan
  var sections = folder_sections(filing.scans)
  files = Map.of(collection.notes, note => (note.line, note.file))
  for position, run in collection.runs {
    in_run =
      collection.conflicts.filter(found => found.run == position).map(found => found.conflict)
    for group in grouped(in_run) { sections.push(conflict_section(run, group, files)) }
  }

  held = filing.scans.filter_map(scan => held_line(scan))
  if not held.is_empty() { sections.push(section("Not moved:", held)) }
  if not filing.without_notes.is_empty() {
    sections.push(section("Files with no note:", filing.without_notes))
  }

  moving = filing.scans.count(scan => scan.action is :move(_, _))
  kept = filing.scans.count(scan => scan.action is :keep(_))
  sections.push("{moving} to rename, {kept} already filed, {held.size} not moved.\n")
  sections.join("\n")
}

// Each line is cleaned, since a file's name can have control characters that a terminal obeys.
fn section(title: Str, lines: [Text]) -> Text {
  var text = "{printf.replace_control_chars(title)}\n"
  for line in lines { text.add("  {printf.replace_control_chars(line)}\n") }
  text
}

fn folder_sections(scans: [Scan]) -> List<Text> {
  var filed = List<(Text, Int)>()
  for at, scan in scans {
    if scan.action is :move(_, path) | :keep(path) { filed.push((path, at)) }
  }

  solutions = links.solutions(scans)
  var folders = Map<Text, List<Text>>()
  for (path, at) in filed.sorted() {
    folder = plan.folder_of(path)
    name = path[folder.size + 1..]
    edit lines = folders.get_or_insert(folder, [])
    lines.push(if scans[at].action is :move(from, _) { "{name}  <- {from}" } else { name })
    for solution in solutions[at].filter_map(other => scans[other].final_path()) {
      lines.push("    solution: {solution}")
    }
  }

  folders.map((folder, lines) => section("{folder}/", lines))
}

// One conflict, or several pairs merged into one because they share the clue that's listed first.
data Group { conflict: Conflict, is_merged: Bool = false }

// One mistyped date can contradict every other example, and is easiest to spot at the head of them.
fn grouped(conflicts: [Conflict]) -> List<Group> {
  // Grouping loses no clue that a conflict names.
  claim every conflict in conflicts {
    every clue in conflict.clues {
      any group in result { group.conflict.clues.has(clue) }
    }
  }

  var mentions = Map<Clue, Int>()
  for conflict in conflicts {
    for clue in conflict.clues { mentions.increment(clue) }
  }

  var groups = List<Group>(), pairs = Map<Clue, List<Conflict>>()
  for at, conflict in conflicts {
    invariant every done in conflicts[..at] {
      (any group in groups { group.conflict == done })
        or any key: Clue { pairs.get(key) is some(its) and its.has(done) }
    }

    if conflict.clues is [a, b] {
      shared = if mentions[b] > mentions[a] { b } else { a }
      pairs.get_or_insert(shared, []).push(conflict)
    } else {
      groups.push(Group { conflict })
    }
  }

  for shared, its_pairs in pairs {
    invariant every conflict in conflicts {
      (any group in groups { names_all_of(group.conflict, conflict) }) or any key: Clue {
        _rest.has(key) and pairs.get(key) is some(its) and its.has(conflict)
      }
    }

    groups.push(merged(shared, its_pairs))
  }

  groups.sorted_by(group => group.conflict.first)
}

spec fn names_all_of(whole: Conflict, part: Conflict) -> Bool {
  every clue in part.clues { whole.clues.has(clue) }
}

fn merged(shared: Clue, pairs: [Conflict]) -> Group {
  claim every pair in pairs { names_all_of(result.conflict, pair) }

  var conflict = copy pairs[0]
  if pairs.size == 1 { return Group { conflict } }

  conflict.clues = [shared]
  in_order = pairs.sorted_by(each => (each.first, each.last))
  for at, pair in in_order {
    invariant conflict.clues.has(shared)
    invariant every done in in_order[..at] { names_all_of(conflict, done) }

    conflict.first = min(conflict.first, pair.first)
    conflict.last = max(conflict.last, pair.last)
    conflict.clues.extend(pair.clues.filter(clue => clue != shared))
  }

  Group { conflict, is_merged: true }
}

fn conflict_section(run: Run, group: Group, files: Map<Int, Text?>) -> Text {
  conflict = group.conflict
  numbers = if conflict.first == conflict.last {
    "at No {conflict.first}"
  } else {
    "from No {conflict.first} to No {conflict.last}"
  }

  verdict = if group.is_merged {
    "the first of these contradicts each of the others"
  } else if conflict.clues.size == 1 {
    "this can't be right"
  } else {
    "these can't all be right"
  }

  lines = conflict.clues.map(clue => {
    scan = if files.get(clue.line) is some(some(file)) { " ({file})" } else { "" }
    "{notes.file_name} line {clue.line}{scan}: {describe_clue(clue)}"
  })

  section("Conflict in {run.title()} {numbers}. By its calendar, {verdict}:", lines)
}

fn describe_clue(clue: Clue) -> Text {
  match clue.fact {
    :appeared => "there was a No {clue.number}"
    :dated(span) => "No {clue.number} is dated {span.describe()}"
    :on_weekday(weekdays) => "No {clue.number} appeared on a {weekdays.describe()}"
    :day_after_previous => "No {clue.number} appeared the day after No {clue.number - 1}"
  }
}

fn held_line(scan: Scan) -> Text? {
  :hold(path, why) = scan.action else return none
  "{path else scan.file}: {describe_hold(why)}"
}

fn describe_hold(why: Hold) -> Text {
  match why {
    :undated(undated) => undated.reason()
    :missing => "it isn't in the folder"
    :found_twice(paths) => "it's in more than one place: {paths.sorted().join(" and ")}"
    :not_a_file => "it isn't a plain file"
    :blocked(by) => "{by} is in the way"
    :name_too_long => "its new name would be too long"
  }
}

// A table of the scans, where they are now, and where their solutions are.
pub fn index(collection: Collection) -> Text {
  scans = collection.plan.scans
  solutions = links.solutions(scans)
  var out = csv.Writer.for_people(',', line_ending: :lf)
  out.write_row(["file", "paper", "run", "number", "earliest", "latest", "now_at", "solution_at"])
  for at, scan in scans {
    run = scan.note.run.map(position => collection.runs[position])
    out.write_row([
      scan.file,
      run?.paper else "",
      run?.name else "",
      scan.note.number.map(number => "{number}") else "",
      scan.dates.map(dates => "{days.date_of(dates.first)}") else "",
      scan.dates.map(dates => "{days.date_of(dates.last)}") else "",
      scan.path() else "",
      solutions[at].filter_map(other => scans[other].path()).join("; "),
    ])
  }

  out.take_text()
}

// What to look up at the library, given the advice on each run.
pub fn lookups(runs: [Run], advised: [Advice]) -> Text {
  var sections = List<Text>(), lookup_count = 0, open_count = 0, conflict_count = 0
  for position, run in runs {
    match advised[position] {
      :look_up(chosen) => {
        for lookup in chosen { sections.push(lookup_section(run, lookup)) }
        lookup_count += chosen.size
        open_count += chosen.sum(lookup => lookup.open.size)
      }
      :settle_conflict(found) => {
        lines = found.map(miscount => describe_miscount(miscount))
        sections.push(section("{run.title()}: settle its conflict first", lines))
        conflict_count += 1
      }
    }
  }

  sections.push(
    "Lookups: {lookup_count}. Open scans: {open_count}. Runs with a conflict: {conflict_count}.\n"
  )
  sections.join("\n")
}

fn lookup_section(run: Run, lookup: Lookup) -> Text {
  open = lookup.open
  stretch = "{open.size} open, No {open[0]} to No {open[open.size - 1]}"
  lines: List<Text> = match lookup.findings {
    :listed(found) => found.map(finding => {
      "{days.date_of(finding.day)} {days.weekday_name(finding.day)} settles {finding.settles}"
    })
    :some_day(span) => ["some day from {span.describe()}"]
  }

  section("{run.title()}: look up No {lookup.number} ({stretch})", lines)
}

fn describe_miscount(miscount: Miscount) -> Text {
  fault = match miscount.fault {
    :two_dates => "one puzzle has two dates"
    :out_of_order => "the dates are out of order"
    :short(count) => "the calendar is {count} short"
    :over(count) => "the calendar is {count} over"
  }

  "{describe_anchor(miscount.earlier)} to {describe_anchor(miscount.later)}: {fault}"
}

fn describe_anchor(anchor: Anchor) -> Text {
  "No {anchor.number} ({days.date_of(anchor.day)}, line {anchor.line})"
}
