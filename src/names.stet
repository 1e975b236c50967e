// The names of filed scans, such as `Echo/1930/1930-03-08 No 12 [scan 7].jpg`.
//
// A filed name ends with a tag that spells the scan's first path. So no two scans get the same
// name, and a later run can find a scan from its note without keeping a record of its moves.
import time
import ./days { Span }
import ./notes { Note }
import ./papers { Run }

// Different paths always have different tags.
pub fn tag_of(file: Str) -> Text {
  flat = file.replace("%", "%25").replace("~", "%7E").replace("/", "~")
  (stem, after_dot) = flat.cut_last('.')
  if after_dot is some(extension) and extension.bytes.all(b => b.is_letter() or b.is_digit()) {
    return "[{stem}].{extension}"
  }

  "[{flat}]"
}

// Returns the tag, if this path has the form of a filed scan's.
pub fn tag_in(path: Str) -> Str? {
  [_, years, name] = path.split('/').list() else return none
  if time.Date.parse(name.first_bytes(10)) is none { return none }
  if not years.starts_with(name.first_bytes(4)) { return none }

  name[try name.find('[')..]
}

pub fn filed_path(run: Run, note: Note, dates: Span) -> Text {
  file = note.file else panic("only a note on a scan is filed")
  var words: List<Text> = [dates.describe()]
  if not run.name.is_empty() { words.push(run.name) }
  if note.number is some(number) { words.push("No {number}") }
  if note.solution is some(number) {
    if note.number is not none { words.push("with") }
    words.push("solution {number}")
  }

  words.push(tag_of(file))
  "{run.paper}/{years_of(dates)}/{words.join(" ")}"
}

fn years_of(dates: Span) -> Text {
  first = days.date_of(dates.first).year.zero_pad(4)
  last = days.date_of(dates.last).year.zero_pad(4)
  if first == last { first } else { "{first}-{last}" }
}
