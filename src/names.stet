// The names of filed scans, such as `Echo/1930/1930-03-08 No 12 [scan 7].jpg`.
//
// A filed name ends with a tag that spells the scan's first path. So no two scans get the same
// name, and a later run can find a scan from its note without keeping a record of its moves.
part proofs/names

import time
import ./days { Span }
import ./notes { Note }
import ./papers { Run }

// The path with no slashes, written in a way that can be undone.
spec fn flattened(file: [u8]) -> [u8] {
  file.replace("%", "%25").replace("~", "%7E").replace("/", "~")
}

pub spec fn tag_for(file: [u8]) -> [u8] {
  opaque
  flat = flattened(file)
  if flat.find_last('.') is some(dot)
      and every b in flat[dot + 1..] { b.is_letter() or b.is_digit() } {
    return ['['] + flat[..dot] + [']'] + flat[dot..]
  }

  ['['] + flat + [']']
}

// From its first bracket on, the path is this file's tag.
pub spec fn is_name_for(path: [u8], file: [u8]) -> Bool {
  opaque
  path.find('[') is some(at) and path[at..] == tag_for(file)
}

// No two scans get the same tag, or the same name.
pub proof fn names_differ(a: [u8], b: [u8], path: [u8]) {
  require a != b
  claim tag_for(a) != tag_for(b)
  claim not (is_name_for(path, a) and is_name_for(path, b))

  // Each path can be read back from its tag.
  flattening_is_undone(a)
  flattening_is_undone(b)
}

pub fn tag_of(file: Str) -> Text {
  claim result.bytes == tag_for(file) and result.starts_with("[")

  flat = file.replace("%", "%25").replace("~", "%7E").replace("/", "~")
  (stem, after_dot) = flat.cut_last('.')
  if after_dot is some(extension) and extension.bytes.all(b => b.is_letter() or b.is_digit()) {
    return "[{stem}].{extension}"
  }

  "[{flat}]"
}

// Returns the tag, if this path has the form of a filed scan's.
pub fn tag_in(path: Str) -> Str? {
  [_, years, name] = path.split('/').list() else return none
  if time.Date.parse(name.first_bytes(10)) is none { return none }
  if not are_years_for(years, name) { return none }

  name[try name.find('[')..]
}

// Whether the folder is named for the name's first year, or for both years of its range.
fn are_years_for(years: Str, name: Str) -> Bool {
  first = name.first_bytes(4)
  if years == first { return true }

  end = name.trim_prefix(name.first_bytes(10)).strip_prefix(" to ") else return false
  last = end.first_bytes(4)
  first != last and years == "{first}-{last}"
}

pub fn filed_path(run: Run, note: Note, dates: Span) -> Text {
  claim note.file is some(its) and is_name_for(result, its)
  claim result.starts_with(run.paper + "/")

  file = note.file else panic("only a note on a scan is filed")
  var words: List<Text> = [dates.describe()]
  if not run.name.is_empty() { words.push(run.name) }
  if note.number is some(number) { words.push("No {number}") }
  if note.solution is some(number) {
    if note.number is not none { words.push("with") }
    words.push("solution {number}")
  }

  proof joined_lacks(words, " ", '[')
  start = "{run.paper}/{years_of(dates)}/{words.join(" ")} "
  tag = tag_of(file)
  start + tag
}

fn years_of(dates: Span) -> Text {
  claim not result.has('[')

  first = days.date_of(dates.first).year.zero_pad(4)
  last = days.date_of(dates.last).year.zero_pad(4)
  if first == last { first } else { "{first}-{last}" }
}
