// Decides what to do with each scan, from the verdicts and what's in the folder.
import system { FileKind }
import ./dating { Undated, Verdict }
import ./days { Span }
import ./names
import ./notes { Note }
import ./papers { Run }

const max_name_bytes = 255  // This is the limit on common disks.

// Why a scan stays where it is.
pub type Hold =
  | undated(Undated)
  | missing
  | found_twice(paths: List<Text>)
  | not_a_file
  | blocked(by: Text)
  | name_too_long

pub type Action = move(from: Text, to: Text) | keep(path: Text) | hold(path: Text?, why: Hold)

// `file` is the path that the scan's note gives, which it had before it was first filed.
pub data Scan { file: Text, note: Note, dates: Span?, action: Action }

// Where the scan is now, or none if it wasn't found in exactly one place.
pub fn Scan.path(self) -> Text? {
  match @action {
    :move(path, _) | :keep(path) => path
    :hold(path, _) => path
  }
}

// Where the scan will be once the plan has been carried out.
pub fn Scan.final_path(self) -> Text? {
  if @action is :move(_, to) { to } else { @path() }
}

pub data Plan { scans: List<Scan>, without_notes: List<Text>, folders: List<Text> }

// What's in the folder, by its path from the top.
pub type Listing = Map<Text, FileKind>

pub fn make(runs: [Run], all_notes: [Note], verdicts: [Verdict], listing: Listing) -> Plan {
  noted = Set.of(all_notes.filter_map(note => note.file))
  var places = Map.of(noted.keys(), file => (names.tag_of(file), List<Text>()))
  var without_notes = List<Text>()
  for path, kind in listing {
    tag: Text? = if noted.has(path) { names.tag_of(path) } else { names.tag_in(path) }
    if tag is some(known) and edit places.get(known) is some(paths) {
      paths.push(path)
    } else if kind is :file and not notes.is_input_file(path) and not is_hidden(path) {
      without_notes.push(path)
    }
  }

  var scans = List<Scan>()
  for index, note in all_notes {
    file = note.file else continue
    paths = places.get(names.tag_of(file)) else panic("each noted file has a list of places")
    verdict = verdicts[index]
    action: Action = match paths {
      [] => :hold(none, :missing)
      [path] => decide(runs, note, verdict, path, listing, noted)
      else => :hold(none, :found_twice(paths))
    }

    dates: Span? = if verdict is :dated(span) { span } else { none }
    scans.push(Scan { file, note, dates, action })
  }

  folders =
    listing.keys().filter(path => listing.get(path) is some(:folder) and not is_hidden(path))
  Plan { scans, without_notes, folders }
}

pub fn is_hidden(path: Str) -> Bool { path.split('/').any(name => name.starts_with(".")) }

fn decide(
  runs: [Run],
  note: Note,
  verdict: Verdict,
  path: Str,
  listing: Listing,
  noted: Set<Text>,
) -> Action {
  // A scan without a date is never moved, and none is moved onto something else.
  claim if result is :move(from, to) {
    verdict is :dated(_) and from == path and not listing.has(to)
  }

  if listing.get(path) is not some(:file) { return :hold(none, :not_a_file) }

  dates = match verdict {
    :dated(span) => span
    :undated(why) => return :hold(path, :undated(why))
  }

  run = note.run else panic("a dated note has a run")
  target = names.filed_path(runs[run], note, dates)
  if target == path { return :keep(path) }
  if listing.has(target) or noted.has(target) { return :hold(path, :blocked(target)) }
  if target.split('/').any(name => name.size > max_name_bytes) {
    return :hold(path, :name_too_long)
  }

  for folder in [runs[run].paper[..], folder_of(target)] {
    if listing.get(folder) is some(kind) and kind is not :folder {
      return :hold(path, :blocked(folder))
    }
  }

  :move(path, target)
}

// Returns "" for a path that's at the top.
pub fn folder_of(path: Str) -> Str { path[..path.find_last('/') else 0] }
