// Decides what to do with each scan, from the verdicts and what's in the folder.
part proofs/plan

import system { FileKind }
import ./dating { Undated, Verdict }
import ./days { Span }
import ./names { tag_for }
import ./notes { Note }
import ./papers { Name, Run, is_same_name }

const max_name_bytes = 255  // This is the limit on common disks.

// Why a scan stays where it is.
pub type Hold =
  | undated(Undated)
  | missing
  | found_twice(paths: List<Text>)
  | not_a_file
  | blocked(by: Text)
  | name_too_long

pub type Action = move(from: Text, to: Text) | keep(path: Text) | hold(path: Text?, why: Hold)

// `file` is the path that the scan's note gives, which it had before it was first filed.
pub data Scan { file: Text, note: Note, dates: Span?, action: Action }

// Where the scan is now, or none if it wasn't found in exactly one place.
pub fn Scan.path(self) -> Text? {
  match @action {
    :move(path, _) | :keep(path) => path
    :hold(path, _) => path
  }
}

// Where the scan will be once the plan has been carried out.
pub fn Scan.final_path(self) -> Text? {
  if @action is :move(_, to) { to } else { @path() }
}

pub data Plan { scans: List<Scan>, without_notes: List<Text>, folders: List<Text> }

// What's in the folder, by its path from the top.
pub type Listing = Map<Text, FileKind>

// Whether the file's scan is at this path: it has the note's name, or else a filed name with the
// file's tag that no other note gives.
spec fn is_place_of(noted: Set<Text>, listing: Listing, path: Text, file: Text) -> Bool {
  opaque
  if not listing.has(path) { return false }
  if noted.has(path) { return path == file }

  names.tag_in(path) is some(tag) and tag.bytes == tag_for(file)
}

spec fn is_only_at(noted: Set<Text>, listing: Listing, file: Text, path: Text) -> Bool {
  every other: Text { is_place_of(noted, listing, other, file) == (other == path) }
}

// Whether this is the name that the scan's own note and dates give it.
spec fn is_filed_path(runs: [Run], note: Note, dates: Span?, path: Text) -> Bool {
  opaque
  note.file is not none
    and note.run is some(run)
    and run < runs.size
    and dates is some(span)
    and path == names.filed_path(runs[run], note, span)
}

// A scan that's at `path` moves to a free name of its own, and is only held for a true reason.
spec fn is_right_at(
  runs: [Run],
  noted: Set<Text>,
  listing: Listing,
  note: Note,
  dates: Span?,
  path: Text,
  action: Action,
) -> Bool {
  opaque
  if listing.get(path) is not some(:file) { return action == :hold(none, :not_a_file) }
  if dates is none { return action is :hold(at, :undated(_)) and at == path }

  any target: Text {
    is_filed_path(runs, note, dates, target) and match action {
      :move(from, to) => from == path
        and to == target
        and not listing.has(to)
        and not noted.has(to)
        and note.file is some(file)
        and names.is_name_for(to, file)
      :keep(at) =>
        at == path and folder_of(path) == folder_of(target) and is_same_name(path, target)
      :hold(at, :blocked(by)) =>
        at == path and path != target and is_in_the_way(noted, listing, by, target)
      :hold(at, :name_too_long) => at == path and any name in target.parts('/') { name.size > 255 }
      :hold(_, _) => false
    }
  }
}

spec fn is_in_the_way(noted: Set<Text>, listing: Listing, path: Text, target: Text) -> Bool {
  if path == target { return listing.has(path) or noted.has(path) }

  target.starts_with(path + "/") and listing.get(path) is some(kind) and kind is not :folder
}

// A scan is only moved or kept if it's found in just one place.
spec fn is_right_for(runs: [Run], noted: Set<Text>, listing: Listing, scan: Scan) -> Bool {
  opaque
  match scan.action {
    :hold(_, :missing) => every path: Text { not is_place_of(noted, listing, path, scan.file) }
    :hold(_, :found_twice(paths)) => paths.size > 1
      and paths[0] != paths[1]
      and every path in paths { is_place_of(noted, listing, path, scan.file) }
    else => any path: Text {
      is_only_at(noted, listing, scan.file, path)
        and is_right_at(runs, noted, listing, scan.note, scan.dates, path, scan.action)
    }
  }
}

// Each scan's action is the right one for its note, its dates and what's in the folder.
pub spec fn are_right_actions(
  runs: [Run],
  all_notes: [Note],
  listing: Listing,
  scans: [Scan],
) -> Bool {
  opaque
  any noted: Set<Text> {
    (every path: Text {
      noted.has(path) == any note in all_notes { note.file == path }
    }) and every scan in scans { is_right_for(runs, noted, listing, scan) }
  }
}

// No two moves take the same scan or make the same name, and none takes what another has moved.
pub spec fn moves_are_apart(scans: [Scan]) -> Bool {
  every a in 0..scans.size {
    every b in 0..scans.size {
      if scans[a].action is :move(from, to) and scans[b].action is :move(other_from, other_to) {
        to != other_from and (a == b or (from != other_from and to != other_to))
      }
    }
  }
}

// Returns the paths at which each noted file's scan was found, by its tag, and the other files.
fn locate(noted: Set<Text>, listing: Listing) -> (Map<Text, List<Text>>, List<Text>) {
  claim every file: Text {
    every tag: Text {
      if noted.has(file) and tag.bytes == tag_for(file) and result.0.get(tag) is some(paths) {
        paths.all_distinct(path => path)
          and every path: Text { paths.has(path) == is_place_of(noted, listing, path, file) }
      }
    }
  }

  prove every a: Text {
    every b: Text { a == b or tag_for(a) != tag_for(b) }
  } by {
    if a != b { names.names_differ(a, b, a) }
  }

  var places = Map.of(noted.keys(), file => (names.tag_of(file), List<Text>()))
  var without_notes = List<Text>()
  for path, kind in listing {
    invariant every tag: Text {
      if places.get(tag) is some(paths) {
        paths.all_distinct(each => each) and every other: Text {
          paths.has(other)
            == (listing.has(other) and not _rest.has(other) and has_tag(noted, other, tag))
        }
      }
    }

    tag: Text? = if noted.has(path) { names.tag_of(path) } else { names.tag_in(path) }
    if tag is some(known) and edit places.get(known) is some(paths) {
      paths.push(path)
    } else if kind is :file and not notes.is_input_file(path) and not is_hidden(path) {
      without_notes.push(path)
    }
  }

  (places, without_notes)
}

// Spells each paper as its folder is, if it has one. A disk that ignores case would use that folder
// whatever the plan said.
pub fn spelled_as_on_disk(runs: [Run], listing: Listing) -> List<Run> {
  claim result.size == runs.size and every at, run in runs {
    (result[at].paper == run.paper or is_same_name(result[at].paper, run.paper))
      and result[at].name == run.name
  }

  folders = listing.keys().filter(path => not path.has('/') and listing.get(path) is some(:folder))
  runs.map(run => Run { ..run, paper: folder_for(run.paper, folders) })
}

fn folder_for(paper: Name, folders: [Text]) -> Name {
  claim result == paper or is_same_name(result, paper)

  if folders.has(paper) { return paper }

  folder = folders.first_where(name => is_same_name(name, paper)) else return paper
  Name.of(folder) else panic("only a bracket matches a bracket")
}

pub fn make(runs: [Run], all_notes: [Note], verdicts: [Verdict], listing: Listing) -> Plan {
  proved require notes.files_differ(all_notes), verdicts.size == all_notes.size

  // Each note on a file gives one scan, which has that note's dates.
  claim result.scans.map(scan => scan.note) == all_notes.filter(note => note.file is not none)
  claim every scan in result.scans {
    scan.note.file == scan.file and any index in 0..all_notes.size {
      scan.note == all_notes[index] and scan.dates == verdicts[index].dates()
    }
  }

  claim are_right_actions(runs, all_notes, listing, result.scans)
  claim every scan in result.scans {
    if scan.action is :move(_, _) { scan.dates is not none }
  }

  claim moves_are_apart(result.scans)

  noted = Set.of(all_notes.filter_map(note => note.file))
  (places, without_notes) = locate(noted, listing)

  var scans = List<Scan>()
  for index, note in all_notes {
    invariant scans.map(scan => scan.note)
      == all_notes[..index].filter(each => each.file is not none)
    invariant every scan in scans {
      scan.note.file == scan.file and any at in 0..index {
        scan.note == all_notes[at] and scan.dates == verdicts[at].dates()
      }
    }

    invariant every scan in scans { is_right_for(runs, noted, listing, scan) }
    invariant scans.all_distinct(scan => scan.file)

    file = note.file else continue
    paths = places.get(names.tag_of(file)) else panic("each noted file has a list of places")
    prove every path: Text { paths.has(path) == is_place_of(noted, listing, path, file) }

    verdict = verdicts[index]
    action: Action = match paths {
      [] => :hold(none, :missing)
      [path] => decide(runs, note, verdict, path, listing, noted)
      else => :hold(none, :found_twice(paths))
    }

    prove if paths.size == 1 { is_only_at(noted, listing, file, paths[0]) }
    prove is_right_for(runs, noted, listing, Scan { file, note, dates: verdict.dates(), action })

    scans.push(Scan { file, note, dates: verdict.dates(), action })
  }

  proof own_names_are_apart(runs, noted, listing, scans)
  folders =
    listing.keys().filter(path => listing.get(path) is some(:folder) and not is_hidden(path))
  Plan { scans, without_notes, folders }
}

pub fn is_hidden(path: Str) -> Bool { path.split('/').any(name => name.starts_with(".")) }

fn decide(
  runs: [Run],
  note: Note,
  verdict: Verdict,
  path: Str,
  listing: Listing,
  noted: Set<Text>,
) -> Action {
  // A scan without a date is never moved, and none is moved onto something else.
  claim if result is :move(from, to) {
    verdict is :dated(_) and from == path and not listing.has(to)
  }

  claim is_right_at(runs, noted, listing, note, verdict.dates(), path, result)

  if listing.get(path) is not some(:file) { return :hold(none, :not_a_file) }

  dates = match verdict {
    :dated(span) => span
    :undated(why) => return :hold(path, :undated(why))
  }

  run = note.run else panic("a dated note has a run")
  target = names.filed_path(runs[run], note, dates)

  // A disk that ignores case refuses a rename that changes nothing else.
  if folder_of(path) == folder_of(target) and is_same_name(path, target) { return :keep(path) }
  if listing.has(target) or noted.has(target) { return :hold(path, :blocked(target)) }
  if target.split('/').any(name => name.size > max_name_bytes) {
    return :hold(path, :name_too_long)
  }

  for folder in [runs[run].paper[..], folder_of(target)] {
    if listing.get(folder) is some(kind) and kind is not :folder {
      return :hold(path, :blocked(folder))
    }
  }

  :move(path, target)
}

// Returns "" for a path that's at the top.
pub fn folder_of(path: Str) -> Str { path[..path.find_last('/') else 0] }
