// The only code that changes the collection.
import io
import ./plan { Plan }

pub spec fn is_made(from: Text, to: Text) -> Bool {
  any io.Folder.rename_new(_, source, target, is_durable, into) returned _ {
    source == from and target == to and is_durable and into is none
  }
}

spec fn has_failed(from: Text, to: Text) -> Bool {
  (any io.Folder.rename_new(_, source, target, _, _) failed _ { source == from and target == to })
    or any io.Folder.make_folders(_, path, _) failed _ { path == plan.folder_of(to) }
}

// Makes the plan's moves, and returns what went wrong. One scan's failure doesn't stop the others.
// Each move is a single rename, so a run that's cut short is finished by running it again.
pub fn carry_out(folder: io.Folder, filing: Plan) -> List<Text> {
  // Only the plan's moves are made.
  claim before io.Folder.rename_new(_, from, to, _, _) {
    any scan in filing.scans {
      scan.action is :move(source, target) and source == from and target == to
    }
  }

  // Each move is made, or its own rename or folder has failed. A failure is always reported.
  claim every scan in filing.scans {
    if scan.action is :move(from, to) {
      is_made(from, to) or (has_failed(from, to) and not result.is_empty())
    }
  }

  // No folder that a scan first came from is removed.
  claim before io.Folder.remove_folder_if_empty(_, path, _) {
    every scan in filing.scans { not scan.file.starts_with(path + "/") }
  }

  var problems = List<Text>(), made = Set<Text>(), vacated = Set<Text>()

  // If an earlier run was cut short, a scan that looks filed may not be on the disk that way yet.
  folder.sync_all(filing.folders + [""]) catch e { problems.push("couldn't sync {e.unquoted()}") }

  for at, scan in filing.scans {
    invariant every done in filing.scans[..at] {
      if done.action is :move(source, target) {
        is_made(source, target) or (has_failed(source, target) and not problems.is_empty())
      }
    }

    :move(from, to) = scan.action else continue
    {
      if not made.has(plan.folder_of(to)) { folder.make_folders(plan.folder_of(to)) }
      made.add(plan.folder_of(to))
      folder.rename_new(from, to)
    } catch e {
      problems.push("couldn't rename {from}: {e.unquoted()}")
      continue
    }

    if from != scan.file { vacated.add(plan.folder_of(from)) }
  }

  // The folders of years and papers go once they're empty, but the collector's own folders stay.
  for years in vacated {
    {
      if tidy_away(folder, filing, years) { _ = tidy_away(folder, filing, plan.folder_of(years)) }
    } catch e {
      problems.push("couldn't tidy up {years}: {e.unquoted()}")
    }
  }

  problems
}

// Returns whether the folder was removed.
fn tidy_away(folder: io.Folder, filing: Plan, path: Str) -> Bool {
  inside = path + "/"
  if filing.scans.any(scan => scan.file.starts_with(inside)) { return false }

  folder.remove_folder_if_empty(path)
}
