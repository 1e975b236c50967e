// The only code that changes the collection.
import io
import ./plan { Plan }

// Makes the plan's moves, and returns what went wrong. One scan's failure doesn't stop the others.
// Each move is a single rename, so a run that's cut short is finished by running it again.
pub fn carry_out(folder: io.Folder, filing: Plan) -> List<Text> {
  // Only the plan's moves are made.
  claim before io.Folder.rename_new(_, from, to, _, _) {
    any scan in filing.scans {
      scan.action is :move(source, target) and source == from and target == to
    }
  }

  var problems = List<Text>(), made = Set<Text>(), vacated = Set<Text>()

  // If an earlier run was cut short, a scan that looks filed may not be on the disk that way yet.
  folder.sync_all(filing.folders + [""]) catch e { problems.push("couldn't sync {e.unquoted()}") }

  for scan in filing.scans {
    :move(from, to) = scan.action else continue
    {
      if not made.has(plan.folder_of(to)) { folder.make_folders(plan.folder_of(to)) }
      made.add(plan.folder_of(to))
      folder.rename_new(from, to)
    } catch e {
      problems.push("couldn't rename {from}: {e.unquoted()}")
      continue
    }

    if from != scan.file { vacated.add(plan.folder_of(from)) }
  }

  // The folders of years and papers go once they're empty, but the collector's own folders stay.
  for years in vacated {
    {
      if folder.remove_folder_if_empty(years) {
        _ = folder.remove_folder_if_empty(plan.folder_of(years))
      }
    } catch e {
      problems.push("couldn't tidy up {years}: {e.unquoted()}")
    }
  }

  problems
}
