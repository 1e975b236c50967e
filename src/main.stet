// clipfile: dates and files crossword scans from their serial numbers.
import cli
import io
import system
import ./advice
import ./collection { Collection, Contents }
import ./mistakes { BadFile }
import ./moves
import ./report

// Nothing here can write to a file, replace one or delete one.
claim never uses files except [
  files.read,
  io.Folder.open_to_edit,
  io.Folder.lock,
  io.Folder.sync_all,
  io.Folder.make_folders,
  io.Folder.rename_new,
  io.Folder.remove_folder_if_empty,
]

// A file is only renamed by a move in the plan whose preview has just been printed.
claim before io.Folder.rename_new(_, from, to, _, _) {
  last report.preview(shown) returned text
    and (last io.write_stdout(output) returned _ and output == text.bytes)
    and any scan in shown.plan.scans {
      scan.action is :move(source, target) and source == from and target == to
    }
}

// Dates the crossword scans in FOLDER, from the papers.txt and notes.csv that it holds.
data Options { command: Command }

type Command =
  | preview(folder: cli.File)  // show where each scan would go, and change nothing
  | rename(folder: cli.File)   // show the same, and then move the scans
  | index(folder: cli.File)    // print a CSV table of the scans, their dates and their solutions
  | lookups(folder: cli.File)  // list the puzzles to look up, and change nothing

Options is cli.Cli { command as "COMMAND" }

table Exit        | code: u8 {
  done            | 0
  needs_attention | 1
  bad_input       | 2
  unfinished      | 3
}

fn complain(message: Str) { Log.line("clipfile: {system.unquoted_line(message)}") }

// Prints the output of a command, and returns how it went.
fn show(needs_attention: Bool, output: Str) -> Exit {
  io.write_stdout(output) catch e {
    complain("the output is incomplete: {e.unquoted()}")
    return :unfinished
  }

  if needs_attention { :needs_attention } else { :done }
}

// The lock keeps this from seeing another run's renames halfway through.
fn look_at(path: Path) -> Contents {
  folder = io.Folder.open_to_read(path)
  _lock = folder.lock(shared: true)
  collection.read(folder)
}

fn preview(path: Path) -> Exit {
  claim never uses files except [files.read, io.Folder.lock]

  found = Collection(look_at(path))
  show(found.needs_attention(), report.preview(found))
}

fn index(path: Path) -> Exit {
  claim never uses files except [files.read, io.Folder.lock]

  found = Collection(look_at(path))
  show(found.needs_attention(), report.index(found))
}

fn lookups(path: Path) -> Exit {
  claim never uses files except [files.read, io.Folder.lock]

  contents = look_at(path)
  advised = advice.on_all(contents.runs, contents.notes)
  output = report.lookups(contents.runs, advised)

  // Naming every conflict among hints can take minutes, and one is enough for the exit code.
  has_conflict = advised.any(on_run => on_run is :settle_conflict(_))
  show(has_conflict or Collection(contents).needs_attention(), output)
}

fn rename(path: Path) -> Exit {
  // Unless it says that it's unfinished, it has made every move in the plan that it showed.
  claim if succeeds and result is not :unfinished {
    last report.preview(shown) returned _ and every scan in shown.plan.scans {
      if scan.action is :move(from, to) { moves.is_made(from, to) }
    }
  }

  folder = io.Folder.open_to_edit(path)
  _lock = folder.lock()
  found = Collection(collection.read(folder))
  shown = show(found.needs_attention(), report.preview(found))
  if shown is :unfinished {
    complain("nothing was renamed")
    return shown
  }

  problems = moves.carry_out(folder, found.plan)
  for problem in problems { complain(problem) }
  if problems.is_empty() { show(found.needs_attention(), "Done.\n") } else { :unfinished }
}

fn run(command: Command) -> Exit {
  match command {
    :preview(folder) => preview(folder.path())
    :rename(folder) => rename(folder.path())
    :index(folder) => index(folder.path())
    :lookups(folder) => lookups(folder.path())
  } catch e {
    match e {
      io.Error(error) => complain(error.unquoted())
      BadFile(file) => for mistake in file.mistakes {
        complain("{file.name} line {mistake.line}: {mistake.message}")
      }
    }

    :bad_input
  }
}

fn main() -> u8 {
  options = cli.read<Options>("clipfile") catch e { return cli.report(e) }
  run(options.command).code
}
