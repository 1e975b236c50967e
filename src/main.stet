// clipfile: dates and files crossword scans from their serial numbers.
import cli
import io
import system
import ./collection { Collection }
import ./mistakes { BadFile }
import ./report

// Dates the crossword scans in FOLDER, from the papers.txt and notes.csv that it holds.
data Options { command: Command }

type Command =
  | preview(folder: cli.File)  // show where each scan would go, and change nothing

Options is cli.Cli { command as "COMMAND" }

table Exit        | code: u8 {
  done            | 0
  needs_attention | 1
  bad_input       | 2
  unfinished      | 3
}

fn complain(message: Str) { Log.line("clipfile: {system.unquoted_line(message)}") }

// Prints the output of a command, and returns how it went.
fn show(found: Collection, output: Str) -> Exit {
  io.write_stdout(output) catch e {
    complain("the output is incomplete: {e.unquoted()}")
    return :unfinished
  }

  if found.needs_attention() { :needs_attention } else { :done }
}

fn preview(path: Path) -> Exit {
  found = collection.survey(io.Folder.open_to_read(path))
  show(found, report.preview(found))
}

fn run(command: Command) -> Exit {
  match command {
    :preview(folder) => preview(folder.path())
  } catch e {
    match e {
      io.Error(error) => complain(error.unquoted())
      BadFile(file) => for mistake in file.mistakes {
        complain("{file.name} line {mistake.line}: {mistake.message}")
      }
    }

    :bad_input
  }
}

fn main() -> u8 {
  options = cli.read<Options>("clipfile") catch e { return cli.report(e) }
  run(options.command).code
}
