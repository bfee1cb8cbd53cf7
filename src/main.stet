// The command line, and the exit codes.
import cli
import io
import system
import ./commands { Report }
import ./segment { Damaged }

// Keeps versioned trial data, and the exact extracts that papers cite.
data Options { store: cli.File, command: Command }

type Command =
  | init(Columns)  // create a store in an empty folder
  | status         // show the store's columns, commits and files

data Columns {
  key: Text,     // the columns that identify a row, with the participant first
  fields: Text,  // the other columns
}

Options is cli.Cli { store as "STORE", command as "COMMAND" }
Columns is cli.Cli { key as "--key A,B", fields as "--fields C,D" }

const refused: u8 = 1
const storage_failed: u8 = 3

fn run(folder: Path, command: Command) -> Report {
  match command {
    :init(columns) => commands.init(folder, columns.key, columns.fields)
    :status => commands.status(folder)
  }
}

fn report_error(exit_code: u8, message: Str) -> u8 {
  io.report(exit_code, "extracts: {system.unquoted_line(message)}")
}

fn main() -> u8 {
  options = cli.read<Options>("extracts") catch e { return cli.report(e) }
  report = run(options.store.path(), options.command) catch failure {
    exit_code = match failure {
      io.Error(_) | Damaged(_) => storage_failed
      else => refused
    }

    return report_error(exit_code, "{failure}")
  }

  io.with_stdout(print => print(report.output)) catch e {
    return report_error(storage_failed, "the output is incomplete: {e}")
  }

  if report.remark is some(remark) { io.print_error(remark) }
  0
}
