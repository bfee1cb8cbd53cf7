// The command line, and the exit codes.
import cli
import io
import system
import ./citation { Mismatch }
import ./commands { Report, Selection }
import ./history { Commit }
import ./segment { Damaged }
import ./store { Outdated, Refused }

// Once a store exists, only `publish` saves its manifest, so every command owes `keeps_promises`.
claim never uses files except [
  files.read,
  io.lock,
  segment.write,
  store.create,
  store.Store.finish_change,
  store.Store.publish,
]

// No command drops a segment until every citation has been rerun from the ones that are left.
claim before store.Store.publish(opened, manifest) {
  opened.manifest.segments.is_prefix_of(manifest.segments)
    or store.check_citations(_, manifest) returned _
}

// Keeps versioned trial data, and the exact extracts that papers cite.
data Options { store: cli.File, command: Command }

type Command =
  | init(Columns)  // create a store in an empty folder
  | commit(file: cli.FileOrDash)  // add or correct the rows in a CSV file
  | delete(file: cli.FileOrDash)  // delete the rows whose keys are in a CSV file
  | add_column(name: Text, AddOptions)  // add a field, after the others
  | rename_column(old: Text, new: Text)  // give a column another name, from now on
  | drop_column(name: Text)  // take a field out of today's data
  | query(QueryOptions)  // print some rows as CSV
  | cite(name: Text, QueryOptions)  // record a query, so that its result never changes
  | citations  // list what was recorded of each citation
  | rerun(name: Text)  // print a citation's rows, once they've matched its checksum
  | verify  // check every citation, and every file
  | compare(name: Text)  // print how today's data differs from a citation
  | space  // show how many bytes each citation alone is holding
  | retract(name: Text)  // give up a citation for good
  | merge  // discard all history that no citation can see
  | withdraw(participant: Text, WithdrawOptions)  // erase a participant, even from citations
  | status  // show the store's columns, commits and files

data Columns {
  key: Text,     // the columns that identify a row, with the participant first
  fields: Text,  // the other columns
}

data QueryOptions {
  conditions: List<Text>,  // such as 'rt_ms<500' or 'arm=low|high'. A row has to meet them all
  columns: Text?,          // the columns to print, if not all
  at: Commit?,             // the commit to read, if not the latest
}

data AddOptions {
  default: cli.AnyText?,  // the cell for today's rows, and for any new row that leaves it out
}

data WithdrawOptions {
  even_if_absent: Bool,  // bar the participant although none of their rows are stored
}

fn QueryOptions.selection(self) -> Selection {
  // Valid UTF-8 is taken as it was typed, without an argument's escapes, so that a condition that's
  // printed reads back as itself.
  conditions = @conditions.map(text => system.raw_name_bytes(text).into_text() else text)
  Selection { conditions, columns: @columns, commit: @at }
}

Options is cli.Cli { store as "STORE", command as "COMMAND" }
Columns is cli.Cli { key as "--key A,B", fields as "--fields C,D" }

AddOptions is cli.Cli { default as "--default VALUE" }

QueryOptions is cli.Cli {
  conditions as "--where CONDITION"
  columns as "--columns A,B"
  at as "--at COMMIT"
}

const refused: u8 = 1
const storage_failed: u8 = 3

fn read_csv(file: cli.FileOrDash) -> Text {
  contents = io.reader_or_stdin(file.path()).read_all() catch e { fail Refused { reason: "{e}" } }
  contents.into_text() else fail Refused { reason: "the file isn't UTF-8" }
}

// An argument comes with some bytes escaped, and a cell has to be exactly what was typed.
fn AddOptions.exact_default(self) -> Text? {
  typed = system.raw_name_bytes((try @default).text())
  typed.into_text() else fail Refused { reason: "the default isn't UTF-8" }
}

fn run(folder: Path, command: Command, block_size: Size) -> Report {
  match command {
    :init(columns) => commands.init(folder, columns.key, columns.fields)
    :commit(file) => commands.commit(folder, read_csv(file), block_size)
    :delete(file) => commands.delete(folder, read_csv(file), block_size)
    :add_column(name, options) => commands.alter(folder, :add(name, options.exact_default()))
    :rename_column(from, to) => commands.alter(folder, :rename(from, to))
    :drop_column(name) => commands.alter(folder, :drop(name))
    :query(options) => commands.query(folder, options.selection())
    :cite(name, options) => commands.cite(folder, name, options.selection())
    :citations => commands.citations(folder)
    :rerun(name) => commands.rerun(folder, name)
    :verify => commands.verify(folder)
    :compare(name) => commands.compare(folder, name)
    :space => commands.show_space(folder)
    :retract(name) => commands.retract(folder, name)
    :merge => commands.merge(folder, block_size)
    :withdraw(participant, options) =>
      commands.withdraw(folder, participant, options.even_if_absent, block_size)
    :status => commands.status(folder)
  }
}

fn report_error(exit_code: u8, message: Str) -> u8 {
  io.report(exit_code, "extracts: {system.unquoted_line(message)}")
}

pub fn main() -> u8 { run_command_line(segment.default_block_size) }

// Tests pass a small `block_size`, so that a few rows fill many blocks.
pub fn run_command_line(block_size: Size) -> u8 {
  options = cli.read<Options>("extracts", reject_repeats: true) catch e { return cli.report(e) }
  report = run(options.store.path(), options.command, block_size) catch failure {
    exit_code = match failure {
      io.Error(_) | Damaged(_) | Mismatch(_) | Outdated(_) => storage_failed
      else => refused
    }

    return report_error(exit_code, "{failure}")
  }

  io.with_stdout(print => print(report.output)) catch e {
    return report_error(storage_failed, "the output is incomplete: {e}")
  }

  if report.remark is some(remark) { io.print_error(remark) }
  if report.found_damage { storage_failed } else { 0 }
}
