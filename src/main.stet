// reconcile --table TABLE [FILE...]
//
// Exits with 0 if every entry is settled, 1 if some aren't, 2 if the table, an input or an option
// can't be used, and 3 if output was lost.
import cli
import io
import system
import ./particles { Table }
import ./report { Report }
import ./table_file

// Groups the entries that are the same particle decay, and lists those that it can't settle.
data Options {
  table_path: cli.File,   // the particle table, a CSV file with name, charge and aliases
  files: List<cli.File>,  // decays, one on each line (standard input if there's no file)
}

Options is cli.Cli { table_path as "-t --table TABLE", files as "FILE" }

type BadInput { message: Text }

fn read_table(file: cli.File) -> Table {
  text = io.read_text(file.path()) catch e { fail BadInput { message: "{e.unquoted()}" } }
  table_file.read(text) catch e {
    fail BadInput { message: "{file.text()}:{e.line}: {e.message}" }
  }
}

// Reads standard input if there's no file.
fn read_entries(edit findings: Report, known: Table, file: cli.File?) {
  name = file?.text() else "stdin"
  var line_number = 0
  io.reader_or_stdin(file?.path()).each_line(line => {
    line_number += 1
    findings.add_line(known, "{name}:{line_number}", line)
  }) catch e {
    fail BadInput { message: "{e.unquoted()}" }
  }
}

fn reconcile(known: Table, files: [cli.File]) -> Report {
  var findings = Report.new()
  if files.is_empty() { read_entries(edit findings, known, none) }
  for file in files { read_entries(edit findings, known, file) }
  findings
}

fn refuse(input: BadInput) -> u8 {
  io.report(2, "reconcile: {system.unquoted_line(input.message)}")
}

fn main() -> u8 {
  options = cli.read<Options>("reconcile") catch e { return cli.report(e) }
  known = read_table(options.table_path) catch e { return refuse(e) }
  findings = reconcile(known, options.files) catch e { return refuse(e) }
  io.write_stdout(findings.text(known)) catch e {
    return io.report(3, "reconcile: the output is incomplete: {e}")
  }

  if findings.is_settled() { 0 } else { 1 }
}
