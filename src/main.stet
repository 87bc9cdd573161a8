// reconcile --table TABLE [FILE...]
//
// Exits with 0 if every entry is settled, 1 if some aren't, 2 if the table, an input or an option
// can't be used, and 3 if output was lost.
import cli
import io
import system
import ./entry
import ./particles { Table }
import ./report { Entry, Grouping, Report }
import ./table_file

// Groups the entries that are the same particle decay, and lists those that it can't settle.
data Options {
  table_path: cli.File,   // the particle table, a CSV file with name, charge and aliases
  first_step: Bool,       // group each entry by the first step of its chain alone
  files: List<cli.File>,  // decays, one on each line (standard input if there's no file)
}

Options is cli.Cli { table_path as "-t --table TABLE", files as "FILE" }

// No entry is lost: what's printed has each line that was read, unless it's blank or a comment.
claim before io.write_stdout(printed) {
  every Report.add_line(_, _, place, line) returned _ {
    if Entry.of(place, line) returns some(added) { printed.contains(added.line()) }
  }
}

spec fn has_every_entry(findings: Report) -> Bool {
  every Report.add_line(_, _, place, line) returned _ {
    if Entry.of(place, line) returns some(added) { findings.has(added) }
  }
}

type BadInput { message: Text }

fn read_table(file: cli.File) -> Table {
  text = io.read_text(file.path()) catch e { fail BadInput { message: "{e.unquoted()}" } }
  table_file.read(text) catch e {
    fail BadInput { message: "{file.text()}:{e.line}: {e.message}" }
  }
}

// Reads standard input if there's no file.
fn read_entries(edit findings: Report, known: Table, file: cli.File?) {
  claim has_every_entry(findings) and findings.grouping == old findings.grouping
  claim findings.is_settled() == ((old findings).is_settled() and entry.settle never failed)
  claim every each: Entry {
    if (old findings).has(each) { findings.has(each) }
  }

  name = file?.text() else "stdin"
  var line_number = 0
  io.reader_or_stdin(file?.path()).each_line(line => {
    claim Report.add_line(line: line) called

    line_number += 1
    findings.add_line(known, "{name}:{line_number}", line)
  }) catch e {
    fail BadInput { message: "{e.unquoted()}" }
  }
}

fn reconcile(known: Table, files: [cli.File], grouping: Grouping) -> Report {
  claim if succeeds {
    has_every_entry(result) and result.is_settled() == (entry.settle never failed)
  }

  claim if succeeds { result.grouping == grouping }
  claim if succeeds and files.is_empty() { read_entries(file: none) returned _ }
  claim if succeeds {
    every each in files { read_entries(file: each) returned _ }
  }

  // No file is read more often than it's named, which would count its entries twice.
  claim if succeeds { read_entries.calls.size == max(files.size, 1) }

  var findings = Report.new(grouping)
  if files.is_empty() { read_entries(edit findings, known, none) }
  for file in files { read_entries(edit findings, known, file) }
  findings
}

fn refuse(input: BadInput) -> u8 {
  io.report(2, "reconcile: {system.unquoted_line(input.message)}")
}

fn main() -> u8 {
  claim before io.write_stdout(_) {
    last cli.read<Options> returned given and reconcile(files: given.files) returned _
  }

  // What's printed is the report itself, with names from the table that settled the entries.
  claim before io.write_stdout(printed) { last Report.text returned text and printed == text }

  claim before Report.text(shown, names) {
    last reconcile(known: names) returned found and identical(shown, found)
  }

  // Chains are only cut down to their first steps if the user asks for that.
  claim before Report.text(shown, _) {
    last cli.read<Options> returned given and (shown.grouping == :first_step) == given.first_step
  }

  claim if result < 2 and cli.report never called { io.write_stdout returned _ }
  claim if result == 0 { entry.settle never failed }
  claim if result == 1 and cli.report never called { entry.settle failed _ }

  options = cli.read<Options>("reconcile") catch e { return cli.report(e) }
  known = read_table(options.table_path) catch e { return refuse(e) }
  grouping: Grouping = if options.first_step { :first_step } else { :whole_chain }
  findings = reconcile(known, options.files, grouping) catch e { return refuse(e) }
  io.write_stdout(findings.text(known)) catch e {
    return io.report(3, "reconcile: the output is incomplete: {e}")
  }

  if findings.is_settled() { 0 } else { 1 }
}
