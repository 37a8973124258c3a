// restitution REPORT [JOURNAL]
//
// Exits with 1 for a bad entry, 2 for a wrong command line or unreadable input, and 3 if output was
// lost.
import cli
import io
import system
import ./journal
import ./ledger { Ledger }
import ./reports { Report }

// Replays a journal of restitution orders and payments, and prints a report.
data Options {
  report: Report,      // checks, held, obligations, losses, trail, summary, bounces or unconfirmed
  journal: cli.File?,  // one JSON entry on each line (default: standard input)
}

Options is cli.Cli { report as "REPORT", journal as "JOURNAL" }

data BadEntry { line_number: Int, reason: Text }

// Stops at the first bad entry. Skipping it could send later payments to the wrong people.
fn replay(file: cli.File?) -> Ledger {
  var books = Ledger.new(), line_number = 0
  input = io.reader_or_stdin(file?.path())
  input.each_line(line => {
    line_number += 1
    if line.trim().is_empty() { return }
    journal.post(edit books, journal.parse(line)) catch e {
      // The JSON reader sees one entry at a time, so to it every line is the first.
      fail BadEntry { line_number, reason: "{e}".trim_prefix("line 1: ") }
    }
  })

  books
}

fn complain(exit_code: u8, message: Str) -> u8 {
  io.report(exit_code, "restitution: {system.unquoted_line(message)}")
}

fn main() -> u8 {
  options = cli.read<Options>("restitution") catch e { return cli.report(e) }
  books = replay(options.journal) catch e {
    return match e {
      BadEntry(bad) => complain(1, "line {bad.line_number}: {bad.reason}")
      io.Error(reason) => complain(2, "{reason}")
    }
  }

  output = reports.render(books, options.report)
  io.with_stdout(add => add(output)) catch e { return complain(3, "the report is incomplete: {e}") }

  0
}
