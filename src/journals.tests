// Replays journals and reads their reports, for the other tests.
import ./journal
import ./ledger { Ledger }
import ./reports { Report }

pub const demo: [u8] = embed "../demo/burglary.jsonl"

pub fn lines_of(text: [u8]) -> List<Text> { text.utf8_lossy().lines().map(line => Text(line)) }

// Fails at the first bad entry, as the command does.
pub fn post_all(edit books: Ledger, lines: [Text]) {
  for line in lines {
    if not line.is_empty() { journal.post(edit books, journal.parse(line)) }
  }
}

pub fn replay(lines: [Text]) -> Ledger {
  var books = Ledger.new()
  post_all(edit books, lines)
  books
}

// Replays the demo, with or without its check runs, and then these lines.
pub fn after_demo(lines: [Text], has_runs: Bool = true) -> Ledger {
  replay(lines_of(demo).filter(line => has_runs or not line.contains("check_run")) + lines)
}

// Returns a CSV report without its heading.
pub fn rows(books: Ledger, report: Report) -> Text {
  reports.render(books, report).lines()[1..].join("\n")
}
