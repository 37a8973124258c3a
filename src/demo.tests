// Helpers for the examples that add entries to the demo's journal.
import ./journal
import ./ledger { Ledger }
import ./reports { Report }

const burglary: [u8] = embed "../demo/burglary.jsonl"

pub fn payment(id: Str, date: Str, payer: Str, amount: Str) -> Text {
  "\{'type':'payment','id':'{id}','date':'2026-{date}','payer':'{payer}','amount':{amount}}"
}

pub fn check_run(date: Str) -> Text { "\{'type':'check_run','date':'2026-{date}','minimum':10.00}" }

pub fn bounce(id: Str, date: Str) -> Text {
  "\{'type':'bounce','payment':'{id}','date':'2026-{date}'}"
}

pub fn void(check: Int, date: Str) -> Text {
  "\{'type':'void','check':{check},'date':'2026-{date}'}"
}

// Replays the demo, with or without its check runs, and then the entries, which have ' for ".
pub fn replay(entries: [Text], has_runs: Bool = true) -> Ledger {
  var books = Ledger.new()
  for line in burglary.utf8_lossy().lines() {
    if line.is_empty() or (line.contains("check_run") and not has_runs) { continue }
    journal.post(edit books, journal.parse(line))
  }

  post_all(edit books, entries)
  books
}

pub fn post_all(edit books: Ledger, entries: [Text]) {
  for entry in entries {
    journal.post(edit books, journal.parse(entry.replace("'", `"`)))
  }
}

pub fn rows(books: Ledger, report: Report) -> Text {
  reports.render(books, report).lines()[1..].join("\n")
}
