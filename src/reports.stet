// Writes what a ledger knows as CSV, for a clerk's spreadsheet, or as lines for the journal.
import csv
import ./journal
import ./ledger { Ledger, TrailLine }
import ./records { Payee }

pub type Report = checks | held | obligations | losses | trail | summary | bounces | unconfirmed

pub fn render(books: Ledger, report: Report) -> Text {
  claim never panics

  var sheet = csv.Writer.for_people(',', line_ending: :lf)
  match report {
    :checks => write_checks(edit sheet, books)
    :held => write_held(edit sheet, books)
    :obligations => write_obligations(edit sheet, books)
    :losses => write_losses(edit sheet, books)
    :trail => write_trail(edit sheet, books)
    :summary => write_summary(edit sheet, books)
    :bounces => write_bounces(edit sheet, books)
    :unconfirmed => return confirmations(books)
  }

  sheet.take_text()
}

fn write_checks(edit sheet: csv.Writer, books: Ledger) {
  sheet.write_row(["check", "date", "purpose", "payee", "name", "amount", "voided"])
  for check in books.checks() {
    (purpose, payee) = describe(check.payee)
    voided = if books.voided_on(check.number) is some(date) { "{date}" } else { "" }
    sheet.write_row([
      "{check.number}",
      "{check.date}",
      purpose,
      payee,
      check.name,
      "{check.amount}",
      voided,
    ])
  }
}

fn write_held(edit sheet: csv.Writer, books: Ledger) {
  sheet.write_row(["purpose", "payee", "name", "amount"])
  for payout in books.held() {
    (purpose, payee) = describe(payout.payee)
    sheet.write_row([purpose, payee, payout.name, "{payout.amount}"])
  }
}

fn write_obligations(edit sheet: csv.Writer, books: Ledger) {
  sheet.write_row(["defendant", "case", "loss", "victim", "limit", "paid", "remaining", "short"])
  for order in books.obligations() {
    sheet.write_row([
      "{order.defendant}",
      "{order.case}",
      "{order.loss}",
      "{order.victim}",
      "{order.limit}",
      "{order.paid}",
      "{order.remaining}",
      "{order.short}",
    ])
  }
}

fn write_losses(edit sheet: csv.Writer, books: Ledger) {
  sheet.write_row(["loss", "victim", "amount", "collected", "remaining"])
  for id, loss in books.losses() {
    remaining = loss.amount - loss.collected
    sheet.write_row([
      "{id}",
      "{loss.victim.id}",
      "{loss.amount}",
      "{loss.collected}",
      "{remaining}",
    ])
  }
}

fn write_trail(edit sheet: csv.Writer, books: Ledger) {
  sheet.write_row([
    "payment", "date", "payer", "purpose", "loss", "payee", "name", "amount", "check",
  ])
  books.visit_trail(line => {
    share = line.share
    payee: Text = if share.payee is some(paid) { paid.id() } else { "" }
    loss = if share.loss is some(id) { "{id}" } else { "" }
    sheet.write_row([
      "{share.payment}",
      "{line.received_on}",
      "{share.payer}",
      share.kind().name,
      loss,
      payee,
      line.name else "",
      "{share.amount}",
      check_column(line),
    ])
  })
}

fn check_column(line: TrailLine) -> Text {
  if line.mailed is some(mailing) { return "{mailing.check_number}" }
  if line.is_bounced { return "bounced" }
  if line.share.kind() == :repayment { "" } else { "held" }
}

fn write_summary(edit sheet: csv.Writer, books: Ledger) {
  total = books.summary()
  sheet.write_row(["received", "paid_out", "returned", "held", "short"])
  sheet.write_row([
    "{total.received}",
    "{total.paid_out}",
    "{total.returned}",
    "{total.held}",
    "{total.short}",
  ])
}

fn write_bounces(edit sheet: csv.Writer, books: Ledger) {
  sheet.write_row(["payment", "date", "payer", "name", "amount", "mailed", "short"])
  for bounce in books.bounces() {
    sheet.write_row([
      "{bounce.payment.id}",
      "{bounce.date}",
      "{bounce.payment.payer}",
      bounce.name,
      "{bounce.payment.amount}",
      "{bounce.mailed}",
      "{bounce.short}",
    ])
  }
}

// These go back into the journal, so there's no heading, and no `'` before a name like a formula.
fn confirmations(books: Ledger) -> Text {
  var lines = ""
  for check in books.unconfirmed() { lines.add("{journal.confirmation_line(check)}\n") }
  lines
}

// Returns what a payee is paid for, and their id.
fn describe(payee: Payee) -> (Text, Text) { (payee.purpose().name, payee.id()) }
