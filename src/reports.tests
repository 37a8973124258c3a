import csv
import json
import unicode
import ./journal

// One payment reaches a victim, leaves a refund and then bounces. Each capital word stands for a
// name or an id.
const history = """
  \{"type":"victim","id":VICTIM,"name":HER_NAME,"kind":"individual"}
  \{"type":"defendant","id":PAYER,"name":HIS_NAME}
  \{"type":"case","id":CASE,"date":"2026-01-05"}
  \{"type":"loss","id":LOSS,"victim":VICTIM,"amount":40}
  \{"type":"order","case":CASE,"defendant":PAYER,"loss":LOSS}
  \{"type":"payment","id":RECEIPT,"date":"2026-02-01","payer":PAYER,"amount":45}
  \{"type":"check_run","date":"2026-02-28","minimum":10}
  \{"type":"bounce","payment":RECEIPT,"date":"2026-03-02"}
  """

const blanks = ["VICTIM", "HER_NAME", "PAYER", "HIS_NAME", "CASE", "LOSS", "RECEIPT"]

// Replays the history with the text in one of its blanks, and returns none if that's refused.
fn replay_with(blank: Str, text: Str) -> Ledger? {
  var lines = Text(history), books = Ledger.new()
  for other in blanks {
    if other != blank { lines = lines.replace(other, `"x"`) }
  }

  for line in lines.replace(blank, json.quote(text)).lines() {
    journal.post(edit books, journal.parse(line)) catch _ { return none }
  }

  books
}

fn leaves_a_mark(c: Char) -> Bool {
  unicode.is_printable(c) and c != ' ' and not unicode.is_default_ignorable(c)
}

const sheets = Report.all.filter(report => report != :unconfirmed)

// If the text is accepted, each row of each report is one line, and each cell shows something.
fn expect_legible(blank: Str, text: Str) {
  books = replay_with(blank, text) else return
  for report in sheets {
    sheet = render(books, report)
    rows = csv.rows(sheet, ',')
    expect sheet.lines().size == rows.size
    for row in rows {
      for at, cell in row {
        is_loss_of_refund = rows[0][at] == "loss" and row.has("refund")
        is_not_voided = rows[0][at] == "voided" and cell == ""
        expect is_loss_of_refund or is_not_voided or cell.chars.any(leaves_a_mark)
        expect not cell.chars.any(c => c.is_unsafe_to_print())
      }
    }
  }
}

test "the reports can be read, whatever text a journal has" (text: Text) {
  expect_legible(each(blanks), text)
}

// Controls, spaces, direction marks and other characters that don't show.
const unseen = "\0\t\n\r\u{1b}\u{7f}\u{85}\u{9b} \u{a0}\u{ad}\u{61c}\u{115f}\u{200b}\u{200e}"
  + "\u{2028}\u{202e}\u{2066}\u{3164}\u{fe0f}\u{feff}\u{e0041}"

test "the reports can be read, whatever unseen character a journal has" {
  blank = each(blanks)
  for c in unseen.chars {
    expect_legible(blank, "{c}")
    expect_legible(blank, "a{c}b")
  }
}

test "a name or an id in any script reaches the reports as it was written" {
  text = each(
    "7",
    "CR-26/014 (b)",
    "O'Neil, Jr.",
    "3M",
    "José",
    "Jose\u{301}",
    "李",
    "שרה",
    "علی\u{200c}رضا",
    "A \"B\" C",
  )
  books = replay_with(each(blanks), text) else panic("it's accepted")
  expect sheets.any(report => csv.rows(render(books, report), ',').any(row => row.has(text)))
}

// If the text is accepted, the lines that confirm its two checks are too.
fn expect_confirmable(blank: Str, text: Str) {
  var books = replay_with(blank, text) else return
  printed = render(books, :unconfirmed)
  expect printed.lines().size == 2
  for line in printed.lines() { journal.post(edit books, journal.parse(line)) }
  expect render(books, :unconfirmed) == ""
}

test "the unconfirmed report reads back, whatever text a journal has" (text: Text) {
  expect_confirmable(each(blanks), "{text}{each("", "a")}")
}

test "the unconfirmed report reads back a formula, quotes, spaces and unseen characters" {
  blank = each(blanks)
  for text in ["=1+1", "-7", "'a", `A "B" \n C\`, " a ", "Jose\u{301}", "李", "a\u{1f600}"] {
    expect replay_with(blank, text) is not none
    expect_confirmable(blank, text)
  }

  for c in unseen.chars { expect_confirmable(blank, "a{c}b") }
}
