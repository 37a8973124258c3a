import csv
import unicode
import ./entries { bounce, case, check_run, defendant, loss, order, payment, victim }
import ./journals { lines_of, post_all, replay }

// Each place where a journal has a name or an id.
type Blank = victim | victim_name | payer | payer_name | case | loss | payment

// One payment reaches a victim, leaves a refund and then bounces. The text goes in one blank, and
// "x" in the others. Returns none if that's refused.
fn replay_with(blank: Blank, text: Str) -> Ledger? {
  texts = Map.of(Blank.all, other => (other, Text(if other == blank { text } else { "x" })))
  replay([
    victim(texts[:victim], texts[:victim_name]),
    defendant(texts[:payer], texts[:payer_name]),
    case(texts[:case], "2026-01-05"),
    loss(texts[:loss], texts[:victim], "40"),
    order(texts[:case], texts[:payer], texts[:loss]),
    payment(texts[:payment], "2026-02-01", texts[:payer], "45"),
    check_run("2026-02-28", minimum: "10"),
    bounce(texts[:payment], "2026-03-02"),
  ]) catch _ {
    return none
  }
}

fn leaves_a_mark(c: Char) -> Bool {
  unicode.is_printable(c) and c != ' ' and not unicode.is_default_ignorable(c)
}

const sheets = Report.all.filter(report => report != :unconfirmed)

// If the text is accepted, each row of each report is one line, and each cell shows something.
fn expect_legible(blank: Blank, text: Str) {
  books = replay_with(blank, text) else return
  for report in sheets {
    sheet = render(books, report)
    rows = csv.rows(sheet, ',')
    expect sheet.lines().size == rows.size
    for row in rows {
      for at, cell in row {
        is_loss_of_refund = rows[0][at] == "loss" and row.has("refund")
        is_not_voided = rows[0][at] == "voided" and cell == ""
        expect is_loss_of_refund or is_not_voided or cell.chars.any(leaves_a_mark)
        expect not cell.chars.any(c => c.is_unsafe_to_print())
      }
    }
  }
}

test "the reports can be read, whatever text a journal has" (text: Text) {
  expect_legible(each(Blank.all), text)
}

// Controls, spaces, direction marks and other characters that don't show.
const unseen = "\0\t\n\r\u{1b}\u{7f}\u{85}\u{9b} \u{a0}\u{ad}\u{61c}\u{115f}\u{200b}\u{200e}"
  + "\u{2028}\u{202e}\u{2066}\u{3164}\u{fe0f}\u{feff}\u{e0041}"

test "the reports can be read, whatever unseen character a journal has" {
  blank = each(Blank.all)
  for c in unseen.chars {
    expect_legible(blank, "{c}")
    expect_legible(blank, "a{c}b")
  }
}

test "a name or an id in any script reaches the reports as it was written" {
  text = each(
    "7",
    "CR-26/014 (b)",
    "O'Neil, Jr.",
    "3M",
    "José",
    "Jose\u{301}",
    "李",
    "שרה",
    "علی\u{200c}رضا",
    "A \"B\" C",
  )
  books = replay_with(each(Blank.all), text) else panic("it's accepted")
  expect sheets.any(report => csv.rows(render(books, report), ',').any(row => row.has(text)))
}

// If the text is accepted, the lines that confirm its two checks are too.
fn expect_confirmable(blank: Blank, text: Str) {
  var books = replay_with(blank, text) else return
  printed = render(books, :unconfirmed)
  expect printed.lines().size == 2
  post_all(edit books, lines_of(printed))
  expect render(books, :unconfirmed) == ""
}

test "the unconfirmed report reads back, whatever text a journal has" (text: Text) {
  expect_confirmable(each(Blank.all), "{text}{each("", "a")}")
}

test "the unconfirmed report reads back a formula, quotes, spaces and unseen characters" {
  blank = each(Blank.all)
  for text in ["=1+1", "-7", "'a", `A "B" \n C\`, " a ", "Jose\u{301}", "李", "a\u{1f600}"] {
    expect replay_with(blank, text) is not none
    expect_confirmable(blank, text)
  }

  for c in unseen.chars { expect_confirmable(blank, "a{c}b") }
}
