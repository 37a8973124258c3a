// Edits the demo's journal after its checks were mailed and confirmed. Whatever the edit is, the
// journal is accepted just when it still gives those checks.
import ./journal
import ./ledger { Ledger }
import ./reports

const burglary: [u8] = embed "../demo/burglary.jsonl"

// Returns the rows of the checks report, or none if the journal is refused.
fn checks_of(text: Str) -> List<Text>? {
  var books = Ledger.new()
  for line in text.lines() {
    if not line.is_empty() {
      journal.post(edit books, journal.parse(line)) catch _ { return none }
    }
  }

  copy reports.render(books, :checks).lines()[1..].map(row => Text(row))
}

fn confirmation(row: Str) -> Text {
  [check, date, purpose, payee, name, amount, _] = row.split(',').list() else panic("seven columns")
  fields = "'check':{check},'date':'{date}','purpose':'{purpose}','payee':'{payee}','name':'{name}'"
  "\{'type':'confirm',{fields},'amount':{amount}}".replace("'", `"`)
}

fn expect_mailed_checks_guarded(edited: Str) {
  mailed = checks_of(burglary.utf8_lossy()) else panic("the demo is accepted")
  now = checks_of(edited) else return
  for at, row in mailed {
    expect checks_of("{edited}\n{confirmation(row)}") == if now.get(at) == row { now } else { none }
  }
}

test "deleting, repeating or moving a line can't change a confirmed check" (from: u8, to: u8?) {
  var lines = burglary.utf8_lossy().lines().map(line => Text(line))
  at = Int(from) % lines.size
  line = if each(false, true) { lines.remove(at) } else { copy lines[at] }
  if to is some(place) { lines.insert(Int(place) % (lines.size + 1), line) }
  expect_mailed_checks_guarded(lines.join("\n"))
}

test "retyping a digit can't change a confirmed check" {
  var edited = copy burglary
  at = each(0..burglary.size)
  if not edited[at].is_digit() { return }
  edited[at] = each('0', '1', '9')
  expect_mailed_checks_guarded(edited.utf8_lossy())
}

test "changing who someone is can't change a confirmed check" {
  (was, now) = each(
    (`"bo"`, `"bob"`),
    (`"eve"`, `"Eve"`),
    ("Bo Brandt", "Bo  Brandt"),
    ("Eve Eng", "EVE ENG"),
    ("Dan Dole", "Dan Doyle"),
    (`"victim":"bo"`, `"victim":"ann"`),
    (`"payer":"eve"`, `"payer":"dan"`),
    ("insurer", "individual"),
  )
  expect_mailed_checks_guarded(burglary.utf8_lossy().replace(was, now))
}
