// Edits the demo's journal after its checks were mailed and confirmed. Whatever the edit is, the
// journal is accepted just when it still gives those checks.
import ./entries { confirm }
import ./journals { demo, lines_of, replay, rows }

// Returns the rows of the checks report, or none if the journal is refused.
fn checks_of(lines: [Text]) -> List<Text>? {
  books = replay(lines) catch _ { return none }
  lines_of(rows(books, :checks))
}

fn confirmation(row: Str) -> Text {
  [check, date, purpose, payee, name, amount, _] = row.split(',').list() else panic("seven columns")
  confirm(check.to_int() else panic("a check has a number"), date, purpose, payee, name, amount)
}

fn expect_mailed_checks_guarded(edited: [Text]) {
  mailed = checks_of(lines_of(demo)) else panic("the demo is accepted")
  now = checks_of(edited) else return
  for at, row in mailed {
    expect checks_of(edited + [confirmation(row)]) == if now.get(at) == row { now } else { none }
  }
}

test "deleting, repeating or moving a line can't change a confirmed check" (from: u8, to: u8?) {
  var lines = lines_of(demo)
  at = Int(from) % lines.size
  line = if each(false, true) { lines.remove(at) } else { copy lines[at] }
  if to is some(place) { lines.insert(Int(place) % (lines.size + 1), line) }
  expect_mailed_checks_guarded(lines)
}

test "retyping a digit can't change a confirmed check" {
  var edited = copy demo
  at = each(0..demo.size)
  if not edited[at].is_digit() { return }
  edited[at] = each('0', '1', '9')
  expect_mailed_checks_guarded(lines_of(edited))
}

test "changing who someone is can't change a confirmed check" {
  (was, now) = each(
    (`"bo"`, `"bob"`),
    (`"eve"`, `"Eve"`),
    ("Bo Brandt", "Bo  Brandt"),
    ("Eve Eng", "EVE ENG"),
    ("Dan Dole", "Dan Doyle"),
    (`"victim":"bo"`, `"victim":"ann"`),
    (`"payer":"eve"`, `"payer":"dan"`),
    ("insurer", "individual"),
  )
  expect_mailed_checks_guarded(lines_of(demo.replace(was, now)))
}
