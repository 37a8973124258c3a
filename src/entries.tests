// Writes each type of entry as a line of a journal, for the other tests. Amounts are given as
// they'd be typed, so that a test can give a bad one.
import json

// The fields are plain JSON. This is for an entry that the functions below can't write.
pub fn entry(kind: Str, fields: Str) -> Text { "\{\"type\":\"{kind}\",{fields}}" }

fn entry_of(kind: Str, fields: [Text]) -> Text { entry(kind, fields.join(",")) }
fn text(field: Str, value: Str) -> Text { "\"{field}\":{json.quote(value)}" }
fn number(field: Str, value: Str) -> Text { "\"{field}\":{value}" }

pub fn victim(id: Str, name: Str, kind: Str = "individual") -> Text {
  entry_of("victim", [text("id", id), text("name", name), text("kind", kind)])
}

pub fn defendant(id: Str, name: Str) -> Text {
  entry_of("defendant", [text("id", id), text("name", name)])
}

pub fn case(id: Str, date: Str) -> Text { entry_of("case", [text("id", id), text("date", date)]) }

pub fn loss(id: Str, victim: Str, amount: Str) -> Text {
  entry_of("loss", [text("id", id), text("victim", victim), number("amount", amount)])
}

pub fn order(
  case: Str,
  defendant: Str,
  loss: Str,
  limit: Str? = none,
  priority: Int? = none,
) -> Text {
  var fields: List<Text> = [text("case", case), text("defendant", defendant), text("loss", loss)]
  if limit is some(amount) { fields.push(number("limit", amount)) }
  if priority is some(place) { fields.push(number("priority", "{place}")) }
  entry_of("order", fields)
}

pub fn policy(cases: Str? = none, refunds: Str? = none) -> Text {
  var fields = List<Text>()
  if cases is some(choice) { fields.push(text("cases", choice)) }
  if refunds is some(choice) { fields.push(text("refunds", choice)) }
  entry_of("policy", fields)
}

pub fn payment(id: Str, date: Str, payer: Str, amount: Str) -> Text {
  entry_of("payment", [
    text("id", id),
    text("date", date),
    text("payer", payer),
    number("amount", amount),
  ])
}

pub fn check_run(date: Str, minimum: Str = "10.00") -> Text {
  entry_of("check_run", [text("date", date), number("minimum", minimum)])
}

pub fn confirm(check: Int, date: Str, purpose: Str, payee: Str, name: Str, amount: Str) -> Text {
  entry_of("confirm", [
    number("check", "{check}"),
    text("date", date),
    text("purpose", purpose),
    text("payee", payee),
    text("name", name),
    number("amount", amount),
  ])
}

pub fn bounce(payment: Str, date: Str) -> Text {
  entry_of("bounce", [text("payment", payment), text("date", date)])
}

pub fn void(check: Int, date: Str) -> Text {
  entry_of("void", [number("check", "{check}"), text("date", date)])
}

pub fn amend(loss: Str, amount: Str) -> Text {
  entry_of("amend", [text("loss", loss), number("amount", amount)])
}

// The role is "victim" or "defendant".
pub fn rename(role: Str, id: Str, name: Str) -> Text {
  entry_of("rename", [text(role, id), text("name", name)])
}
