import ./entries { entry, payment }

test "an order has no limit and the first priority unless it says otherwise" {
  expect parse(`{"type":"order","case":"C1","defendant":"dan","loss":"door"}`)
    == :order(Order { case: "C1", defendant: "dan", loss: "door", limit: none, priority: 1 })
}

test "a misspelled limit is refused" {
  line = `{"type":"order","case":"C1","defendant":"dan","loss":"door","limt":5}`
  expect parse(line) fails json.Error { path: "limt", .. }
}

test "an order's terms are refused if they're out of range or given twice" {
  (terms, field) = each(
    (`"limit":0`, "limit"),
    (`"limit":5,"limit":500`, "limit"),
    (`"priority":0`, "priority"),
    (`"priority":1.5`, "priority"),
  )
  line = entry("order", `"case":"C1","defendant":"dan","loss":"door",` + terms)
  expect parse(line) fails error and error.path == field
}

test "an amount is read exactly, even where a float would lose a cent" {
  expect parse(payment("R1", "2026-03-01", "dan", "90071992547409.93")) is :payment(read_back)
    and read_back.amount.units == 9_007_199_254_740_993
}

test "an amount is a positive whole number of cents" {
  expect parse(payment("R1", "2026-03-01", "dan", "0.01")) is :payment(read_back)
    and read_back.amount == 0.01
  amount = each("0", "-5", "1.005", "1e30", "null")
  expect parse(payment("R1", "2026-03-01", "dan", amount)) fails json.Error { path: "amount", .. }
}

test "names, kinds, dates and minimums are checked" {
  expect parse(`{"type":"defendant","id":"d","name":" "}`) fails json.Error { path: "name", .. }
  expect parse(`{"type":"victim","id":"v","name":"V"}`) fails json.Error { path: "kind", .. }
  expect parse(`{"type":"check_run","date":"2026-02-30","minimum":1}`) fails json.Error {
    path: "date",
    ..,
  }

  expect parse(`{"type":"check_run","date":"2026-02-28","minimum":-1}`) fails json.Error {
    path: "minimum",
    ..,
  }
}

test "a policy needs cases, refunds or both" {
  expect parse(`{"type":"policy","refunds":"mail"}`) == :policy(Policy { refunds: :mail })
  expect parse(`{"type":"policy","refunds":"keep"}`) fails json.Error { path: "refunds", .. }
  expect parse(each(`{"type":"policy"}`, `{"type":"policy","cases":null}`)) fails error
    and "{error}".contains("a policy needs cases, refunds or both")
}

test "a confirmation needs every field" {
  var fields: List<Text> = [
    `"check":3`,
    `"date":"2026-04-30"`,
    `"purpose":"refund"`,
    `"payee":"bo"`,
    `"name":"Bo"`,
    `"amount":1`,
  ]
  expect parse(entry("confirm", fields.join(","))) is :confirm(_)

  missing = fields.remove(each(0..6))
  expect parse(entry("confirm", fields.join(","))) fails error
    and missing.starts_with("\"{error.path}\"")
}

test "an amendment needs a loss, and an amount that a loss could have" {
  (fields, field) = each(
    (`"amount":5`, "loss"),
    (`"loss":"door"`, "amount"),
    (`"loss":"door","amount":null`, "amount"),
    (`"loss":"door","amount":-5`, "amount"),
    (`"loss":"door","amount":1.005`, "amount"),
    (`"loss":"door","amount":1e30`, "amount"),
    (`"loss":"door","amount":5,"limit":5`, "limit"),
  )
  expect parse(entry("amend", fields)) fails error and error.path == field
}

test "an entry that a program writes reads back" (written: Entry) {
  expect parse(json.encode(written)) == written
}
