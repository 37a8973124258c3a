import time

const today = time.Date { year: 2026, month: 3, day: 1 }

// Dan and Eve owe Ann's 100.00 together, Eve only up to 40.00. Dan alone owes the insurer 50.00.
fn burglary() -> Docket {
  var docket = Docket.new()
  docket.add_victim(Victim { id: "ann", name: "Ann", kind: :individual })
  docket.add_victim(Victim { id: "mutual", name: "Mutual", kind: :insurer })
  docket.add_defendant(Defendant { id: "dan", name: "Dan" })
  docket.add_defendant(Defendant { id: "eve", name: "Eve" })
  docket.add_case(Case { id: "C1", date: today })
  docket.add_loss(Loss { id: "claim", victim: "mutual", amount: 50 })
  docket.add_loss(Loss { id: "door", victim: "ann", amount: 100 })
  docket.add_order(Order { case: "C1", defendant: "dan", loss: "claim" })
  docket.add_order(Order { case: "C1", defendant: "dan", loss: "door", limit: 500 })
  docket.add_order(Order { case: "C1", defendant: "eve", loss: "door", limit: 40 })
  docket
}

fn Docket.owing(self) -> Text {
  @obligations(_ => 0).map(each => "{each.defendant} {each.loss} {each.remaining}").join(", ")
}

test "a defendant owes the smaller of their limit and the loss" {
  expect burglary().owing() == "dan claim 50.00, dan door 100.00, eve door 40.00"
}

test "an obligation gives the limit as ordered, even above the loss, or else the whole loss" {
  var docket = burglary()
  expect docket.obligations(_ => 0).map(each => each.limit) == [50, 500, 40]

  // The whole loss isn't just what's left of it when the order is made.
  expect docket.pay("dan", 120) == "claim 20.00, door 100.00"
  docket.add_order(Order { case: "C1", defendant: "eve", loss: "claim" })
  expect docket.obligations(_ => 0).map(each => each.limit) == [50, 500, 40, 50]
  expect docket.obligations(_ => 0).map(each => each.remaining) == [30, 0, 0, 30]
}

test "nothing is recorded twice" {
  var docket = burglary()
  expect docket.add_victim(Victim { id: "ann", name: "A", kind: :insurer }) fails :duplicate_victim(
    _
  )
  expect docket.add_defendant(Defendant { id: "dan", name: "D" }) fails :duplicate_defendant(_)
  expect docket.add_case(Case { id: "C1", date: today }) fails :duplicate_case(_)
  expect docket.add_loss(Loss { id: "door", victim: "ann", amount: 1 }) fails :duplicate_loss(_)
  expect docket.add_order(Order {
    case: "C1",
    defendant: "eve",
    loss: "door",
  }) fails :duplicate_order(_, _)

  expect docket == burglary()
}

test "a record can only name what's already recorded" {
  var docket = burglary()
  order = Order { case: "C1", defendant: "eve", loss: "claim" }
  expect docket.add_loss(Loss { id: "car", victim: "x", amount: 1 }) fails :unknown_victim(_)
  expect docket.add_order(Order { ..order, case: "x" }) fails :unknown_case(_)
  expect docket.add_order(Order { ..order, defendant: "x" }) fails :unknown_defendant(_)
  expect docket.add_order(Order { ..order, loss: "x" }) fails :unknown_loss(_)
  expect docket == burglary()
}

fn Docket.pay(edit self, payer: DefendantId, amount: Amount) -> Text {
  shares = @credit_payment(Payment { id: "R", date: today, payer, amount }, :oldest_first)
  shares.map(share => "{share.loss else "refund"} {share.amount}").join(", ")
}

test "a payment on a joint loss reduces it for the codefendant" {
  var docket = burglary()
  expect docket.pay("dan", 60) == "door 60.00"
  expect docket.owing() == "dan claim 50.00, dan door 40.00, eve door 40.00"
  expect docket.pay("dan", 15) == "door 15.00"
  expect docket.owing() == "dan claim 50.00, dan door 25.00, eve door 25.00"
  expect docket.pay("eve", 40) == "door 25.00, refund 15.00"
}

test "a payer stops at their limit, though the victim is still owed" {
  var docket = burglary()
  expect docket.pay("eve", 40.01) == "door 40.00, refund 0.01"
  expect docket.pay("eve", 5) == "refund 5.00"
  expect docket.owing() == "dan claim 50.00, dan door 60.00, eve door 0.00"
}

test "the insurer is paid once the individual is whole, whoever made her so" {
  var docket = burglary()
  expect docket.pay("dan", 60) == "door 60.00"
  expect docket.pay("eve", 40) == "door 40.00"
  expect docket.pay("dan", 10) == "claim 10.00"
}
