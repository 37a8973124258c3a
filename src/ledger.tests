import time
import ./money { Amount }
import ./records { DefendantId }

const today = time.Date { year: 2026, month: 3, day: 1 }

// Dan owes Bo 300.00 in a recent case. In an older one he owes Ann 100.00, along with Eve, who was
// sentenced separately and has a limit of 40.00.
fn county() -> Ledger {
  var ledger = Ledger.new()
  ledger.add_victim(Victim { id: "ann", name: "Ann", kind: :individual })
  ledger.add_victim(Victim { id: "bo", name: "Bo", kind: :individual })
  ledger.add_defendant(Defendant { id: "dan", name: "Dan" })
  ledger.add_defendant(Defendant { id: "eve", name: "Eve" })
  ledger.add_case(Case { id: "recent", date: today })
  ledger.add_case(Case { id: "older", date: time.Date { year: 2019, month: 1, day: 1 } })
  ledger.add_case(Case { id: "eve's", date: today })
  ledger.add_loss(Loss { id: "bike", victim: "bo", amount: 300 })
  ledger.add_loss(Loss { id: "door", victim: "ann", amount: 100 })
  ledger.add_order(Order { case: "recent", defendant: "dan", loss: "bike" })
  ledger.add_order(Order { case: "older", defendant: "dan", loss: "door" })
  ledger.add_order(Order { case: "eve's", defendant: "eve", loss: "door", limit: 40 })
  ledger
}

fn Ledger.pay(edit self, id: PaymentId, payer: DefendantId, amount: Amount) {
  _ = @receive(Payment { id, date: today, payer, amount })
}

fn Ledger.holding(self) -> Text { @held().map(each => "{each.name} {each.amount}").join(", ") }

test "the oldest case is paid first" {
  var ledger = county()
  ledger.pay("R1", "dan", 120)
  expect ledger.holding() == "Bo 20.00, Ann 100.00"
}

test "cases that are paid together share in proportion" {
  var ledger = county()
  ledger.set_case_order(:together)
  ledger.pay("R1", "dan", 120)
  expect ledger.holding() == "Bo 90.00, Ann 30.00"
}

test "a loss that's ordered in two cases is collected once" {
  var ledger = county()
  ledger.pay("R1", "dan", 90)
  ledger.pay("R2", "eve", 40)
  expect ledger.holding() == "Ann 100.00, Eve 30.00"
  expect ledger.obligations().map(each => each.remaining) == [300, 0, 0]
}

test "a payment is refused if it's repeated, from a stranger or too large to count" {
  var ledger = county()
  ledger.pay("R1", "eve", 1)
  expect ledger.pay("R1", "eve", 1) fails :duplicate_payment(_)
  expect ledger.pay("R2", "ann", 1) fails :unknown_defendant(_)
  expect ledger.pay("R2", "eve", 92_233_720_368_547_757.08) fails :total_too_large
  expect ledger.holding() == "Ann 1.00"

  ledger.pay("R2", "eve", 92_233_720_368_547_757.07)
  expect ledger.holding() == "Ann 40.00, Eve 92233720368547718.07"
}

fn Ledger.mail_from(edit self, minimum: Balance) -> Text {
  @issue_checks(today, minimum).map(check => "{check.name} {check.amount}").join(", ")
}

test "an amount is held until it reaches the minimum" {
  var ledger = county()
  ledger.pay("R1", "dan", 9.99)
  expect ledger.mail_from(10) == "" and ledger.holding() == "Ann 9.99"
  ledger.pay("R2", "eve", 0.01)
  expect ledger.mail_from(10) == "Ann 10.00" and ledger.holding() == ""
}

test "a victim's last cent and a small refund are mailed" {
  var ledger = county()
  ledger.pay("R1", "dan", 99.99)
  expect ledger.mail_from(10) == "Ann 99.99"
  ledger.pay("R2", "eve", 1)
  expect ledger.mail_from(10) == "Ann 0.01, Eve 0.99"
}

test "a small amount is mailed once everyone is at their limit, though the loss isn't repaid" {
  var ledger = county()
  ledger.add_victim(Victim { id: "shop", name: "Shop", kind: :business })
  ledger.add_loss(Loss { id: "till", victim: "shop", amount: 500 })
  ledger.add_order(Order { case: "eve's", defendant: "eve", loss: "till", limit: 5 })
  ledger.pay("R1", "eve", 44)
  expect ledger.mail_from(10) == "Ann 40.00"
  ledger.pay("R2", "eve", 1)
  expect ledger.mail_from(10) == "Shop 5.00"
}

test "a small amount is held while anyone owes its victim anything, on any loss" {
  var ledger = county()
  ledger.pay("R1", "dan", 100)
  ledger.add_loss(Loss { id: "window", victim: "ann", amount: 0.01 })
  ledger.add_loss(Loss { id: "never ordered", victim: "ann", amount: 50 })
  ledger.add_order(Order { case: "eve's", defendant: "eve", loss: "window" })
  expect ledger.mail_from(500) == "" and ledger.holding() == "Ann 100.00"
  ledger.pay("R2", "eve", 0.01)
  expect ledger.mail_from(500) == "Ann 100.01"
}

test "the trail and the summary say where every cent is" {
  var ledger = county()
  ledger.pay("R1", "eve", 45)
  ledger.pay("R2", "dan", 62)
  expect ledger.summary() == Summary { received: 107, paid_out: 0, returned: 0, held: 107 }

  expect ledger.mail_from(10) == "Ann 100.00, Eve 5.00"
  expect ledger.summary() == Summary { received: 107, paid_out: 100, returned: 5, held: 2 }
  expect ledger.losses().values().map(loss => loss.collected) == [2, 100]

  trail = ledger.trail()
  expect trail
      .map(line => "{line.share.payment} {line.name else "repayment"} {line.share.amount}")
      .join(", ")
    == "R1 Ann 40.00, R1 Eve 5.00, R2 Bo 2.00, R2 Ann 60.00"
  expect trail.map(line => line.mailed?.check_number) == [1, 2, none, 1]
}

fn Ledger.traced(self) -> Text {
  @trail()
    .map(line => "{line.share.payment} {line.name else "repayment"} {line.share.amount}")
    .join(", ")
}

// Eve has paid 45.00, of which 5.00 is waiting to go back, and then she's ordered to repay the
// bike.
fn refund_then_order(limit: Amount) -> Ledger {
  var ledger = county()
  ledger.pay("R1", "eve", 45)
  ledger.add_order(Order { case: "eve's", defendant: "eve", loss: "bike", limit })
  ledger
}

test "a waiting refund is mailed, unless the policy is to apply it" {
  var ledger = refund_then_order(limit: 100)
  if each(false, true) {
    ledger.set_refund_policy(:apply)
    ledger.set_refund_policy(:mail)
  }

  expect ledger.mail_from(10) == "Ann 40.00, Eve 5.00"

  // Once it's mailed, it's too late.
  ledger.set_refund_policy(:apply)
  expect ledger.mail_from(0) == "" and ledger.traced() == "R1 Ann 40.00, R1 Eve 5.00"
}

test "a refund that's applied is held or mailed like any other money" {
  var ledger = refund_then_order(limit: 100)
  ledger.set_refund_policy(:apply)
  expect ledger.holding() == "Ann 40.00, Eve 5.00"
  expect ledger.mail_from(10) == "Ann 40.00" and ledger.holding() == "Bo 5.00"
  expect ledger.summary() == Summary { received: 45, paid_out: 40, returned: 0, held: 5 }
}

test "a refund is applied up to the payer's limit, and the rest goes back" {
  var ledger = refund_then_order(limit: 4.99)
  ledger.set_refund_policy(:apply)
  expect ledger.mail_from(0) == "Ann 40.00, Bo 4.99, Eve 0.01"
}

test "a refund that stays is held from its own line, and not from one that was applied" {
  var ledger = county()
  ledger.add_defendant(Defendant { id: "fay", name: "Fay" })
  ledger.set_refund_policy(:apply)
  ledger.pay("R1", "fay", 3)
  ledger.pay("R2", "dan", 7)
  ledger.pay("R3", "fay", 4)
  ledger.add_order(Order { case: "recent", defendant: "fay", loss: "bike", limit: 3 })
  expect ledger.mail_from(0) == "Ann 7.00, Fay 4.00, Bo 3.00"
  expect ledger.traced() == "R2 Ann 7.00, R3 Fay 4.00, R1 Bo 3.00"
}

test "a refund stays if a codefendant's refund has just cleared the debt" {
  var ledger = county()
  ledger.set_refund_policy(:apply)
  ledger.pay("R1", "eve", 45)
  ledger.pay("R2", "dan", 362)
  ledger.add_loss(Loss { id: "window", victim: "bo", amount: 5 })
  ledger.add_order(Order { case: "recent", defendant: "dan", loss: "window" })
  ledger.add_order(Order { case: "recent", defendant: "eve", loss: "window" })
  expect ledger.mail_from(10) == "Ann 100.00, Bo 305.00, Dan 2.00"
  expect ledger.traced() == "R1 Ann 40.00, R2 Bo 300.00, R2 Ann 60.00, R2 Dan 2.00, R1 Bo 5.00"
}

test "a bounced payment still counts toward the most that payments can add up to" {
  var ledger = county()
  ledger.pay("R1", "eve", max_usd)
  _ = ledger.mail_from(0)
  ledger.bounce("R1", today)
  expect ledger.pay("R2", "dan", 0.01) fails :total_too_large
  expect ledger.summary().short == max_usd and ledger.bounces()[0].short == max_usd
}

test "payers are settled in the order of a void check's lines, and not of their bounces" {
  var ledger = county()
  ledger.pay("R1", "eve", 40)
  ledger.pay("R2", "dan", 60)
  expect ledger.mail_from(0) == "Ann 100.00"
  ledger.bounce("R2", today)
  ledger.bounce("R1", today)
  ledger.pay("R3", "dan", 90)
  ledger.pay("R4", "eve", 40)

  // Eve goes first, so Dan finds only 60.00 of the door left to pay.
  ledger.void(1, today)
  expect ledger.traced() == "R1 Ann 40.00, R2 Ann 60.00, R4 Ann 40.00, R3 Bo 30.00, R3 Ann 60.00"
}

test "an order with no limit follows its amended loss, and one with a limit keeps it" {
  var ledger = county()
  ledger.add_order(Order { case: "eve's", defendant: "eve", loss: "bike", limit: 300 })
  ledger.amend_loss("bike", max_usd)
  ledger.amend_loss("door", 25)
  expect ledger.obligations().map(each => each.limit) == [max_usd, 25, 40, 300]
  expect ledger.obligations().map(each => each.remaining) == [max_usd, 25, 25, 300]
}

test "a loss can be lowered to what's collected on it, mailed or not, and no further" {
  var ledger = county()
  ledger.pay("R1", "dan", 30)
  if each(false, true) { expect ledger.mail_from(0) == "Ann 30.00" }
  ledger.pay("R2", "eve", 20)

  before = ledger
  expect ledger.amend_loss("door", 49.99) fails :below_collected(id, collected)
    and id == "door"
    and collected == 50
  expect ledger == before

  ledger.amend_loss("door", 50)
  expect ledger.obligations().map(each => each.remaining) == [300, 0, 0]
}

test "a small amount is mailed if an amendment ends the debt, and waits if one reopens it" {
  var ledger = county()
  ledger.pay("R1", "dan", 5)
  ledger.amend_loss("door", 5)
  ledger.amend_loss("door", 5.01)
  expect ledger.mail_from(10) == ""
  ledger.amend_loss("door", 5)
  expect ledger.mail_from(10) == "Ann 5.00"
}

test "a void settles its payers under the court's policy for cases" {
  (cases, holding) = each(
    (CaseOrder.oldest_first, "Bo 20.00, Ann 100.00"),
    (CaseOrder.together, "Bo 93.68, Ann 26.32"),  // Bo keeps 20.00, and 100.00 is shared.
  )
  var ledger = county()
  ledger.pay("R1", "dan", 100)
  expect ledger.mail_from(0) == "Ann 100.00"
  ledger.bounce("R1", today)
  ledger.pay("R2", "dan", 120)

  ledger.set_case_order(cases)
  ledger.void(1, today)
  expect ledger.holding() == holding
}
