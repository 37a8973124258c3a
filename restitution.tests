// These tests use only what restitution.stet gives another project.
import time

const date = time.Date { year: 2026, month: 3, day: 1 }

// Ann is a victim and Dan is a defendant, but he doesn't owe her anything yet.
fn ann_and_dan() -> Ledger {
  var books = Ledger.new()
  books.add_victim(Victim { id: "ann", name: "Ann", kind: :individual })
  books.add_defendant(Defendant { id: "dan", name: "Dan" })
  books
}

fn order_dan_to_repay_ann(edit books: Ledger) {
  books.add_case(Case { id: "C1", date })
  books.add_loss(Loss { id: "door", victim: "ann", amount: 100 })
  books.add_order(Order { case: "C1", defendant: "dan", loss: "door" })
}

test "a caller can check a value from outside, and can tell why a record is refused" {
  expect Name.of("\u{200e}") is none and PaymentId.of("") is none and Amount.of(0) is none

  payment = Payment {
    id: PaymentId.of("R1") else panic("that's an id"),
    date,
    payer: "dan",
    amount: 5,
  }

  var books = Ledger.new()
  expect books.receive(payment) fails Refusal(:unknown_defendant("dan"))
}

test "a caller can apply a refund, confirm its check and tell that an id is retyped" {
  var books = ann_and_dan()
  payment = Payment { id: "R1", date, payer: "dan", amount: 5 }
  _ = books.receive(payment)
  expect books.receive(Payment { ..payment, id: "r 1" }) fails Refusal(:duplicate_payment(earlier))
    and earlier == "R1"

  order_dan_to_repay_ann(edit books)
  books.set_refund_policy(RefundPolicy.apply)

  check = Check { number: 1, date, payee: :victim("ann"), name: "Ann", amount: 5 }
  expect books.confirm(check) fails Refusal(:unknown_check(1))
  expect books.issue_checks(date, minimum: 0) == [check]
  expect books.confirm(Check { ..check, amount: 6 }) fails Refusal(:different_check(issued))
    and issued == check
  expect books.unconfirmed() == [check]
  books.confirm(check)
  expect books.unconfirmed().is_empty()
}

test "a caller can record a bounce and a void, and read what they did" {
  later = time.Date { ..date, day: 9 }
  var books = ann_and_dan()
  payment = Payment { id: "R1", date, payer: "dan", amount: 5 }
  _ = books.receive(payment)
  _ = books.issue_checks(date, minimum: 0)

  books.bounce("R1", later)
  expect books.bounce("R1", later) fails Refusal(:already_bounced("R1"))
  expect books.receive(Payment { ..payment, id: "R2", amount: 2 })
    == [Share { payment: "R2", payer: "dan", loss: none, payee: none, amount: 2 }]
  expect books.bounces()
    == [BouncedPayment { payment, date: later, name: "Dan", mailed: 5, short: 3 }]
  expect books.summary() == Summary { received: 2, paid_out: 0, returned: 5, held: 0, short: 3 }

  expect books.voided_on(1) is none
  books.void(1, later)
  expect books.void(1, later) fails Refusal(:already_void(1))
  expect books.voided_on(1) == later and books.unconfirmed().is_empty()
  expect books.trail().map(line => line.is_bounced) == [true, false]
  expect books.held() == [Payout { payee: :defendant("dan"), name: "Dan", amount: 2 }]
}

test "a caller can tell that a payer who has nothing remaining is short" {
  var books = ann_and_dan()
  order_dan_to_repay_ann(edit books)
  _ = books.receive(Payment { id: "R1", date, payer: "dan", amount: 100 })
  _ = books.issue_checks(date, minimum: 0)

  books.bounce("R1", date)
  expect books.obligations().map(each => (each.paid, each.remaining, each.short)) == [(100, 0, 100)]
}

test "a caller can amend a loss, and can tell why an amendment is refused" {
  var books = ann_and_dan()
  order_dan_to_repay_ann(edit books)
  _ = books.receive(Payment { id: "R1", date, payer: "dan", amount: 60 })

  books.amend_loss("door", 150)
  expect books.amend_loss("window", 150) fails Refusal(:unknown_loss("window"))
  expect books.amend_loss("door", 59) fails Refusal(:below_collected("door", collected))
    and collected == 60
  expect books.obligations().map(each => (each.limit, each.remaining)) == [(150, 90)]
}

test "a caller can rename a payee, and can tell why a rename is refused" {
  var books = ann_and_dan()
  books.add_victim(Victim { id: "bo", name: "Bo", kind: :individual })
  books.add_loss(Loss { id: "door", victim: "ann", amount: 100 })
  books.add_loss(Loss { id: "bike", victim: "bo", amount: 100 })
  books.add_loss(Loss { id: "window", victim: "ann", amount: 100 })

  books.rename(:victim("ann"), "Ann Brandt")
  expect books.rename(:defendant("ann"), "Ann Berg") fails Refusal(:unknown_defendant("ann"))
  books.add_loss(Loss { id: "gate", victim: "ann", amount: 100 })
  expect books.losses().map((_, loss) => loss.victim.name).join(", ")
    == "Ann Brandt, Bo, Ann Brandt, Ann Brandt"
}
