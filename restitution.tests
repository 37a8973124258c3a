import time

test "a caller can check a value from outside, and can tell why a record is refused" {
  expect Name.of("\u{200e}") is none and PaymentId.of("") is none and Amount.of(0) is none

  payment = Payment {
    id: PaymentId.of("R1") else panic("that's an id"),
    date: time.Date { year: 2026, month: 3, day: 1 },
    payer: "dan",
    amount: 5,
  }

  var books = Ledger.new()
  expect books.receive(payment) fails Refusal(:unknown_defendant("dan"))
}

test "a caller can apply a refund, confirm its check and tell that an id is retyped" {
  date = time.Date { year: 2026, month: 3, day: 1 }
  var books = Ledger.new()
  books.add_victim(Victim { id: "ann", name: "Ann", kind: :individual })
  books.add_defendant(Defendant { id: "dan", name: "Dan" })
  payment = Payment { id: "R1", date, payer: "dan", amount: 5 }
  _ = books.receive(payment)
  expect books.receive(Payment { ..payment, id: "r 1" }) fails Refusal(:duplicate_payment(earlier))
    and earlier == "R1"

  books.add_case(Case { id: "C1", date })
  books.add_loss(Loss { id: "door", victim: "ann", amount: 100 })
  books.add_order(Order { case: "C1", defendant: "dan", loss: "door" })
  books.set_refund_policy(RefundPolicy.apply)

  check = Check { number: 1, date, payee: :victim("ann"), name: "Ann", amount: 5 }
  expect books.confirm(check) fails Refusal(:unknown_check(1))
  expect books.issue_checks(date, minimum: 0) == [check]
  expect books.confirm(Check { ..check, amount: 6 }) fails Refusal(:different_check(issued))
    and issued == check
  expect books.unconfirmed() == [check]
  books.confirm(check)
  expect books.unconfirmed().is_empty()
}
