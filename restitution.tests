import time

test "a caller can check a value from outside, and can tell why a record is refused" {
  expect Name.of("\u{200e}") is none and PaymentId.of("") is none and Amount.of(0) is none

  payment = Payment {
    id: PaymentId.of("R1") else panic("that's an id"),
    date: time.Date { year: 2026, month: 3, day: 1 },
    payer: "dan",
    amount: 5,
  }

  var books = Ledger.new()
  expect books.receive(payment) fails Refusal(:unknown_defendant("dan"))
}
