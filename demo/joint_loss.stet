// Dan and Eve owe Ann 100.00 together, Eve only up to 40.00. Dan pays most of it first.
import restitution { Case, Defendant, Ledger, Loss, Order, Payment, Victim }
import time

fn main() {
  date = time.Date { year: 2026, month: 3, day: 2 }
  var books = Ledger.new()
  books.add_victim(Victim { id: "ann", name: "Ann", kind: :individual })
  books.add_defendant(Defendant { id: "dan", name: "Dan" })
  books.add_defendant(Defendant { id: "eve", name: "Eve" })
  books.add_case(Case { id: "CR-1", date })
  books.add_loss(Loss { id: "door", victim: "ann", amount: 100 })
  books.add_order(Order { case: "CR-1", defendant: "dan", loss: "door" })
  books.add_order(Order { case: "CR-1", defendant: "eve", loss: "door", limit: 40 })

  _ = books.receive(Payment { id: "R1", date, payer: "dan", amount: 90 })
  _ = books.receive(Payment { id: "R2", date, payer: "eve", amount: 40 })
  for check in books.issue_checks(date, minimum: 10) {
    Console.print("check {check.number}: {check.amount} to {check.name}")
  }
}
