// A journal is the clerk's record, with one entry in JSON on each line. Replaying it rebuilds the
// ledger, with the same checks each time.
import json { Json }
import time
import ./ledger { Ledger }
import ./money { Amount, Balance }
import ./priority { CaseOrder, RefundPolicy }
import ./records {
  Case, Check, Defendant, DefendantId, Loss, LossId, Name, Order, Payee, Payment, PaymentId,
  Purpose, Victim, VictimId,
}

// The policy and the minimum check are entries and not settings, so that a new value can't change
// what a replay makes of earlier payments.
pub type Entry =
  | victim(Victim)
  | defendant(Defendant)
  | case(Case)
  | loss(Loss)
  | order(Order)
  | policy(Policy)
  | payment(Payment)
  | check_run(CheckRun)
  | confirm(Confirmation)
  | bounce(Bounce)
  | void(Void)
  | amend(Amendment)
  | rename(Rename)

// What's left out stays as it was.
pub data Policy { cases: CaseOrder? = none, refunds: RefundPolicy? = none }
  where @cases is not none or @refunds is not none, "a policy needs cases, refunds or both"

pub data CheckRun { date: time.Date, minimum: Balance }
pub data Bounce { payment: PaymentId, date: time.Date }
pub data Void { check: Int, date: time.Date }

// The amount is the loss's new total, and not what remains of it.
pub data Amendment { loss: LossId, amount: Amount }

pub data Rename { victim: VictimId? = none, defendant: DefendantId? = none, name: Name }
  where (@victim is none) != (@defendant is none),
    "a rename needs exactly one of victim and defendant"

fn Rename.payee(self) -> Payee {
  claim match result {
    :victim(id) => @victim == id
    :defendant(id) => @defendant == id
  }

  if @victim is some(id) { return :victim(id) }
  :defendant(@defendant else panic("a rename has a victim or a defendant"))
}

// A check as the clerk mailed it, with the columns of the checks report.
pub data Confirmation {
  check: Int,
  date: time.Date,
  purpose: Purpose,
  payee: Name,
  name: Name,
  amount: Amount,
}

fn Confirmation.as_check(self) -> Check {
  claim result.number == @check and result.date == @date and result.amount == @amount
  claim result.payee.purpose() == @purpose and result.payee.id() == @payee and result.name == @name

  payee: Payee = match @purpose {
    :restitution => :victim(VictimId(@payee))
    :refund => :defendant(DefendantId(@payee))
  }

  Check { number: @check, date: @date, payee, name: @name, amount: @amount }
}

pub Entry is Json { tag = :member("type") }

// An unknown field is an error, since a misspelled "limit" would otherwise remove that limit.
pub fn parse(line: [u8]) -> Entry { json.decode_strict<Entry>(line) }

// Returns the entry that confirms a check, as a line of a journal without its line break.
pub fn confirmation_line(check: Check) -> Text {
  claim json.try_decode<Entry>(result) is some(:confirm(read_back))
    and read_back.as_check() == check

  json.encode(Entry.confirm(Confirmation {
    check: check.number,
    date: check.date,
    purpose: check.payee.purpose(),
    payee: check.payee.id(),
    name: check.name,
    amount: check.amount,
  }))
}

pub fn post(edit books: Ledger, entry: Entry) {
  // No call that changes a ledger can stop halfway, with a payment credited but held for nobody.
  claim never panics

  // No entry is dropped or altered on its way to the ledger, and no refusal is hidden.
  claim succeeds == match entry {
    :victim(given) => Ledger.add_victim(victim: given) returned _
    :defendant(given) => Ledger.add_defendant(defendant: given) returned _
    :case(given) => Ledger.add_case(case: given) returned _
    :loss(given) => Ledger.add_loss(loss: given) returned _
    :order(given) => Ledger.add_order(order: given) returned _
    :policy(given) => (if given.cases is some(cases) {
      Ledger.set_case_order(cases: cases) returned _
    } else {
      Ledger.set_case_order never called
    })
      and (if given.refunds is some(refunds) {
        Ledger.set_refund_policy(refunds: refunds) returned _
      } else {
        Ledger.set_refund_policy never called
      })
    :payment(given) => Ledger.receive(payment: given) returned _
    :check_run(given) => Ledger.issue_checks(date: given.date, minimum: given.minimum) returned _
    :confirm(given) => Ledger.confirm(check: given.as_check()) returned _
    :bounce(given) => Ledger.bounce(id: given.payment, date: given.date) returned _
    :void(given) => Ledger.void(number: given.check, date: given.date) returned _
    :amend(given) => Ledger.amend_loss(id: given.loss, amount: given.amount) returned _
    :rename(given) => Ledger.rename(payee: given.payee(), name: given.name) returned _
  }

  match entry {
    :victim(victim) => books.add_victim(victim)
    :defendant(defendant) => books.add_defendant(defendant)
    :case(case) => books.add_case(case)
    :loss(loss) => books.add_loss(loss)
    :order(order) => books.add_order(order)
    :policy(policy) => {
      if policy.cases is some(cases) { books.set_case_order(cases) }
      if policy.refunds is some(refunds) { books.set_refund_policy(refunds) }
    }
    :payment(payment) => _ = books.receive(payment)
    :check_run(run) => _ = books.issue_checks(run.date, run.minimum)
    :confirm(confirmation) => books.confirm(confirmation.as_check())
    :bounce(bounce) => books.bounce(bounce.payment, bounce.date)
    :void(void) => books.void(void.check, void.date)
    :amend(amendment) => books.amend_loss(amendment.loss, amendment.amount)
    :rename(rename) => books.rename(rename.payee(), rename.name)
  }
}
