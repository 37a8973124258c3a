// A Ledger takes the court's orders and the payments, and gives checks, remaining obligations and
// the trail between them. It does no input or output.
part guarantees, refunds

import time
import ./docket { Docket, LossAccount, Obligation }
import ./money { Balance, Usd, max_usd }
import ./priority { CaseOrder, RefundPolicy }
import ./records {
  Case, Check, Defendant, DefendantId, Loss, LossId, Name, Order, Payee, Payment, PaymentId,
  Refusal, Share, Victim, VictimId,
}
import ./spellings { id_key }
import ./totals { allotted_to, collected_on, drawn_from, paid_on }
import ./trust {
  Mailing, Payout, Trust, keeps_amounts, keeps_checks, mailed_to, mailed_to_defendants,
  mailed_to_victims, payable_to, set_aside_for,
}

pub type Ledger {
  case_order: CaseOrder = :oldest_first,
  refund_policy: RefundPolicy = :mail,
  docket: Docket,
  trust: Trust,
  payments: Map<Text, Payment> = Map(),  // By the keys of their ids.
  received: Balance = 0,
  confirmed: Set<Int> = Set(),  // The numbers of the checks that the clerk has confirmed.
}
  // What the docket counts against each loss and limit is the money that went to that victim.
  claim @docket.agrees_with(@trust.shares())
  claim every share in @trust.shares() { @docket.has_right_payee(share) }

  // A check is made out to its payee's own name, and a share is credited to whoever paid it.
  claim every payout in @trust.payouts { @docket.name_of(payout.payee) == payout.name }
  claim every share in @trust.shares() { @payment(share.payment)?.payer == share.payer }

  // Every cent of every payment is in a share, and so in a payout that's held or mailed.
  claim every id: PaymentId {
    drawn_from(@trust.shares(), id) == (@payment(id)?.amount else 0)
  }
  claim @received == @payments.values().sum(payment => payment.amount)
  claim @received == @trust.payouts.sum(payout => payout.amount)

  claim every _, payment in @payments { @docket.has_defendant(payment.payer) }

  // Each payment has its own key, so no receipt is another one retyped.
  claim every key, payment in @payments { id_key(Str(payment.id)) == key }

  // No refund waits through a check run.
  claim every i, deposit in @trust.deposits {
    if i < @trust.recent_from and deposit.share.loss is none {
      @trust.payouts.get(deposit.payout)?.mailed is not none
    }
  }

  claim every number in @confirmed { 1 <= number <= @trust.last_check_number }

  claim every method {
    if fails { identical(self, old self) }
  }
  claim every method { @docket.keeps_terms_of((old self).docket) }
  claim every method { keeps_checks((old self).trust.payouts, @trust.payouts) }

  // Only the court changes its policy, and only a payment or a check run moves money.
  claim every method except [set_case_order] { @case_order == old @case_order }
  claim every method except [set_refund_policy] { @refund_policy == old @refund_policy }
  claim every method except [receive] { identical(@payments, old @payments) }
  claim every method except [receive, issue_checks, apply_refunds] { identical(@trust, old @trust) }
  claim every method except [confirm] { identical(@confirmed, old @confirmed) }
  claim every method except [issue_checks] {
    @trust.last_check_number == old @trust.last_check_number
  }

// The payment that has exactly this id.
spec fn Ledger.payment(self, id: PaymentId) -> Payment? {
  payment = try @payments.get(id_key(Str(id)))
  if payment.id == id { payment } else { none }
}

// Follows one share from its payment to its check. `mailed` is none while the share is held.
pub data TrailLine { share: Share, received_on: time.Date, name: Name, mailed: Mailing? }

// A refund counts as held until its check is issued.
pub data Summary { received: Usd, paid_out: Usd, returned: Usd, held: Usd }

pub fn Ledger.new() -> Ledger {
  claim result.docket.is_blank() and result.received == 0 and result.case_order == :oldest_first
  claim result.refund_policy == :mail and result.confirmed.is_empty()

  Ledger { docket: Docket.new(), trust: Trust.new() }
}

pub fn Ledger.add_victim(edit self, victim: Victim) fails Refusal {
  claim succeeds == (old @docket).accepts_victim(victim)
  claim if succeeds { @docket.adds_victim(old @docket, victim) }

  @docket.add_victim(victim)
}

pub fn Ledger.add_defendant(edit self, defendant: Defendant) fails Refusal {
  claim succeeds == (old @docket).accepts_defendant(defendant)
  claim if succeeds { @docket.adds_defendant(old @docket, defendant) }

  @docket.add_defendant(defendant)
}

pub fn Ledger.add_case(edit self, case: Case) fails Refusal {
  claim succeeds == (old @docket).accepts_case(case)
  claim if succeeds { @docket.adds_case(old @docket, case) }

  @docket.add_case(case)
}

pub fn Ledger.add_loss(edit self, loss: Loss) fails Refusal {
  claim succeeds == (old @docket).accepts_loss(loss)
  claim if succeeds { @docket.adds_loss(old @docket, loss) }

  @docket.add_loss(loss)
}

pub fn Ledger.add_order(edit self, order: Order) fails Refusal {
  claim succeeds == (old @docket).accepts_order(order)
  claim if succeeds { @docket.adds_order(old @docket, order) }

  @docket.add_order(order)
}

// This applies to later payments. Until it's called, the oldest case comes first.
pub fn Ledger.set_case_order(edit self, cases: CaseOrder) {
  claim identical(self, Ledger { ..old self, case_order: cases })

  @case_order = cases
}

// This applies to later check runs. Until it's called, refunds are mailed.
pub fn Ledger.set_refund_policy(edit self, refunds: RefundPolicy) {
  claim identical(self, Ledger { ..old self, refund_policy: refunds })

  @refund_policy = refunds
}

// Divides a payment under the court's priorities, holds each share for its payee, and returns them.
pub fn Ledger.receive(edit self, payment: Payment) -> List<Share> fails Refusal {
  claim succeeds
    == ((every _, earlier in old @payments { id_key(Str(earlier.id)) != id_key(Str(payment.id)) })
      and (old @docket).has_defendant(payment.payer)
      and (old @received).units + payment.amount.units <= Int.max_value())
  claim if succeeds {
    @payment(payment.id) == payment and @trust.shares() == (old @trust).shares() + result
  }

  claim every id: PaymentId { id == payment.id or @payment(id) == (old self).payment(id) }

  claim if succeeds { @docket.follows(old @docket, result) }
  claim if succeeds {
    every share in result { @docket.is_share_of(share, payment) }
  }

  claim if succeeds {
    every share in result { @docket.is_in_turn(share, @case_order) }
  }

  claim if succeeds {
    (old @docket).is_pro_rata(payment.payer, result, @case_order)
  }

  key = id_key(Str(payment.id))
  if @payments.get(key) is some(earlier) { fail Refusal.duplicate_payment(earlier.id) }
  if not @docket.has_defendant(payment.payer) { fail Refusal.unknown_defendant(payment.payer) }
  if payment.amount > max_usd - @received { fail Refusal.total_too_large }

  @payments[key] = payment
  @received += payment.amount
  shares = @docket.apply(payment, @case_order)

  // Without this, the proof that each payment is used up takes a long search.
  proof totals.draw_on_one_payment(@trust.shares(), shares, payment.id)

  hold(edit @trust, @docket, shares)
  shares
}

// Holds each share for its payee, under their recorded name.
fn hold(edit account: Trust, orders: Docket, shares: [Share]) {
  proved require account.total() + shares.sum(share => share.amount) <= max_usd
  proved require every share in shares { orders.name_of(share.payee) is not none }
  proved require every payout in account.payouts { orders.name_of(payout.payee) == payout.name }
  claim account.shares() == (old account).shares() + shares
  claim every payout in account.payouts { orders.name_of(payout.payee) == payout.name }
  claim account.total() == (old account).total() + shares.sum(share => share.amount)
  claim account.is_added_to(old account)

  for at, share in shares {
    invariant account.total() == (old account).total() + shares[..at].sum(each => each.amount)

    name = orders.name_of(share.payee) else panic("a share is for someone on the docket")
    account.deposit(share, name)
  }
}

// Mails one check to each payee for whom at least the minimum is held. A refund, or the last of
// what a victim is owed, is mailed whatever its size, since it would otherwise be held for ever.
// Under the policy `apply`, waiting refunds first go toward what their payers now owe.
pub fn Ledger.issue_checks(edit self, date: time.Date, minimum: Balance) -> List<Check> {
  claim @trust.has_issued(result, after: old @trust.last_check_number)
  claim every check in result { check.date == date }
  claim every payee: Payee {
    mailed_to(@trust.payouts, payee)
      == mailed_to((old @trust).payouts, payee) + payable_to(result, payee)
  }

  // Money stays held just when it's under the minimum and is for a victim whom someone still owes.
  claim every payout in @trust.payouts {
    payout.mailed is not none or @must_wait(payout.payee, payout.amount, minimum)
  }

  claim every check in result { not @must_wait(check.payee, check.amount, minimum) }

  // Under `mail`, no money changes hands except by those checks.
  claim if @refund_policy == :mail {
    identical(@docket, old @docket)
      and @trust.deposits == old @trust.deposits
      and keeps_amounts((old @trust).payouts, @trust.payouts)
  }

  // Under `apply`, no refund is mailed to someone who still owes.
  claim if @refund_policy == :apply {
    every check in result {
      if check.payee is :defendant(payer) { @docket.owes_nothing(payer) }
    }
  }

  claim @applies_only_refunds_of(old self)

  if @refund_policy == :apply { @apply_refunds() }
  @trust.issue_checks(
    date,
    (payee, amount) => amount >= minimum or not expects_more(@docket, payee),
  )
}

spec fn Ledger.must_wait(self, payee: Payee, amount: Usd, minimum: Usd) -> Bool {
  amount < minimum and payee is :victim(id) and @docket.anyone_owes(id)
}

fn expects_more(orders: Docket, payee: Payee) -> Bool {
  claim never panics
  claim result == (payee is :victim(victim) and orders.anyone_owes(victim))

  match payee {
    :victim(id) => orders.is_still_owed(id)
    :defendant(_) => false
  }
}

// Records that a check was mailed. It's refused unless the ledger has issued exactly that check.
pub fn Ledger.confirm(edit self, check: Check) fails Refusal {
  claim succeeds == (old @trust).has_check(check)
  claim identical(self, Ledger { ..old self, confirmed: @confirmed })
  claim if succeeds {
    every number: Int {
      @confirmed.has(number) == (number == check.number or (old @confirmed).has(number))
    }
  }

  issued = @trust.find_check(check.number) else fail Refusal.unknown_check(check.number)
  if issued != check { fail Refusal.different_check(issued) }
  @confirmed.add(check.number)
}

// Lists every check so far, by number.
pub fn Ledger.checks(self) -> List<Check> {
  claim @trust.has_issued(result, after: 0)
  claim every payee: Payee {
    payable_to(result, payee) == mailed_to(@trust.payouts, payee)
  }

  // No two checks have the same number.
  claim every i, check in result { check.number == i + 1 }

  @trust.checks()
}

// Lists the checks that haven't been confirmed, by number.
pub fn Ledger.unconfirmed(self) -> List<Check> {
  claim every check: Check {
    result.has(check) == (@trust.has_check(check) and not @confirmed.has(check.number))
  }

  claim result.strictly_sorted((a, b) => a.number < b.number)

  @checks().filter(check => not @confirmed.has(check.number))
}

// Lists every order, by defendant. Codefendants' remaining amounts overlap, so don't add them up.
pub fn Ledger.obligations(self) -> List<Obligation> {
  claim @docket.is_listed_by(result)

  // What a row calls paid, and what it says remains, come from the money that moved.
  claim every row in result {
    row.paid == paid_on(@trust.shares(), row.defendant, row.loss)
      and @docket.losses.get(row.loss) is some(loss)
      and row.remaining
        == min(row.limit - row.paid, loss.amount - collected_on(@trust.shares(), row.loss))
  }

  @docket.obligations()
}

// Lists the money that's waiting for a check, the longest held first.
pub fn Ledger.held(self) -> List<Payout> {
  claim every row in result {
    row.mailed is none and @docket.name_of(row.payee) == row.name
  }

  // A payee has one row, with all of their shares that haven't been mailed.
  claim result.all_distinct(row => row.payee)
  claim every payee: Payee {
    set_aside_for(result, payee)
      == allotted_to(@trust.shares(), payee) - mailed_to(@trust.payouts, payee)
  }

  @trust.payouts.filter(payout => payout.mailed is none)
}

// Gives each loss, with how much of it has been collected.
pub fn Ledger.losses(self) -> read Map<LossId, LossAccount> {
  claim identical(result, @docket.losses)
  claim every id, loss in result { loss.collected == collected_on(@trust.shares(), id) }

  @docket.losses
}

// Lists every share of every payment, in the order that they were set aside.
pub fn Ledger.trail(self) -> List<TrailLine> {
  claim result.map(line => line.share) == @trust.shares()
  claim every i, deposit in @trust.deposits {
    result[i].mailed == @trust.payouts[deposit.payout].mailed
  }

  claim every line in result {
    @docket.name_of(line.share.payee) == line.name
      and @payment(line.share.payment)?.date == line.received_on
  }

  @trust.deposits.map(deposit => {
    payout = @trust.payouts[deposit.payout]
    received_on = @payments[id_key(Str(deposit.share.payment))].date
    TrailLine { share: deposit.share, received_on, name: payout.name, mailed: payout.mailed }
  })
}

pub fn Ledger.summary(self) -> Summary {
  claim result.received == @payments.values().sum(payment => payment.amount)
  claim result.received == result.paid_out + result.returned + result.held
  claim result.paid_out == mailed_to_victims(@trust.payouts)
  claim result.returned == mailed_to_defendants(@trust.payouts)

  var paid_out: Usd = 0, returned: Usd = 0, held: Usd = 0
  for at, payout in @trust.payouts {
    invariant paid_out + returned + held == @trust.payouts[..at].sum(each => each.amount)

    match (payout.mailed, payout.payee) {
      (none, _) => held += payout.amount
      (some(_), :victim(_)) => paid_out += payout.amount
      (some(_), :defendant(_)) => returned += payout.amount
    }
  }

  Summary { received: @received, paid_out, returned, held }
}
