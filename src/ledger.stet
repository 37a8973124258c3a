// A Ledger takes the court's orders and the payments, and gives checks, remaining obligations and
// the trail between them. It does no input or output.
part guarantees, refunds, settling, settling_terms

import time
import ./docket {
  Docket, LossAccount, Obligation, known_shares_last, nothing_is_pro_rata, ranked_alike,
  ranking_lasts, reopening_keeps_turns, turns_last, waiting_goes_by_lines,
}
import ./lines {
  Line, adds_payment, after_bounce, after_void, after_withdrawal, allotted_in, carried_by, chosen,
  collected_in, funded, gives_up, held_for, keeps_payments, mailed_from, mailed_to,
  mailed_to_defendants, mailed_to_victims, moves_no_money, opened, paid_in, repaid_in, shares_at,
  short_by, total_of, traced, traced_to,
}
import ./money { Amount, Balance, Usd, max_usd }
import ./priority { CaseOrder, RefundPolicy }
import ./records {
  Case, Check, Defendant, DefendantId, Loss, LossId, Name, Order, Payee, Payment, PaymentId,
  Refusal, Share, Victim, VictimId,
}
import ./spellings { id_key }
import ./totals { allotted_to, drawn_from, paid_by, repaid_by }
import ./trust { Payout, Trust, checks_add_up, payable_to, set_aside_for }

pub type Ledger {
  case_order: CaseOrder = :oldest_first,
  refund_policy: RefundPolicy = :mail,
  docket: Docket,
  trust: Trust,
  payments: Map<Text, Payment> = Map(),  // By the keys of their ids.
  recorded: Balance = 0,                 // The sum of the payments, even those that have bounced.
  confirmed: Set<Int> = Set(),           // The numbers of the checks that the clerk has confirmed.
}
  // What the docket counts against each loss and limit is the money that went to that victim.
  claim @docket.agrees_with(@trust.lines)
  claim every line in @trust.lines { @docket.is_addressed(line.share) }

  // A check is for someone on the docket, and a share is credited to whoever paid it.
  claim every check in @trust.checks { @docket.name_of(check.payee) is not none }
  claim every line in @trust.lines { has_source(line.share, @payments) }

  // Every cent of every payment is in a line of the trail.
  claim every id: PaymentId { traced_to(@trust.lines, id) == (@payment(id)?.amount else 0) }
  claim @recorded == @payments.values().sum(payment => payment.amount)
  claim @recorded == total_of(@trust.lines)

  claim every _, payment in @payments { @docket.has_defendant(payment.payer) }

  // Each payment has its own key, so no receipt is another one retyped.
  claim every key, payment in @payments { id_key(Str(payment.id)) == key }

  // Nobody is short by less than nothing, and no refund is held for someone who is short.
  claim every payer: DefendantId { @trust.is_settled(payer) }
  claim every id, _ in @trust.bounces { @payment(id) is not none }

  claim every number in @confirmed { 1 <= number <= @trust.checks.size }

  claim every method {
    if fails { identical(self, old self) }
  }
  claim every method except [amend_loss, rename] { @docket.keeps_terms_of((old self).docket) }
  claim every method { @trust.checks.starts_with(old @trust.checks) }

  // Only the court changes its policy, and only a payment, a run, a bounce or a void moves money.
  claim every method except [set_case_order] { @case_order == old @case_order }
  claim every method except [set_refund_policy] { @refund_policy == old @refund_policy }
  claim every method except [receive] { identical(@payments, old @payments) }
  claim every method except [receive, issue_checks, apply_refunds, apply_refund, bounce, void] {
    identical(@trust, old @trust)
  }
  claim every method except [confirm] { identical(@confirmed, old @confirmed) }
  claim every method except [issue_checks] { @trust.checks == old @trust.checks }
  claim every method except [bounce] { identical(@trust.bounces, old @trust.bounces) }
  claim every method except [void] { identical(@trust.voided, old @trust.voided) }

// The payment that has exactly this id.
spec fn Ledger.payment(self, id: PaymentId) -> Payment? {
  payment = try @payments.get(id_key(Str(id)))
  if payment.id == id { payment } else { none }
}

spec fn has_source(share: Share, payments: Map<Text, Payment>) -> Bool {
  payments.get(id_key(Str(share.payment))) is some(source)
    and source.id == share.payment
    and source.payer == share.payer
}

pub data Mailing { check_number: Int, date: time.Date }

// Follows one share from its payment to its check. `mailed` is none if the share is held, has
// bounced or is a repayment. The name is the one on its check, or else its payee's latest, and a
// repayment has none.
pub data TrailLine {
  share: Share,
  received_on: time.Date,
  name: Name?,
  mailed: Mailing?,
  is_bounced: Bool = false,
}

// A refund counts as held until its check is issued. Bounced payments and void checks are left out.
pub data Summary { received: Usd, paid_out: Usd, returned: Usd, held: Usd, short: Usd = 0 }

// One bounce, with its own date. `mailed` is the payment's money on checks that aren't void, and
// `short` is the part of that which hasn't been repaid.
pub data BouncedPayment { payment: Payment, date: time.Date, name: Name, mailed: Usd, short: Usd }

pub fn Ledger.new() -> Ledger {
  claim result.docket.is_blank() and result.recorded == 0 and result.case_order == :oldest_first
  claim result.refund_policy == :mail and result.confirmed.is_empty()

  Ledger { docket: Docket.new(), trust: Trust.new() }
}

pub fn Ledger.add_victim(edit self, victim: Victim) fails Refusal {
  claim succeeds == (old @docket).accepts_victim(victim)
  claim if succeeds { @docket.adds_victim(old @docket, victim) }

  @docket.add_victim(victim)
}

pub fn Ledger.add_defendant(edit self, defendant: Defendant) fails Refusal {
  claim succeeds == (old @docket).accepts_defendant(defendant)
  claim if succeeds { @docket.adds_defendant(old @docket, defendant) }

  @docket.add_defendant(defendant)
}

pub fn Ledger.add_case(edit self, case: Case) fails Refusal {
  claim succeeds == (old @docket).accepts_case(case)
  claim if succeeds { @docket.adds_case(old @docket, case) }

  @docket.add_case(case)
}

pub fn Ledger.add_loss(edit self, loss: Loss) fails Refusal {
  claim succeeds == (old @docket).accepts_loss(loss)
  claim if succeeds { @docket.adds_loss(old @docket, loss) }

  @docket.add_loss(loss)
}

// Gives a loss a new total, for the money that's divided from now on and for later check runs. It
// moves no money, so it's refused if the victim would be left with more than their loss.
pub fn Ledger.amend_loss(edit self, id: LossId, amount: Amount) fails Refusal {
  claim succeeds == ((old @docket).losses.has(id) and collected_in(@trust.lines, id) <= amount)
  claim if succeeds { @docket.amends_loss(old @docket, id, amount) }

  // It moves no money.
  claim identical(self, Ledger { ..old self, docket: @docket })
  claim @trail() == (old self).trail() and @checks() == (old self).checks()
  claim @held() == (old self).held() and @summary() == (old self).summary()

  @docket.amend_loss(id, amount)
}

// Gives a victim or a defendant a new name. A check that's already issued keeps the one that it
// has.
pub fn Ledger.rename(edit self, payee: Payee, name: Name) fails Refusal {
  claim succeeds == ((old @docket).name_of(payee) is not none)
  claim if succeeds { @docket.renames(old @docket, payee, name) }

  // It moves no money, and changes no check.
  claim identical(self, Ledger { ..old self, docket: @docket })
  claim @checks() == (old self).checks() and @unconfirmed() == (old self).unconfirmed()
  claim @summary() == (old self).summary()

  @docket.rename(payee, name)
}

pub fn Ledger.add_order(edit self, order: Order) fails Refusal {
  claim succeeds == (old @docket).accepts_order(order)
  claim if succeeds { @docket.adds_order(old @docket, order) }

  @docket.add_order(order)
}

// This governs all money that's divided from now on: payments, applied refunds and settled money.
// It also says which held money settling finds out of turn. Until it's called, the oldest case
// comes first.
pub fn Ledger.set_case_order(edit self, cases: CaseOrder) {
  claim identical(self, Ledger { ..old self, case_order: cases })

  @case_order = cases
}

// This applies to later check runs. Until it's called, refunds are mailed.
pub fn Ledger.set_refund_policy(edit self, refunds: RefundPolicy) {
  claim identical(self, Ledger { ..old self, refund_policy: refunds })

  @refund_policy = refunds
}

// Divides a payment under the court's priorities, holds each share for its payee, and returns them.
// If the payer is short, the first share repays that.
pub fn Ledger.receive(edit self, payment: Payment) -> List<Share> fails Refusal {
  claim succeeds
    == ((every _, earlier in old @payments { id_key(Str(earlier.id)) != id_key(Str(payment.id)) })
      and (old @docket).has_defendant(payment.payer)
      and (old @recorded).units + payment.amount.units <= Int.max_value())
  claim if succeeds {
    @payment(payment.id) == payment and @trust.lines == old @trust.lines + opened(result)
  }

  claim every id: PaymentId { id == payment.id or @payment(id) == (old self).payment(id) }

  claim if succeeds { @docket.follows(old @docket, result) }
  claim if succeeds {
    every share in result { share.payment == payment.id and share.payer == payment.payer }
  }

  claim if succeeds {
    every share in result {
      share.kind() == :repayment or @docket.is_in_turn(share, @case_order)
    }
  }

  claim if succeeds {
    (old @docket).is_pro_rata(payment.payer, result, @case_order)
  }

  claim if succeeds { repays_first(result, payment, old @trust) }

  key = id_key(Str(payment.id))
  if @payments.get(key) is some(earlier) { fail Refusal.duplicate_payment(earlier.id) }
  if not @docket.has_defendant(payment.payer) { fail Refusal.unknown_defendant(payment.payer) }
  if payment.amount > max_usd - @recorded { fail Refusal.total_too_large }

  @payments[key] = payment
  @recorded += payment.amount
  divide(edit @docket, edit @trust, payment, @case_order)
}

// Divides all or part of a payment, and puts its shares at the end of the trail. It first repays
// what the payer is short.
fn divide(
  edit docket: Docket,
  edit trust: Trust,
  payment: Payment,
  cases: CaseOrder,
) -> List<Share> {
  proved require docket.has_defendant(payment.payer)
  proved require total_of(trust.lines) + payment.amount <= max_usd
  proved require not trust.bounces.has(payment.id) and trust.is_settled(payment.payer)
  claim never panics
  claim trust.lines == old trust.lines + opened(result) and trust.keeps_records_of(old trust)
  claim result.sum(share => share.amount) == payment.amount
  claim every share in result {
    share.payment == payment.id and share.payer == payment.payer and docket.is_addressed(share)
  }

  claim docket.follows(old docket, result) and docket.keeps_terms_of(old docket)
  claim every payee: Payee { docket.name_of(payee) == (old docket).name_of(payee) }
  claim every share in result {
    share.kind() == :repayment or docket.is_in_turn(share, cases)
  }

  claim (old docket).is_pro_rata(payment.payer, result, cases)
  claim repays_first(result, payment, old trust)
  claim if (old docket).agrees_with(old trust.lines) { docket.agrees_with(trust.lines) }
  claim adds_payment(old trust.lines, trust.lines, payment)
  claim trust.is_settled(payment.payer) and trust.leaves_others_of(old trust, payment.payer)

  var shares = List<Share>()
  repaid = min(payment.amount, trust.short(payment.payer))
  if repaid > 0 {
    shares.push(Share {
      payment: payment.id,
      payer: payment.payer,
      loss: none,
      payee: none,
      amount: repaid,
    })
  }

  if repaid < payment.amount {
    shares.append(
      docket.credit_payment(Payment { ..payment, amount: payment.amount - repaid }, cases)
    )
  } else {
    proof nothing_is_pro_rata(docket, payment.payer, shares, cases)
  }

  prove shares.sum(share => share.amount) == payment.amount
  prove repays_first(shares, payment, trust)
  prove every share in shares {
    share.payment == payment.id and share.payer == payment.payer and docket.is_addressed(share)
  }

  deposit_all(edit trust, shares)
  proof lines.adding_lines(old trust.lines, shares, payment, trust.bounces)
  shares
}

// The payment that a share came from, but for just that share's amount, ready for `divide`.
fn part_for(share: Share, payments: Map<Text, Payment>) -> Payment {
  Payment { ..payments[id_key(Str(share.payment))], amount: share.amount }
}

fn deposit_all(edit trust: Trust, shares: [Share]) {
  proved require total_of(trust.lines) + shares.sum(share => share.amount) <= max_usd
  proved require every share in shares { not trust.bounces.has(share.payment) }
  claim trust.lines == old trust.lines + opened(shares) and trust.keeps_records_of(old trust)

  for at, share in shares {
    invariant total_of(trust.lines)
      == total_of(old trust.lines) + shares[..at].sum(each => each.amount)

    trust.deposit(share)
  }
}

// As much as the payer is short is repaid, by the first share, before anyone gets anything.
spec fn repays_first(shares: [Share], payment: Payment, trust: Trust) -> Bool {
  short = short_by(trust.lines, trust.bounces, payment.payer)
  repaid_by(shares, payment.payer) == min(payment.amount, short) and every at, share in shares {
    if share.kind() == :repayment { at == 0 and short > 0 } else { short < payment.amount }
  }
}

// Mails one check to each payee for whom at least the minimum is held. A refund, or the last of
// what a victim is owed, is mailed whatever its size, since it would otherwise be held for ever.
// Under the policy `apply`, waiting refunds first go toward what their payers now owe.
pub fn Ledger.issue_checks(edit self, date: time.Date, minimum: Balance) -> List<Check> {
  claim @trust.checks == old @trust.checks + result
  claim every check in result {
    check.date == date and @docket.name_of(check.payee) == check.name
  }

  claim every payee: Payee {
    mailed_to(@trust.lines, payee)
      == mailed_to((old @trust).lines, payee) + payable_to(result, payee)
  }

  // Money stays held just when it's under the minimum and is for a victim whom someone still owes.
  claim every payee: Payee {
    held_for(@trust.lines, payee) == 0 or @must_wait(payee, held_for(@trust.lines, payee), minimum)
  }

  claim every check in result { not @must_wait(check.payee, check.amount, minimum) }

  // Under `mail`, no money changes hands except by those checks.
  claim if @refund_policy == :mail {
    identical(@docket, old @docket) and @trust.mails_from(old @trust)
  }

  // Under `apply`, no refund is mailed to someone who still owes.
  claim if @refund_policy == :apply {
    every check in result {
      if check.payee is :defendant(payer) { @docket.owes_nothing(payer) }
    }
  }

  claim @applies_only_refunds_of(old self)

  // It mails no money from a payment that has bounced, and no refund to someone who is short.
  claim every line in @trust.lines {
    if line.status is :mailed(number) and number > old @trust.checks.size {
      not @trust.bounces.has(line.share.payment)
    }
  }

  claim every check in result {
    if check.payee is :defendant(payer) { short_by(@trust.lines, @trust.bounces, payer) == 0 }
  }

  if @refund_policy == :apply { @apply_refunds() }
  due = @payouts((payee, amount) => amount >= minimum or not expects_more(@docket, payee))
  @trust.issue_checks(date, due)
}

// Lists what's held for each payee who is chosen, the longest held first.
fn Ledger.payouts(self, is_chosen: pure fn(Payee, Amount) -> Bool) -> List<Payout> {
  claim never panics
  claim result.all_distinct(row => row.payee)
  claim every row in result {
    row.amount == held_for(@trust.lines, row.payee)
      and is_chosen(row.payee, row.amount)
      and @docket.name_of(row.payee) == row.name
  }

  claim every payee: Payee {
    set_aside_for(result, payee)
      == (if Amount.of(@trust.balance_of(payee)) is some(amount) and is_chosen(payee, amount) {
        amount
      } else {
        0
      })
  }

  proof payees_have_names(self)
  @trust.longest_held(is_chosen)
    .map(((payee, amount)) => Payout { payee, name: @name(payee), amount })
}

fn Ledger.name(self, payee: Payee) -> Name {
  @docket.name_of(payee) else panic("a share is for someone on the docket")
}

proof fn payees_have_names(ledger: Ledger) {
  claim every line in ledger.trust.lines {
    if line.share.payee is some(payee) { ledger.docket.name_of(payee) is not none }
  }

  claim every payee: Payee {
    held_for(ledger.trust.lines, payee) == 0 or ledger.docket.name_of(payee) is not none
  }
}

spec fn Ledger.must_wait(self, payee: Payee, amount: Usd, minimum: Usd) -> Bool {
  amount < minimum and payee is :victim(id) and @docket.anyone_owes(id)
}

fn expects_more(docket: Docket, payee: Payee) -> Bool {
  claim never panics
  claim result == (payee is :victim(victim) and docket.anyone_owes(victim))

  match payee {
    :victim(id) => docket.is_still_owed(id)
    :defendant(_) => false
  }
}

// Records that a check was mailed. It's refused unless the ledger has issued exactly that check.
pub fn Ledger.confirm(edit self, check: Check) fails Refusal {
  claim succeeds == (old @trust).checks.has(check)
  claim identical(self, Ledger { ..old self, confirmed: @confirmed })
  claim if succeeds {
    every number: Int {
      @confirmed.has(number) == (number == check.number or (old @confirmed).has(number))
    }
  }

  issued = @trust.find_check(check.number) else fail Refusal.unknown_check(check.number)
  if issued != check { fail Refusal.different_check(issued) }
  @confirmed.add(check.number)
}

// Lists every check so far, by number, even those that are void.
pub fn Ledger.checks(self) -> List<Check> {
  claim result == @trust.checks
  claim every payee: Payee {
    payable_to(@without_void_checks(result), payee) == mailed_to(@trust.lines, payee)
  } by {
    checks_add_up(@trust, @trust.checks.size, payee)
  }

  // No two checks have the same number.
  claim every i, check in result { check.number == i + 1 }

  @trust.checks
}

spec fn Ledger.without_void_checks(self, checks: [Check]) -> [Check] {
  checks.filter(check => not @trust.voided.has(check.number))
}

// The date on which a check was voided, or none if it wasn't.
pub fn Ledger.voided_on(self, number: Int) -> time.Date? {
  claim result == @trust.voided.get(number)

  @trust.voided.get(number)
}

// Lists the checks that haven't been confirmed or voided, by number.
pub fn Ledger.unconfirmed(self) -> List<Check> {
  claim every check: Check {
    result.has(check)
      == (@trust.checks.has(check)
        and not @confirmed.has(check.number)
        and not @trust.voided.has(check.number))
  }

  claim result.strictly_sorted((a, b) => a.number < b.number)

  @trust.checks.filter(
    check => not @confirmed.has(check.number) and not @trust.voided.has(check.number)
  )
}

// Lists every order, by defendant. Codefendants' remaining amounts overlap, so don't add them up.
pub fn Ledger.obligations(self) -> List<Obligation> {
  claim @docket.has_obligations(result)

  // What a row calls paid, and what it says remains, come from the money that moved.
  claim every row in result {
    row.paid == paid_in(@trust.lines, row.defendant, row.loss)
      and @docket.losses.get(row.loss) is some(loss)
      and row.remaining
        == min(row.limit - row.paid, loss.amount - collected_in(@trust.lines, row.loss))
  }

  // Nobody looks paid up while they're short.
  claim every row in result {
    row.short == short_by(@trust.lines, @trust.bounces, row.defendant)
  }

  @docket.obligations(defendant => @trust.short(defendant))
}

// Lists the money that's waiting for a check, the longest held first.
pub fn Ledger.held(self) -> List<Payout> {
  claim never panics
  claim every row in result { @docket.name_of(row.payee) == row.name }

  // A payee has one row, with all of their shares that haven't been mailed.
  claim result.all_distinct(row => row.payee)
  claim every payee: Payee {
    set_aside_for(result, payee)
      == allotted_in(@trust.lines, payee) - mailed_to(@trust.lines, payee)
  }

  @payouts((_, _) => true)
}

// Gives each loss, with how much of it has been collected.
pub fn Ledger.losses(self) -> read Map<LossId, LossAccount> {
  claim identical(result, @docket.losses)
  claim every id, loss in result { loss.collected == collected_in(@trust.lines, id) }

  @docket.losses
}

// Lists every share of every payment, in the order that they were set aside.
pub fn Ledger.trail(self) -> List<TrailLine> {
  claim result.map(row => row.as_line()) == traced(@trust.lines)
  claim every row in result { @bears_out(row) }

  var rows = List<TrailLine>()
  @visit_trail(row => rows.push(row))
  rows
}

// Passes on each row of `trail` in turn, without the memory that a list of them all takes.
pub fn Ledger.visit_trail(self, visit: fn(take TrailLine)) {
  for line in @trust.lines {
    if line.status != :withdrawn { visit(@trail_line(line)) }
  }
}

fn Ledger.trail_line(self, line: Line) -> TrailLine {
  proved require @trust.lines.has(line) and line.status != :withdrawn
  claim never panics
  claim result.as_line() == line and @bears_out(result)

  proof payees_have_names(self)
  share = line.share
  received_on = @payments[id_key(Str(share.payment))].date
  if line.status is :mailed(number) {
    check = @trust.checks[number - 1]
    mailed = Mailing { check_number: number, date: check.date }
    return TrailLine { share, received_on, name: check.name, mailed }
  }

  name = share.payee.map(payee => @name(payee))
  TrailLine { share, received_on, name, mailed: none, is_bounced: line.status == :bounced }
}

spec fn TrailLine.as_line(self) -> Line {
  if @mailed is some(mailing) {
    return Line { share: @share, status: :mailed(mailing.check_number) }
  }

  Line { share: @share, status: if @is_bounced { :bounced } else { :open } }
}

// The row has its payment's date, and its check's date and name, or else its payee's name.
spec fn Ledger.bears_out(self, row: TrailLine) -> Bool {
  @payment(row.share.payment)?.date == row.received_on
    and if row.mailed is some(mailing) {
      not row.is_bounced
        and @trust.checks.get(mailing.check_number - 1) is some(check)
        and check.date == mailing.date
        and check.name == row.name
    } else {
      row.name == (if row.share.payee is some(payee) { @docket.name_of(payee) } else { none })
    }
}

pub fn Ledger.summary(self) -> Summary {
  claim never panics
  claim result.received == @payments.values()
    .sum(payment => if @trust.bounces.has(payment.id) { 0 } else { payment.amount })
  claim result.received + result.short == result.paid_out + result.returned + result.held
  claim result.short == @trust.lines.sum(line => line.shortfall(@trust.bounces))
  claim result.paid_out == mailed_to_victims(@trust.lines)
  claim result.returned == mailed_to_defendants(@trust.lines)

  var received: Usd = 0, paid_out: Usd = 0, returned: Usd = 0, held: Usd = 0, short: Usd = 0
  proof payments_add_up(@trust.lines, @payments, @trust.bounces)
  for at, line in @trust.lines {
    invariant received == funded(@trust.lines[..at], @trust.bounces)
    invariant paid_out == mailed_to_victims(@trust.lines[..at])

    // A line adds as much to each side, except a repayment, which moves from short to received.
    invariant received + short == paid_out + returned + held
    invariant paid_out + returned + held <= total_of(@trust.lines[..at])
      and 0 <= received <= total_of(@trust.lines[..at])

    prove total_of(@trust.lines[..at + 1]) <= max_usd
    if line.status is :bounced | :withdrawn { continue }

    amount = line.share.amount
    if @trust.bounces.has(line.share.payment) { short += amount } else { received += amount }
    match (line.status, line.share.kind()) {
      (_, :repayment) => short -= amount
      (:open, _) => held += amount
      (_, :restitution) => paid_out += amount
      (_, :refund) => returned += amount
    }
  }

  Summary { received, paid_out, returned, held, short }
}

// Lists the bounces in order. A payer's repayments cover their earlier bounces first.
pub fn Ledger.bounces(self) -> List<BouncedPayment> {
  claim never panics
  claim result.size == @trust.bounces.size
  claim every i, row in result { @reports_bounce(result[..i], row) }

  var mailed_by_id = Map<PaymentId, Usd>(), unspent_by_payer = Map<DefendantId, Usd>()
  for at, line in @trust.lines {
    invariant every id: PaymentId {
      (mailed_by_id.get(id) else 0)
        == (if @trust.bounces.has(id) { mailed_from(@trust.lines[..at], id) } else { 0 })
    }

    invariant every payer: DefendantId {
      (unspent_by_payer.get(payer) else 0) == repaid_in(@trust.lines[..at], payer)
    }

    prove total_of(@trust.lines[..at + 1]) <= max_usd
    prove mailed_from(@trust.lines[..at + 1], line.share.payment) <= max_usd
    prove repaid_in(@trust.lines[..at + 1], line.share.payer) <= max_usd
    share = line.share
    if line.status is :mailed(_) and @trust.bounces.has(share.payment) {
      mailed_by_id.get_or_insert(share.payment, 0) += share.amount
    } else if line.status == :open and share.kind() == :repayment {
      unspent_by_payer.get_or_insert(share.payer, 0) += share.amount
    }
  }

  var rows = List<BouncedPayment>()
  for done, entry in @trust.bounces.entry_list() {
    invariant rows.size == done and every i, row in rows { @reports_bounce(rows[..i], row) }
    invariant every payer: DefendantId {
      (unspent_by_payer.get(payer) else 0)
        == max(repaid_in(@trust.lines, payer) - mailed_for(rows, payer), 0)
    }

    (id, date) = (entry.key, entry.value)
    payment = @payments[id_key(Str(id))]
    mailed = mailed_by_id.get(id) else 0
    edit unspent = unspent_by_payer.get_or_insert(payment.payer, 0)
    covered = min(mailed, unspent)
    unspent -= covered
    name = @name(:defendant(payment.payer))
    rows.push(BouncedPayment { payment, date, name, mailed, short: mailed - covered })
  }

  rows
}

// This is the row that follows the earlier ones. It's short by what the payer's repayments don't
// reach, once they have covered those.
spec fn Ledger.reports_bounce(self, earlier: [BouncedPayment], row: BouncedPayment) -> Bool {
  payer = row.payment.payer
  unspent = max(repaid_in(@trust.lines, payer) - mailed_for(earlier, payer), 0)
  @trust.bounces.entry_list().get(earlier.size) == MapEntry { key: row.payment.id, value: row.date }
    and @payment(row.payment.id) == row.payment
    and @docket.name_of(:defendant(payer)) == row.name
    and row.mailed == mailed_from(@trust.lines, row.payment.id)
    and row.short == max(row.mailed - unspent, 0)
}

spec fn mailed_for(rows: [BouncedPayment], payer: DefendantId) -> Usd {
  rows.sum(row => if row.payment.payer == payer { row.mailed } else { 0 })
}
