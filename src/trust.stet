// The clerk's trust account, which holds each share for its payee until a check carries it out.
part trust_terms

import time
import ./lines {
  Line, after_bounce, after_void, are_positions, bouncing_shares, carried_by, chosen, gives_up,
  held_for, keeps_payments, mailed_to, moves_no_money, restamp, shares_at, short_by, total_of,
  traced, traced_to, withdrawn_in,
}
import ./lookups { Lookups }
import ./money { Amount, Usd, max_usd }
import ./records { Check, DefendantId, Name, Payee, Payment, PaymentId, Share }
import ./totals { allotted_to }

// All that's held for one payee.
pub data Payout { payee: Payee, name: Name, amount: Amount }

pub type Trust {
  pub readonly lines: List<Line> = [],
  pub readonly checks: List<Check> = [],
  pub readonly voided: Map<Int, time.Date> = Map(),  // By the numbers of the checks.
  pub readonly bounces: Map<PaymentId, time.Date> = Map(),
  lookups: Lookups,
  withdrawn_count: Size = 0,
}
  claim total_of(@lines) <= max_usd
  claim @withdrawn_count == withdrawn_in(@lines)

  // A check run sees all that's held, and nothing that has been mailed.
  claim every payee: Payee { @lookups.amount_held(payee) == held_for(@lines, payee) }

  // A check run, a bounce or a void finds every line that it has to change.
  claim @lookups.finds_all(@lines) and @lookups.by_check.size == @checks.size

  // A payer is short by what was mailed from their bounced payments, less their repayments.
  claim every payer: DefendantId { @lookups.short(payer) == short_by(@lines, @bounces, payer) }

  // Nothing from a bounced payment is held, and only such a payment has bounced lines.
  claim every line in @lines {
    line.status != (if @bounces.has(line.share.payment) { :open } else { :bounced })
  }

  // Checks are numbered from 1, with no number skipped or used twice.
  claim every i, check in @checks { check.number == i + 1 }
  claim every number, _ in @voided { 1 <= number <= @checks.size }

  // Each mailed line is on a check to its own payee, and a check is just the sum of its lines. A
  // void check has none.
  claim every line in @lines {
    if line.status is :mailed(number) {
      1 <= number <= @checks.size and line.share.payee == @checks[number - 1].payee
    }
  }
  claim every number: Int {
    carried_by(@lines, number)
      == (if 1 <= number <= @checks.size and not @voided.has(number) {
        @checks[number - 1].amount
      } else {
        0
      })
  }

  // A check never changes once it's issued.
  claim every method { @checks.starts_with(old @checks) }

pub fn Trust.new() -> Trust { Trust { lookups: Lookups.new() } }

pub fn Trust.deposit(edit self, take share: Share) {
  proved require total_of(@lines) + share.amount <= max_usd
  proved require not @bounces.has(share.payment)
  claim @lines == old @lines + [Line { share: old share }] and @keeps_records_of(old self)

  proof lines.totals_are_bounded(@lines, @bounces)
  @lookups.add(@lines.size, share)
  @lines.push(Line { share })
}

pub fn Trust.short(self, payer: DefendantId) -> Usd {
  claim result == short_by(@lines, @bounces, payer)

  @lookups.short(payer)
}

// Marks a payment's held lines and repayments as bounced, and returns their shares. The rest of it
// was mailed, so its payer is short by that.
pub fn Trust.bounce(edit self, payment: Payment, date: time.Date) -> List<Share> {
  proved require not @bounces.has(payment.id) and traced_to(@lines, payment.id) == payment.amount
  proved require every line in @lines {
    line.share.payment != payment.id or line.share.payer == payment.payer
  }

  claim never panics
  claim @lines == after_bounce(old @lines, payment.id)
  claim @checks == old @checks and identical(@voided, old @voided)
  claim @bounces.entry_list()
    == (old @bounces).entry_list() + [MapEntry { key: payment.id, value: date }]
  claim every id: PaymentId {
    @bounces.has(id) == (id == payment.id or (old @bounces).has(id))
  }

  claim gives_up(old @lines, @lines, result) and keeps_payments(old @lines, @lines)
  claim every payer: DefendantId {
    payer == payment.payer
      or short_by(@lines, @bounces, payer) == short_by(old @lines, old @bounces, payer)
  }

  claim every payee: Payee { held_for(@lines, payee) <= held_for(old @lines, payee) }

  proof lines.bouncing_lines(@lines, payment.id, @bounces)
  candidates = @lookups.listed_under(payment.payer)
  positions = restamp(
    edit @lines,
    candidates,
    :bounced,
    line => line.status == :open and line.share.payment == payment.id,
  )
  shares = positions.map(at => @lines[at].share)
  prove shares == bouncing_shares(old @lines, payment.id)
  proof lines.totals_are_bounded(@lines, @bounces)
  @lookups.remove_all_from_totals(shares)

  @bounces[payment.id] = date
  proof lines.shortfall_of_bounce(old @lines, @lines, shares, payment, old @bounces, @bounces)
  proof lines.totals_are_bounded(@lines, @bounces)
  mailed = payment.amount - shares.sum(share => share.amount)
  @lookups.add_shortfall(payment.payer, mailed)
  shares
}

// Holds a check's lines again. Those of a bounced payment are marked as bounced instead, and their
// shares are returned in order.
pub fn Trust.void(edit self, number: Int, date: time.Date) -> List<Share> {
  proved require 1 <= number <= @checks.size and not @voided.has(number)
  claim never panics
  claim @lines == after_void(old @lines, number, @bounces)
  claim result == chosen(old @lines, line => line.bounces_with(number, @bounces))
  claim gives_up(old @lines, @lines, result) and keeps_payments(old @lines, @lines)
  claim @checks == old @checks and identical(@bounces, old @bounces)
  claim every each: Int {
    @voided.get(each) == (if each == number { date } else { (old @voided).get(each) })
  }

  spec later = after_void(@lines, number, @bounces)
  proof lines.voiding_lines(@lines, number, @checks[number - 1].payee, @bounces)
  proof lines.totals_are_bounded(later, @bounces)
  candidates = @lookups.by_check[number - 1]
  positions = restamp(
    edit @lines,
    candidates,
    :bounced,
    line => line.status == :mailed(number) and @bounces.has(line.share.payment),
  )
  shares = positions.map(at => @lines[at].share)
  prove shares == chosen(old @lines, line => line.bounces_with(number, @bounces))

  proof lines.reopening_lines(@lines, number)
  prove every payee: Payee { held_for(@lines, payee) == held_for(old @lines, payee) }
  reopened = restamp(edit @lines, candidates, :open, line => line.status == :mailed(number))
  prove @lines == later

  // Without this, the proof that the holdings are kept up to date is easily lost.
  prove every payee: Payee {
    held_for(@lines, payee)
      == @lookups.amount_held(payee) + allotted_to(shares_at(@lines, reopened), payee)
  }

  @lookups.reduce_shortfalls(shares)
  @lookups.hold_again(@lines, reopened)
  @voided[number] = date
  shares
}

// Lists what's held for each payee who is chosen, in the order of their first held lines.
pub fn Trust.longest_held(
  self,
  is_chosen: pure fn(Payee, Amount) -> Bool,
) -> List<(Payee, Amount)> {
  claim never panics
  claim result.all_distinct(row => row.0)
  claim every row in result { row.1 == held_for(@lines, row.0) and is_chosen(row.0, row.1) }
  claim every payee: Payee {
    result.sum(row => if row.0 == payee { row.1 } else { 0 })
      == (if Amount.of(@balance_of(payee)) is some(amount) and is_chosen(payee, amount) {
        amount
      } else {
        0
      })
  }

  var rows = List<(Size, Payee, Amount)>()
  for payee, holding in @lookups.held {
    invariant rows.all_distinct(row => row.1)
    invariant every row in rows {
      not _rest.has(row.1) and row.2 == held_for(@lines, row.1) and is_chosen(row.1, row.2)
    }

    invariant every each: Payee {
      rows.sum(row => if row.1 == each { row.2 } else { 0 })
        == (if not _rest.has(each)
            and Amount.of(@balance_of(each)) is some(amount)
            and is_chosen(each, amount) {
              amount
            } else {
              0
            })
    }

    if holding.amount == 0 or not is_chosen(payee, holding.amount) { continue }
    prove holding.positions == @lookups.positions_held(payee) and held_for(@lines, payee) > 0
    prove any line in @lines { line.is_held_for(payee) }
    prove any at in holding.positions { at < @lines.size and @lines[at].is_held_for(payee) }
    first = holding.positions.filter(at => @lines[at].is_held_for(payee)).min()
      else panic("money that's held has a line")
    rows.push((first, payee, holding.amount))
  }

  rows.sort_by_int(row => row.0)
  rows.map(row => (row.1, row.2))
}

// Mails a check for each payout, in order.
pub fn Trust.issue_checks(edit self, date: time.Date, payouts: [Payout]) -> List<Check> {
  proved require payouts.all_distinct(payout => payout.payee)
  proved require every payout in payouts { payout.amount == held_for(@lines, payout.payee) }
  claim @checks == old @checks + result and result.size == payouts.size
  claim every i, check in result { check.date == date and carries(check, payouts[i]) }
  claim @mails_from(old self)
  claim every payee: Payee { payable_to(result, payee) == set_aside_for(payouts, payee) }
  claim @pays_out(old self, result)

  var checks = List<Check>()
  for at, payout in payouts {
    invariant @checks == old @checks + checks and checks.size == at
    invariant every i, check in checks { check.date == date and carries(check, payouts[i]) }
    invariant @mails_from(old self)
    invariant every payee: Payee {
      payable_to(checks, payee) == set_aside_for(payouts[..at], payee)
    }

    invariant @pays_out(old self, checks)
    invariant every each in payouts[at..] { each.amount == held_for(@lines, each.payee) }

    checks.push(@mail(date, payout))
  }

  prove every line in @lines {
    if line.status == :open and line.share.payee is some(payee) { held_for(@lines, payee) > 0 }
  }

  @lookups.drop_empty_holdings()
  checks
}

fn Trust.mail(edit self, date: time.Date, payout: Payout) -> Check {
  proved require payout.amount == held_for(@lines, payout.payee)

  claim never panics
  claim @checks == old @checks + [result] and result.date == date and carries(result, payout)
  claim @mails_from(old self) and @pays_out(old self, [result])

  (number, payee) = (@checks.size + 1, payout.payee)
  proof lines.mailing_lines(@lines, number, payee, @bounces)
  candidates = @lookups.take_holding(payee)
  positions = restamp(edit @lines, candidates, :mailed(number), line => line.is_held_for(payee))
  @lookups.add_check(positions)
  check = Check { number, date, payee, name: payout.name, amount: payout.amount }
  @checks.push(check)
  check
}

pub fn Trust.find_check(self, number: Int) -> Check? {
  claim (result is not none) == (1 <= number <= @checks.size)
  claim every check: Check {
    (result == check) == (check.number == number and @checks.has(check))
  }

  if not (1 <= number <= @checks.size) { return none }
  @checks[number - 1]
}

// Takes an open line out of the trail, so that its money can be divided again. The three methods
// below find the lines for this.
pub fn Trust.withdraw(edit self, at: Size) {
  proved require at < @lines.size and @lines[at].status == :open
  claim @lines == (old @lines).with_item_at(at, Line { ..(old @lines)[at], status: :withdrawn })
  claim @keeps_records_of(old self)
  claim never panics

  @lines[at].status = :withdrawn
  @withdrawn_count += 1
  proof lines.totals_are_bounded(@lines, @bounces)
  @lookups.remove_from_totals(@lines[at].share)
}

// Returns the positions of the chosen ones of a payer's open lines, in order. It changes no line,
// and only edits the lookup tables, to make the next search shorter.
pub fn Trust.find_open(
  edit self,
  payer: DefendantId,
  is_chosen: pure fn(Share) -> Bool,
) -> List<Size> {
  claim never panics
  claim @lines == old @lines and @keeps_records_of(old self)
  claim are_positions(result, @lines, line => line.is_open_from(payer) and is_chosen(line.share))

  @lookups.find_open(@lines, payer, is_chosen)
}

// The same for a payer's repayments and held refunds, without a look at all else that's held.
pub fn Trust.find_repayments_and_refunds(edit self, payer: DefendantId) -> List<Size> {
  claim never panics
  claim @lines == old @lines and @keeps_records_of(old self)
  claim are_positions(
    result,
    @lines,
    line => line.is_open_from(payer) and line.share.kind() != :restitution,
  )

  @lookups.find_repayments_and_refunds(@lines, payer)
}

// Returns the positions of everyone's held refunds, in order.
pub fn Trust.find_waiting_refunds(self) -> List<Size> {
  claim result.strictly_sorted((a, b) => a < b) and every at in result { at < @lines.size }
  claim every at, line in @lines {
    result.has(at) == (line.status == :open and line.share.kind() == :refund)
  }

  var positions = List<Size>()
  for payee, holding in @lookups.held {
    invariant every at in positions { at < @lines.size }
    invariant every at, line in @lines {
      positions.has(at)
        == (line.status == :open
          and line.share.payee is some(each)
          and each is :defendant(_)
          and not _rest.has(each))
    }

    if payee is :defendant(_) {
      positions.append(holding.positions.filter(at => @lines[at].is_held_for(payee)))
    }
  }

  positions.sort()
  positions.dedup()
  positions
}

// Forgets the withdrawn lines, once there are enough to be worth listing all the others again. This
// changes the lines' positions.
pub fn Trust.compact(edit self) {
  claim never panics
  claim @is_compact() and @keeps_records_of(old self)
  claim traced(@lines) == traced(old @lines)
  claim every line in @lines { (old @lines).has(line) }
  claim every line in old @lines { line.status == :withdrawn or @lines.has(line) }
  claim moves_no_money(old @lines, @lines, @bounces)
  claim every payee: Payee { held_for(@lines, payee) == held_for(old @lines, payee) }

  // Rebuilding the tables takes a step for each line that stays, and one for each check, even a
  // void one that has no lines. So this waits for more withdrawals than that, which spreads the
  // cost over them. Otherwise a ledger with many void checks would be rebuilt over and over.
  lines_kept = @lines.size - @withdrawn_count
  if @withdrawn_count <= lines_kept + @checks.size { return }

  proof lines.forgetting_lines(@lines, @bounces)
  @lines.retain(line => line.status != :withdrawn)
  prove @lines == traced(old @lines)
  @withdrawn_count = 0
  @lookups.rebuild(@lines)
}
