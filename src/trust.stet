// The clerk's trust account, which holds each share for its payee until a check carries it out.
part trust_terms

import time
import ./lines { Line, carried_by, counted, held_for, mailed_to, restamp, short_by, total_of }
import ./money { Amount, Balance, Usd, max_usd }
import ./records { Check, DefendantId, Name, Payee, Payment, PaymentId, Share }

// All that's held for one payee.
pub data Payout { payee: Payee, name: Name, amount: Amount }

// The positions include all of a payee's held lines, and perhaps some that are no longer held.
data Holding { amount: Balance = 0, positions: List<Size> = [] }

pub type Trust {
  pub readonly lines: List<Line> = [],
  pub readonly checks: List<Check> = [],
  pub readonly voided: Map<Int, time.Date> = Map(),  // By the numbers of the checks.
  pub readonly bounces: Map<PaymentId, time.Date> = Map(),
  held: Map<Payee, Holding> = Map(),
  shortfalls: Map<DefendantId, Usd> = Map(),
  // The positions of each payer's open lines, and perhaps of some that are no longer open.
  by_payer: Map<DefendantId, List<Size>> = Map(),
  by_check: List<List<Size>> = [],  // The positions of the lines that each check was issued for.
}
  claim total_of(@lines) <= max_usd

  // A check run sees all that's held, and nothing that has been mailed.
  claim every payee: Payee { held_for(@lines, payee) == (@held.get(payee)?.amount else 0) }
  claim every _, holding in @held {
    every at in holding.positions { at < @lines.size }
  }
  claim every at, line in @lines {
    if line.status == :open and line.share.payee is some(payee) {
      @held.get(payee) is some(holding) and holding.positions.has(at)
    }
  }

  // A payer is short by what was mailed from their bounced payments, less their repayments.
  claim every payer: DefendantId {
    short_by(@lines, @bounces, payer) == (@shortfalls.get(payer) else 0)
  }

  // Nothing from a bounced payment is held, and only such a payment has bounced lines.
  claim every line in @lines {
    line.status != (if @bounces.has(line.share.payment) { :open } else { :bounced })
  }

  // Checks are numbered from 1, with no number skipped or used twice.
  claim every i, check in @checks { check.number == i + 1 }

  // Each mailed line is on a check to its own payee, and a check is just the sum of its lines. A
  // void check has none.
  claim every line in @lines {
    if line.status is :mailed(number) {
      1 <= number <= @checks.size and line.share.payee == @checks[number - 1].payee
    }
  }
  claim every check in @checks {
    carried_by(@lines, check.number) == (if @voided.has(check.number) { 0 } else { check.amount })
  }

  // A check never changes once it's issued.
  claim every method { @checks.starts_with(old @checks) }

pub fn Trust.new() -> Trust { Trust {} }

pub fn Trust.deposit(edit self, take share: Share) {
  proved require total_of(@lines) + share.amount <= max_usd
  claim @lines == old @lines + [Line { share: old share }] and @checks == old @checks

  at = @lines.size
  if share.payee is some(payee) {
    hold(edit @held, payee, share.amount, [at])
  } else {
    @shortfalls.get_or_insert(share.payer, 0) -= share.amount
  }

  @by_payer.get_or_insert(share.payer, []).push(at)
  @lines.push(Line { share })
}

fn hold(edit held: Map<Payee, Holding>, payee: Payee, amount: Balance, positions: [Size]) {
  edit holding = held.get_or_insert(payee, Holding {})
  holding.amount += amount
  holding.positions.extend(positions)
}

// Takes shares whose lines are no longer open out of the running totals.
fn release(
  edit held: Map<Payee, Holding>,
  edit shortfalls: Map<DefendantId, Usd>,
  shares: [Share],
) {
  for share in shares {
    if share.payee is some(payee) {
      held[payee].amount -= share.amount
    } else {
      shortfalls.get_or_insert(share.payer, 0) += share.amount
    }
  }
}

pub fn Trust.short(self, payer: DefendantId) -> Usd {
  claim result == short_by(@lines, @bounces, payer)

  @shortfalls.get(payer) else 0
}

// Marks a payment's held lines and repayments as bounced, and returns their shares. The rest of it
// was mailed, so its payer is short by that.
pub fn Trust.bounce(edit self, payment: Payment, date: time.Date) -> List<Share> {
  candidates = @by_payer.get_or_insert(payment.payer, [])
  positions = restamp(
    edit @lines,
    candidates,
    :bounced,
    line => line.status == :open and line.share.payment == payment.id,
  )
  shares = positions.map(at => @lines[at].share)
  release(edit @held, edit @shortfalls, shares)

  mailed = payment.amount - shares.sum(share => share.amount)
  @shortfalls.get_or_insert(payment.payer, 0) += mailed
  @bounces[payment.id] = date
  shares
}

// Takes a payer's held lines and repayments out of the trail, and returns their shares.
pub fn Trust.withdraw(edit self, payer: DefendantId) -> List<Share> {
  candidates = @by_payer.swap_remove(payer) else []
  positions = restamp(
    edit @lines,
    candidates,
    :withdrawn,
    line => line.status == :open and line.share.payer == payer,
  )
  shares = positions.map(at => @lines[at].share)
  release(edit @held, edit @shortfalls, shares)
  shares
}

// Holds a check's lines again. Those of a bounced payment are marked as bounced instead, and their
// shares are returned in order.
pub fn Trust.void(edit self, number: Int, date: time.Date) -> List<Share> {
  proved require 1 <= number <= @checks.size and not @voided.has(number)

  candidates = @by_check[number - 1]
  bounced = restamp(
    edit @lines,
    candidates,
    :bounced,
    line => line.status == :mailed(number) and @bounces.has(line.share.payment),
  )
  shares = bounced.map(at => @lines[at].share)
  for share in shares { @shortfalls.get_or_insert(share.payer, 0) -= share.amount }

  reopened = restamp(edit @lines, candidates, :open, line => line.status == :mailed(number))
  for at in reopened { @by_payer.get_or_insert(@lines[at].share.payer, []).push(at) }

  check = @checks[number - 1]
  hold(edit @held, check.payee, check.amount - shares.sum(share => share.amount), reopened)
  @voided[number] = date
  shares
}

// Takes one held line out of the trail.
pub fn Trust.withdraw_line(edit self, at: Size) {
  proved require at < @lines.size and @lines[at].status == :open
  claim @lines == (old @lines).with_item_at(at, Line { ..(old @lines)[at], status: :withdrawn })
  claim @checks == old @checks

  @lines[at].status = :withdrawn
  release(edit @held, edit @shortfalls, [@lines[at].share])
}

// Returns the positions of the refunds that are held, in order.
pub fn Trust.waiting_refunds(self) -> List<Size> {
  var positions = List<Size>()
  for payee, holding in @held {
    if payee is :defendant(_) {
      positions.append(holding.positions.filter(at => @lines[at].is_held_for(payee)))
    }
  }

  positions.sort()
  positions
}

// Lists what's held for each payee who is chosen, in the order of their first held lines.
pub fn Trust.longest_held(
  self,
  is_chosen: pure fn(Payee, Amount) -> Bool,
) -> List<(Payee, Amount)> {
  claim result.all_distinct(row => row.0)
  claim every row in result { row.1 == held_for(@lines, row.0) and is_chosen(row.0, row.1) }
  claim every payee, holding in @held {
    if holding.amount > 0 and is_chosen(payee, holding.amount) {
      result.has((payee, holding.amount))
    }
  }

  var rows = List<(Size, Payee, Amount)>()
  for payee, holding in @held {
    if holding.amount == 0 or not is_chosen(payee, holding.amount) { continue }
    first = holding.positions.filter(at => @lines[at].is_held_for(payee)).min()
      else panic("money that's held has a line")
    rows.push((first, payee, holding.amount))
  }

  rows.sort_by_int(row => row.0)
  rows.map(row => (row.1, row.2))
}

// Mails a check for each payout, in order.
pub fn Trust.issue_checks(edit self, date: time.Date, payouts: [Payout]) -> List<Check> {
  proved require payouts.all_distinct(payout => payout.payee)
  proved require every payout in payouts { payout.amount == held_for(@lines, payout.payee) }
  claim @checks == old @checks + result and result.size == payouts.size
  claim every i, check in result { check.date == date and carries(check, payouts[i]) }
  claim @mails_from(old self)
  claim every payee: Payee {
    mailed_to(@lines, payee) == mailed_to(old @lines, payee) + payable_to(result, payee)
  }

  var checks = List<Check>()
  for payout in payouts { checks.push(@mail(date, payout)) }

  // Keeping the others in order makes the next run's lookups quicker than `swap_remove` would.
  @held.retain((_, holding) => holding.amount > 0)
  checks
}

fn Trust.mail(edit self, date: time.Date, payout: Payout) -> Check {
  proved require payout.amount == held_for(@lines, payout.payee)

  (number, payee) = (@checks.size + 1, payout.payee)
  holding = replace(edit @held[payee], Holding {})
  positions =
    restamp(edit @lines, holding.positions, :mailed(number), line => line.is_held_for(payee))
  @by_check.push(positions)
  check = Check { number, date, payee, name: payout.name, amount: payout.amount }
  @checks.push(check)
  check
}

pub fn Trust.find_check(self, number: Int) -> Check? {
  claim (result is not none) == (1 <= number <= @checks.size)
  claim every check: Check {
    (result == check) == (check.number == number and @checks.has(check))
  }

  if not (1 <= number <= @checks.size) { return none }
  @checks[number - 1]
}
