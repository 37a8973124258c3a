// The clerk's trust account, which holds each share for its payee until a check carries it out.
part trust_terms

import time
import ./lines { Line, carried_by, counted, held_for, mailed_to, restamp, total_of }
import ./money { Amount, Usd, max_usd }
import ./records { Check, Name, Payee, Share }

// All that's held for one payee.
pub data Payout { payee: Payee, name: Name, amount: Amount }

// The positions include all of a payee's held lines, and perhaps some that are no longer held.
data Holding { amount: Amount, positions: List<Size> }

pub type Trust {
  pub readonly lines: List<Line> = [],
  pub readonly checks: List<Check> = [],
  held: Map<Payee, Holding> = Map(),
}
  claim total_of(@lines) <= max_usd

  // A check run sees all that's held, and nothing that has been mailed.
  claim every payee: Payee { held_for(@lines, payee) == (@held.get(payee)?.amount else 0) }
  claim every _, holding in @held {
    every at in holding.positions { at < @lines.size }
  }
  claim every at, line in @lines {
    if line.status == :open {
      @held.get(line.share.payee) is some(holding) and holding.positions.has(at)
    }
  }

  // Checks are numbered from 1, with no number skipped or used twice.
  claim every i, check in @checks { check.number == i + 1 }

  // Each mailed line is on a check to its own payee, and a check is just the sum of its lines.
  claim every line in @lines {
    if line.status is :mailed(number) {
      1 <= number <= @checks.size and line.share.payee == @checks[number - 1].payee
    }
  }
  claim every check in @checks { carried_by(@lines, check.number) == check.amount }

  // A check never changes once it's issued.
  claim every method { @checks.starts_with(old @checks) }

pub fn Trust.new() -> Trust { Trust {} }

pub fn Trust.deposit(edit self, take share: Share) {
  proved require total_of(@lines) + share.amount <= max_usd
  claim @lines == old @lines + [Line { share: old share }] and @checks == old @checks

  hold(edit @held, share, @lines.size)
  @lines.push(Line { share })
}

fn hold(edit held: Map<Payee, Holding>, share: Share, at: Size) {
  if edit held.get(share.payee) is some(holding) {
    holding.amount += share.amount
    holding.positions.push(at)
  } else {
    held[share.payee] = Holding { amount: share.amount, positions: [at] }
  }
}

fn release(edit held: Map<Payee, Holding>, share: Share) {
  if held[share.payee].amount > share.amount {
    held[share.payee].amount -= share.amount
  } else {
    held.swap_remove(share.payee)
  }
}

// Takes one held line out of the trail.
pub fn Trust.withdraw_line(edit self, at: Size) {
  proved require at < @lines.size and @lines[at].status == :open
  claim @lines == (old @lines).with_item_at(at, Line { ..(old @lines)[at], status: :withdrawn })
  claim @checks == old @checks

  @lines[at].status = :withdrawn
  release(edit @held, @lines[at].share)
}

// Returns the positions of the refunds that are held, in order.
pub fn Trust.waiting_refunds(self) -> List<Size> {
  var positions = List<Size>()
  for payee, holding in @held {
    if payee is :defendant(_) {
      positions.append(holding.positions.filter(at => @lines[at].is_held_for(payee)))
    }
  }

  positions.sort()
  positions
}

// Lists what's held for each payee who is chosen, in the order of their first held lines.
pub fn Trust.longest_held(
  self,
  is_chosen: pure fn(Payee, Amount) -> Bool,
) -> List<(Payee, Amount)> {
  claim result.all_distinct(row => row.0)
  claim every row in result { row.1 == held_for(@lines, row.0) and is_chosen(row.0, row.1) }
  claim every payee, holding in @held {
    if is_chosen(payee, holding.amount) { result.has((payee, holding.amount)) }
  }

  var rows = List<(Size, Payee, Amount)>()
  for payee, holding in @held {
    if not is_chosen(payee, holding.amount) { continue }
    first = holding.positions.filter(at => @lines[at].is_held_for(payee)).min()
      else panic("money that's held has a line")
    rows.push((first, payee, holding.amount))
  }

  rows.sort_by_int(row => row.0)
  rows.map(row => (row.1, row.2))
}

// Mails a check for each payout, in order.
pub fn Trust.issue_checks(edit self, date: time.Date, payouts: [Payout]) -> List<Check> {
  proved require payouts.all_distinct(payout => payout.payee)
  proved require every payout in payouts { payout.amount == held_for(@lines, payout.payee) }
  claim @checks == old @checks + result and result.size == payouts.size
  claim every i, check in result { check.date == date and carries(check, payouts[i]) }
  claim @mails_from(old self)
  claim every payee: Payee {
    mailed_to(@lines, payee) == mailed_to(old @lines, payee) + payable_to(result, payee)
  }

  var checks = List<Check>()
  for payout in payouts { checks.push(@mail(date, payout)) }
  checks
}

fn Trust.mail(edit self, date: time.Date, payout: Payout) -> Check {
  proved require payout.amount == held_for(@lines, payout.payee)

  (number, payee) = (@checks.size + 1, payout.payee)
  holding = @held.swap_remove(payee) else panic("money is held for a payout's payee")
  _ = restamp(edit @lines, holding.positions, :mailed(number), line => line.is_held_for(payee))
  check = Check { number, date, payee, name: payout.name, amount: payout.amount }
  @checks.push(check)
  check
}

pub fn Trust.find_check(self, number: Int) -> Check? {
  claim (result is not none) == (1 <= number <= @checks.size)
  claim every check: Check {
    (result == check) == (check.number == number and @checks.has(check))
  }

  if not (1 <= number <= @checks.size) { return none }
  @checks[number - 1]
}
