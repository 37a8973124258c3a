// The clerk's trust account, which holds each share for its payee until a check carries it out.
part trust_terms

import time
import ./money { Amount, Usd, max_usd }
import ./records { Check, Name, Payee, Share }
import ./totals { allotted_to }

// The money that's gathered for one check. It's held, and can grow, until it's mailed.
pub data Payout { payee: Payee, name: Name, amount: Amount, mailed: Mailing? = none }
pub data Mailing { check_number: Int, date: time.Date }

// A share, and the position of the payout that it joined.
pub data Deposit { share: Share, payout: Size }

pub type Trust {
  pub readonly deposits: List<Deposit> = [],
  pub readonly payouts: List<Payout> = [],
  held: Map<Payee, Size> = Map(),  // The positions of the payouts that aren't mailed yet.
  mailed: List<Size> = [],  // The positions of the others, in the order of their checks' numbers.
  pub readonly last_check_number: Int = 0,
  // The position of the first deposit since the last check run.
  pub readonly recent_from: Size = 0,
}
  // Each share is in one of its own payee's payouts, and a payout is just the sum of its shares.
  claim every deposit in @deposits {
    deposit.payout < @payouts.size and @payouts[deposit.payout].payee == deposit.share.payee
  }
  claim every at, payout in @payouts { payout.amount == gathered(@deposits, at) }
  claim @payouts.sum(payout => payout.amount) == @deposits.sum(deposit => deposit.share.amount)
  claim every payee: Payee {
    set_aside_for(@payouts, payee) == allotted_to(@shares(), payee)
  }

  // Payouts are in the order of their first shares.
  claim every i, deposit in @deposits {
    deposit.payout == 0 or gathered(@deposits[..i], deposit.payout - 1) > 0
  }

  // What came in since the last check run is still held.
  claim @recent_from <= @deposits.size
  claim every i, deposit in @deposits {
    i < @recent_from or @payouts.get(deposit.payout)?.mailed is none
  }

  // A check run sees all that's held, and nothing that has been mailed.
  claim every payee, at in @held {
    at < @payouts.size and @payouts[at].payee == payee and @payouts[at].mailed is none
  }
  claim every at, payout in @payouts {
    if payout.mailed is none { @held.get(payout.payee) == at }
  }

  // Checks are numbered from 1, with no number skipped or used twice.
  claim @last_check_number == @payouts.count(payout => payout.mailed is not none)
  claim every payout in @payouts {
    if payout.mailed is some(mailing) { 1 <= mailing.check_number <= @last_check_number }
  }
  claim has_distinct_numbers(@payouts)
  claim @mailed.size == @last_check_number
  claim every i, at in @mailed {
    at < @payouts.size and @payouts[at].mailed?.check_number == i + 1
  }

  // A check never changes once it's issued.
  claim every method { keeps_checks((old self).payouts, @payouts) }

pub fn Trust.new() -> Trust { Trust {} }

pub fn Trust.deposit(edit self, take share: Share, name: Name) {
  proved require @total() + share.amount <= max_usd
  claim @total() == (old self).total() + old share.amount
  claim @shares() == (old self).shares() + [old share]
  claim every at, payout in @payouts {
    if (old @payouts).get(at) is some(was) {
      payout.payee == was.payee and payout.name == was.name
    } else {
      payout.payee == old share.payee and payout.name == name
    }
  }

  claim @last_check_number == old @last_check_number and @recent_from == old @recent_from

  if @held.get(share.payee) is some(at) {
    @payouts[at].amount += share.amount
    @deposits.push(Deposit { share, payout: at })
  } else {
    at = @payouts.size
    @held[share.payee] = at
    @payouts.push(Payout { payee: share.payee, name, amount: share.amount })
    @deposits.push(Deposit { share, payout: at })
  }
}

// Takes back the shares that came in since the last check run, and returns them in order. The
// account is left as that run left it, so a share that's deposited again is held from then.
pub fn Trust.withdraw_recent(edit self) -> List<Share> {
  claim @deposits == (old @deposits)[..old @recent_from]
  claim @shares() + result == (old self).shares()
  claim @total() + result.sum(share => share.amount) == (old self).total()
  claim @is_cut_back_from(old self)

  shares = @deposits[@recent_from..].map(deposit => deposit.share)
  while @deposits.size > @recent_from { @withdraw_last() }
  shares
}

fn Trust.withdraw_last(edit self) {
  proved require @deposits.size > @recent_from
  claim @deposits == (old @deposits)[..old @deposits.size - 1]
  claim @is_cut_back_from(old self)

  proof only_the_last_payout_can_empty(self)
  last = @deposits.pop() else panic("there's a recent deposit")
  if @payouts[last.payout].amount > last.share.amount {
    @payouts[last.payout].amount -= last.share.amount
  } else {
    // This share began its payout, which is therefore the last of the payouts and of those held.
    @payouts.truncate(last.payout)
    @held.swap_remove(last.share.payee)
  }
}

// Mails each held payout that's due, the longest held first.
pub fn Trust.issue_checks(
  edit self,
  date: time.Date,
  is_due: pure fn(Payee, Amount) -> Bool,
) -> List<Check> {
  claim @deposits == old @deposits and @recent_from == @deposits.size
  claim @has_issued(result, after: old @last_check_number)
  claim every check in result { check.date == date }
  claim every payee: Payee {
    mailed_to(@payouts, payee) == mailed_to(old @payouts, payee) + payable_to(result, payee)
  }

  claim keeps_amounts(old @payouts, @payouts)
  claim every at, was in old @payouts {
    if not is_due(was.payee, was.amount) { @payouts[at] == was }
  }

  claim every check in result { is_due(check.payee, check.amount) }
  claim every payout in @payouts {
    payout.mailed is not none or not is_due(payout.payee, payout.amount)
  }

  var checks = List<Check>()
  for _, at in @held {
    invariant every payout in @payouts {
      payout.mailed is not none
        or _rest.has(payout.payee)
        or not is_due(payout.payee, payout.amount)
    }

    invariant every payee, each in @held {
      if _rest.has(payee) { @payouts[each].mailed is none }
    }

    invariant every payee: Payee {
      mailed_to(@payouts, payee) == mailed_to(old @payouts, payee) + payable_to(checks, payee)
    }

    invariant @last_check_number == old @last_check_number + checks.size
    invariant every i, check in checks { check.number == old @last_check_number + i + 1 }
    invariant every payout in @payouts {
      if payout.mailed is some(mailing) and mailing.check_number > old @last_check_number {
        checks.get(mailing.check_number - old @last_check_number - 1) is some(check)
          and carries(check, payout)
      }
    }

    invariant every check in checks {
      any payout in @payouts { carries(check, payout) }
    }

    edit payout = @payouts[at]
    if not is_due(payout.payee, payout.amount) { continue }

    @last_check_number += 1
    mailing = Mailing { check_number: @last_check_number, date }
    payout.mailed = mailing
    checks.push(payout.check(mailing))
    @mailed.push(at)
  }

  @held.retain((_, at) => @payouts[at].mailed is none)
  @recent_from = @deposits.size
  checks
}

fn Payout.check(self, mailing: Mailing) -> Check {
  Check {
    number: mailing.check_number,
    date: mailing.date,
    payee: @payee,
    name: @name,
    amount: @amount,
  }
}

pub fn Trust.find_check(self, number: Int) -> Check? {
  claim (result is not none) == (1 <= number <= @last_check_number)
  claim every check: Check {
    (result == check) == (check.number == number and @has_check(check))
  }

  if not (1 <= number <= @mailed.size) { return none }
  @payouts[@mailed[number - 1]].mailed_check()
}

// Lists every check so far, by number.
pub fn Trust.checks(self) -> List<Check> {
  claim @has_issued(result, after: 0)
  claim every payee: Payee { payable_to(result, payee) == mailed_to(@payouts, payee) }

  mailed = @payouts.filter_map(payout => payout.mailed_check())
  proof one_check_for_each_mailing(@payouts)
  checks = mailed.sorted_by(check => check.number)
  proof numbers_have_no_gaps(checks)
  checks
}

fn Payout.mailed_check(self) -> Check? { @mailed.map(mailing => @check(mailing)) }
