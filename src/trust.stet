// The clerk's trust account, which holds each share for its payee until a check carries it out.
import time
import ./money { Amount, Usd }
import ./records { Name, Payee, Share }
import ./totals { allotted_to }

// The money that's gathered for one check. It's held, and can grow, until it's mailed.
pub data Payout { payee: Payee, name: Name, amount: Amount, mailed: Mailing? = none }
pub data Mailing { check_number: Int, date: time.Date }

// A share, and the position of the payout that it joined.
pub data Deposit { share: Share, payout: Size }

pub data Check { number: Int, date: time.Date, payee: Payee, name: Name, amount: Amount }

pub type Trust {
  pub readonly deposits: List<Deposit> = [],
  pub readonly payouts: List<Payout> = [],
  held: Map<Payee, Size> = Map(),  // The positions of the payouts that aren't mailed yet.
  last_check_number: Int = 0,
}
  // Each share is in one of its own payee's payouts, and a payout is just the sum of its shares.
  claim every deposit in @deposits {
    deposit.payout < @payouts.size and @payouts[deposit.payout].payee == deposit.share.payee
  }
  claim every at, payout in @payouts { payout.amount == gathered(@deposits, at) }
  claim @payouts.sum(payout => payout.amount) == @deposits.sum(deposit => deposit.share.amount)
  claim every payee: Payee {
    set_aside_for(@payouts, payee) == allotted_to(@shares(), payee)
  }

  // A check run sees all that's held, and nothing that has been mailed.
  claim every payee, at in @held {
    at < @payouts.size and @payouts[at].payee == payee and @payouts[at].mailed is none
  }
  claim every at, payout in @payouts {
    if payout.mailed is none { @held.get(payout.payee) == at }
  }

  // A check never changes once it's issued.
  claim every method { keeps_checks((old self).payouts, @payouts) }

spec fn gathered(deposits: [Deposit], payout: Int) -> Usd {
  deposits.sum(deposit => if deposit.payout == payout { deposit.share.amount } else { 0 })
}

// All that's held for a payee or has been mailed to them.
pub spec fn set_aside_for(payouts: [Payout], payee: Payee) -> Usd {
  payouts.sum(each => if each.payee == payee { each.amount } else { 0 })
}

pub spec fn mailed_to(payouts: [Payout], payee: Payee) -> Usd {
  payouts.sum(each => if each.payee == payee and each.mailed is not none { each.amount } else { 0 })
}

pub spec fn payable_to(checks: [Check], payee: Payee) -> Usd {
  checks.sum(check => if check.payee == payee { check.amount } else { 0 })
}

pub spec fn keeps_checks(earlier: [Payout], later: [Payout]) -> Bool {
  earlier.size <= later.size
    and every at, payout in earlier { payout.mailed is none or later[at] == payout }
}

// The payouts differ at most in what has been mailed.
pub spec fn keeps_amounts(earlier: [Payout], later: [Payout]) -> Bool {
  earlier.size == later.size
    and every at, was in earlier { later[at] == Payout { ..was, mailed: later[at].mailed } }
}

pub spec fn Trust.shares(self) -> [Share] { @deposits.map(deposit => deposit.share) }

pub fn Trust.new() -> Trust { Trust {} }

pub fn Trust.deposit(edit self, take share: Share, name: Name) {
  claim @shares() == (old self).shares() + [old share]

  if @held.get(share.payee) is some(at) {
    @payouts[at].amount += share.amount
    @deposits.push(Deposit { share, payout: at })
  } else {
    at = @payouts.size
    @held[share.payee] = at
    @payouts.push(Payout { payee: share.payee, name, amount: share.amount })
    @deposits.push(Deposit { share, payout: at })
  }
}

// Mails each held payout that's due, the longest held first.
pub fn Trust.issue_checks(
  edit self,
  date: time.Date,
  is_due: pure fn(Payee, Amount) -> Bool,
) -> List<Check> {
  claim @deposits == old @deposits
  claim every payee: Payee {
    mailed_to(@payouts, payee) == mailed_to(old @payouts, payee) + payable_to(result, payee)
  }

  claim keeps_amounts(old @payouts, @payouts)
  claim every at, was in old @payouts {
    if not is_due(was.payee, was.amount) { @payouts[at] == was }
  }

  claim every check in result { is_due(check.payee, check.amount) }
  claim every payout in @payouts {
    payout.mailed is not none or not is_due(payout.payee, payout.amount)
  }

  var checks = List<Check>()
  for _, at in @held {
    invariant every payout in @payouts {
      payout.mailed is not none
        or _rest.has(payout.payee)
        or not is_due(payout.payee, payout.amount)
    }

    invariant every payee, each in @held {
      if _rest.has(payee) { @payouts[each].mailed is none }
    }

    invariant every payee: Payee {
      mailed_to(@payouts, payee) == mailed_to(old @payouts, payee) + payable_to(checks, payee)
    }

    edit payout = @payouts[at]
    if not is_due(payout.payee, payout.amount) { continue }

    @last_check_number += 1
    mailing = Mailing { check_number: @last_check_number, date }
    payout.mailed = mailing
    checks.push(payout.check(mailing))
  }

  @held.retain((_, at) => @payouts[at].mailed is none)
  checks
}

fn Payout.check(self, mailing: Mailing) -> Check {
  Check {
    number: mailing.check_number,
    date: mailing.date,
    payee: @payee,
    name: @name,
    amount: @amount,
  }
}

// Lists every check so far, by number.
pub fn Trust.checks(self) -> List<Check> {
  @payouts
    .filter_map(payout => payout.mailed.map(mailing => payout.check(mailing)))
    .sorted_by(check => check.number)
}
