// The terms that the claims about a Trust are stated in. None of this is built.
part of trust

spec fn gathered(deposits: [Deposit], payout: Int) -> Usd {
  deposits.sum(deposit => if deposit.payout == payout { deposit.share.amount } else { 0 })
}

// All that's held for a payee or has been mailed to them.
pub spec fn set_aside_for(payouts: [Payout], payee: Payee) -> Usd {
  payouts.sum(each => if each.payee == payee { each.amount } else { 0 })
}

pub spec fn mailed_to(payouts: [Payout], payee: Payee) -> Usd {
  payouts.sum(each => if each.payee == payee and each.mailed is not none { each.amount } else { 0 })
}

pub spec fn mailed_to_victims(payouts: [Payout]) -> Usd {
  payouts.sum(each => if each.payee is :victim(_) and each.mailed is not none {
    each.amount
  } else {
    0
  })
}

pub spec fn mailed_to_defendants(payouts: [Payout]) -> Usd {
  payouts.sum(each => if each.payee is :defendant(_) and each.mailed is not none {
    each.amount
  } else {
    0
  })
}

pub spec fn payable_to(checks: [Check], payee: Payee) -> Usd {
  checks.sum(check => if check.payee == payee { check.amount } else { 0 })
}

pub spec fn keeps_checks(earlier: [Payout], later: [Payout]) -> Bool {
  every at, payout in earlier { payout.mailed is none or later.get(at) == payout }
}

// The payouts differ at most in what has been mailed.
pub spec fn keeps_amounts(earlier: [Payout], later: [Payout]) -> Bool {
  earlier.size == later.size
    and every at, was in earlier { later[at] == Payout { ..was, mailed: later[at].mailed } }
}

// Some payouts may be smaller or gone, but none is added, mailed or made out to someone else.
pub spec fn Trust.is_cut_back_from(self, earlier: Trust) -> Bool {
  @last_check_number == earlier.last_check_number
    and @recent_from == earlier.recent_from
    and (every payee: Payee {
      mailed_to(@payouts, payee) == mailed_to(earlier.payouts, payee)
    })
    and @payouts.size <= earlier.payouts.size
    and every at, payout in @payouts {
      payout == Payout { ..earlier.payouts[at], amount: payout.amount }
    }
}

// There may be more deposits, but nothing else has been mailed.
pub spec fn Trust.is_added_to(self, earlier: Trust) -> Bool {
  @last_check_number == earlier.last_check_number
    and @recent_from == earlier.recent_from
    and @deposits.starts_with(earlier.deposits)
    and keeps_checks(earlier.payouts, @payouts)
    and every payee: Payee {
      mailed_to(@payouts, payee) == mailed_to(earlier.payouts, payee)
    }
}

pub spec fn Trust.total(self) -> Usd { @payouts.sum(payout => payout.amount) }

pub spec fn Trust.shares(self) -> [Share] { @deposits.map(deposit => deposit.share) }

pub spec fn Trust.has_check(self, check: Check) -> Bool {
  any payout in @payouts { carries(check, payout) }
}

// These are all the checks that were issued after a given number, in order, and each is just what
// its payout says.
pub spec fn Trust.has_issued(self, checks: [Check], after: Int) -> Bool {
  is_numbered = after + checks.size == @last_check_number
    and every i, check in checks { check.number == after + i + 1 }

  has_each_payout = every payout in @payouts {
    if payout.mailed is some(mailing) and mailing.check_number > after {
      checks.get(mailing.check_number - after - 1) is some(check) and carries(check, payout)
    }
  }

  is_numbered and has_each_payout and every check in checks {
    any payout in @payouts { carries(check, payout) }
  }
}

spec fn has_distinct_numbers(payouts: [Payout]) -> Bool {
  every j, later in payouts {
    every i in 0..j {
      later.mailed is none or payouts[i].mailed?.check_number != later.mailed?.check_number
    }
  }
}

pub spec fn carries(check: Check, payout: Payout) -> Bool {
  payout.mailed is some(mailing)
    and check.number == mailing.check_number
    and check.date == mailing.date
    and check.payee == payout.payee
    and check.name == payout.name
    and check.amount == payout.amount
}

proof fn one_check_for_each_mailing(payouts: [Payout]) {
  require has_distinct_numbers(payouts)

  spec checks = payouts.filter_map(payout => payout.mailed_check())
  claim checks.size == payouts.count(payout => payout.mailed is not none)
  claim checks.all_distinct(check => check.number)
  claim every payee: Payee { payable_to(checks, payee) == mailed_to(payouts, payee) }

  if payouts.size > 0 { one_check_for_each_mailing(payouts[..payouts.size - 1]) }
}

// If n different numbers from 1 to n are in order, each is in its own place.
proof fn numbers_have_no_gaps(checks: [Check]) {
  require every check in checks { 1 <= check.number <= checks.size }
  require checks.strictly_sorted((a, b) => a.number < b.number)
  claim every i, check in checks { check.number == i + 1 }

  if checks.size > 0 { numbers_have_no_gaps(checks[..checks.size - 1]) }
}

// A later payout's first share would have needed a share in this one before it.
proof fn only_the_last_payout_can_empty(account: Trust) {
  require account.deposits.size > 0

  spec last = account.deposits[account.deposits.size - 1]
  spec others = account.deposits[..account.deposits.size - 1]
  claim if account.payouts[last.payout].amount <= last.share.amount {
    last.payout == account.payouts.size - 1
      and every deposit in others { deposit.payout < last.payout }
  }

  if gathered(others, last.payout) <= 0 {
    prove every deposit in others { deposit.payout != last.payout }
    if last.payout + 1 < account.payouts.size { prove gathered(others, last.payout + 1) > 0 }
  }
}

pub proof fn each_payout_has_a_share(account: Trust) {
  claim every at, payout in account.payouts {
    any deposit in account.deposits { deposit.payout == at and deposit.share.payee == payout.payee }
  }
}
