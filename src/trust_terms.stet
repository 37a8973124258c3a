// The terms that the claims about a Trust are stated in. None of this is built.
part of trust

pub spec fn Trust.shares(self) -> [Share] { counted(@lines) }

pub spec fn set_aside_for(payouts: [Payout], payee: Payee) -> Usd {
  payouts.sum(each => if each.payee == payee { each.amount } else { 0 })
}

pub spec fn payable_to(checks: [Check], payee: Payee) -> Usd {
  checks.sum(check => if check.payee == payee { check.amount } else { 0 })
}

pub spec fn carries(check: Check, payout: Payout) -> Bool {
  check.payee == payout.payee and check.name == payout.name and check.amount == payout.amount
}

// The lines are the earlier ones, except that some that were held are on new checks.
pub spec fn Trust.mails_from(self, earlier: Trust) -> Bool {
  @lines.size == earlier.lines.size and every at, was in earlier.lines {
    @lines[at] == was
      or (was.status == :open
        and @lines[at].share == was.share
        and @lines[at].status is :mailed(number)
        and number > earlier.checks.size)
  }
}
