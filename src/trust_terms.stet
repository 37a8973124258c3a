// The terms that the claims about a Trust are stated in. None of this is built.
part of trust

// A payer is short by no less than nothing, and no refund is held for them while they're short.
pub spec fn Trust.is_settled(self, payer: DefendantId) -> Bool {
  short = short_by(@lines, @bounces, payer)
  short == 0 or (short > 0 and held_for(@lines, :defendant(payer)) == 0)
}

// Every other payer is as short as they were, and has no more refunds held.
pub spec fn Trust.leaves_others_of(self, earlier: Trust, payer: DefendantId) -> Bool {
  every other: DefendantId {
    other == payer
      or (short_by(@lines, @bounces, other) == short_by(earlier.lines, earlier.bounces, other)
        and 0 <= held_for(@lines, :defendant(other)) <= held_for(earlier.lines, :defendant(other)))
  }
}

// It keeps no more withdrawn lines than the rows of the trail and the checks, however often money
// was divided again.
pub spec fn Trust.is_compact(self) -> Bool {
  withdrawn = withdrawn_in(@lines)
  withdrawn <= (@lines.size - withdrawn) + @checks.size
}

// The checks, the voids and the bounces are the same.
pub spec fn Trust.keeps_records_of(self, earlier: Trust) -> Bool {
  @checks == earlier.checks
    and identical(@voided, earlier.voided)
    and identical(@bounces, earlier.bounces)
}

pub spec fn Trust.balance_of(self, payee: Payee) -> Usd {
  claim result == held_for(@lines, payee)

  @lookups.amount_held(payee)
}

pub spec fn set_aside_for(payouts: [Payout], payee: Payee) -> Usd {
  payouts.sum(each => if each.payee == payee { each.amount } else { 0 })
}

pub spec fn payable_to(checks: [Check], payee: Payee) -> Usd {
  checks.sum(check => if check.payee == payee { check.amount } else { 0 })
}

pub spec fn carries(check: Check, payout: Payout) -> Bool {
  check.payee == payout.payee and check.name == payout.name and check.amount == payout.amount
}

// The lines are the earlier ones, except that some that were held are on new checks.
pub spec fn Trust.mails_from(self, earlier: Trust) -> Bool {
  @lines.size == earlier.lines.size and every at, was in earlier.lines {
    @lines[at] == was
      or (was.status == :open
        and @lines[at].share == was.share
        and @lines[at].status is :mailed(number)
        and number > earlier.checks.size)
  }
}

// What's on these checks was held and is now mailed, and every other total is as it was.
pub spec fn Trust.pays_out(self, earlier: Trust, checks: [Check]) -> Bool {
  identical(@voided, earlier.voided)
    and identical(@bounces, earlier.bounces)
    and moves_no_money(earlier.lines, @lines, @bounces)
    and every payee: Payee {
      mailed_to(@lines, payee) == mailed_to(earlier.lines, payee) + payable_to(checks, payee)
        and held_for(@lines, payee) == held_for(earlier.lines, payee) - payable_to(checks, payee)
    }
}

// The first few checks that aren't void add up to the lines that are on them.
pub proof fn checks_add_up(trust: Trust, count: Int, payee: Payee) {
  require 0 <= count <= trust.checks.size
  claim trust.checks[..count].sum(
    check => if check.payee == payee and not trust.voided.has(check.number) {
      check.amount
    } else {
      0
    }
  ) == mailed_up_to(trust.lines, count, payee)
  decreases count

  if count > 0 {
    checks_add_up(trust, count - 1, payee)
    prove mailed_up_to(trust.lines, count, payee)
      == mailed_up_to(trust.lines, count - 1, payee)
        + (if trust.checks[count - 1].payee == payee { carried_by(trust.lines, count) } else { 0 })
  }
}

pub spec fn mailed_up_to(trail: [Line], count: Int, payee: Payee) -> Usd {
  trail.sum(
    line => if line.status is :mailed(number) and number <= count and line.share.payee == payee {
      line.share.amount
    } else {
      0
    }
  )
}
