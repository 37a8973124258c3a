// The terms that the claims about bounces and voids are stated in. None of this is built.
part of ledger

// The void check carried a bounced payment of this payer's, or was a refund to them and they're
// short.
spec fn needs_settling(
  trust: Trust,
  check: Check,
  bounced_shares: [Share],
  payer: DefendantId,
) -> Bool {
  bounced_shares.any(share => share.payer == payer)
    or (check.payee == :defendant(payer) and short_by(trust.lines, trust.bounces, payer) > 0)
}

// Those who don't need settling stay settled.
proof fn voids_unsettle(
  earlier: Trust,
  later: Trust,
  check: Check,
  bounced_shares: [Share],
  payers: Set<DefendantId>,
) {
  require 1 <= check.number <= earlier.checks.size and earlier.checks[check.number - 1] == check
  require identical(later.bounces, earlier.bounces)
  require later.lines == after_void(earlier.lines, check.number, earlier.bounces)
  require bounced_shares
    == chosen(earlier.lines, line => line.bounces_with(check.number, earlier.bounces))
  require every payer: DefendantId {
    payers.has(payer) == needs_settling(later, check, bounced_shares, payer)
  }

  claim every payer: DefendantId {
    payers.has(payer) == is_unsettled_by(earlier, check.number, payer)
  }

  claim every payer: DefendantId {
    payers.has(payer) or not earlier.is_settled(payer) or later.is_settled(payer)
  }

  lines.sources_of_the_chosen(
    earlier.lines,
    line => line.bounces_with(check.number, earlier.bounces),
  )
  lines.voiding_lines(earlier.lines, check.number, check.payee, earlier.bounces)
  prove every payer: DefendantId { payers.has(payer) or paid_by(bounced_shares, payer) == 0 }
}

// Voiding a check settles someone if it carries a bounced payment of theirs, or if it's a refund
// to them and they're still short.
spec fn is_unsettled_by(trust: Trust, number: Int, payer: DefendantId) -> Bool {
  opaque
  has_bounced_line = any line in trust.lines {
    line.bounces_with(number, trust.bounces) and line.share.payer == payer
  }

  has_bounced_line
    or (1 <= number <= trust.checks.size
      and trust.checks[number - 1].payee == :defendant(payer)
      and short_by(after_void(trust.lines, number, trust.bounces), trust.bounces, payer) > 0)
}

// The docket is credited with the lines that count, and each line has a payment and a payee.
spec fn are_in_step(docket: Docket, trust: Trust, payments: Map<Text, Payment>) -> Bool {
  docket.agrees_with(trust.lines) and every line in trust.lines {
    docket.knows(line.share) and has_source(line.share, payments)
  }
}

spec fn keeps_terms_ranks_and_names(earlier: Docket, later: Docket) -> Bool {
  later.keeps_terms_of(earlier)
    and later.ranks_like(earlier)
    and later.knows_all_of(earlier)
    and every payee: Payee { later.name_of(payee) == earlier.name_of(payee) }
}

// Only money has moved. The court's orders, the checks, the voids and the bounces are as they were,
// and each payment's lines add up to what they did.
spec fn keeps_records_and_payments(
  docket_before: Docket,
  docket: Docket,
  trust_before: Trust,
  trust: Trust,
) -> Bool {
  keeps_terms_ranks_and_names(docket_before, docket)
    and trust.keeps_records_of(trust_before)
    and keeps_payments(trust_before.lines, trust.lines)
}

// The lines once settling has taken out the three kinds that README.md lists, and no others.
spec fn after_taking(
  docket: Docket,
  trail: [Line],
  payer: DefendantId,
  bounced_id: PaymentId?,
  payments: Map<Text, Payment>,
  cases: CaseOrder,
) -> [Line] {
  freed = after_withdrawal(trail, payer, share => is_freed(share, bounced_id, payments))
  after_withdrawal(freed, payer, share => docket.is_behind(share, freed, cases))
}

// These shares were in the payer's open lines. They have left the trail, and their debts have
// reopened.
spec fn takes_out(
  docket_before: Docket,
  docket: Docket,
  trust_before: Trust,
  trust: Trust,
  shares: [Share],
  payer: DefendantId,
) -> Bool {
  were_open = every share in shares {
    any line in trust_before.lines { line.is_open_from(payer) and line.share == share }
  }

  were_open
    and docket.agrees_with(trust.lines)
    and keeps_terms_ranks_and_names(docket_before, docket)
    and is_left_without(trust_before, trust, shares, payer)
}

// The trail has lost just these shares of the payer's, and nobody else is affected.
spec fn is_left_without(earlier: Trust, later: Trust, shares: [Share], payer: DefendantId) -> Bool {
  later.keeps_records_of(earlier)
    and later.leaves_others_of(earlier, payer)
    and total_of(later.lines) + shares.sum(share => share.amount) == total_of(earlier.lines)
    and every id: PaymentId {
      traced_to(later.lines, id) + drawn_from(shares, id) == traced_to(earlier.lines, id)
    }
}

// The lines at these positions are withdrawn, and all the others are as they were.
spec fn withdraws(earlier: [Line], later: [Line], positions: [Size]) -> Bool {
  later.size == earlier.size and every at, was in earlier {
    later[at] == (if positions.has(at) { Line { ..was, status: :withdrawn } } else { was })
  }
}

spec fn is_freed(share: Share, bounced_id: PaymentId?, payments: Map<Text, Payment>) -> Bool {
  share.kind() != :restitution
    or (bounced_id is some(id) and is_recorded_before(id, share.payment, payments))
}

// These are the earlier lines, and then some open ones of this payer's.
spec fn extends(earlier: [Line], later: [Line], payer: DefendantId) -> Bool {
  later.starts_with(earlier)
    and every at, line in later { at < earlier.size or line.is_open_from(payer) }
}

// None of the payer's held money is out of turn.
spec fn holds_in_turn(docket: Docket, trail: [Line], payer: DefendantId, cases: CaseOrder) -> Bool {
  every line in trail {
    if line.is_open_from(payer) and line.share.kind() != :repayment {
      docket.is_in_turn(line.share, cases)
    }
  }
}

spec fn settles_void(earlier: Ledger, number: Int, later: [Line]) -> Bool {
  voided = after_void(earlier.trust.lines, number, earlier.trust.bounces)
  settles_some(
    earlier.docket,
    voided,
    later,
    payer => is_unsettled_by(earlier.trust, number, payer),
    earlier.case_order,
  )
}

// The chosen payers' repayments and held refunds are withdrawn, as may be what they have held for a
// debt that isn't first in line. No other line changes, and any new ones are theirs.
spec fn settles_some(
  docket: Docket,
  earlier: [Line],
  later: [Line],
  is_chosen: fn(DefendantId) -> Bool,
  cases: CaseOrder,
) -> Bool {
  later.size >= earlier.size and every at, line in later {
    if at >= earlier.size {
      line.status == :open and is_chosen(line.share.payer)
    } else if earlier[at].status == :open
        and is_chosen(line.share.payer)
        and not docket.is_first_in_line(line.share, cases) {
      line == Line { ..earlier[at], status: :withdrawn }
        or (line == earlier[at] and line.share.kind() == :restitution)
    } else {
      line == earlier[at]
    }
  }
}

// Settling at a void spares each line that's first in line.
proof fn settling_one(
  docket: Docket,
  earlier: [Line],
  later: [Line],
  payer: DefendantId,
  payments: Map<Text, Payment>,
  cases: CaseOrder,
) {
  require every line in earlier { docket.is_addressed(line.share) }
  require extends(after_taking(docket, earlier, payer, none, payments, cases), later, payer)
  claim settles_some(docket, earlier, later, each => each == payer, cases)
}

proof fn taking_goes_by_ranks(
  one: Docket,
  other: Docket,
  trail: [Line],
  payer: DefendantId,
  bounced_id: PaymentId?,
  payments: Map<Text, Payment>,
  cases: CaseOrder,
) {
  require one.ranks_like(other)
  claim after_taking(one, trail, payer, bounced_id, payments, cases)
    == after_taking(other, trail, payer, bounced_id, payments, cases)

  ranked_alike(
    one,
    other,
    after_withdrawal(trail, payer, share => is_freed(share, bounced_id, payments)),
    cases,
  )
}

// `reopened` is the docket that settling went by, which has the same ranks as the earlier one.
proof fn bounces_spare_the_first(
  earlier: Ledger,
  reopened: Docket,
  later: [Line],
  payment: Payment,
) {
  spec (docket, payments, cases) = (earlier.docket, earlier.payments, earlier.case_order)
  spec (id, payer) = (payment.id, payment.payer)
  spec marked = after_bounce(earlier.trust.lines, id)

  require reopened.ranks_like(docket)
  require extends(after_taking(reopened, marked, payer, id, payments, cases), later, payer)

  claim extends(after_taking(docket, marked, payer, id, payments, cases), later, payer)
  claim every at, line in earlier.trust.lines {
    if line.status == :open
        and is_recorded_before(line.share.payment, id, payments)
        and docket.is_first_in_line(line.share, cases) {
      later.get(at) == line
    }
  }

  taking_goes_by_ranks(reopened, docket, marked, payer, id, payments, cases)
}

// The docket's balances and the trail agree on which of a payer's held lines are out of turn.
proof fn held_lines_wait_as_their_losses_do(
  docket: Docket,
  trail: [Line],
  payer: DefendantId,
  cases: CaseOrder,
) {
  require docket.agrees_with(trail)
  claim every line in trail {
    if line.is_open_from(payer) and line.share.loss is some(loss) {
      docket.has_paid(payer, loss)
        and docket.waits(payer, loss, cases) == docket.is_behind(line.share, trail, cases)
    }
  }

  waiting_goes_by_lines(docket, trail, cases)
}

// With no repayment standing and no refund held, a payer is settled however short they are.
proof fn settled_without_repayments_or_refunds(trust: Trust, payer: DefendantId) {
  require every line in trust.lines { not line.is_held_for(:defendant(payer)) }
  require every line in trust.lines {
    not line.is_open_from(payer) or line.share.kind() == :restitution
  }

  claim trust.is_settled(payer)
}

// Forgetting withdrawn lines keeps what a Ledger claims of its trust.
proof fn compacting(docket: Docket, earlier: Trust, later: Trust, payments: Map<Text, Payment>) {
  require are_in_step(docket, earlier, payments) and later.keeps_records_of(earlier)
  require every line in later.lines { earlier.lines.has(line) }
  require moves_no_money(earlier.lines, later.lines, later.bounces)
  require every payee: Payee {
    held_for(later.lines, payee) == held_for(earlier.lines, payee)
  }

  claim are_in_step(docket, later, payments)
  claim every payer: DefendantId { later.is_settled(payer) == earlier.is_settled(payer) }
}

spec fn is_recorded_before(
  first: PaymentId,
  second: PaymentId,
  payments: Map<Text, Payment>,
) -> Bool {
  payments.position(id_key(Str(first))) is some(one)
    and payments.position(id_key(Str(second))) is some(other)
    and one < other
}

spec fn is_part(part: Payment, payments: Map<Text, Payment>) -> Bool {
  payments.get(id_key(Str(part.id))) is some(whole)
    and whole.id == part.id
    and whole.payer == part.payer
}

spec fn part_of(parts: [Payment], id: PaymentId) -> Usd {
  parts.sum(part => if part.id == id { part.amount } else { 0 })
}
