// The terms that claims about the trail's lines are stated in. None of this is built.
part of lines

// Whether a line counts toward losses and limits.
spec fn Line.counts(self) -> Bool { @status is :open | :mailed(_) }

pub spec fn collected_in(lines: [Line], loss: LossId) -> Usd {
  claim result >= 0

  lines.sum(line => if line.counts() and line.share.loss == loss { line.share.amount } else { 0 })
}

pub spec fn paid_in(lines: [Line], payer: DefendantId, loss: LossId) -> Usd {
  claim result >= 0

  lines.sum(line => if line.counts() and line.share.payer == payer and line.share.loss == loss {
    line.share.amount
  } else {
    0
  })
}

// All that's held for a payee or has been mailed to them.
pub spec fn allotted_in(lines: [Line], payee: Payee) -> Usd {
  lines.sum(line => if line.counts() and line.share.payee == payee { line.share.amount } else { 0 })
}

pub spec fn traced(lines: [Line]) -> [Line] { lines.filter(line => line.status != :withdrawn) }

pub spec fn withdrawn_in(lines: [Line]) -> Int { lines.count(line => line.status == :withdrawn) }

pub spec fn total_of(lines: [Line]) -> Usd {
  lines.sum(line => if line.status != :withdrawn { line.share.amount } else { 0 })
}

pub spec fn traced_to(lines: [Line], payment: PaymentId) -> Usd {
  lines.sum(line => if line.status != :withdrawn and line.share.payment == payment {
    line.share.amount
  } else {
    0
  })
}

// What the trail has from payments that haven't bounced.
pub spec fn funded(lines: [Line], bounces: Map<PaymentId, time.Date>) -> Usd {
  lines.sum(line => if line.status != :withdrawn and not bounces.has(line.share.payment) {
    line.share.amount
  } else {
    0
  })
}

pub spec fn held_for(lines: [Line], payee: Payee) -> Usd {
  lines.sum(line => if line.status == :open and line.share.payee == payee {
    line.share.amount
  } else {
    0
  })
}

pub spec fn mailed_to(lines: [Line], payee: Payee) -> Usd {
  lines.sum(line => if line.status is :mailed(_) and line.share.payee == payee {
    line.share.amount
  } else {
    0
  })
}

pub spec fn mailed_from(lines: [Line], payment: PaymentId) -> Usd {
  lines.sum(line => if line.status is :mailed(_) and line.share.payment == payment {
    line.share.amount
  } else {
    0
  })
}

pub spec fn repaid_in(lines: [Line], payer: DefendantId) -> Usd {
  lines.sum(
    line => if line.status == :open
        and line.share.kind() == :repayment
        and line.share.payer == payer {
      line.share.amount
    } else {
      0
    }
  )
}

pub spec fn carried_by(lines: [Line], number: Int) -> Usd {
  lines.sum(line => if line.status is :mailed(n) and n == number { line.share.amount } else { 0 })
}

pub spec fn mailed_to_victims(lines: [Line]) -> Usd {
  lines.sum(line => if line.status is :mailed(_) and line.share.kind() == :restitution {
    line.share.amount
  } else {
    0
  })
}

pub spec fn mailed_to_defendants(lines: [Line]) -> Usd {
  lines.sum(line => if line.status is :mailed(_) and line.share.kind() == :refund {
    line.share.amount
  } else {
    0
  })
}

// What a line adds to how short its payer is. That's its amount if it was mailed and its payment
// has bounced, and a repayment takes its amount away.
pub spec fn Line.shortfall(self, bounces: Map<PaymentId, time.Date>) -> Usd {
  if @status is :mailed(_) and bounces.has(@share.payment) { return @share.amount }
  if @status == :open and @share.kind() == :repayment { -@share.amount } else { 0 }
}

pub spec fn short_by(lines: [Line], bounces: Map<PaymentId, time.Date>, payer: DefendantId) -> Usd {
  lines.sum(line => if line.share.payer == payer { line.shortfall(bounces) } else { 0 })
}

pub spec fn restamped(lines: [Line], status: Status, is_chosen: fn(Line) -> Bool) -> [Line] {
  lines.map(line => if is_chosen(line) { Line { ..line, status } } else { line })
}

pub spec fn chosen(lines: [Line], is_chosen: fn(Line) -> Bool) -> [Share] {
  lines.filter(is_chosen).map(line => line.share)
}

// These are the positions of just the lines that are chosen, in order.
pub spec fn are_positions(positions: [Size], lines: [Line], is_chosen: fn(Line) -> Bool) -> Bool {
  positions.strictly_sorted((a, b) => a < b)
    and (every at in positions { at < lines.size })
    and every at, line in lines { positions.has(at) == is_chosen(line) }
}

pub spec fn shares_at(lines: [Line], positions: [Size]) -> [Share] {
  require every at in positions { at < lines.size }

  positions.map(at => lines[at].share)
}

// These shares no longer count toward their losses and limits, and all else counts as it did.
pub spec fn gives_up(earlier: [Line], later: [Line], shares: [Share]) -> Bool {
  losses_follow = every id: LossId {
    collected_in(later, id) == collected_in(earlier, id) - collected_on(shares, id)
  }

  losses_follow and every payer: DefendantId {
    every id: LossId {
      paid_in(later, payer, id) == paid_in(earlier, payer, id) - paid_on(shares, payer, id)
    }
  }
}

// Each payment's lines add up to what they did.
pub spec fn keeps_payments(earlier: [Line], later: [Line]) -> Bool {
  total_of(later) == total_of(earlier)
    and every id: PaymentId { traced_to(later, id) == traced_to(earlier, id) }
}

proof fn positions_give_the_chosen(lines: [Line], positions: [Size], is_chosen: fn(Line) -> Bool) {
  require are_positions(positions, lines, is_chosen)
  claim shares_at(lines, positions) == chosen(lines, is_chosen)
  decreases lines.size

  if lines.last() is some(last) {
    spec before = lines[..lines.size - 1]
    if is_chosen(last) {
      positions_give_the_chosen(before, positions[..positions.size - 1], is_chosen)
    } else {
      positions_give_the_chosen(before, positions, is_chosen)
    }
  }
}

pub proof fn sources_of_the_chosen(lines: [Line], is_chosen: fn(Line) -> Bool) {
  spec shares = chosen(lines, is_chosen)
  claim every share in shares {
    any line in lines { is_chosen(line) and line.share == share }
  }

  claim every line in lines { not is_chosen(line) or shares.has(line.share) }
}

// What's held once some mailed lines are open again.
pub proof fn reopening_lines(lines: [Line], number: Int) {
  spec later = restamped(lines, :open, line => line.status == :mailed(number))
  spec shares = chosen(lines, line => line.status == :mailed(number))
  claim every payee: Payee {
    held_for(later, payee) == held_for(lines, payee) + allotted_to(shares, payee)
  }
}

// What becomes of each total when a check is voided.
pub proof fn voiding_lines(
  lines: [Line],
  number: Int,
  payee: Payee,
  bounces: Map<PaymentId, time.Date>,
) {
  require every line in lines { line.status != :mailed(number) or line.share.payee == payee }

  spec later = after_void(lines, number, bounces)
  spec shares = chosen(lines, line => line.bounces_with(number, bounces))
  claim gives_up(lines, later, shares)
  claim keeps_payments(lines, later) and withdrawn_in(later) == withdrawn_in(lines)
  claim every payer: DefendantId {
    short_by(later, bounces, payer) == short_by(lines, bounces, payer) - paid_by(shares, payer)
  }

  spec reopened = carried_by(lines, number) - shares.sum(share => share.amount)
  claim reopened >= 0 and every other: Payee {
    held_for(later, other) == held_for(lines, other) + (if other == payee { reopened } else { 0 })
  }

  claim every other: Int {
    carried_by(later, other) == (if other == number { 0 } else { carried_by(lines, other) })
  }

  if lines.last() is some(last) {
    spec before = lines[..lines.size - 1]
    voiding_lines(before, number, payee, bounces)
    prove later == after_void(before, number, bounces) + [last.after_void(number, bounces)]
    prove shares
      == chosen(before, line => line.bounces_with(number, bounces))
        + (if last.bounces_with(number, bounces) { [last.share] } else { [] })
    prove lines == before + [last]
  }
}

pub spec fn after_void(lines: [Line], number: Int, bounces: Map<PaymentId, time.Date>) -> [Line] {
  lines.map(line => line.after_void(number, bounces))
}

spec fn Line.after_void(self, number: Int, bounces: Map<PaymentId, time.Date>) -> Line {
  if @status != :mailed(number) { return self }
  Line { ..self, status: if bounces.has(@share.payment) { :bounced } else { :open } }
}

pub spec fn Line.bounces_with(self, number: Int, bounces: Map<PaymentId, time.Date>) -> Bool {
  @status == :mailed(number) and bounces.has(@share.payment)
}

// What becomes of each total when all that's held for a payee is mailed.
pub proof fn mailing_lines(
  lines: [Line],
  number: Int,
  payee: Payee,
  bounces: Map<PaymentId, time.Date>,
) {
  require every line in lines {
    not (line.status == :open and bounces.has(line.share.payment))
  }

  spec later = restamped(lines, :mailed(number), line => line.is_held_for(payee))
  spec amount = held_for(lines, payee)
  claim moves_no_money(lines, later, bounces)
  claim every other: Payee {
    held_for(later, other) == (if other == payee { 0 } else { held_for(lines, other) })
      and mailed_to(later, other)
        == mailed_to(lines, other) + (if other == payee { amount } else { 0 })
  }

  claim every other: Int {
    carried_by(later, other)
      == carried_by(lines, other) + (if other == number { amount } else { 0 })
  }
}

// No total counts the withdrawn lines.
pub proof fn forgetting_lines(lines: [Line], bounces: Map<PaymentId, time.Date>) {
  spec later = traced(lines)
  claim moves_no_money(lines, later, bounces)
    and traced(later) == later
    and withdrawn_in(later) == 0
  claim every payee: Payee { held_for(later, payee) == held_for(lines, payee) }
  claim every number: Int { carried_by(later, number) == carried_by(lines, number) }
}

// Each payment, loss and payer has what it had.
pub spec fn moves_no_money(
  earlier: [Line],
  later: [Line],
  bounces: Map<PaymentId, time.Date>,
) -> Bool {
  gives_up(earlier, later, []) and keeps_payments(earlier, later) and every payer: DefendantId {
    short_by(later, bounces, payer) == short_by(earlier, bounces, payer)
  }
}

// What becomes of each total when a payment's open lines bounce.
pub proof fn bouncing_lines(lines: [Line], id: PaymentId, bounces: Map<PaymentId, time.Date>) {
  spec later = after_bounce(lines, id)
  spec shares = bouncing_shares(lines, id)
  claim gives_up(lines, later, shares) and keeps_payments(lines, later)
  claim every payee: Payee {
    held_for(later, payee) == held_for(lines, payee) - allotted_to(shares, payee)
  }

  claim every payer: DefendantId {
    short_by(later, bounces, payer) == short_by(lines, bounces, payer) + repaid_by(shares, payer)
  }

  claim every number: Int { carried_by(later, number) == carried_by(lines, number) }

  if lines.last() is some(last) {
    spec before = lines[..lines.size - 1]
    spec is_bouncing = last.is_open_part_of(id)
    bouncing_lines(before, id, bounces)
    prove later
      == after_bounce(before, id)
        + [if is_bouncing { Line { ..last, status: :bounced } } else { last }]
    prove shares == bouncing_shares(before, id) + (if is_bouncing { [last.share] } else { [] })
    prove lines == before + [last]
    bouncing_one_line(
      before,
      after_bounce(before, id),
      bouncing_shares(before, id),
      last,
      is_bouncing,
    )
  }
}

proof fn bouncing_one_line(
  earlier: [Line],
  later: [Line],
  shares: [Share],
  line: Line,
  is_bouncing: Bool,
) {
  require gives_up(earlier, later, shares), not is_bouncing or line.status == :open
  claim gives_up(
    earlier + [line],
    later + [if is_bouncing { Line { ..line, status: :bounced } } else { line }],
    shares + (if is_bouncing { [line.share] } else { [] }),
  )
}

// When a payment bounces, its payer is short by whatever isn't open.
pub proof fn shortfall_of_bounce(
  lines: [Line],
  later: [Line],
  shares: [Share],
  payment: Payment,
  bounces: Map<PaymentId, time.Date>,
  later_bounces: Map<PaymentId, time.Date>,
) {
  require not bounces.has(payment.id)
  require every id: PaymentId {
    later_bounces.has(id) == (id == payment.id or bounces.has(id))
  }

  require every line in lines {
    if line.share.payment == payment.id {
      line.share.payer == payment.payer and line.status != :bounced
    }
  }

  require later == after_bounce(lines, payment.id) and shares == bouncing_shares(lines, payment.id)

  spec mailed = traced_to(lines, payment.id) - shares.sum(share => share.amount)
  claim mailed >= 0 and every payer: DefendantId {
    short_by(later, later_bounces, payer)
      == short_by(later, bounces, payer) + (if payer == payment.payer { mailed } else { 0 })
  }
}

spec fn Line.is_open_part_of(self, id: PaymentId) -> Bool {
  @status == :open and @share.payment == id
}

pub spec fn after_bounce(lines: [Line], id: PaymentId) -> [Line] {
  restamped(lines, :bounced, line => line.is_open_part_of(id))
}

pub spec fn bouncing_shares(lines: [Line], id: PaymentId) -> [Share] {
  chosen(lines, line => line.is_open_part_of(id))
}

pub proof fn totals_are_bounded(lines: [Line], bounces: Map<PaymentId, time.Date>) {
  claim every payee: Payee { 0 <= held_for(lines, payee) <= total_of(lines) }
  claim every payer: DefendantId {
    -total_of(lines) <= short_by(lines, bounces, payer) <= total_of(lines)
  }
}

pub spec fn opened(shares: [Share]) -> [Line] { shares.map(share => Line { share }) }

pub spec fn after_withdrawal(
  lines: [Line],
  payer: DefendantId,
  is_chosen: fn(Share) -> Bool,
) -> [Line] {
  restamped(lines, :withdrawn, line => line.is_open_from(payer) and is_chosen(line.share))
}

// This payment's lines add up to that much more, and no other's have changed.
pub spec fn adds_payment(earlier: [Line], later: [Line], payment: Payment) -> Bool {
  total_of(later) == total_of(earlier) + payment.amount and every id: PaymentId {
    traced_to(later, id)
      == traced_to(earlier, id) + (if id == payment.id { payment.amount } else { 0 })
  }
}

// What becomes of each total when a payment's shares are added.
pub proof fn adding_lines(
  lines: [Line],
  shares: [Share],
  payment: Payment,
  bounces: Map<PaymentId, time.Date>,
) {
  require shares.sum(share => share.amount) == payment.amount
  require every share in shares { share.payment == payment.id and share.payer == payment.payer }

  spec later = lines + opened(shares)
  claim adds_payment(lines, later, payment)
  claim gives_up(later, lines, shares)
  claim every payee: Payee {
    held_for(later, payee) == held_for(lines, payee) + allotted_to(shares, payee)
  }

  claim every payer: DefendantId {
    short_by(later, bounces, payer)
      == short_by(lines, bounces, payer)
        - (if payer == payment.payer { repaid_by(shares, payer) } else { 0 })
  }
}
