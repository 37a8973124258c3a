// Bounced payments and void checks, which undo lines of the trail and have money divided again.
//
// Each marks its lines, reopens their debts, settles the payers concerned and compacts the trail.
// To settle a payer is to take out those of their open lines that may now belong elsewhere, and to
// divide that money again.
part of ledger

// Records that a payment bounced. Its held lines and repayments count for nothing from now on, and
// its payer is short by what was mailed. The payer is then settled.
pub fn Ledger.bounce(edit self, id: PaymentId, date: time.Date) fails Refusal {
  claim succeeds == ((old self).payment(id) is not none and not (old @trust).bounces.has(id))
  claim never panics
  claim if succeeds { @trust.is_compact() }
  claim if succeeds {
    @trust.bounces.entry_list()
      == (old @trust).bounces.entry_list() + [MapEntry { key: id, value: date }]
  }

  // The trail is what settling made of it, though withdrawn lines may have been forgotten since.
  spec marked = after_bounce(old @trust.lines, id)
  claim if succeeds and @payment(id)?.payer is some(payer) {
    any settled: List<Line> {
      traced(settled) == traced(@trust.lines)
        and extends(
          after_taking(old @docket, marked, payer, id, @payments, @case_order),
          settled,
          payer,
        )
    }
  }

  // A victim who waits behind nobody keeps all that's held for them from earlier payments.
  claim if succeeds {
    every line in old @trust.lines {
      if line.status == :open
          and is_recorded_before(line.share.payment, id, @payments)
          and (old @docket).is_first_in_line(line.share, @case_order) {
        @trust.lines.has(line)
      }
    }
  }

  claim if succeeds and @payment(id)?.payer is some(payer) {
    holds_in_turn(@docket, @trust.lines, payer, @case_order)
  }

  payment = @payments.get(id_key(Str(id))) else fail Refusal.unknown_payment(id)
  if payment.id != id { fail Refusal.unknown_payment(id) }
  if @trust.bounces.has(id) { fail Refusal.already_bounced(id) }

  bounced_shares = @trust.bounce(payment, date)
  @docket.reopen(bounced_shares)
  spec reopened = @docket
  settle(edit @docket, edit @trust, payment.payer, id, @payments, @case_order)
  spec settled = @trust
  @trust.compact()

  proof bounces_spare_the_first(old self, reopened, settled.lines, payment)
  proof compacting(@docket, settled, @trust, @payments)
}

// Records that a check is void. Its lines are held again, except those of a bounced payment, which
// count for nothing from now on. Their payers are then settled, as is a refund's payee who is
// short.
pub fn Ledger.void(edit self, number: Int, date: time.Date) fails Refusal {
  claim succeeds == (1 <= number <= @trust.checks.size and not (old @trust).voided.has(number))
  claim never panics
  claim if succeeds { @trust.is_compact() }
  claim if succeeds {
    every each: Int {
      @trust.voided.get(each) == (if each == number { date } else { (old @trust).voided.get(each) })
    }
  }

  // Apart from the check's own lines, only those of the payers who are settled change.
  claim if succeeds {
    any settled: List<Line> {
      traced(settled) == traced(@trust.lines) and settles_void(old self, number, settled)
    }
  }

  // A victim who waits behind nobody keeps all that's held for them, and all of the void check
  // that came from good payments.
  claim if succeeds {
    every line in after_void(old @trust.lines, number, @trust.bounces) {
      if line.status == :open and (old @docket).is_first_in_line(line.share, @case_order) {
        @trust.lines.has(line)
      }
    }
  }

  // If it settles just one payer, none of their held money is left out of turn.
  claim every payer: DefendantId {
    if succeeds and every each: DefendantId {
      is_unsettled_by(old @trust, number, each) == (each == payer)
    } {
      holds_in_turn(@docket, @trust.lines, payer, @case_order)
    }
  }

  // Each payer is settled under the court's policy, so `settle` says just which of their lines are
  // taken, and that the rest are in turn. That may not last to the end of this call, since settling
  // the next payer can reopen a joint loss.
  claim before settle(bounced_id: given, cases: used) { given is none and used == old @case_order }

  check = @trust.find_check(number) else fail Refusal.unknown_check(number)
  if @trust.voided.has(number) { fail Refusal.already_void(number) }

  bounced_shares = @trust.void(number, date)
  @docket.reopen(bounced_shares)
  payers = unsettled_payers(@trust, check, bounced_shares)
  proof voids_unsettle(old @trust, @trust, check, bounced_shares, payers)
  settle_each(edit @docket, edit @trust, payers, @payments, @case_order)
  spec settled = @trust
  @trust.compact()

  proof compacting(@docket, settled, @trust, @payments)
}

// Says whom a void settles, in order.
fn unsettled_payers(trust: Trust, check: Check, bounced_shares: [Share]) -> Set<DefendantId> {
  claim every payer: DefendantId {
    result.has(payer) == needs_settling(trust, check, bounced_shares, payer)
  }

  var payers = Set<DefendantId>()
  for at, share in bounced_shares {
    invariant every payer: DefendantId {
      payers.has(payer) == bounced_shares[..at].any(each => each.payer == payer)
    }

    payers.add(share.payer)
  }

  if check.payee is :defendant(payee) and trust.short(payee) > 0 { payers.add(payee) }
  payers
}

fn settle_each(
  edit docket: Docket,
  edit trust: Trust,
  payers: Set<DefendantId>,
  payments: Map<Text, Payment>,
  cases: CaseOrder,
) {
  proved require are_in_step(docket, trust, payments)
  proved require every payer: DefendantId { payers.has(payer) or trust.is_settled(payer) }
  claim never panics
  claim are_in_step(docket, trust, payments)
    and keeps_records_and_payments(old docket, docket, old trust, trust)
  claim every payer: DefendantId { trust.is_settled(payer) }
  claim settles_some(old docket, old trust.lines, trust.lines, payer => payers.has(payer), cases)

  claim payers.is_empty() or any last: DefendantId {
    payers.has(last) and holds_in_turn(docket, trust.lines, last, cases)
  }

  for payer in payers {
    invariant (every each: DefendantId { _rest.has(each) == payers.has(each) })
      or any last: DefendantId {
        payers.has(last) and holds_in_turn(docket, trust.lines, last, cases)
      }

    invariant are_in_step(docket, trust, payments)
      and keeps_records_and_payments(old docket, docket, old trust, trust)
    invariant every each: DefendantId { _rest.has(each) or trust.is_settled(each) }
    invariant settles_some(
      old docket,
      old trust.lines,
      trust.lines,
      each => payers.has(each) and not _rest.has(each),
      cases,
    )

    proof ranked_alike(docket, old docket, trust.lines, cases)
    spec docket_before = docket
    spec lines_before = trust.lines
    settle(edit docket, edit trust, payer, none, payments, cases)
    proof settling_one(docket_before, lines_before, trust.lines, payer, payments, cases)
  }
}

// Takes some of a payer's lines out of the trail, and divides that money again. `bounced_id` is the
// payment that has just bounced, or none at a void.
fn settle(
  edit docket: Docket,
  edit trust: Trust,
  payer: DefendantId,
  bounced_id: PaymentId?,
  payments: Map<Text, Payment>,
  cases: CaseOrder,
) {
  proved require are_in_step(docket, trust, payments)
  proved require if bounced_id is some(id) { payments.has(id_key(Str(id))) }
  claim never panics
  claim are_in_step(docket, trust, payments)
    and keeps_records_and_payments(old docket, docket, old trust, trust)
  claim extends(
    after_taking(old docket, old trust.lines, payer, bounced_id, payments, cases),
    trust.lines,
    payer,
  )
  claim trust.is_settled(payer) and trust.leaves_others_of(old trust, payer)
  claim holds_in_turn(docket, trust.lines, payer, cases)

  shares = take_unsettled(edit docket, edit trust, payer, bounced_id, payments, cases)
  parts = parts_by_payment(shares, payments)
  divide_each(edit docket, edit trust, payer, parts, payments, cases)
}

// Takes out all of the lines that settling divides again, and returns their shares.
fn take_unsettled(
  edit docket: Docket,
  edit trust: Trust,
  payer: DefendantId,
  bounced_id: PaymentId?,
  payments: Map<Text, Payment>,
  cases: CaseOrder,
) -> List<Share> {
  proved require are_in_step(docket, trust, payments)
  proved require if bounced_id is some(id) { payments.has(id_key(Str(id))) }
  claim never panics
  claim trust.lines == after_taking(old docket, old trust.lines, payer, bounced_id, payments, cases)
  claim takes_out(old docket, docket, old trust, trust, result, payer)
  claim are_in_step(docket, trust, payments)
  claim trust.is_settled(payer) and holds_in_turn(docket, trust.lines, payer, cases)
  claim every share in result {
    share.payer == payer
      and has_source(share, payments)
      and not trust.bounces.has(share.payment)
      and docket.has_defendant(payer)
  }

  var shares = take_freed(edit docket, edit trust, payer, bounced_id, payments)
  proof ranked_alike(docket, old docket, trust.lines, cases)
  shares.append(take_out_of_turn(edit docket, edit trust, payer, cases))
  proof settled_without_repayments_or_refunds(trust, payer)
  shares
}

// Takes out a payer's repayments and held refunds, and what's held from any payment that was
// recorded after the one that bounced. Those debts reopen.
fn take_freed(
  edit docket: Docket,
  edit trust: Trust,
  payer: DefendantId,
  bounced_id: PaymentId?,
  payments: Map<Text, Payment>,
) -> List<Share> {
  proved require docket.agrees_with(trust.lines)
  proved require if bounced_id is some(id) { payments.has(id_key(Str(id))) }
  claim never panics
  claim trust.lines
    == after_withdrawal(old trust.lines, payer, share => is_freed(share, bounced_id, payments))
  claim takes_out(old docket, docket, old trust, trust, result, payer)

  positions = if bounced_id is some(id) {
    cutoff = position_of(id, payments)
    trust.find_open(
      payer,
      share => share.kind() != :restitution or is_after(share.payment, cutoff, payments),
    )
  } else {
    trust.find_repayments_and_refunds(payer)
  }

  take_out(edit docket, edit trust, payer, positions)
}

// Takes out what a payer has held for debts that rank behind one that they owe. Those reopen too,
// but they all rank behind that one, so no other line falls out of turn.
fn take_out_of_turn(
  edit docket: Docket,
  edit trust: Trust,
  payer: DefendantId,
  cases: CaseOrder,
) -> List<Share> {
  proved require docket.agrees_with(trust.lines)
  proved require every line in trust.lines {
    if line.is_open_from(payer) {
      line.share.kind() == :restitution and docket.is_addressed(line.share)
    }
  }

  claim never panics
  claim trust.lines == after_withdrawal(
    old trust.lines,
    payer,
    share => (old docket).is_behind(share, old trust.lines, cases),
  )
  claim takes_out(old docket, docket, old trust, trust, result, payer)
  claim holds_in_turn(docket, trust.lines, payer, cases)

  behind = docket.paid_out_of_turn(payer, cases)
  proof held_lines_wait_as_their_losses_do(docket, trust.lines, payer, cases)
  if behind.is_empty() {
    proof lines.totals_are_bounded(trust.lines, trust.bounces)
    proof reopening_keeps_turns(docket, docket, [], payer, cases)
    return []
  }

  positions = trust.find_open(payer, share => share.loss is some(loss) and behind.has(loss))
  shares = take_out(edit docket, edit trust, payer, positions)
  proof reopening_keeps_turns(old docket, docket, shares, payer, cases)
  shares
}

// Takes some of a payer's open lines out of the trail, reopens their debts and returns their
// shares.
fn take_out(
  edit docket: Docket,
  edit trust: Trust,
  payer: DefendantId,
  positions: [Size],
) -> List<Share> {
  proved require docket.agrees_with(trust.lines) and positions.strictly_sorted((a, b) => a < b)
  proved require every at in positions {
    trust.lines.get(at) is some(line) and line.is_open_from(payer)
  }

  claim never panics
  claim withdraws(old trust.lines, trust.lines, positions)
  claim result == shares_at(old trust.lines, positions) and (old docket).follows(docket, result)
  claim takes_out(old docket, docket, old trust, trust, result, payer)

  shares = positions.map(at => trust.lines[at].share)
  for done, at in positions {
    invariant withdraws(old trust.lines, trust.lines, positions[..done])
    invariant gives_up(old trust.lines, trust.lines, shares[..done])
    invariant is_left_without(old trust, trust, shares[..done], payer)

    trust.withdraw(at)
  }

  docket.reopen(shares)
  shares
}

fn divide_each(
  edit docket: Docket,
  edit trust: Trust,
  payer: DefendantId,
  parts: [Payment],
  payments: Map<Text, Payment>,
  cases: CaseOrder,
) {
  proved require are_in_step(docket, trust, payments) and trust.is_settled(payer)
  proved require holds_in_turn(docket, trust.lines, payer, cases)
  proved require total_of(trust.lines) + parts.sum(part => part.amount) <= max_usd
  proved require every part in parts {
    part.payer == payer
      and is_part(part, payments)
      and not trust.bounces.has(part.id)
      and docket.has_defendant(payer)
  }

  claim never panics
  claim are_in_step(docket, trust, payments)
    and keeps_terms_ranks_and_names(old docket, docket)
    and trust.keeps_records_of(old trust)
  claim total_of(trust.lines) == total_of(old trust.lines) + parts.sum(part => part.amount)
  claim every id: PaymentId {
    traced_to(trust.lines, id) == traced_to(old trust.lines, id) + part_of(parts, id)
  }

  claim trust.is_settled(payer) and trust.leaves_others_of(old trust, payer)
  claim extends(old trust.lines, trust.lines, payer)
  claim holds_in_turn(docket, trust.lines, payer, cases)

  for done, part in parts {
    invariant are_in_step(docket, trust, payments)
      and keeps_terms_ranks_and_names(old docket, docket)
      and trust.keeps_records_of(old trust)
    invariant total_of(trust.lines)
      == total_of(old trust.lines) + parts[..done].sum(each => each.amount)
    invariant every id: PaymentId {
      traced_to(trust.lines, id) == traced_to(old trust.lines, id) + part_of(parts[..done], id)
    }

    invariant trust.is_settled(payer) and trust.leaves_others_of(old trust, payer)
    invariant extends(old trust.lines, trust.lines, payer)
    invariant holds_in_turn(docket, trust.lines, payer, cases)

    spec before = docket
    shares = divide(edit docket, edit trust, part, cases)
    proof turns_last(before, docket, shares, cases)
    proof ranking_lasts(before, docket, shares)
    proof known_shares_last(before, docket)
    prove every share in shares { docket.knows(share) and has_source(share, payments) }
  }
}

// Adds up what each payment has in the shares, in the order that the payments were recorded.
fn parts_by_payment(shares: [Share], payments: Map<Text, Payment>) -> List<Payment> {
  proved require every share in shares { has_source(share, payments) }
  proved require shares.sum(share => share.amount) <= max_usd
  claim never panics
  claim result.sum(part => part.amount) == shares.sum(share => share.amount)
  claim every id: PaymentId { part_of(result, id) == drawn_from(shares, id) }
  claim every part in result {
    is_part(part, payments)
      and any share in shares { share.payment == part.id and share.payer == part.payer }
  }

  in_order = shares.sorted_by(share => position_of(share.payment, payments))
  var parts = List<Payment>()
  for at, share in in_order {
    invariant parts.sum(part => part.amount) == in_order[..at].sum(each => each.amount)
    invariant every id: PaymentId { part_of(parts, id) == drawn_from(in_order[..at], id) }
    invariant every part in parts {
      is_part(part, payments)
        and any each in shares { each.payment == part.id and each.payer == part.payer }
    }

    if edit parts.last() is some(part) and part.id == share.payment {
      part.amount += share.amount
    } else {
      parts.push(part_for(share, payments))
    }
  }

  parts
}

fn position_of(id: PaymentId, payments: Map<Text, Payment>) -> Int {
  payments.position(id_key(Str(id))) else panic("a share comes from a recorded payment")
}

fn is_after(id: PaymentId, position: Int, payments: Map<Text, Payment>) -> Bool {
  claim never panics

  payments.position(id_key(Str(id))) is some(at) and at > position
}
