// The terms that the claims about a Docket are stated in. None of this is built.
part of docket

pub spec fn Docket.liability(self, defendant: DefendantId, loss: LossId) -> Liability? {
  debtor = try @debtors.get(defendant)
  debtor.liabilities.get(loss)
}

// An order's own limit, or else the whole of its loss. It's nothing if there's no such order.
pub spec fn Docket.limit(self, defendant: DefendantId, id: LossId) -> Usd {
  liability = @liability(defendant, id) else return 0
  loss = @losses.get(id) else return 0
  liability.limit else loss.amount
}

// The most that a defendant can still pay without passing their limit or the loss.
pub spec fn Docket.owes(self, defendant: DefendantId, id: LossId) -> Usd {
  liability = @liability(defendant, id) else return 0
  loss = @losses.get(id) else return 0
  min(@limit(defendant, id) - liability.paid, loss.amount - loss.collected)
}

pub spec fn Docket.owes_nothing(self, defendant: DefendantId) -> Bool {
  every id: LossId { @owes(defendant, id) == 0 }
}

pub spec fn Docket.anyone_owes(self, victim: VictimId) -> Bool {
  any defendant: DefendantId {
    any id: LossId {
      @owes(defendant, id) > 0 and @losses.get(id)?.victim.id == victim
    }
  }
}

pub spec fn Docket.kind(self, id: LossId) -> VictimKind? { @losses.get(id)?.victim.kind }

pub spec fn Docket.rank(self, defendant: DefendantId, id: LossId, cases: CaseOrder) -> Rank? {
  liability = try @liability(defendant, id)
  loss = try @losses.get(id)
  priority.rank(loss.victim.kind, liability.case.date, liability.priority, cases)
}

// All that the court looks at to place this order.
pub spec fn Docket.standing(self, defendant: DefendantId, id: LossId) -> Standing? {
  liability = try @liability(defendant, id)
  Standing { kind: try @kind(id), case_date: liability.case.date, priority: liability.priority }
}

// The payer owes nothing that the court's rule puts before the share's loss, or nothing at all if
// it's a refund.
pub spec fn Docket.is_in_turn(self, share: Share, cases: CaseOrder) -> Bool {
  every id: LossId {
    if @owes(share.payer, id) > 0 {
      share.loss is some(loss)
        and @standing(share.payer, loss) is some(paid)
        and @standing(share.payer, id) is some(unpaid)
        and not comes_before(unpaid, paid, cases)
    }
  }
}

// The share is for a loss, and the court's rule puts none of its payer's orders before that one.
pub spec fn Docket.is_first_in_line(self, share: Share, cases: CaseOrder) -> Bool {
  share.loss is some(loss) and every id: LossId { not @precedes(share.payer, id, loss, cases) }
}

// The share is for a debt that ranks behind one that its payer owes, going by these lines.
pub spec fn Docket.is_behind(self, share: Share, trail: [Line], cases: CaseOrder) -> Bool {
  share.loss is some(loss) and any id: LossId {
    @precedes(share.payer, id, loss, cases)
      and paid_in(trail, share.payer, id) < @limit(share.payer, id)
      and collected_in(trail, id) < (@losses.get(id)?.amount else 0)
  }
}

// The same, going by the docket's own balances.
pub spec fn Docket.waits(self, payer: DefendantId, loss: LossId, cases: CaseOrder) -> Bool {
  any id: LossId { @owes(payer, id) > 0 and @precedes(payer, id, loss, cases) }
}

pub proof fn waiting_goes_by_lines(docket: Docket, trail: [Line], cases: CaseOrder) {
  require docket.agrees_with(trail)
  claim every share: Share {
    docket.is_behind(share, trail, cases)
      == (share.loss is some(loss) and docket.waits(share.payer, loss, cases))
  }
}

// Who ranks behind whom doesn't depend on what has been paid.
pub spec fn Docket.ranks_like(self, other: Docket) -> Bool {
  every payer: DefendantId {
    every id: LossId {
      @standing(payer, id) == other.standing(payer, id)
        and @limit(payer, id) == other.limit(payer, id)
        and @losses.get(id)?.amount == other.losses.get(id)?.amount
    }
  }
}

pub proof fn ranking_lasts(earlier: Docket, later: Docket, shares: [Share]) {
  require later.follows(earlier, shares)
  claim later.ranks_like(earlier)
}

pub proof fn ranked_alike(one: Docket, other: Docket, trail: [Line], cases: CaseOrder) {
  require one.ranks_like(other)
  claim every share: Share {
    one.is_behind(share, trail, cases) == other.is_behind(share, trail, cases)
  }

  claim every share: Share {
    one.is_first_in_line(share, cases) == other.is_first_in_line(share, cases)
  }
}

// Reopening debts that wait makes no other debt wait, since it would have waited already.
pub proof fn reopening_keeps_turns(
  earlier: Docket,
  later: Docket,
  shares: [Share],
  payer: DefendantId,
  cases: CaseOrder,
) {
  require earlier.follows(later, shares)
  require every share in shares {
    share.loss is some(loss) and earlier.waits(payer, loss, cases)
  }

  claim every share: Share {
    if share.payer == payer
        and share.loss is some(loss)
        and earlier.has_paid(payer, loss)
        and not earlier.waits(payer, loss, cases) {
      later.is_in_turn(share, cases)
    }
  }

  ranking_lasts(later, earlier, shares)
  precedence_follows_ranks(earlier, payer, cases)
  prove every id: LossId {
    earlier.waits(payer, id, cases)
      or (collected_on(shares, id) == 0 and paid_on(shares, payer, id) == 0)
  }

  prove every id: LossId {
    earlier.waits(payer, id, cases) or later.owes(payer, id) == earlier.owes(payer, id)
  }

  prove every id: LossId {
    every loss: LossId {
      if later.owes(payer, id) > 0 and earlier.precedes(payer, id, loss, cases) {
        earlier.waits(payer, loss, cases)
      }
    }
  }
}

pub spec fn Docket.has_paid(self, payer: DefendantId, id: LossId) -> Bool {
  (@liability(payer, id)?.paid else 0) > 0
}

// If the payer owes on the loss, it ranks no sooner than `first`, and if they have paid toward it,
// no later than `last`.
spec fn Docket.is_within(
  self,
  payer: DefendantId,
  id: LossId,
  first: Rank?,
  last: Rank?,
  cases: CaseOrder,
) -> Bool {
  rank = @rank(payer, id, cases) else return true
  (@owes(payer, id) <= 0 or (first is some(low) and low <= rank))
    and (not @has_paid(payer, id) or (last is some(high) and rank <= high))
}

// The payer has an order for each loss, and the court's rule puts the first before the second.
pub spec fn Docket.precedes(
  self,
  payer: DefendantId,
  first: LossId,
  second: LossId,
  cases: CaseOrder,
) -> Bool {
  @standing(payer, first) is some(one)
    and @standing(payer, second) is some(other)
    and comes_before(one, other, cases)
}

// Paying more only lessens what's owed, so a share that was in its turn still is.
pub proof fn turns_last(earlier: Docket, later: Docket, shares: [Share], cases: CaseOrder) {
  require later.follows(earlier, shares)
  claim every payer: DefendantId {
    every id: LossId { 0 <= later.owes(payer, id) <= earlier.owes(payer, id) }
  }

  claim every share: Share {
    if earlier.is_in_turn(share, cases) { later.is_in_turn(share, cases) }
  }
}

// This holds because ranks compare as the rule does, as `ranks_follow_the_rule` says.
proof fn turns_follow_ranks(docket: Docket, share: Share, cases: CaseOrder) {
  require docket.is_in_rank_order(share, cases)
  claim docket.is_in_turn(share, cases)
}

proof fn precedence_follows_ranks(docket: Docket, payer: DefendantId, cases: CaseOrder) {
  claim every a: LossId {
    every b: LossId {
      docket.precedes(payer, a, b, cases)
        == (docket.rank(payer, a, cases) is some(one)
          and docket.rank(payer, b, cases) is some(other)
          and one < other)
    }
  }
}

// The same as `is_in_turn`, but by the ranks that the code sorts on.
spec fn Docket.is_in_rank_order(self, share: Share, cases: CaseOrder) -> Bool {
  every unpaid: LossId {
    if @owes(share.payer, unpaid) > 0 {
      share.loss is some(paid)
        and @rank(share.payer, paid, cases) is some(paid_rank)
        and @rank(share.payer, unpaid, cases) is some(unpaid_rank)
        and paid_rank <= unpaid_rank
    }
  }
}

// Debts that the court's rule leaves level get the same fraction of what the payer owes on them.
pub spec fn Docket.is_pro_rata(
  self,
  payer: DefendantId,
  shares: [Share],
  cases: CaseOrder,
) -> Bool {
  every a: LossId {
    every b: LossId {
      if @standing(payer, a) is some(one) and @standing(payer, b) is some(other) {
        comes_before(one, other, cases)
          or comes_before(other, one, cases)
          or @is_paid_alike(payer, shares, a, b)
      }
    }
  }
}

// The same as `is_pro_rata`, but by the ranks that the code sorts on.
spec fn Docket.is_pro_rata_by_rank(
  self,
  payer: DefendantId,
  shares: [Share],
  cases: CaseOrder,
) -> Bool {
  every a: LossId {
    every b: LossId {
      if @rank(payer, a, cases) is some(rank) and @rank(payer, b, cases) == rank {
        @is_paid_alike(payer, shares, a, b)
      }
    }
  }
}

spec fn Docket.is_paid_alike(
  self,
  payer: DefendantId,
  shares: [Share],
  a: LossId,
  b: LossId,
) -> Bool {
  keeps_pace(paid_on(shares, payer, a), @owes(payer, a), paid_on(shares, payer, b), @owes(payer, b))
}

// Carries what `allocate` claims of positions over to the losses that stand at them.
proof fn pro_rata_by_position(
  docket: Docket,
  payer: DefendantId,
  cases: CaseOrder,
  losses: [LossId],
  debts: [Debt],
  amounts: [Usd],
  shares: [Share],
) {
  require losses.size == debts.size, losses.size == amounts.size, equals_share_alike(debts, amounts)
  require every loss: LossId { docket.liability(payer, loss) is none or losses.has(loss) }
  require every i, loss in losses {
    docket.rank(payer, loss, cases) == debts[i].rank
      and docket.owes(payer, loss) == debts[i].owed
      and paid_on(shares, payer, loss) == amounts[i]
  }

  claim docket.is_pro_rata_by_rank(payer, shares, cases)
}

// A payment that's all repayment leaves every debt level.
pub proof fn nothing_is_pro_rata(
  docket: Docket,
  payer: DefendantId,
  shares: [Share],
  cases: CaseOrder,
) {
  require every share in shares { share.kind() == :repayment and docket.is_addressed(share) }
  claim docket.is_pro_rata(payer, shares, cases)

  prove every a: LossId {
    paid_on(shares, payer, a) == 0 and docket.owes(payer, a) >= 0
  }
}

proof fn ties_follow_ranks(docket: Docket, payer: DefendantId, shares: [Share], cases: CaseOrder) {
  require docket.is_pro_rata_by_rank(payer, shares, cases)
  claim docket.is_pro_rata(payer, shares, cases)

  prove every a: LossId {
    every b: LossId {
      if docket.standing(payer, a) is some(one) and docket.standing(payer, b) is some(other) {
        comes_before(one, other, cases)
          or comes_before(other, one, cases)
          or docket.rank(payer, a, cases) == docket.rank(payer, b, cases)
      }
    }
  }
}

// Restitution goes to the victim of its loss, a refund to its payer and a repayment to nobody.
pub spec fn Docket.is_addressed(self, share: Share) -> Bool {
  match share.kind() {
    :restitution => share.loss is some(id)
      and @losses.get(id) is some(loss)
      and share.payee == :victim(loss.victim.id)
    :refund => share.loss is none and share.payee == :defendant(share.payer)
    :repayment => share.loss is none and share.payee is none
  }
}

// The share has the right payee, and its payer is recorded.
pub spec fn Docket.knows(self, share: Share) -> Bool {
  @is_addressed(share) and @has_defendant(share.payer)
}

pub spec fn Docket.knows_all_of(self, earlier: Docket) -> Bool {
  keeps_defendants = every id: DefendantId { not earlier.has_defendant(id) or @has_defendant(id) }
  keeps_defendants and every share: Share { not earlier.knows(share) or @knows(share) }
}

pub proof fn known_shares_last(earlier: Docket, later: Docket) {
  require later.keeps_terms_of(earlier)
  claim later.knows_all_of(earlier)
}

pub spec fn Docket.is_share_of(self, share: Share, payment: Payment) -> Bool {
  share.payment == payment.id
    and share.payer == payment.payer
    and share.kind() != :repayment
    and @is_addressed(share)
}

// The losses and the orders are the earlier ones, with just these shares credited.
pub spec fn Docket.follows(self, earlier: Docket, shares: [Share]) -> Bool {
  losses_follow = every id: LossId {
    match (earlier.losses.get(id), @losses.get(id)) {
      (some(was), some(now)) => now.victim == was.victim
        and now.amount == was.amount
        and now.collected == was.collected + collected_on(shares, id)
      (none, none) => collected_on(shares, id) == 0
      else => false
    }
  }

  orders_follow = every payer: DefendantId {
    every id: LossId {
      match (earlier.liability(payer, id), @liability(payer, id)) {
        (some(was), some(now)) => now.case == was.case
          and now.priority == was.priority
          and now.limit == was.limit
          and now.paid == was.paid + paid_on(shares, payer, id)
        (none, none) => paid_on(shares, payer, id) == 0
        else => false
      }
    }
  }

  losses_follow and orders_follow
}

// Every balance is what the lines that count add up to.
pub spec fn Docket.agrees_with(self, trail: [Line]) -> Bool {
  losses_agree = every id: LossId {
    collected_in(trail, id) == (@losses.get(id)?.collected else 0)
  }

  orders_agree = every payer: DefendantId {
    every id: LossId {
      paid_in(trail, payer, id) == (@liability(payer, id)?.paid else 0)
    }
  }

  losses_agree and orders_agree
}

pub spec fn Docket.keeps_terms_of(self, earlier: Docket) -> Bool {
  keeps_victims = every id, was in earlier.victims { @victims.get(id) == was }
  keeps_defendants = every id, was in earlier.debtors { @debtors.get(id)?.name == was.name }
  keeps_cases = every id, was in earlier.cases { @cases.get(id) == was }
  keeps_losses = every id, was in earlier.losses {
    @losses.get(id) is some(now) and now.victim == was.victim and now.amount == was.amount
  }

  keeps_orders = every payer: DefendantId {
    every id: LossId {
      if earlier.liability(payer, id) is some(was) {
        @liability(payer, id) is some(now)
          and now.case == was.case
          and now.priority == was.priority
          and now.limit == was.limit
      }
    }
  }

  keeps_victims and keeps_defendants and keeps_cases and keeps_losses and keeps_orders
}

pub spec fn Docket.is_blank(self) -> Bool {
  @victims.is_empty() and @debtors.is_empty() and @cases.is_empty() and @losses.is_empty()
}

pub spec fn Docket.accepts_victim(self, victim: Victim) -> Bool {
  every id, _ in @victims { id_key(Str(id)) != id_key(Str(victim.id)) }
}

pub spec fn Docket.accepts_defendant(self, defendant: Defendant) -> Bool {
  every id, _ in @debtors { id_key(Str(id)) != id_key(Str(defendant.id)) }
}

pub spec fn Docket.accepts_case(self, case: Case) -> Bool {
  every id, _ in @cases { id_key(Str(id)) != id_key(Str(case.id)) }
}

pub spec fn Docket.accepts_loss(self, loss: Loss) -> Bool {
  @victims.has(loss.victim) and every id, _ in @losses { id_key(Str(id)) != id_key(Str(loss.id)) }
}

pub spec fn Docket.accepts_order(self, order: Order) -> Bool {
  @cases.has(order.case)
    and @debtors.has(order.defendant)
    and @losses.has(order.loss)
    and @liability(order.defendant, order.loss) is none
}

// Each `adds_` term says that this is the earlier docket with one more record, just as it was
// given.

pub spec fn Docket.adds_victim(self, earlier: Docket, victim: Victim) -> Bool {
  @victims.get(victim.id) == victim
    and @name_of(:victim(victim.id)) == victim.name
    and identical(self, Docket { ..earlier, victims: @victims, victim_ids: @victim_ids })
    and every id: VictimId {
      id == victim.id or @victims.get(id) == earlier.victims.get(id)
    }
}

pub spec fn Docket.adds_defendant(self, earlier: Docket, defendant: Defendant) -> Bool {
  @debtors.get(defendant.id) is some(added)
    and added.name == defendant.name
    and @name_of(:defendant(defendant.id)) == defendant.name
    and added.liabilities.is_empty()
    and identical(self, Docket { ..earlier, debtors: @debtors, defendant_ids: @defendant_ids })
    and every id: DefendantId {
      id == defendant.id or identical(@debtors.get(id), earlier.debtors.get(id))
    }
}

pub spec fn Docket.adds_case(self, earlier: Docket, case: Case) -> Bool {
  @cases.get(case.id) == case
    and identical(self, Docket { ..earlier, cases: @cases, case_ids: @case_ids })
    and every id: CaseId { id == case.id or @cases.get(id) == earlier.cases.get(id) }
}

pub spec fn Docket.adds_loss(self, earlier: Docket, loss: Loss) -> Bool {
  @losses.get(loss.id) is some(added)
    and added.amount == loss.amount
    and added.collected == 0
    and added.victim.id == loss.victim
    and added.victim == @victims.get(loss.victim)
    and identical(self, Docket {
      ..earlier,
      losses: @losses,
      loss_ids: @loss_ids,
      losses_by_victim: @losses_by_victim,
    })
    and every id: LossId { id == loss.id or @losses.get(id) == earlier.losses.get(id) }
}

pub spec fn Docket.adds_order(self, earlier: Docket, order: Order) -> Bool {
  added = @liability(order.defendant, order.loss) else return false
  is_as_ordered = added.case.id == order.case
    and added.case == @cases.get(order.case)
    and added.priority == order.priority
    and added.limit == order.limit
    and added.paid == 0

  adds_no_other = every payer: DefendantId {
    every id: LossId {
      (payer == order.defendant and id == order.loss)
        or @liability(payer, id) == earlier.liability(payer, id)
    }
  }

  is_as_ordered
    and adds_no_other
    and identical(self, Docket {
      ..earlier,
      debtors: @debtors,
      orders_by_victim: @orders_by_victim,
    })
    and every id: DefendantId { @debtors.has(id) == earlier.debtors.has(id) }
}

// This is the earlier docket with a new amount for one loss, which keeps its place among them.
pub spec fn Docket.amends_loss(self, earlier: Docket, id: LossId, amount: Amount) -> Bool {
  earlier.losses.get(id) is some(was)
    and @losses.get(id) == LossAccount { ..was, amount }
    and @losses.keys() == earlier.losses.keys()
    and identical(self, Docket { ..earlier, losses: @losses })
    and every other: LossId {
      other == id or @losses.get(other) == earlier.losses.get(other)
    }
}

// This is the earlier docket with a new name for one payee, and with nothing else changed.
pub spec fn Docket.renames(self, earlier: Docket, payee: Payee, name: Name) -> Bool {
  has_names = every each: Payee {
    @name_of(each) == (if each == payee { name } else { earlier.name_of(each) })
  }

  keeps_kinds = every id: VictimId { @victims.get(id)?.kind == earlier.victims.get(id)?.kind }
  keeps_losses = @losses.keys() == earlier.losses.keys() and every id, was in earlier.losses {
    @losses.get(id) is some(now)
      and now.victim.id == was.victim.id
      and now.amount == was.amount
      and now.collected == was.collected
  }

  keeps_orders = every payer: DefendantId {
    every id: LossId { @liability(payer, id) == earlier.liability(payer, id) }
  }

  has_names
    and keeps_kinds
    and keeps_losses
    and keeps_orders
    and identical(self, Docket { ..earlier, victims: @victims, losses: @losses, debtors: @debtors })
}

// Each order has one row, which is true, and there are no other rows.
pub spec fn Docket.has_obligations(self, rows: [Obligation]) -> Bool {
  has_each_once = every defendant: DefendantId {
    every loss: LossId {
      rows_for(rows, defendant, loss) == (if @liability(defendant, loss) is none { 0 } else { 1 })
    }
  }

  has_each_once and every row in rows { @bears_out(row) }
}

spec fn rows_for(rows: [Obligation], defendant: DefendantId, loss: LossId) -> Int {
  rows.count(row => row.defendant == defendant and row.loss == loss)
}

spec fn Docket.bears_out(self, row: Obligation) -> Bool {
  @liability(row.defendant, row.loss) is some(ordered)
    and row.case == ordered.case.id
    and row.victim == @losses.get(row.loss)?.victim.id
    and row.limit == @limit(row.defendant, row.loss)
    and row.paid == ordered.paid
    and row.remaining == @owes(row.defendant, row.loss)
}
