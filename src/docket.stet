// Who owes what to whom.
//
// What a defendant still owes is never stored. It's worked out from the one balance that a loss
// has, so a payment on a joint loss reduces it for every codefendant at once.
part docket_terms

import ./allocation { Debt, equals_share_alike, keeps_pace }
import ./lines { Line, collected_in, paid_in }
import ./money { Amount, Balance, Usd }
import ./priority { CaseOrder, Priority, Rank, Standing, VictimKind, comes_before }
import ./records {
  Case, CaseId, Defendant, DefendantId, Loss, LossId, Name, Order, Payee, Payment, Refusal, Share,
  Victim, VictimId,
}
import ./spellings { id_key }
import ./totals { collected_on, paid_on }

// This has a copy of its victim, and not just their id. `Ledger.losses` lends the docket's own
// accounts to the library's callers, who read `victim.name` there without a new map being built.
// Dividing a payment also reads each victim's kind here, without a second lookup.
pub data LossAccount { victim: Victim, amount: Amount, collected: Balance = 0 }

// The limit is the one that the court gave. With none, the order is for the whole loss.
pub data Liability { case: Case, priority: Priority, limit: Amount?, paid: Balance = 0 }

data Debtor { name: Name, liabilities: Map<LossId, Liability> = Map() }

pub type Docket {
  pub readonly victims: Map<VictimId, Victim> = Map(),
  pub readonly cases: Map<CaseId, Case> = Map(),
  pub readonly losses: Map<LossId, LossAccount> = Map(),
  debtors: Map<DefendantId, Debtor> = Map(),
  orders_by_victim: Map<VictimId, List<(DefendantId, LossId)>> = Map(),
  // Only a rename reads this, to find each copy of a victim without a search of all the losses.
  // `orders_by_victim` won't do, since a loss may have no order yet.
  losses_by_victim: Map<VictimId, List<LossId>> = Map(),

  // Each id as it was recorded, by its key.
  victim_ids: Map<Text, VictimId> = Map(),
  defendant_ids: Map<Text, DefendantId> = Map(),
  case_ids: Map<Text, CaseId> = Map(),
  loss_ids: Map<Text, LossId> = Map(),
}
  claim every _, loss in @losses { loss.collected <= loss.amount }
  claim every _, debtor in @debtors {
    every id, liability in debtor.liabilities {
      @losses.get(id) is some(loss) and liability.paid <= (liability.limit else loss.amount)
    }
  }
  claim every id, victim in @victims { victim.id == id }
  claim every id, case in @cases { case.id == id }
  claim every _, loss in @losses { @victims.get(loss.victim.id) == loss.victim }

  // Each victim's list has all the orders to repay them, and no others.
  claim every victim, orders in @orders_by_victim {
    every order in orders {
      @liability(order.0, order.1) is not none and @losses.get(order.1)?.victim.id == victim
    }
  }
  claim every defendant: DefendantId {
    every id, loss in @losses {
      if @liability(defendant, id) is not none {
        @orders_by_victim.get(loss.victim.id) is some(orders) and orders.has((defendant, id))
      }
    }
  }

  // The same goes for their losses.
  claim every victim, ids in @losses_by_victim {
    every id in ids { @losses.get(id)?.victim.id == victim }
  }
  claim every id, loss in @losses {
    @losses_by_victim.get(loss.victim.id) is some(ids) and ids.has(id)
  }

  // A key leads to the one id that has it, so no id is another one retyped.
  claim every id, _ in @victims { @victim_ids.get(id_key(Str(id))) == id }
  claim every id, _ in @debtors { @defendant_ids.get(id_key(Str(id))) == id }
  claim every id, _ in @cases { @case_ids.get(id_key(Str(id))) == id }
  claim every id, _ in @losses { @loss_ids.get(id_key(Str(id))) == id }
  claim every key, id in @victim_ids { @victims.has(id) and id_key(Str(id)) == key }
  claim every key, id in @defendant_ids { @debtors.has(id) and id_key(Str(id)) == key }
  claim every key, id in @case_ids { @cases.has(id) and id_key(Str(id)) == key }
  claim every key, id in @loss_ids { @losses.has(id) and id_key(Str(id)) == key }

  // Once it's recorded, nothing changes a case or an order. Only an amendment changes a loss, and
  // only a rename changes a person.
  claim every method except [amend_loss, rename, rename_victim] { @keeps_terms_of(old self) }

// Where one order stands. `short` is what its defendant is short in all, so it's the same for each
// of their orders.
pub data Obligation {
  defendant: DefendantId,
  case: CaseId,
  loss: LossId,
  victim: VictimId,
  limit: Usd,
  paid: Usd,
  remaining: Usd,
  short: Usd = 0,
}

pub fn Docket.new() -> Docket {
  claim result.is_blank()

  Docket {}
}

pub fn Docket.add_victim(edit self, victim: Victim) {
  claim succeeds == (old self).accepts_victim(victim)
  claim if succeeds { @adds_victim(old self, victim) }

  key = id_key(Str(victim.id))
  if @victim_ids.get(key) is some(earlier) { fail Refusal.duplicate_victim(earlier) }
  @victim_ids[key] = victim.id
  @victims[victim.id] = victim
}

pub fn Docket.add_defendant(edit self, defendant: Defendant) {
  claim succeeds == (old self).accepts_defendant(defendant)
  claim if succeeds { @adds_defendant(old self, defendant) }

  key = id_key(Str(defendant.id))
  if @defendant_ids.get(key) is some(earlier) { fail Refusal.duplicate_defendant(earlier) }
  @defendant_ids[key] = defendant.id
  @debtors[defendant.id] = Debtor { name: defendant.name }
}

pub fn Docket.add_case(edit self, case: Case) {
  claim succeeds == (old self).accepts_case(case)
  claim if succeeds { @adds_case(old self, case) }

  key = id_key(Str(case.id))
  if @case_ids.get(key) is some(earlier) { fail Refusal.duplicate_case(earlier) }
  @case_ids[key] = case.id
  @cases[case.id] = case
}

pub fn Docket.add_loss(edit self, loss: Loss) {
  claim succeeds == (old self).accepts_loss(loss)
  claim if succeeds { @adds_loss(old self, loss) }

  key = id_key(Str(loss.id))
  if @loss_ids.get(key) is some(earlier) { fail Refusal.duplicate_loss(earlier) }
  victim = @victims.get(loss.victim) else fail Refusal.unknown_victim(loss.victim)
  @loss_ids[key] = loss.id
  @losses[loss.id] = LossAccount { victim, amount: loss.amount }
  @losses_by_victim.get_or_insert(loss.victim, []).push(loss.id)
}

pub fn Docket.amend_loss(edit self, id: LossId, amount: Amount) {
  proved require every payer: DefendantId {
    (@liability(payer, id)?.paid else 0) <= (@losses.get(id)?.collected else 0)
  }

  claim succeeds == ((old self).losses.get(id) is some(was) and was.collected <= amount)
  claim if succeeds { @amends_loss(old self, id, amount) } else { identical(self, old self) }

  edit loss = @losses.get(id) else fail Refusal.unknown_loss(id)
  if amount < loss.collected { fail Refusal.below_collected(id, loss.collected) }
  loss.amount = amount
}

pub fn Docket.rename(edit self, payee: Payee, name: Name) {
  claim succeeds == ((old self).name_of(payee) is not none)
  claim if succeeds { @renames(old self, payee, name) } else { identical(self, old self) }

  match payee {
    :victim(id) => @rename_victim(id, name)
    :defendant(id) => {
      edit debtor = @debtors.get(id) else fail Refusal.unknown_defendant(id)
      debtor.name = name
    }
  }
}

// Renames the victim and each copy of them. `LossAccount` says why there are copies.
fn Docket.rename_victim(edit self, id: VictimId, name: Name) {
  claim never panics
  claim succeeds == (old @victims).has(id)
  claim if succeeds { @renames(old self, :victim(id), name) } else { identical(self, old self) }

  edit victim = @victims.get(id) else fail Refusal.unknown_victim(id)
  victim.name = name
  losses = @losses_by_victim.get(id) else return
  prove every each, was in @losses { losses.has(each) == (was.victim.id == id) }
  for done, loss in losses {
    invariant @losses.keys() == (old @losses).keys()
    invariant every each: LossId {
      @losses.get(each)
        == (if (old @losses).get(each) is some(was) and losses[..done].has(each) {
          LossAccount { ..was, victim: Victim { ..was.victim, name } }
        } else {
          (old @losses).get(each)
        })
    }

    @losses[loss].victim.name = name
  }

  prove every each, now in @losses {
    (old @losses).get(each) is some(was)
      and now.victim
        == (if was.victim.id == id { Victim { ..was.victim, name } } else { was.victim })
  }
}

pub fn Docket.add_order(edit self, order: Order) {
  claim succeeds == (old self).accepts_order(order)
  claim if succeeds { @adds_order(old self, order) }

  case = @cases.get(order.case) else fail Refusal.unknown_case(order.case)
  loss = @losses.get(order.loss) else fail Refusal.unknown_loss(order.loss)
  edit debtor = @debtors.get(order.defendant) else fail Refusal.unknown_defendant(order.defendant)
  if debtor.liabilities.has(order.loss) {
    fail Refusal.duplicate_order(order.defendant, order.loss)
  }

  debtor.liabilities[order.loss] = Liability { case, priority: order.priority, limit: order.limit }
  @orders_by_victim.get_or_insert(loss.victim.id, []).push((order.defendant, order.loss))
}

// Credits a payment to the payer's losses, and returns where it went. A last share returns what
// they didn't owe.
pub fn Docket.credit_payment(edit self, payment: Payment, cases: CaseOrder) -> List<Share> {
  proved require @has_defendant(payment.payer)
  claim result.sum(share => share.amount) == payment.amount
  claim every payee: Payee { @name_of(payee) == (old self).name_of(payee) }
  claim every share in result { @is_share_of(share, payment) }
  claim @follows(old self, result)
  claim every share in result { @is_in_turn(share, cases) } by {
    turns_follow_ranks(self, share, cases)
  }

  claim (old self).is_pro_rata(payment.payer, result, cases) by {
    ties_follow_ranks(old self, payment.payer, result, cases)
  }

  // An insurer gets nothing from a payer who still owes an individual.
  claim every share in result {
    every unpaid: LossId {
      if share.loss is some(paid) and @kind(paid) == :insurer and @kind(unpaid) == :individual {
        @owes(payment.payer, unpaid) == 0
      }
    }
  }

  var shares = @pay_debts(payment, cases)
  excess = payment.amount - shares.sum(share => share.amount)
  if excess > 0 {
    payer = payment.payer
    shares.push(Share {
      payment: payment.id,
      payer,
      loss: none,
      payee: :defendant(payer),
      amount: excess,
    })
  }

  shares
}

fn Docket.pay_debts(edit self, payment: Payment, cases: CaseOrder) -> List<Share> {
  proved require @has_defendant(payment.payer)
  claim every payee: Payee { @name_of(payee) == (old self).name_of(payee) }
  claim result.sum(share => share.amount) <= payment.amount
  claim if result.sum(share => share.amount) < payment.amount {
    every loss: LossId { @owes(payment.payer, loss) == 0 }
  }

  claim every share in result { @is_share_of(share, payment) }
  claim @follows(old self, result)
  claim every share in result { @is_in_rank_order(share, cases) }
  claim (old self).is_pro_rata_by_rank(payment.payer, result, cases)

  payer = payment.payer
  losses = @debtors[payer].liabilities.keys()
  debts = @debts(payer, cases)
  amounts = allocation.allocate(payment.amount, debts)

  var shares = List<Share>()
  for at, loss in losses {
    invariant @follows(old self, shares)
    invariant shares.sum(share => share.amount) == amounts[..at].sum()

    invariant every i, each in losses { @rank(payer, each, cases) == debts[i].rank }
    invariant every i, each in losses {
      @owes(payer, each) == debts[i].owed - (if i < at { amounts[i] } else { 0 })
    }

    invariant every i, each in losses {
      paid_on(shares, payer, each) == (if i < at { amounts[i] } else { 0 })
    }

    amount = amounts[at]
    if amount > 0 { shares.push(@credit(payment, loss, amount)) }
  }

  // These carry what `allocate` claims of positions over to the losses that stand at them.
  prove every loss: LossId {
    if @owes(payer, loss) != 0 { losses.has(loss) }
  }

  prove every loss: LossId {
    if @owes(payer, loss) != 0 {
      any i in 0..losses.size {
        amounts[i] < debts[i].owed and @rank(payer, loss, cases) == debts[i].rank
      }
    }
  }

  prove every share in shares {
    share.payer == payer and share.loss is some(loss) and any i in 0..losses.size {
      amounts[i] > 0 and @rank(payer, loss, cases) == debts[i].rank
    }
  }

  proof pro_rata_by_position(old self, payer, cases, losses, debts, amounts, shares)
  shares
}

// Lists a payer's debts, in the order of their liabilities.
fn Docket.debts(self, payer: DefendantId, cases: CaseOrder) -> List<Debt> {
  proved require @has_defendant(payer)
  claim result.size == @debtors[payer].liabilities.size
  claim every i, id in @debtors[payer].liabilities.keys() {
    result[i].owed == @owes(payer, id) and result[i].rank == @rank(payer, id, cases)
  }

  @debtors[payer].liabilities.map((id, liability) => debt_of(liability, @losses[id], cases))
}

fn debt_of(liability: Liability, loss: LossAccount, cases: CaseOrder) -> Debt {
  rank = priority.rank(loss.victim.kind, liability.case.date, liability.priority, cases)
  Debt { rank, owed: still_owed(liability, loss) }
}

// Finds the losses that a payer has paid toward, and that rank behind a debt that they owe.
pub fn Docket.paid_out_of_turn(self, payer: DefendantId, cases: CaseOrder) -> Set<LossId> {
  claim never panics
  claim every loss: LossId {
    result.has(loss) == (@has_paid(payer, loss) and @waits(payer, loss, cases))
  }

  proof precedence_follows_ranks(self, payer, cases)
  debtor = @debtors.get(payer) else return Set()
  (some(first_owed), some(last_paid)) = @reach(payer, cases) else return Set()
  if last_paid <= first_owed { return Set() }

  var behind = Set<LossId>()
  for id, liability in debtor.liabilities {
    invariant every loss: LossId {
      behind.has(loss)
        == (not _rest.has(loss)
          and @has_paid(payer, loss)
          and @rank(payer, loss, cases) is some(rank)
          and first_owed < rank)
    }

    if liability.paid > 0 and first_owed < debt_of(liability, @losses[id], cases).rank {
      behind.add(id)
    }
  }

  behind
}

// Returns the first rank at which a payer owes, and the last at which they have paid.
fn Docket.reach(self, payer: DefendantId, cases: CaseOrder) -> (Rank?, Rank?) {
  proved require @has_defendant(payer)
  claim never panics
  claim every id: LossId { @is_within(payer, id, result.0, result.1, cases) }
  claim result.0 is none
    or any id: LossId { @owes(payer, id) > 0 and @rank(payer, id, cases) == result.0 }

  var first_owed: Rank? = none, last_paid: Rank? = none
  liabilities = @debtors[payer].liabilities
  for id, liability in liabilities {
    invariant every each: LossId {
      _rest.has(each) or @is_within(payer, each, first_owed, last_paid, cases)
    }

    invariant first_owed is none or any each: LossId {
      @owes(payer, each) > 0 and @rank(payer, each, cases) == first_owed
    }

    debt = debt_of(liability, @losses[id], cases)
    if debt.owed > 0 { first_owed = min(first_owed else debt.rank, debt.rank) }
    if liability.paid > 0 { last_paid = max(last_paid else debt.rank, debt.rank) }
  }

  (first_owed, last_paid)
}

fn Docket.credit(edit self, payment: Payment, loss: LossId, amount: Amount) -> Share {
  proved require amount <= @owes(payment.payer, loss)
  claim result.loss == loss and result.amount == amount and @is_share_of(result, payment)
  claim @follows(old self, [result])

  payer = payment.payer
  @losses[loss].collected += amount
  @debtors[payer].liabilities[loss].paid += amount
  Share { payment: payment.id, payer, loss, payee: :victim(@losses[loss].victim.id), amount }
}

// Takes back the credit for some shares, so that those debts are owed again, by codefendants too.
pub fn Docket.reopen(edit self, shares: [Share]) {
  proved require every id: LossId {
    collected_on(shares, id) <= (@losses.get(id)?.collected else 0)
  }

  proved require every payer: DefendantId {
    every id: LossId {
      paid_on(shares, payer, id) <= (@liability(payer, id)?.paid else 0)
    }
  }

  claim never panics
  claim (old self).follows(self, shares)
  claim @ranks_like(old self)
  claim @knows_all_of(old self) by { known_shares_last(old self, self) }
  claim every payee: Payee { @name_of(payee) == (old self).name_of(payee) }

  for at, share in shares {
    invariant (old self).follows(self, shares[..at])
    invariant @keeps_terms_of(old self)

    loss = share.loss else continue
    prove collected_on(shares[..at], loss) + share.amount <= collected_on(shares, loss)
    prove paid_on(shares[..at], share.payer, loss) + share.amount
      <= paid_on(shares, share.payer, loss)
    @uncredit(share, loss)
  }
}

fn Docket.uncredit(edit self, share: Share, loss: LossId) {
  proved require share.loss == loss and share.amount <= (@losses.get(loss)?.collected else 0)
  proved require share.amount <= (@liability(share.payer, loss)?.paid else 0)
  claim (old self).follows(self, [share])
  claim every payee: Payee { @name_of(payee) == (old self).name_of(payee) }

  @losses[loss].collected -= share.amount
  @debtors[share.payer].liabilities[loss].paid -= share.amount
}

pub fn Docket.has_defendant(self, id: DefendantId) -> Bool { @debtors.has(id) }

pub fn Docket.name_of(self, payee: Payee) -> Name? {
  match payee {
    :victim(id) => @victims.get(id)?.name
    :defendant(id) => @debtors.get(id)?.name
  }
}

fn limit_of(liability: Liability, loss: LossAccount) -> Amount { liability.limit else loss.amount }

// A defendant stops owing when they reach their limit or the victim is made whole, by anyone.
fn still_owed(liability: Liability, loss: LossAccount) -> Usd {
  min(limit_of(liability, loss) - liability.paid, loss.amount - loss.collected)
}

pub fn Docket.still_owes(self, payer: DefendantId) -> Bool {
  proved require @has_defendant(payer)
  claim result == not @owes_nothing(payer)

  @debtors[payer].liabilities.any((id, liability) => still_owed(liability, @losses[id]) > 0)
}

// This may be false before a victim is whole, if everyone who was ordered has reached their limit.
pub fn Docket.is_still_owed(self, victim: VictimId) -> Bool {
  claim result == @anyone_owes(victim)

  orders = @orders_by_victim.get(victim) else return false
  orders.any(
    ((defendant, loss)) => still_owed(@debtors[defendant].liabilities[loss], @losses[loss]) > 0
  )
}

// Lists every order, by defendant. Codefendants' remaining amounts overlap, so don't add them up.
// A Docket knows nothing of bounces, so its caller says what each defendant is short.
pub fn Docket.obligations(self, short_of: pure fn(DefendantId) -> Usd) -> List<Obligation> {
  claim @has_obligations(result)
  claim every row in result { row.short == short_of(row.defendant) }

  var obligations = List<Obligation>()
  for defendant, debtor in @debtors {
    invariant every row in obligations { @bears_out(row) and row.short == short_of(row.defendant) }
    invariant every payer: DefendantId {
      every each: LossId {
        rows_for(obligations, payer, each)
          == (if @liability(payer, each) is none or _rest.has(payer) { 0 } else { 1 })
      }
    }

    spec earlier = obligations
    short = short_of(defendant)
    for id, liability in debtor.liabilities {
      invariant every row in obligations {
        @bears_out(row) and row.short == short_of(row.defendant)
      }

      invariant every payer: DefendantId {
        every each: LossId {
          rows_for(obligations, payer, each)
            == rows_for(earlier, payer, each)
              + (if payer == defendant and debtor.liabilities.has(each) and not _rest.has(each) {
                1
              } else {
                0
              })
        }
      }

      loss = @losses[id]
      obligations.push(Obligation {
        defendant,
        case: liability.case.id,
        loss: id,
        victim: loss.victim.id,
        limit: limit_of(liability, loss),
        paid: liability.paid,
        remaining: still_owed(liability, loss),
        short,
      })
    }
  }

  obligations
}
