// Who owes what to whom.
//
// What a defendant still owes is never stored. It's worked out from the one balance that a loss
// has, so a payment on a joint loss reduces it for every codefendant at once.
import ./money { Amount, Balance, Usd }
import ./priority { Priority }
import ./records {
  Case, CaseId, Defendant, DefendantId, Loss, LossId, Name, Order, Refusal, Victim, VictimId,
}

pub data LossAccount { victim: Victim, amount: Amount, collected: Balance = 0 }
pub data Liability { case: Case, priority: Priority, limit: Amount, paid: Balance = 0 }
data Debtor { name: Name, liabilities: Map<LossId, Liability> = Map() }

pub type Docket {
  victims: Map<VictimId, Victim> = Map(),
  cases: Map<CaseId, Case> = Map(),
  pub readonly losses: Map<LossId, LossAccount> = Map(),
  debtors: Map<DefendantId, Debtor> = Map(),
}
  claim every _, loss in @losses { loss.collected <= loss.amount }
  claim every _, debtor in @debtors {
    every id, liability in debtor.liabilities {
      liability.paid <= liability.limit and @losses.has(id)
    }
  }

// Where one order stands.
pub data Obligation {
  defendant: DefendantId,
  case: CaseId,
  loss: LossId,
  victim: VictimId,
  limit: Usd,
  paid: Usd,
  remaining: Usd,
}

pub fn Docket.new() -> Docket { Docket {} }

pub fn Docket.add_victim(edit self, victim: Victim) {
  if @victims.has(victim.id) { fail Refusal.duplicate_victim(victim.id) }
  @victims[victim.id] = victim
}

pub fn Docket.add_defendant(edit self, defendant: Defendant) {
  if @debtors.has(defendant.id) { fail Refusal.duplicate_defendant(defendant.id) }
  @debtors[defendant.id] = Debtor { name: defendant.name }
}

pub fn Docket.add_case(edit self, case: Case) {
  if @cases.has(case.id) { fail Refusal.duplicate_case(case.id) }
  @cases[case.id] = case
}

pub fn Docket.add_loss(edit self, loss: Loss) {
  if @losses.has(loss.id) { fail Refusal.duplicate_loss(loss.id) }
  victim = @victims.get(loss.victim) else fail Refusal.unknown_victim(loss.victim)
  @losses[loss.id] = LossAccount { victim, amount: loss.amount }
}

pub fn Docket.add_order(edit self, order: Order) {
  case = @cases.get(order.case) else fail Refusal.unknown_case(order.case)
  loss = @losses.get(order.loss) else fail Refusal.unknown_loss(order.loss)
  edit debtor = @debtors.get(order.defendant) else fail Refusal.unknown_defendant(order.defendant)
  if debtor.liabilities.has(order.loss) {
    fail Refusal.duplicate_order(order.defendant, order.loss)
  }

  limit = order.limit else loss.amount
  debtor.liabilities[order.loss] = Liability { case, priority: order.priority, limit }
}

// A defendant stops owing when they reach their limit or the victim is made whole, by anyone.
fn still_owed(liability: Liability, loss: LossAccount) -> Usd {
  min(liability.limit - liability.paid, loss.amount - loss.collected)
}

// Lists every order, by defendant. Codefendants' remaining amounts overlap, so don't add them up.
pub fn Docket.obligations(self) -> List<Obligation> {
  var obligations = List<Obligation>()
  for defendant, debtor in @debtors {
    for id, liability in debtor.liabilities {
      loss = @losses[id]
      obligations.push(Obligation {
        defendant,
        case: liability.case.id,
        loss: id,
        victim: loss.victim.id,
        limit: liability.limit,
        paid: liability.paid,
        remaining: still_owed(liability, loss),
      })
    }
  }

  obligations
}
