// The promises of SPEC.md, which hold for every Ledger. They speak of the money that moved, and not
// of the running balances that the code keeps.
part of ledger

pub proof fn no_loss_is_overpaid(ledger: Ledger, loss: LossId) {
  claim collected_on(ledger.trust.shares(), loss) <= (ledger.docket.losses.get(loss)?.amount else 0)
}

// This counts a victim's checks and what's held for them.
pub proof fn no_victim_gets_more_than_they_lost(ledger: Ledger, victim: VictimId) {
  spec losses = ledger.docket.losses.entry_list()
  claim payable_to(ledger.standing(ledger.checks()), :victim(victim))
      + set_aside_for(ledger.held(), :victim(victim))
    <= losses.sum(loss => if loss.value.victim.id == victim { loss.value.amount } else { 0 })

  sum_by_loss(ledger.docket, ledger.trust.shares(), victim)
}

// Someone who wasn't ordered to repay a loss pays nothing toward it.
pub proof fn nobody_pays_beyond_their_limit(ledger: Ledger, payer: DefendantId, loss: LossId) {
  claim paid_on(ledger.trust.shares(), payer, loss)
    <= (ledger.docket.liability(payer, loss)?.limit else 0)
}

// The lists that the clerk acts on agree: a payee's checks and what's held for them are just what
// the trail gives them.
pub proof fn checks_and_held_match_the_trail(ledger: Ledger, payee: Payee) {
  claim payable_to(ledger.standing(ledger.checks()), payee) + set_aside_for(ledger.held(), payee)
    == allotted_to(
      ledger.trail().filter(line => not line.is_bounced).map(line => line.share),
      payee,
    )
}

// A check that isn't void is the sum of the trail's lines that name it.
pub proof fn each_check_is_traced(ledger: Ledger) {
  claim every check in ledger.standing(ledger.checks()) {
    check.amount == ledger.trail()
      .sum(line => if line.mailed?.check_number == check.number { line.share.amount } else { 0 })
  }
}

// If the trail names a check, it's on the list, isn't void and is made out to that line's payee.
pub proof fn each_traced_check_is_listed(ledger: Ledger) {
  claim every line in ledger.trail() {
    if line.mailed is some(mailing) {
      ledger.checks().get(mailing.check_number - 1) is some(check)
        and check.number == mailing.check_number
        and ledger.voided_on(check.number) is none
        and check.payee == line.share.payee
        and check.name == line.name
    }
  }
}

// A victim's shares can be added up one loss at a time.
proof fn sum_by_loss(orders: Docket, shares: [Share], victim: VictimId) {
  require every share in shares { orders.is_addressed(share) }

  spec losses = orders.losses.entry_list()
  claim allotted_to(shares, :victim(victim))
    == losses.sum(loss => if loss.value.victim.id == victim {
      collected_on(shares, loss.key)
    } else {
      0
    })

  if shares.last() is some(last) {
    spec before = shares[..shares.size - 1]
    sum_by_loss(orders, before, victim)

    if losses.find_where(loss => last.loss == loss.key) is some(at) {
      sum_differs_at(
        losses,
        at,
        loss => if loss.value.victim.id == victim {
          collected_on(shares, loss.key).units
        } else {
          0
        },
        loss => if loss.value.victim.id == victim {
          collected_on(before, loss.key).units
        } else {
          0
        },
      )
    }
  }
}
