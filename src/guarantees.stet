// The promises of SPEC.md, which hold for every Ledger. They speak of the money that moved, and not
// of the running balances that the code keeps.
part of ledger

pub proof fn no_loss_is_overpaid(ledger: Ledger, loss: LossId) {
  claim collected_on(ledger.trust.shares(), loss) <= (ledger.docket.losses.get(loss)?.amount else 0)
}

// This counts a victim's checks and what's held for them.
pub proof fn no_victim_gets_more_than_they_lost(ledger: Ledger, victim: VictimId) {
  spec losses = ledger.docket.losses.entry_list()
  claim set_aside_for(ledger.trust.payouts, :victim(victim))
    <= losses.sum(loss => if loss.value.victim.id == victim { loss.value.amount } else { 0 })

  sum_by_loss(ledger.docket, ledger.trust.shares(), victim)
}

// Someone who wasn't ordered to repay a loss pays nothing toward it.
pub proof fn nobody_pays_beyond_their_limit(ledger: Ledger, payer: DefendantId, loss: LossId) {
  claim paid_on(ledger.trust.shares(), payer, loss)
    <= (ledger.docket.liability(payer, loss)?.limit else 0)
}

// A victim's shares can be added up one loss at a time.
proof fn sum_by_loss(orders: Docket, shares: [Share], victim: VictimId) {
  require every share in shares { orders.has_right_payee(share) }

  spec losses = orders.losses.entry_list()
  claim allotted_to(shares, :victim(victim))
    == losses.sum(loss => if loss.value.victim.id == victim {
      collected_on(shares, loss.key)
    } else {
      0
    })

  if shares.last() is some(last) {
    spec before = shares[..shares.size - 1]
    sum_by_loss(orders, before, victim)

    if losses.find_where(loss => last.loss == loss.key) is some(at) {
      sum_differs_at(
        losses,
        at,
        loss => if loss.value.victim.id == victim {
          collected_on(shares, loss.key).units
        } else {
          0
        },
        loss => if loss.value.victim.id == victim {
          collected_on(before, loss.key).units
        } else {
          0
        },
      )
    }
  }
}
