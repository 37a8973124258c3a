// The promises of SPEC.md, which hold for every Ledger. They speak of the money that moved, and not
// of the running balances that the code keeps.
part of ledger

pub proof fn no_loss_is_overpaid(ledger: Ledger, loss: LossId) {
  claim collected_in(ledger.trust.lines, loss) <= (ledger.docket.losses.get(loss)?.amount else 0)
}

// This counts a victim's checks and what's held for them.
pub proof fn no_victim_gets_more_than_they_lost(ledger: Ledger, victim: VictimId) {
  spec losses = ledger.docket.losses.entry_list()
  claim payable_to(ledger.without_void_checks(ledger.checks()), :victim(victim))
      + set_aside_for(ledger.held(), :victim(victim))
    <= losses.sum(loss => if loss.value.victim.id == victim { loss.value.amount } else { 0 })

  sum_by_loss(ledger.docket, ledger.trust.lines, victim)
}

// Someone who wasn't ordered to repay a loss pays nothing toward it.
pub proof fn nobody_pays_beyond_their_limit(ledger: Ledger, payer: DefendantId, loss: LossId) {
  claim paid_in(ledger.trust.lines, payer, loss) <= ledger.docket.limit(payer, loss)
}

// The lists that the clerk acts on agree: a payee's checks and what's held for them are just what
// the trail gives them.
pub proof fn checks_and_held_match_the_trail(ledger: Ledger, payee: Payee) {
  claim payable_to(ledger.without_void_checks(ledger.checks()), payee)
      + set_aside_for(ledger.held(), payee)
    == allotted_to(
      ledger.trail().filter(line => not line.is_bounced).map(line => line.share),
      payee,
    )

  rows_add_up(ledger.trail(), ledger.trust.lines, payee, 0)
}

// A check that isn't void is the sum of the trail's lines that name it.
pub proof fn each_check_is_traced(ledger: Ledger) {
  claim every check in ledger.without_void_checks(ledger.checks()) {
    check.amount == ledger.trail()
      .sum(line => if line.mailed?.check_number == check.number { line.share.amount } else { 0 })
  } by {
    rows_add_up(ledger.trail(), ledger.trust.lines, check.payee, check.number)
  }
}

// If the trail names a check, it's on the list, isn't void and is made out to that line's payee.
pub proof fn each_traced_check_is_listed(ledger: Ledger) {
  claim every line in ledger.trail() {
    if line.mailed is some(mailing) {
      ledger.checks().get(mailing.check_number - 1) is some(check)
        and check.number == mailing.check_number
        and ledger.voided_on(check.number) is none
        and check.payee == line.share.payee
        and check.name == line.name
    }
  }
}

// A victim's shares can be added up one loss at a time.
proof fn sum_by_loss(docket: Docket, trail: [Line], victim: VictimId) {
  require every line in trail { docket.is_addressed(line.share) }

  spec losses = docket.losses.entry_list()
  claim allotted_in(trail, :victim(victim))
    == losses.sum(loss => if loss.value.victim.id == victim {
      collected_in(trail, loss.key)
    } else {
      0
    })

  if trail.last() is some(last) {
    spec before = trail[..trail.size - 1]
    sum_by_loss(docket, before, victim)

    if losses.find_where(loss => last.share.loss == loss.key) is some(at) {
      sum_differs_at(
        losses,
        at,
        loss => if loss.value.victim.id == victim {
          collected_in(trail, loss.key).units
        } else {
          0
        },
        loss => if loss.value.victim.id == victim {
          collected_in(before, loss.key).units
        } else {
          0
        },
      )
    }
  }
}

// The trail's lines can be added up one payment at a time.
proof fn payments_add_up(
  trail: [Line],
  payments: Map<Text, Payment>,
  bounces: Map<PaymentId, time.Date>,
) {
  require every line in trail { has_source(line.share, payments) }
  require every key, payment in payments { id_key(Str(payment.id)) == key }

  spec all_paid = payments.values()
  claim funded(trail, bounces) == all_paid.sum(payment => if bounces.has(payment.id) {
    0
  } else {
    traced_to(trail, payment.id)
  })

  if trail.last() is some(last) {
    spec before = trail[..trail.size - 1]
    payments_add_up(before, payments, bounces)

    if all_paid.find_where(payment => payment.id == last.share.payment) is some(at) {
      sum_differs_at(
        all_paid,
        at,
        payment => if bounces.has(payment.id) { 0 } else { traced_to(trail, payment.id).units },
        payment => if bounces.has(payment.id) { 0 } else { traced_to(before, payment.id).units },
      )
    }
  }
}

// The rows of `trail` add up as the lines that they show do.
proof fn rows_add_up(rows: [TrailLine], trail: [Line], payee: Payee, number: Int) {
  require rows.map(row => row.as_line()) == traced(trail)
  require every row in rows { row.mailed is none or not row.is_bounced }
  claim allotted_to(rows.filter(row => not row.is_bounced).map(row => row.share), payee)
    == allotted_in(trail, payee)
  claim rows.sum(row => if row.mailed?.check_number == number { row.share.amount } else { 0 })
    == carried_by(trail, number)

  prove allotted_in(traced(trail), payee) == allotted_in(trail, payee)
  prove carried_by(traced(trail), number) == carried_by(trail, number)
  prove allotted_to(rows.filter(row => not row.is_bounced).map(row => row.share), payee)
    == allotted_in(rows.map(row => row.as_line()), payee)
  prove rows.sum(row => if row.mailed?.check_number == number { row.share.amount } else { 0 })
    == carried_by(rows.map(row => row.as_line()), number)
}
