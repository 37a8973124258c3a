// The policy `apply`, under which a waiting refund goes toward what its payer now owes.
part of ledger

// Each check run mails every refund, so those that are waiting are among the recent shares.
fn Ledger.apply_refunds(edit self) {
  claim @applies_only_refunds_of(old self)
  claim every payee: Payee {
    mailed_to(@trust.payouts, payee) == mailed_to((old @trust).payouts, payee)
  }

  claim every payout in @trust.payouts {
    if payout.mailed is none and payout.payee is :defendant(payer) { @docket.owes_nothing(payer) }
  }

  recent = @trust.withdraw_recent()
  shares = divide_refunds(edit @docket, recent, @payments, @case_order)
  hold(edit @trust, @docket, shares)

  // These carry what's known of the shares over to the payouts that are still held.
  prove every share in shares {
    if share.payee is :defendant(payer) { @docket.owes_nothing(payer) }
  }

  prove every i, deposit in @trust.deposits {
    i < @trust.recent_from or shares[i - @trust.recent_from] == deposit.share
  }

  prove every deposit in @trust.deposits {
    if @trust.payouts[deposit.payout].mailed is none and deposit.share.payee is :defendant(payer) {
      @docket.owes_nothing(payer)
    }
  }

  proof trust.each_payout_has_a_share(@trust)
}

// Divides each refund whose payer owes money, as a payment of that amount would be. Returns the
// other shares, and then the new ones.
fn divide_refunds(
  edit orders: Docket,
  shares: [Share],
  payments: Map<Text, Payment>,
  cases: CaseOrder,
) -> List<Share> {
  proved require every share in shares {
    has_source(share, payments)
      and orders.has_right_payee(share)
      and orders.has_defendant(share.payer)
  }

  claim every share in result {
    has_source(share, payments)
      and orders.has_right_payee(share)
      and orders.has_defendant(share.payer)
  }

  claim every payee: Payee { orders.name_of(payee) == (old orders).name_of(payee) }
  claim orders.keeps_terms_of(old orders)

  // Each payment keeps its total, and the docket is credited with just what has moved.
  claim result.sum(share => share.amount) == shares.sum(share => share.amount)
  claim every id: PaymentId { drawn_from(result, id) == drawn_from(shares, id) }
  claim every id: LossId {
    collected_on(result, id) - collected_on(shares, id)
      == (orders.losses.get(id)?.collected else 0) - ((old orders).losses.get(id)?.collected else 0)
  }

  claim every payer: DefendantId {
    every id: LossId {
      paid_on(result, payer, id) - paid_on(shares, payer, id)
        == (orders.liability(payer, id)?.paid else 0)
          - ((old orders).liability(payer, id)?.paid else 0)
    }
  }

  // Only a refund to someone who owed money goes. One that's left is for someone who owes nothing.
  claim every share in shares {
    result.has(share) or (share.loss is none and not (old orders).owes_nothing(share.payer))
  }

  claim every share in result {
    (share.loss is not none and shares.has(share)) or orders.is_in_turn(share, cases)
  }

  var kept = List<Share>(), added = List<Share>()
  for at, share in shares {
    invariant orders.follows(old orders, added)
    invariant orders.keeps_terms_of(old orders)
    invariant every payee: Payee { orders.name_of(payee) == (old orders).name_of(payee) }
    invariant every each in shares {
      orders.has_right_payee(each) and orders.has_defendant(each.payer)
    }

    invariant every each in added {
      has_source(each, payments)
        and orders.has_right_payee(each)
        and orders.has_defendant(each.payer)
    }

    invariant every each in added { orders.is_in_turn(each, cases) }
    invariant every each in kept {
      shares.has(each) and (each.loss is not none or orders.owes_nothing(each.payer))
    }

    invariant every each in shares[..at] {
      kept.has(each) or (each.loss is none and not (old orders).owes_nothing(each.payer))
    }

    invariant kept.sum(each => each.amount) + added.sum(each => each.amount)
      == shares[..at].sum(each => each.amount)
    invariant every id: PaymentId {
      drawn_from(kept, id) + drawn_from(added, id) == drawn_from(shares[..at], id)
    }

    invariant every id: LossId { collected_on(kept, id) == collected_on(shares[..at], id) }
    invariant every payer: DefendantId {
      every id: LossId { paid_on(kept, payer, id) == paid_on(shares[..at], payer, id) }
    }

    if share.loss is none and orders.still_owes(share.payer) {
      source = payments[id_key(Str(share.payment))]
      spec before = orders
      divided = orders.apply(Payment { ..source, amount: share.amount }, cases)
      proof totals.draw_on_one_payment(added, divided, share.payment)
      proof docket.turns_last(before, orders, divided, cases)
      added.append(divided)
    } else {
      kept.push(share)
    }
  }

  kept + added
}

spec fn has_source(share: Share, payments: Map<Text, Payment>) -> Bool {
  payments.get(id_key(Str(share.payment))) is some(source)
    and source.id == share.payment
    and source.payer == share.payer
}

// The trail keeps its mailed lines in their places, and every other line too, unless it's a refund
// to someone who owed money. Each new line is in its turn.
spec fn Ledger.applies_only_refunds_of(self, earlier: Ledger) -> Bool {
  keeps_mailed = every i, deposit in earlier.trust.deposits {
    earlier.trust.payouts.get(deposit.payout)?.mailed is none or @trust.deposits.get(i) == deposit
  }

  keeps_others = every share in earlier.trust.shares() {
    @trust.shares().has(share)
      or (share.loss is none and not earlier.docket.owes_nothing(share.payer))
  }

  keeps_mailed and keeps_others and every share in @trust.shares() {
    earlier.trust.shares().has(share) or @docket.is_in_turn(share, @case_order)
  }
}
