// Takes back money that turned out not to be there, and divides the payer's other money again.
part of ledger

// Records that a payment bounced. Its held lines and repayments count for nothing from now on, and
// its payer is short by what was mailed. The payer is then settled.
pub fn Ledger.bounce(edit self, id: PaymentId, date: time.Date) fails Refusal {
  claim succeeds == ((old self).payment(id) is not none and not (old @trust).bounces.has(id))

  payment = @payments.get(id_key(Str(id))) else fail Refusal.unknown_payment(id)
  if payment.id != id { fail Refusal.unknown_payment(id) }
  if @trust.bounces.has(id) { fail Refusal.already_bounced(id) }

  @docket.reopen(@trust.bounce(payment, date))
  settle(edit @docket, edit @trust, payment.payer, @payments, @case_order)
}

// Takes a payer's held lines and repayments out of the trail, and divides that money again.
fn settle(
  edit orders: Docket,
  edit account: Trust,
  payer: DefendantId,
  payments: Map<Text, Payment>,
  cases: CaseOrder,
) {
  shares = account.withdraw(payer)
  orders.reopen(shares)
  for part in parts_by_payment(shares, payments) {
    _ = divide(edit orders, edit account, part, cases)
  }
}

// Adds up what each payment has in the shares, in the order that the payments were recorded.
fn parts_by_payment(shares: [Share], payments: Map<Text, Payment>) -> List<Payment> {
  var parts = List<Payment>()
  for share in shares.sorted_by(share => position_of(share.payment, payments)) {
    if edit parts.last() is some(part) and part.id == share.payment {
      part.amount += share.amount
    } else {
      parts.push(part_for(share, payments))
    }
  }

  parts
}

fn position_of(id: PaymentId, payments: Map<Text, Payment>) -> Int {
  payments.position(id_key(Str(id))) else panic("a share comes from a recorded payment")
}

// The payment that a share came from, but for just that share's amount.
fn part_for(share: Share, payments: Map<Text, Payment>) -> Payment {
  Payment { ..payments[id_key(Str(share.payment))], amount: share.amount }
}
