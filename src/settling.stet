// Bounced payments and void checks, which undo lines of the trail and have money divided again.
part of ledger

// Records that a payment bounced. Its held lines and repayments count for nothing from now on, and
// its payer is short by what was mailed. The payer is then settled.
pub fn Ledger.bounce(edit self, id: PaymentId, date: time.Date) fails Refusal {
  claim succeeds == ((old self).payment(id) is not none and not (old @trust).bounces.has(id))

  payment = @payments.get(id_key(Str(id))) else fail Refusal.unknown_payment(id)
  if payment.id != id { fail Refusal.unknown_payment(id) }
  if @trust.bounces.has(id) { fail Refusal.already_bounced(id) }

  @docket.reopen(@trust.bounce(payment, date))
  settle(edit @docket, edit @trust, payment.payer, @payments, @case_order)
}

// Records that a check is void. Its lines are held again, except those of a bounced payment, which
// count for nothing from now on. Their payers are then settled, as is a refund's payee who is
// short.
pub fn Ledger.void(edit self, number: Int, date: time.Date) fails Refusal {
  claim succeeds == (1 <= number <= @trust.checks.size and not (old @trust).voided.has(number))

  check = @trust.find_check(number) else fail Refusal.unknown_check(number)
  if @trust.voided.has(number) { fail Refusal.already_void(number) }

  bounced = @trust.void(number, date)
  @docket.reopen(bounced)

  var payers = Set.of(bounced.map(share => share.payer))
  if check.payee is :defendant(payee) and @trust.short(payee) > 0 { payers.add(payee) }
  for payer in payers {
    settle(edit @docket, edit @trust, payer, @payments, @case_order)
  }
}

// Takes a payer's held lines and repayments out of the trail, and divides that money again.
fn settle(
  edit orders: Docket,
  edit account: Trust,
  payer: DefendantId,
  payments: Map<Text, Payment>,
  cases: CaseOrder,
) {
  shares = account.withdraw(payer)
  orders.reopen(shares)
  for part in parts_by_payment(shares, payments) {
    _ = divide(edit orders, edit account, part, cases)
  }
}

// Adds up what each payment has in the shares, in the order that the payments were recorded.
fn parts_by_payment(shares: [Share], payments: Map<Text, Payment>) -> List<Payment> {
  var parts = List<Payment>()
  for share in shares.sorted_by(share => position_of(share.payment, payments)) {
    if edit parts.last() is some(part) and part.id == share.payment {
      part.amount += share.amount
    } else {
      parts.push(part_for(share, payments))
    }
  }

  parts
}

fn position_of(id: PaymentId, payments: Map<Text, Payment>) -> Int {
  payments.position(id_key(Str(id))) else panic("a share comes from a recorded payment")
}

// The payment that a share came from, but for just that share's amount.
fn part_for(share: Share, payments: Map<Text, Payment>) -> Payment {
  Payment { ..payments[id_key(Str(share.payment))], amount: share.amount }
}

// One bounce, with its own date. `mailed` is the payment's money on checks that aren't void, and
// `short` is the part of that which hasn't been repaid.
pub data BouncedPayment { payment: Payment, date: time.Date, name: Name, mailed: Usd, short: Usd }

// Lists the bounces in order. A payer's repayments cover their earlier bounces first.
pub fn Ledger.bounces(self) -> List<BouncedPayment> {
  var mailed_from = Map<PaymentId, Usd>(), repaid_by = Map<DefendantId, Usd>()
  for line in @trust.lines {
    share = line.share
    if line.status is :mailed(_) and @trust.bounces.has(share.payment) {
      mailed_from.get_or_insert(share.payment, 0) += share.amount
    } else if line.status == :open and share.payee is none {
      repaid_by.get_or_insert(share.payer, 0) += share.amount
    }
  }

  var rows = List<BouncedPayment>()
  for id, date in @trust.bounces {
    payment = @payments[id_key(Str(id))]
    mailed = mailed_from.get(id) else 0
    edit unspent = repaid_by.get_or_insert(payment.payer, 0)
    covered = min(mailed, unspent)
    unspent -= covered
    name = @name(:defendant(payment.payer))
    rows.push(BouncedPayment { payment, date, name, mailed, short: mailed - covered })
  }

  rows
}
