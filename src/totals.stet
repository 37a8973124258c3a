// The sums over a list of shares that the claims are stated in.
import ./money { Usd }
import ./records { DefendantId, LossId, Payee, PaymentId, Share }

pub spec fn collected_on(shares: [Share], loss: LossId) -> Usd {
  shares.sum(share => if share.loss == loss { share.amount } else { 0 })
}

pub spec fn paid_on(shares: [Share], payer: DefendantId, loss: LossId) -> Usd {
  shares.sum(share => if share.payer == payer and share.loss == loss { share.amount } else { 0 })
}

pub spec fn drawn_from(shares: [Share], payment: PaymentId) -> Usd {
  shares.sum(share => if share.payment == payment { share.amount } else { 0 })
}

pub spec fn allotted_to(shares: [Share], payee: Payee) -> Usd {
  shares.sum(share => if share.payee == payee { share.amount } else { 0 })
}

pub spec fn paid_by(shares: [Share], payer: DefendantId) -> Usd {
  shares.sum(share => if share.payer == payer { share.amount } else { 0 })
}

pub spec fn repaid_by(shares: [Share], payer: DefendantId) -> Usd {
  shares.sum(share => if share.payer == payer and share.kind() == :repayment {
    share.amount
  } else {
    0
  })
}
