// The lines of the trail. A line keeps its position for good, and only its status changes, so a
// list of positions can find a few lines without a search of the whole trail.
import time
import ./money { Usd }
import ./records { DefendantId, Payee, PaymentId, Share }

pub type Status =
  | open         // It's held, or it's a repayment that stands.
  | mailed(Int)  // It's on the check with this number.
  | bounced      // Its payment bounced, and it counts for nothing.
  | withdrawn    // It has left the trail, and its money was divided again.

pub data Line { share: Share, status: Status = :open }

pub fn Line.is_held_for(self, payee: Payee) -> Bool { @status == :open and @share.payee == payee }

// Gives a new status to each line that's chosen, and returns their positions in order. It only
// looks at the candidates, which may be in any order, repeated or out of date.
pub fn restamp(
  edit lines: List<Line>,
  candidates: [Size],
  status: Status,
  is_chosen: pure fn(Line) -> Bool,
) -> List<Size> {
  proved require every at in candidates { at < lines.size }
  proved require every at, line in lines {
    if is_chosen(line) { candidates.has(at) }
  }

  claim lines
    == (old lines).map(line => if is_chosen(line) { Line { ..line, status } } else { line })

  var positions = candidates.filter(at => is_chosen(lines[at]))
  positions.sort()
  positions.dedup()
  for at in positions { lines[at].status = status }
  positions
}

// The rest of this file has the terms that claims are stated in, and isn't built.

// The shares that count toward losses and limits.
pub spec fn counted(lines: [Line]) -> [Share] {
  lines.filter(line => line.status is :open | :mailed(_)).map(line => line.share)
}

pub spec fn traced(lines: [Line]) -> [Line] { lines.filter(line => line.status != :withdrawn) }

pub spec fn total_of(lines: [Line]) -> Usd {
  lines.sum(line => if line.status != :withdrawn { line.share.amount } else { 0 })
}

pub spec fn traced_to(lines: [Line], payment: PaymentId) -> Usd {
  lines.sum(line => if line.status != :withdrawn and line.share.payment == payment {
    line.share.amount
  } else {
    0
  })
}

pub spec fn held_for(lines: [Line], payee: Payee) -> Usd {
  lines.sum(line => if line.is_held_for(payee) { line.share.amount } else { 0 })
}

pub spec fn mailed_to(lines: [Line], payee: Payee) -> Usd {
  lines.sum(line => if line.status is :mailed(_) and line.share.payee == payee {
    line.share.amount
  } else {
    0
  })
}

pub spec fn carried_by(lines: [Line], number: Int) -> Usd {
  lines.sum(line => if line.status is :mailed(n) and n == number { line.share.amount } else { 0 })
}

pub spec fn mailed_to_victims(lines: [Line]) -> Usd {
  lines.sum(line => if line.status is :mailed(_) and line.share.payee is some(:victim(_)) {
    line.share.amount
  } else {
    0
  })
}

pub spec fn mailed_to_defendants(lines: [Line]) -> Usd {
  lines.sum(line => if line.status is :mailed(_) and line.share.payee is some(:defendant(_)) {
    line.share.amount
  } else {
    0
  })
}

// What a line adds to how short its payer is. That's its amount if it was mailed and its payment
// has bounced, and a repayment takes its amount away.
pub spec fn Line.shortfall(self, bounces: Map<PaymentId, time.Date>) -> Usd {
  if @status is :mailed(_) and bounces.has(@share.payment) { return @share.amount }
  if @status == :open and @share.payee is none { -@share.amount } else { 0 }
}

pub spec fn short_by(lines: [Line], bounces: Map<PaymentId, time.Date>, payer: DefendantId) -> Usd {
  lines.sum(line => if line.share.payer == payer { line.shortfall(bounces) } else { 0 })
}
