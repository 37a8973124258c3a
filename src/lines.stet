// The lines of the trail. A line keeps its position for good, and only its status changes, so a
// list of positions can find a few lines without a search of the whole trail.
import ./money { Usd }
import ./records { Payee, PaymentId, Share }

pub type Status =
  | open         // It's held.
  | mailed(Int)  // It's on the check with this number.
  | withdrawn    // It has left the trail, and its money was divided again.

pub data Line { share: Share, status: Status = :open }

pub fn Line.is_held_for(self, payee: Payee) -> Bool { @status == :open and @share.payee == payee }

// Gives a new status to each line that's chosen, and returns their positions in order. It only
// looks at the candidates, which may be in any order, repeated or out of date.
pub fn restamp(
  edit lines: List<Line>,
  candidates: [Size],
  status: Status,
  is_chosen: pure fn(Line) -> Bool,
) -> List<Size> {
  proved require every at in candidates { at < lines.size }
  proved require every at, line in lines {
    if is_chosen(line) { candidates.has(at) }
  }

  claim lines
    == (old lines).map(line => if is_chosen(line) { Line { ..line, status } } else { line })

  var positions = candidates.filter(at => is_chosen(lines[at]))
  positions.sort()
  positions.dedup()
  for at in positions { lines[at].status = status }
  positions
}

// The rest of this file has the terms that claims are stated in, and isn't built.

// The shares that count toward losses and limits.
pub spec fn counted(lines: [Line]) -> [Share] {
  lines.filter(line => line.status is :open | :mailed(_)).map(line => line.share)
}

pub spec fn traced(lines: [Line]) -> [Line] { lines.filter(line => line.status != :withdrawn) }

pub spec fn total_of(lines: [Line]) -> Usd {
  lines.sum(line => if line.status != :withdrawn { line.share.amount } else { 0 })
}

pub spec fn traced_to(lines: [Line], payment: PaymentId) -> Usd {
  lines.sum(line => if line.status != :withdrawn and line.share.payment == payment {
    line.share.amount
  } else {
    0
  })
}

pub spec fn held_for(lines: [Line], payee: Payee) -> Usd {
  lines.sum(line => if line.is_held_for(payee) { line.share.amount } else { 0 })
}

pub spec fn mailed_to(lines: [Line], payee: Payee) -> Usd {
  lines.sum(line => if line.status is :mailed(_) and line.share.payee == payee {
    line.share.amount
  } else {
    0
  })
}

pub spec fn carried_by(lines: [Line], number: Int) -> Usd {
  lines.sum(line => if line.status is :mailed(n) and n == number { line.share.amount } else { 0 })
}

pub spec fn mailed_to_victims(lines: [Line]) -> Usd {
  lines.sum(line => if line.status is :mailed(_) and line.share.payee is :victim(_) {
    line.share.amount
  } else {
    0
  })
}

pub spec fn mailed_to_defendants(lines: [Line]) -> Usd {
  lines.sum(line => if line.status is :mailed(_) and line.share.payee is :defendant(_) {
    line.share.amount
  } else {
    0
  })
}
