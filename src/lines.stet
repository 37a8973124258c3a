// The lines of the trail. Only a line's status changes, and it keeps its position until the trust
// is compacted, so a list of positions can find a few lines without a search of the whole trail.
part line_terms

import time
import ./money { Usd }
import ./records { DefendantId, LossId, Payee, Payment, PaymentId, Share }
import ./totals { allotted_to, collected_on, drawn_from, paid_by, paid_on, repaid_by }

pub type Status =
  | open         // It's held, or it's a repayment that stands.
  | mailed(Int)  // It's on the check with this number.
  | bounced      // Its payment bounced, and it counts for nothing.
  | withdrawn    // It has left the trail, and its money was divided again.

pub data Line { share: Share, status: Status = :open }

pub fn Line.is_held_for(self, payee: Payee) -> Bool { @status == :open and @share.payee == payee }

pub fn Line.is_open_from(self, payer: DefendantId) -> Bool {
  @status == :open and @share.payer == payer
}

// Returns the positions of the lines that are chosen, in order. It only looks at the candidates,
// which may be in any order, repeated or out of date.
pub fn find(lines: [Line], candidates: [Size], is_chosen: pure fn(Line) -> Bool) -> List<Size> {
  proved require every at in candidates { at < lines.size }
  proved require every at, line in lines {
    if is_chosen(line) { candidates.has(at) }
  }

  claim are_positions(result, lines, is_chosen)

  var positions = candidates.filter(at => is_chosen(lines[at]))
  positions.sort()
  positions.dedup()
  positions
}

// Gives a new status to the lines that `find` finds, and returns their positions.
pub fn restamp(
  edit lines: List<Line>,
  candidates: [Size],
  status: Status,
  is_chosen: pure fn(Line) -> Bool,
) -> List<Size> {
  proved require every at in candidates { at < lines.size }
  proved require every at, line in lines {
    if is_chosen(line) { candidates.has(at) }
  }

  claim lines == restamped(old lines, status, is_chosen)
  claim are_positions(result, old lines, is_chosen)
  claim shares_at(lines, result) == chosen(old lines, is_chosen)

  positions = find(lines, candidates, is_chosen)
  proof positions_give_the_chosen(lines, positions, is_chosen)
  for done, at in positions {
    invariant every i, was in old lines {
      lines[i] == (if positions[..done].has(i) { Line { ..was, status } } else { was })
    }

    lines[at].status = status
  }

  positions
}
