// The policy `apply`, under which a waiting refund goes toward what its payer now owes.
part of ledger

// Divides each waiting refund whose payer owes money, as a payment of that amount would be.
fn Ledger.apply_refunds(edit self) {
  claim @applies_only_refunds_of(old self)
  claim every payee: Payee {
    mailed_to(@trust.lines, payee) == mailed_to((old @trust).lines, payee)
  }

  claim every line in @trust.lines {
    if line.status == :open and line.share.payee is some(:defendant(payer)) {
      @docket.owes_nothing(payer)
    }
  }

  for at in @trust.waiting_refunds() {
    share = @trust.lines[at].share
    if not @docket.still_owes(share.payer) { continue }

    part = part_for(share, @payments)
    @trust.withdraw_line(at)
    _ = divide(edit @docket, edit @trust, part, @case_order)
  }
}

// The trail keeps its mailed lines in their places, and every other line too, unless it's a refund
// to someone who owed money. Each new line is in its turn.
spec fn Ledger.applies_only_refunds_of(self, earlier: Ledger) -> Bool {
  keeps_lines = every at, was in earlier.trust.lines {
    @trust.lines.get(at) is some(line)
      and line.share == was.share
      and (line.status == was.status
        or (was.status == :open and line.status is :mailed(_))
        or (was.status == :open
          and line.status == :withdrawn
          and was.share.payee is some(:defendant(payer))
          and not earlier.docket.owes_nothing(payer)))
  }

  keeps_lines and every at, line in @trust.lines {
    at < earlier.trust.lines.size or @docket.is_in_turn(line.share, @case_order)
  }
}
