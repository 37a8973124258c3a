// The policy `apply`, under which a waiting refund goes toward what its payer now owes.
part of ledger

// Divides each waiting refund whose payer owes money, as a payment of that amount would be.
fn Ledger.apply_refunds(edit self) {
  claim @applies_only_refunds_of(old self)
  claim every payee: Payee {
    mailed_to(@trust.lines, payee) == mailed_to((old @trust).lines, payee)
  }

  claim every line in @trust.lines {
    if line.status == :open and line.share.kind() == :refund {
      @docket.owes_nothing(line.share.payer)
    }
  }

  waiting = @trust.find_waiting_refunds()
  for done, at in waiting {
    invariant @applies_only_refunds_of(old self) and @owes_no_more_than(old self)
    invariant every each in waiting[done..] {
      @trust.lines.get(each) == (old @trust).lines.get(each)
    }

    invariant every i, line in @trust.lines {
      if line.status == :open and line.share.kind() == :refund {
        waiting[done..].has(i) or @docket.owes_nothing(line.share.payer)
      }
    }

    if @docket.still_owes(@trust.lines[at].share.payer) { @apply_refund(at) }
  }
}

fn Ledger.apply_refund(edit self, at: Size) {
  proved require at < @trust.lines.size and @trust.lines[at].status == :open
  proved require @trust.lines[at].share.kind() == :refund
  claim never panics
  claim @trust.lines.size >= old @trust.lines.size and every i, was in old @trust.lines {
    @trust.lines[i] == (if i == at { Line { ..was, status: :withdrawn } } else { was })
  }

  claim every i, line in @trust.lines {
    i < old @trust.lines.size
      or (line.status == :open and @docket.is_in_turn(line.share, @case_order))
  }

  claim every payee: Payee {
    mailed_to(@trust.lines, payee) == mailed_to((old @trust).lines, payee)
  }

  claim @owes_no_more_than(old self)
  claim every share: Share {
    if (old @docket).is_in_turn(share, @case_order) { @docket.is_in_turn(share, @case_order) }
  }

  part = part_for(@trust.lines[at].share, @payments)
  prove held_for(@trust.lines, :defendant(part.payer)) > 0
  @trust.withdraw(at)
  prove @docket.agrees_with(@trust.lines)
  prove adds_payment(@trust.lines, old @trust.lines, part)
  prove short_by(@trust.lines, @trust.bounces, part.payer) == 0
  prove @trust.leaves_others_of(old @trust, part.payer)
  spec before = @trust.lines
  shares = divide(edit @docket, edit @trust, part, @case_order)
  prove every payee: Payee {
    mailed_to(before + opened(shares), payee) == mailed_to(before, payee)
  }

  proof turns_last(old @docket, @docket, shares, @case_order)
}

spec fn Ledger.owes_no_more_than(self, earlier: Ledger) -> Bool {
  every payer: DefendantId {
    every id: LossId {
      0 <= @docket.owes(payer, id) <= earlier.docket.owes(payer, id)
    }
  }
}

// The trail keeps its mailed lines in their places, and every other line too, unless it's a refund
// to someone who owed money. Each new line is in its turn.
spec fn Ledger.applies_only_refunds_of(self, earlier: Ledger) -> Bool {
  keeps_lines = every at, was in earlier.trust.lines {
    @trust.lines.get(at) is some(line)
      and line.share == was.share
      and (line.status == was.status
        or (was.status == :open and line.status is :mailed(_))
        or (was.status == :open
          and line.status == :withdrawn
          and was.share.kind() == :refund
          and not earlier.docket.owes_nothing(was.share.payer)))
  }

  keeps_lines and every at, line in @trust.lines {
    at < earlier.trust.lines.size or @docket.is_in_turn(line.share, @case_order)
  }
}
