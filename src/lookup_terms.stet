// The terms that the claims about the lookup tables are stated in. None of this is built.
part of lookups

// Each line is in every list that it belongs in, and no list leads outside the trail.
pub spec fn Lookups.finds_all(self, trail: [Line]) -> Bool {
  @is_within(trail.size) and every at, line in trail { @lists(at, line) }
}

pub spec fn Lookups.lists(self, at: Int, line: Line) -> Bool {
  share = line.share
  match line.status {
    :open => listed_in(@by_payer, share.payer).has(at)
      and (share.kind() == :restitution or listed_in(@repayments_and_refunds, share.payer).has(at))
      and (if share.payee is some(payee) { @positions_held(payee).has(at) } else { true })
    :mailed(number) => 1 <= number <= @by_check.size and @by_check[number - 1].has(at)
    :bounced | :withdrawn => true
  }
}

pub spec fn Lookups.is_within(self, size: Int) -> Bool {
  (every payee: Payee {
    every at in @positions_held(payee) { at < size }
  })
    and (every payer: DefendantId {
      every at in listed_in(@by_payer, payer) { at < size }
    })
    and (every payer: DefendantId {
      every at in listed_in(@repayments_and_refunds, payer) { at < size }
    })
    and (every positions in @by_check {
      every at in positions { at < size }
    })
}

pub spec fn Lookups.lists_all_of(self, earlier: Lookups) -> Bool {
  every at: Size {
    every line: Line { not earlier.lists(at, line) or @lists(at, line) }
  }
}

// The totals no longer count these shares, and the lists are as they were.
pub spec fn Lookups.has_totals_without(self, earlier: Lookups, shares: [Share]) -> Bool {
  identical(self, Lookups { ..earlier, held: @held, shortfalls: @shortfalls })
    and (every payee: Payee { @positions_held(payee) == earlier.positions_held(payee) })
    and (every payee: Payee {
      @amount_held(payee) == earlier.amount_held(payee) - allotted_to(shares, payee)
    })
    and (every payer: DefendantId {
      @short(payer) == earlier.short(payer) + repaid_by(shares, payer)
    })
}

pub spec fn Lookups.amount_held(self, payee: Payee) -> Usd { @held.get(payee)?.amount else 0 }

pub spec fn Lookups.positions_held(self, payee: Payee) -> [Size] {
  if @held.get(payee) is some(holding) { holding.positions } else { [] }
}

spec fn listed_in(by_payer: Map<DefendantId, List<Size>>, payer: DefendantId) -> [Size] {
  if by_payer.get(payer) is some(positions) { positions } else { [] }
}
