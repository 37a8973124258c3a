// The tables that let the trust account find a total or a few lines without a search of the whole
// trail. They only repeat what the trail says, and a Trust claims that they agree with it.
//
// A list of positions is in no order, and may repeat a line or have one whose status has changed
// since. So closing a line changes only the totals, and a reader tests each line that it finds.
part lookup_terms

import ./lines { Line, are_positions, held_for, shares_at, total_of }
import ./money { Balance, Usd, max_usd }
import ./records { DefendantId, Payee, Share }
import ./totals { allotted_to, paid_by, repaid_by }

// The sum and the positions of one payee's held lines.
pub data Holding { amount: Balance = 0, positions: List<Size> = [] }

pub type Lookups {
  pub readonly held: Map<Payee, Holding> = Map(),
  shortfalls: Map<DefendantId, Usd> = Map(),
  by_payer: Map<DefendantId, List<Size>> = Map(),  // Each payer's open lines.
  // The same, but only of these two kinds, so that a void needn't search all that's held.
  repayments_and_refunds: Map<DefendantId, List<Size>> = Map(),
  pub readonly by_check: List<List<Size>> = [],  // The lines that each check was issued for.
}

pub fn Lookups.new() -> Lookups { Lookups {} }

pub fn Lookups.short(self, payer: DefendantId) -> Usd { @shortfalls.get(payer) else 0 }

// Every open line of the payer's is among these.
pub fn Lookups.listed_under(self, payer: DefendantId) -> [Size] {
  if @by_payer.get(payer) is some(positions) { positions } else { [] }
}

// Enters a new line in the lists and the totals.
pub fn Lookups.add(edit self, at: Size, share: Share) {
  proved require if share.payee is some(payee) { @amount_held(payee) + share.amount <= max_usd }

  @list_open(at, share)
  if share.kind() == :repayment { @shortfalls.get_or_insert(share.payer, 0) -= share.amount }
}

// Lists an open line under its payer, and adds it to what's held for its payee, if it has one.
fn Lookups.list_open(edit self, at: Size, share: Share) {
  proved require if share.payee is some(payee) { @amount_held(payee) + share.amount <= max_usd }
  claim never panics
  claim @lists(at, Line { share }) and @lists_all_of(old self)
  claim every size: Int {
    if at < size and (old self).is_within(size) { @is_within(size) }
  }

  claim identical(@shortfalls, old @shortfalls) and @by_check == old @by_check
  claim every payee: Payee {
    @amount_held(payee)
      == (old self).amount_held(payee) + (if share.payee == payee { share.amount } else { 0 })
  }

  if share.payee is some(payee) {
    edit holding = @held.get_or_insert(payee, Holding {})
    holding.amount += share.amount
    holding.positions.push(at)
  }

  @by_payer.get_or_insert(share.payer, []).push(at)
  if share.kind() != :restitution {
    @repayments_and_refunds.get_or_insert(share.payer, []).push(at)
  }
}

// Enters the lines of a void check that are open again.
pub fn Lookups.hold_again(edit self, trail: [Line], positions: [Size]) {
  proved require @is_within(trail.size) and every at in positions { at < trail.size }
  proved require every payee: Payee {
    @amount_held(payee) + allotted_to(shares_at(trail, positions), payee) <= max_usd
  }

  claim never panics
  claim @is_within(trail.size) and @lists_all_of(old self)
  claim every at in positions { @lists(at, Line { share: trail[at].share }) }
  claim identical(@shortfalls, old @shortfalls) and @by_check == old @by_check
  claim every payee: Payee {
    @amount_held(payee)
      == (old self).amount_held(payee) + allotted_to(shares_at(trail, positions), payee)
  }

  for done, at in positions {
    invariant every each in positions[..done] { @lists(each, Line { share: trail[each].share }) }
    invariant every payee: Payee {
      @amount_held(payee)
        == (old self).amount_held(payee) + allotted_to(shares_at(trail, positions)[..done], payee)
    }

    @list_open(at, trail[at].share)
  }
}

// Takes the share of a line that's no longer open out of the totals. Less is then held for its
// payee, or if it was a repayment, its payer is short by that again.
pub fn Lookups.remove_from_totals(edit self, share: Share) {
  proved require if share.payee is some(payee) {
    share.amount <= @amount_held(payee)
  } else {
    @short(share.payer) + share.amount <= max_usd
  }

  claim never panics
  claim @has_totals_without(old self, [share])

  if share.payee is some(payee) {
    @held[payee].amount -= share.amount
  } else {
    @add_shortfall(share.payer, share.amount)
  }
}

pub fn Lookups.remove_all_from_totals(edit self, shares: [Share]) {
  proved require every payee: Payee { allotted_to(shares, payee) <= @amount_held(payee) }
  proved require every payer: DefendantId { @short(payer) + repaid_by(shares, payer) <= max_usd }
  claim never panics
  claim @has_totals_without(old self, shares)

  for at, share in shares {
    invariant @has_totals_without(old self, shares[..at])

    @remove_from_totals(share)
  }
}

pub fn Lookups.add_shortfall(edit self, payer: DefendantId, amount: Usd) {
  proved require amount >= 0 and @short(payer) + amount <= max_usd
  claim never panics
  claim identical(self, Lookups { ..old self, shortfalls: @shortfalls })
  claim every each: DefendantId {
    @short(each) == (old self).short(each) + (if each == payer { amount } else { 0 })
  }

  @shortfalls.get_or_insert(payer, 0) += amount
}

// These shares of bounced payments were on a check that's now void, so their payers are no longer
// short by them.
pub fn Lookups.reduce_shortfalls(edit self, shares: [Share]) {
  proved require every payer: DefendantId { @short(payer) - paid_by(shares, payer) >= -max_usd }
  claim never panics
  claim identical(self, Lookups { ..old self, shortfalls: @shortfalls })
  claim every payer: DefendantId {
    @short(payer) == (old self).short(payer) - paid_by(shares, payer)
  }

  for at, share in shares {
    invariant every payer: DefendantId {
      @short(payer) == (old self).short(payer) - paid_by(shares[..at], payer)
    }

    @shortfalls.get_or_insert(share.payer, 0) -= share.amount
  }
}

// Empties a payee's holding, and returns its positions.
pub fn Lookups.take_holding(edit self, payee: Payee) -> List<Size> {
  replace(edit @held[payee], Holding {}).positions
}

// Lists the lines of the next check.
pub fn Lookups.add_check(edit self, take positions: List<Size>) { @by_check.push(positions) }

// Keeping the others in order makes the next run's lookups quicker than `swap_remove` would.
pub fn Lookups.drop_empty_holdings(edit self) {
  claim identical(self, Lookups { ..old self, held: @held })
  claim every payee: Payee { @amount_held(payee) == (old self).amount_held(payee) }
  claim every payee: Payee {
    @positions_held(payee)
      == (if (old self).amount_held(payee) > 0 { (old self).positions_held(payee) } else { [] })
  }

  @held.retain((_, holding) => holding.amount > 0)
}

// Finds the chosen ones of a payer's open lines.
pub fn Lookups.find_open(
  edit self,
  trail: [Line],
  payer: DefendantId,
  is_chosen: pure fn(Share) -> Bool,
) -> List<Size> {
  proved require @finds_all(trail)
  claim never panics
  claim @finds_all(trail) and identical(self, Lookups { ..old self, by_payer: @by_payer })
  claim are_positions(result, trail, line => line.is_open_from(payer) and is_chosen(line.share))

  drop_closed(edit @by_payer, payer, trail)
  lines.find(trail, @by_payer[payer], line => line.is_open_from(payer) and is_chosen(line.share))
}

// Finds a payer's repayments and held refunds.
pub fn Lookups.find_repayments_and_refunds(
  edit self,
  trail: [Line],
  payer: DefendantId,
) -> List<Size> {
  proved require @finds_all(trail)
  claim never panics
  claim @finds_all(trail)
    and identical(self, Lookups { ..old self, repayments_and_refunds: @repayments_and_refunds })
  claim are_positions(
    result,
    trail,
    line => line.is_open_from(payer) and line.share.kind() != :restitution,
  )

  drop_closed(edit @repayments_and_refunds, payer, trail)
  lines.find(
    trail,
    @repayments_and_refunds[payer],
    line => line.is_open_from(payer) and line.share.kind() != :restitution,
  )
}

// Drops the lines that are no longer open from a payer's list, so that no later search visits them.
fn drop_closed(edit by_payer: Map<DefendantId, List<Size>>, payer: DefendantId, trail: [Line]) {
  proved require every at in listed_in(by_payer, payer) { at < trail.size }
  claim never panics
  claim by_payer.has(payer)
  claim every each: DefendantId {
    every at in listed_in(by_payer, each) { listed_in(old by_payer, each).has(at) }
  }

  claim every each: DefendantId {
    every at in listed_in(old by_payer, each) {
      trail.get(at)?.status != :open or listed_in(by_payer, each).has(at)
    }
  }

  by_payer.get_or_insert(payer, []).retain(at => trail[at].status == :open)
}

// Lists every line again, once their positions have changed. The shortfalls stay as they are.
pub fn Lookups.rebuild(edit self, trail: [Line]) {
  proved require total_of(trail) <= max_usd
  proved require every line in trail {
    if line.status is :mailed(number) { 1 <= number <= @by_check.size }
  }

  claim never panics
  claim @finds_all(trail) and @by_check.size == old @by_check.size
  claim identical(@shortfalls, old @shortfalls)
  claim every payee: Payee { @amount_held(payee) == held_for(trail, payee) }

  @held = Map()
  @by_payer = Map()
  @repayments_and_refunds = Map()
  @by_check = List.filled(@by_check.size, List<Size>())
  for at, line in trail {
    invariant @finds_all(trail[..at]) and @by_check.size == old @by_check.size
    invariant every payee: Payee { @amount_held(payee) == held_for(trail[..at], payee) }

    prove every payee: Payee {
      held_for(trail[..at + 1], payee) <= total_of(trail[..at + 1]) <= max_usd
    }

    match line.status {
      :open => @list_open(at, line.share)
      :mailed(number) => @by_check[number - 1].push(at)
      :bounced | :withdrawn => {}
    }
  }
}
