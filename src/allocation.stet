// Divides one payment among one payer's debts.
import ./money { Balance, Usd }
import ./priority { Rank }

pub data Debt { rank: Rank, owed: Balance }

// Returns each debt's share of the payment. The shares add up to less than the payment only if they
// clear every debt.
pub fn allocate(payment: Balance, debts: [Debt]) -> List<Usd> {
  claim result.size == debts.size
  claim result.sum() == min(payment, debts.sum(debt => debt.owed))
  claim every i, debt in debts { 0 <= result[i] <= debt.owed }
  claim if result.sum() < payment {
    every i, debt in debts { result[i] == debt.owed }
  }

  // A debt gets nothing until every debt that ranks before it is cleared.
  claim every i, first in debts {
    every j, second in debts {
      if first.rank < second.rank and result[j] > 0 { result[i] == first.owed }
    }
  }

  claim equals_share_alike(debts, result)

  cutoff = rank_where_money_ends(payment, debts) else return debts.map(debt => debt.owed)
  cleared: List<Usd> = debts.map(debt => if debt.rank < cutoff { debt.owed } else { 0 })
  sharing: List<Usd> = debts.map(debt => if debt.rank == cutoff { debt.owed } else { 0 })
  shared = pro_rata(payment - cleared.sum(), sharing)
  shares = List.filled_by(debts.size, i => cleared[i] + shared[i])

  // The two parts use up the payment, and that's no more than is owed.
  prove shares.sum() == cleared.sum() + shared.sum()
  prove shares.sum() <= debts.sum(debt => debt.owed)
  shares
}

// Debts of the same rank get the same fraction of what they're owed.
pub spec fn equals_share_alike(debts: [Debt], shares: [Usd]) -> Bool {
  opaque  // Its products would slow every other proof that calls `allocate`.
  shares.size == debts.size and every i, one in debts {
    every j, other in debts {
      if one.rank == other.rank { keeps_pace(shares[i], one.owed, shares[j], other.owed) }
    }
  }
}

// The first debt got as large a fraction as the other, allowing each a cent for rounding.
pub spec fn keeps_pace(got: Usd, owed: Usd, other_got: Usd, other_owed: Usd) -> Bool {
  opaque
  (got.units + 1) * other_owed.units >= (other_got.units - 1) * owed.units
}

// Returns the first rank that the payment can't clear, or none if it clears them all.
fn rank_where_money_ends(payment: Balance, debts: [Debt]) -> Rank? {
  claim if result is some(cutoff) {
    owed_before(debts, cutoff) <= payment < owed_before(debts, cutoff) + owed_at(debts, cutoff)
  } else {
    debts.sum(debt => debt.owed) <= payment
  }

  in_line = debts.sorted_by(debt => debt.rank)
  var left: Usd = payment
  for at, debt in in_line {
    invariant left >= 0 and left == payment - in_line[..at].sum(each => each.owed)

    if debt.owed > left {
      proof place_in_line(debts, in_line, at)
      return debt.rank
    }

    left -= debt.owed
  }

  none
}

spec fn owed_before(debts: [Debt], rank: Rank) -> Usd {
  debts.sum(debt => if debt.rank < rank { debt.owed } else { 0 })
}

spec fn owed_at(debts: [Debt], rank: Rank) -> Usd {
  debts.sum(debt => if debt.rank == rank { debt.owed } else { 0 })
}

// In a sorted line, a debt has every earlier rank ahead of it, and no later one.
proof fn place_in_line(debts: [Debt], in_line: [Debt], at: Int) {
  require is_permutation(debts, in_line), 0 <= at < in_line.size
  require every debt in in_line[..at + 1] { debt.rank <= in_line[at].rank }
  require every debt in in_line[at..] { debt.rank >= in_line[at].rank }

  spec rank = in_line[at].rank
  claim owed_before(debts, rank) <= in_line[..at].sum(debt => debt.owed)
  claim owed_before(debts, rank) + owed_at(debts, rank) >= in_line[..at + 1].sum(debt => debt.owed)

  prove owed_before(debts, rank) == owed_before(in_line, rank)
  prove owed_at(debts, rank) == owed_at(in_line, rank)
  prove owed_before(in_line[at..], rank) == 0
  prove owed_before(in_line, rank) == owed_before(in_line[..at], rank)
  prove owed_before(in_line, rank) >= owed_before(in_line[..at + 1], rank)
  prove owed_at(in_line, rank) >= owed_at(in_line[..at + 1], rank)
}

// Splits an amount in proportion to what's owed.
fn pro_rata(amount: Usd, owed: [Usd]) -> List<Usd> {
  proved require 0 <= amount < owed.sum(), every each in owed { each >= 0 }
  claim result.size == owed.size and result.sum() == amount
  claim every i, each in owed { 0 <= result[i] <= each }

  // Each share is less than a cent from its exact part.
  spec whole = owed.sum().units
  claim every i, each in owed {
    -whole < result[i].units * whole - amount.units * each.units < whole
  }

  claim every i, one in owed {
    every j, other in owed { keeps_pace(result[i], one, result[j], other) }
  }

  amount.split_by_weights(owed.map(each => each.units)) else panic("something is owed")
}
