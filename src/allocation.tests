fn debt(place: Int, owed: Balance) -> Debt { Debt { rank: (place, 0, 1), owed } }

test "a rank is cleared before the next gets anything, in whatever order they're listed" {
  debts = [debt(3, 50), debt(1, 20), debt(2, 30)]
  expect allocate(19.99, debts) == [0, 19.99, 0]
  expect allocate(50, debts) == [0, 20, 30]
  expect allocate(50.01, debts) == [0.01, 20, 30]
}

test "equals share in proportion to what they're owed" {
  expect allocate(40, [debt(1, 300), debt(1, 0), debt(1, 100)]) == [30, 0, 10]
}

test "an odd cent goes to the share that lost most by rounding, or else to the earlier" {
  expect allocate(0.01, [debt(1, 1), debt(1, 2)]) == [0, 0.01]
  expect allocate(1, [debt(1, 5), debt(1, 5), debt(1, 5)]) == [0.34, 0.33, 0.33]
}

test "what's beyond the debts is left over" {
  expect allocate(100, [debt(1, 20), debt(2, 30)]) == [20, 30]
  expect allocate(100, [debt(1, 0)]) == [0]
  expect allocate(100, []).is_empty()
}

test "debts may add up to more than an amount can hold" {
  most = Usd.units(Int.max_value())
  expect allocate(3, [debt(1, most), debt(1, most), debt(1, most)]) == [1, 1, 1]
  expect allocate(most, [debt(2, most), debt(1, most)]) == [0, most]
}

test "each share is within a cent of its exact part of what its rank got" (
  cents: u16,
  drawn: List<(Bool, u16)>,
) {
  debts = drawn.map(((is_first, owed)) => debt(if is_first { 1 } else { 2 }, Usd.units(owed)))
  shares = allocate(Usd.units(cents), debts)
  for i, one in debts {
    var rank_owed = 0, rank_got = 0
    for j, other in debts {
      if other.rank != one.rank { continue }
      rank_owed += other.owed.units
      rank_got += shares[j].units
    }

    error = shares[i].units * rank_owed - rank_got * one.owed.units
    expect error.abs() < max(rank_owed, 1)
  }
}
