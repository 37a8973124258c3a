const earlier = time.Date { year: 2020, month: 12, day: 31 }
const later = time.Date { year: 9999, month: 1, day: 1 }

test "the kind of victim outweighs the case's age and the judge's priority" {
  cases = each(CaseOrder.all)
  expect rank(:individual, later, 9, cases) < rank(:business, earlier, 1, cases)
  expect rank(:business, later, 9, cases) < rank(:insurer, earlier, 1, cases)
}

test "an older case comes first only if the court says so" {
  expect rank(:individual, earlier, 9, :oldest_first) < rank(:individual, later, 1, :oldest_first)
  expect rank(:individual, earlier, 1, :together) == rank(:individual, later, 1, :together)
}

test "the judge's priority decides among the rest" {
  expect rank(:insurer, later, 1, :oldest_first) < rank(:insurer, later, 2, :oldest_first)
  expect rank(:insurer, later, 1, :together) < rank(:insurer, earlier, 2, :together)
}

test "one day makes a case older" {
  date = each(
    time.Date { year: 1969, month: 12, day: 30 },
    time.Date { year: 2024, month: 2, day: 28 },
    time.Date { year: 2024, month: 2, day: 29 },
    time.Date { year: 2024, month: 12, day: 31 },
    time.Date { year: 9999, month: 12, day: 30 },
  )
  next = date.plus_days(1) else panic("none of these is the last day")
  expect rank(:individual, date, 2, :oldest_first) < rank(:individual, next, 1, :oldest_first)
}

test "each priority comes before the next, however far down the line" {
  place = each(2, 3, 255, 65_535, Int.max_value() - 1)
  cases = each(CaseOrder.all)
  expect rank(:business, later, place, cases) < rank(:business, later, place + 1, cases)
}
