// The court's priorities, which say who is paid before whom.
import time

pub table VictimKind | place_in_line: Int {
  individual         | 1
  business           | 2
  insurer            | 3
}

// How the court orders the cases of a payer who has several.
pub type CaseOrder = oldest_first | together

// What a check run does with a waiting refund whose payer owes money again.
pub type RefundPolicy = mail | apply

// The place that a judge gives to one order. 1 is paid first.
pub type Priority = Int where it >= 1

// A lower rank is paid in full before a higher one gets anything, and equal ranks share.
pub type Rank = (Int, Int, Int)

pub fn rank(kind: VictimKind, case_date: time.Date, priority: Priority, cases: CaseOrder) -> Rank {
  case_place = match cases {
    :oldest_first => case_date.day_number()
    :together => 0
  }

  (kind.place_in_line, case_place, priority)
}

// All that the court looks at to place one debt.
pub data Standing { kind: VictimKind, case_date: time.Date, priority: Priority }

// The court's rule, as README.md words it. It's what `rank` is checked against, so it mustn't use
// `rank`, `place_in_line` or day numbers.
pub spec fn comes_before(a: Standing, b: Standing, cases: CaseOrder) -> Bool {
  if a.kind != b.kind { return a.kind == :individual or b.kind == :insurer }
  if cases == :oldest_first and a.case_date != b.case_date {
    return is_earlier(a.case_date, b.case_date)
  }

  a.priority < b.priority
}

spec fn is_earlier(a: time.Date, b: time.Date) -> Bool {
  (a.year, a.month, a.day) < (b.year, b.month, b.day)
}

// One rank is lower just when the rule puts it first, so two are equal just when it puts neither.
pub proof fn ranks_follow_the_rule(a: Standing, b: Standing, cases: CaseOrder) {
  claim comes_before(a, b, cases)
    == (rank(a.kind, a.case_date, a.priority, cases) < rank(b.kind, b.case_date, b.priority, cases))
}

// No date, priority or policy moves an insurer ahead of an individual, or level with one.
pub proof fn insurers_wait(
  dates: (time.Date, time.Date),
  priorities: (Priority, Priority),
  cases: CaseOrder,
) {
  claim rank(:individual, dates.0, priorities.0, cases)
    < rank(:insurer, dates.1, priorities.1, cases)
}
