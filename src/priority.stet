// The court's priorities, which say who is paid before whom.
import time

pub table VictimKind | place_in_line: Int {
  individual         | 1
  business           | 2
  insurer            | 3
}

// How the court orders the cases of a payer who has several.
pub type CaseOrder = oldest_first | together

// The place that a judge gives to one order. 1 is paid first.
pub type Priority = Int where it >= 1

// A lower rank is paid in full before a higher one gets anything, and equal ranks share.
pub type Rank = (Int, Int, Int)

pub fn rank(kind: VictimKind, case_date: time.Date, priority: Priority, cases: CaseOrder) -> Rank {
  case_place = match cases {
    :oldest_first => case_date.day_number()
    :together => 0
  }

  (kind.place_in_line, case_place, priority)
}

// No date, priority or policy moves an insurer ahead of an individual, or level with one.
pub proof fn insurers_wait(
  dates: (time.Date, time.Date),
  priorities: (Priority, Priority),
  cases: CaseOrder,
) {
  claim rank(:individual, dates.0, priorities.0, cases)
    < rank(:insurer, dates.1, priorities.1, cases)
}
