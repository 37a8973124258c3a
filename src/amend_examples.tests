// Examples of amendments, from the journal's lines to the report. Each follows the demo.
import ./entries { amend, bounce, check_run, defendant, order, payment, policy, void }
import ./journals { after_demo, rows }
import ./records { Refusal }
import ./reports { Report }

test "only an order with no limit follows its amended loss" {
  books = after_demo([amend("deductible", "650.00"), amend("claim", "1000.00")])
  expect rows(books, :obligations) == """
    dan,CR-25-014,deductible,ann,650.00,300.00,150.00,0.00
    dan,CR-25-014,claim,mutual,1500.00,6.50,993.50,0.00
    dan,CR-26-102,bicycle,bo,120.00,120.00,0.00,0.00
    eve,CR-25-014,deductible,ann,200.00,200.00,0.00,0.00
    """
}

test "later payments go by a higher amount, and earlier ones stay where they are" {
  books = after_demo([
    amend("deductible", "650.00"),
    payment("R4", "2026-05-11", "dan", "200.00"),
    payment("R5", "2026-05-11", "eve", "10.00"),
    check_run("2026-05-29"),
  ])
  expect rows(books, :trail) == """
    R1,2026-03-02,eve,restitution,deductible,ann,Ann Alvarez,200.00,1
    R1,2026-03-02,eve,refund,,eve,Eve Eng,25.00,2
    R2,2026-03-16,dan,restitution,deductible,ann,Ann Alvarez,300.00,1
    R2,2026-03-16,dan,restitution,bicycle,bo,Bo Brandt,4.00,3
    R3,2026-04-15,dan,restitution,claim,mutual,"Prairie Mutual, Inc.",6.50,4
    R3,2026-04-15,dan,restitution,bicycle,bo,Bo Brandt,116.00,3
    R4,2026-05-11,dan,restitution,deductible,ann,Ann Alvarez,150.00,5
    R4,2026-05-11,dan,restitution,claim,mutual,"Prairie Mutual, Inc.",50.00,4
    R5,2026-05-11,eve,refund,,eve,Eve Eng,10.00,6
    """
}

test "the latest amendment stands, and its loss keeps its place" {
  books = after_demo([
    amend("claim", "3000.00"),
    amend("claim", "900.00"),
    amend("bicycle", "120.00"),
    payment("R4", "2026-05-11", "dan", "100.00"),
  ])
  expect rows(books, :losses) == """
    deductible,ann,500.00,500.00,0.00
    claim,mutual,900.00,106.50,793.50
    bicycle,bo,120.00,120.00,0.00
    """
}

test "what's paid beyond a lower amount goes back" {
  books = after_demo([
    amend("claim", "100.00"),
    payment("R4", "2026-05-11", "dan", "125.00"),
    check_run("2026-05-29"),
  ])
  expect rows(books, :checks) == """
    1,2026-03-31,restitution,ann,Ann Alvarez,500.00,
    2,2026-03-31,refund,eve,Eve Eng,25.00,
    3,2026-04-30,restitution,bo,Bo Brandt,120.00,
    4,2026-05-29,restitution,mutual,"Prairie Mutual, Inc.",100.00,
    5,2026-05-29,refund,dan,Dan Dole,31.50,
    """
}

test "an order keeps its own limit, even if that was equal to the loss" {
  books = after_demo([
    defendant("fay", "Fay Fox"),
    defendant("gus", "Gus Gray"),
    order("CR-26-102", "eve", "bicycle", limit: "120.00"),
    amend("bicycle", "400.00"),
    order("CR-26-102", "fay", "bicycle"),
    order("CR-26-102", "gus", "bicycle", limit: "400.00"),
    amend("bicycle", "450.00"),
    payment("R4", "2026-05-11", "fay", "30.00"),
  ])
  expect rows(books, :obligations) == """
    dan,CR-25-014,deductible,ann,500.00,300.00,0.00,0.00
    dan,CR-25-014,claim,mutual,1500.00,6.50,1493.50,0.00
    dan,CR-26-102,bicycle,bo,450.00,120.00,300.00,0.00
    eve,CR-25-014,deductible,ann,200.00,200.00,0.00,0.00
    eve,CR-26-102,bicycle,bo,120.00,0.00,120.00,0.00
    fay,CR-26-102,bicycle,bo,450.00,30.00,300.00,0.00
    gus,CR-26-102,bicycle,bo,400.00,0.00,300.00,0.00
    """
}

test "under apply, a waiting refund goes toward a loss that has risen" {
  books = after_demo([
    policy(refunds: "apply"),
    order("CR-26-102", "eve", "bicycle"),
    payment("R4", "2026-05-11", "eve", "50.00"),
    amend("bicycle", "150.00"),
    check_run("2026-05-29"),
  ])
  expect rows(books, :trail) == """
    R1,2026-03-02,eve,restitution,deductible,ann,Ann Alvarez,200.00,1
    R1,2026-03-02,eve,refund,,eve,Eve Eng,25.00,2
    R2,2026-03-16,dan,restitution,deductible,ann,Ann Alvarez,300.00,1
    R2,2026-03-16,dan,restitution,bicycle,bo,Bo Brandt,4.00,3
    R3,2026-04-15,dan,restitution,claim,mutual,"Prairie Mutual, Inc.",6.50,held
    R3,2026-04-15,dan,restitution,bicycle,bo,Bo Brandt,116.00,3
    R4,2026-05-11,eve,restitution,bicycle,bo,Bo Brandt,30.00,4
    R4,2026-05-11,eve,refund,,eve,Eve Eng,20.00,5
    """
}

test "an amendment moves no money" {
  amendment = each(amend("deductible", "650.00"), amend("claim", "6.50"))
  report = each(Report.trail, Report.checks, Report.held, Report.summary)
  has_runs = each(false, true)
  expect rows(after_demo([amendment], has_runs), report) == rows(after_demo([], has_runs), report)
}

test "a bounced payment's money counts as collected until its check is void" {
  lowered = amend("deductible", "400.00")
  expect after_demo([bounce("R2", "2026-05-04"), lowered]) fails Refusal(:below_collected(_, _))
  expect after_demo([void(1, "2026-05-05"), lowered]) fails Refusal(:below_collected(_, _))

  books = after_demo([bounce("R2", "2026-05-04"), void(1, "2026-05-05"), lowered])
  expect rows(books, :losses).starts_with("deductible,ann,400.00,202.50,197.50")
}

test "a payer who is settled later goes by the new amount" {
  books = after_demo([
    payment("R4", "2026-05-11", "dan", "20.00"),
    amend("deductible", "650.00"),
    bounce("R4", "2026-05-12"),
  ])
  expect rows(books, :held) == "restitution,ann,Ann Alvarez,6.50"
}
