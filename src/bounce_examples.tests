// Examples of bounces and voids, from the journal's lines to the report. Each follows the demo.
import ./entries { bounce, check_run, confirm, defendant, order, payment, policy, void }
import ./journals { after_demo, rows }
import ./reports

test "a bounce reopens its debts, and the payer's other money goes to them first" {
  books = after_demo([bounce("R2", "2026-04-20"), check_run("2026-04-30")], has_runs: false)
  expect rows(books, :trail) == """
    R1,2026-03-02,eve,restitution,deductible,ann,Ann Alvarez,200.00,1
    R1,2026-03-02,eve,refund,,eve,Eve Eng,25.00,2
    R2,2026-03-16,dan,restitution,deductible,ann,Ann Alvarez,300.00,bounced
    R2,2026-03-16,dan,restitution,bicycle,bo,Bo Brandt,4.00,bounced
    R3,2026-04-15,dan,restitution,deductible,ann,Ann Alvarez,122.50,1
    """
}

test "what was mailed from a bounced payment is repaid before anything else" {
  books = after_demo([
    bounce("R2", "2026-05-04"),
    payment("R4", "2026-05-11", "dan", "300.00"),
    check_run("2026-05-31"),
  ])
  expect rows(books, :trail) == """
    R1,2026-03-02,eve,restitution,deductible,ann,Ann Alvarez,200.00,1
    R1,2026-03-02,eve,refund,,eve,Eve Eng,25.00,2
    R2,2026-03-16,dan,restitution,deductible,ann,Ann Alvarez,300.00,1
    R2,2026-03-16,dan,restitution,bicycle,bo,Bo Brandt,4.00,3
    R3,2026-04-15,dan,restitution,bicycle,bo,Bo Brandt,116.00,3
    R3,2026-04-15,dan,repayment,,,,6.50,
    R4,2026-05-11,dan,repayment,,,,297.50,
    R4,2026-05-11,dan,restitution,claim,mutual,"Prairie Mutual, Inc.",2.50,held
    """
}

test "a repayment that bounces leaves its payer short again" {
  books = after_demo([
    bounce("R1", "2026-05-04"),
    payment("R4", "2026-05-11", "eve", "230"),
    bounce("R4", "2026-05-12"),
  ])
  expect rows(books, :trail).ends_with("""
    R4,2026-05-11,eve,repayment,,,,225.00,bounced
    R4,2026-05-11,eve,refund,,eve,Eve Eng,5.00,bounced
    """)
  expect rows(books, :summary) == "426.50,620.00,25.00,6.50,225.00"
}

test "a bounce reopens a joint loss for the codefendant, whose lines stay as they are" {
  books = after_demo([bounce("R1", "2026-04-20")], has_runs: false)
  expect rows(books, :obligations).starts_with("dan,CR-25-014,deductible,ann,500.00,300.00,200.00")
  expect rows(books, :held) == """
    restitution,ann,Ann Alvarez,300.00
    restitution,bo,Bo Brandt,120.00
    restitution,mutual,"Prairie Mutual, Inc.",6.50
    """
}

test "a payer's repayments cover their earlier bounces first" {
  books = after_demo([
    bounce("R3", "2026-05-04"),
    bounce("R1", "2026-05-05"),
    bounce("R2", "2026-05-06"),
    payment("R4", "2026-05-11", "dan", "150.00"),
    payment("R5", "2026-05-12", "dan", "20.00"),
    bounce("R5", "2026-05-18"),
  ])
  expect rows(books, :bounces) == """
    R3,2026-05-04,dan,Dan Dole,122.50,116.00,0.00
    R1,2026-05-05,eve,Eve Eng,225.00,225.00,225.00
    R2,2026-05-06,dan,Dan Dole,304.00,304.00,270.00
    R5,2026-05-18,dan,Dan Dole,20.00,0.00,0.00
    """
}

test "each of a payer's obligations says what they're short in all" {
  books = after_demo([bounce("R2", "2026-05-04"), payment("R4", "2026-05-11", "dan", "100.00")])
  expect reports.render(books, :obligations).trim() == """
    defendant,case,loss,victim,limit,paid,remaining,short
    dan,CR-25-014,deductible,ann,500.00,300.00,0.00,197.50
    dan,CR-25-014,claim,mutual,1500.00,0.00,1500.00,197.50
    dan,CR-26-102,bicycle,bo,120.00,120.00,0.00,197.50
    eve,CR-25-014,deductible,ann,200.00,200.00,0.00,0.00
    """
}

test "a bounce needs every field, and a payment that's recorded and hasn't bounced" {
  (entry, reason) = each(
    (bounce("R9", "2026-05-05"), "there's no payment R9"),
    (bounce("r1", "2026-05-05"), "there's no payment r1"),
    (bounce("R2", "2026-05-05"), "payment R2 has already bounced"),
    (payment("R2", "2026-05-05", "dan", "304"), "payment R2 is already recorded"),
    (`{"type":"bounce","payment":"R1"}`, "date"),
    (`{"type":"bounce","date":"2026-05-05"}`, "payment"),
  )
  expect after_demo([bounce("R2", "2026-05-04"), entry]) fails error and "{error}".contains(reason)
}

test "a void refund is held again, and isn't counted as returned" {
  books = after_demo([bounce("R2", "2026-05-04"), void(2, "2026-05-06")])
  expect rows(books, :summary) == "347.50,620.00,0.00,25.00,297.50"
}

test "a void takes back a bounced payment's money, and frees what repaid it" {
  books = after_demo([
    bounce("R2", "2026-05-04"),
    payment("R4", "2026-05-11", "dan", "100.00"),
    void(1, "2026-05-20"),
    check_run("2026-05-31"),
  ])
  expect rows(books, :trail) == """
    R1,2026-03-02,eve,restitution,deductible,ann,Ann Alvarez,200.00,4
    R1,2026-03-02,eve,refund,,eve,Eve Eng,25.00,2
    R2,2026-03-16,dan,restitution,deductible,ann,Ann Alvarez,300.00,bounced
    R2,2026-03-16,dan,restitution,bicycle,bo,Bo Brandt,4.00,3
    R3,2026-04-15,dan,restitution,bicycle,bo,Bo Brandt,116.00,3
    R3,2026-04-15,dan,repayment,,,,4.00,
    R3,2026-04-15,dan,restitution,deductible,ann,Ann Alvarez,2.50,4
    R4,2026-05-11,dan,restitution,deductible,ann,Ann Alvarez,100.00,4
    """
}

test "a void refund to someone who is short repays that, and isn't mailed again" {
  books = after_demo([
    payment("R4", "2026-05-11", "eve", "40.00"),
    check_run("2026-05-31"),
    bounce("R4", "2026-06-02"),
    void(2, "2026-06-10"),
    check_run("2026-06-30"),
  ])
  expect rows(books, :bounces) == "R4,2026-06-02,eve,Eve Eng,40.00,40.00,15.00"
  expect reports.render(books, :unconfirmed).lines() == [
    confirm(1, "2026-03-31", "restitution", "ann", "Ann Alvarez", "500.00"),
    confirm(3, "2026-04-30", "restitution", "bo", "Bo Brandt", "120.00"),
    confirm(4, "2026-05-31", "refund", "eve", "Eve Eng", "40.00"),
  ]
}

test "under apply, a void refund goes toward what its payer now owes" {
  books = after_demo([
    policy(refunds: "apply"),
    order("CR-25-014", "eve", "claim"),
    void(2, "2026-05-06"),
    check_run("2026-05-31"),
  ])
  expect rows(books, :checks)
    .ends_with(`4,2026-05-31,restitution,mutual,"Prairie Mutual, Inc.",31.50,`)
  expect rows(books, :summary) == "651.50,651.50,0.00,0.00,0.00"
}

test "a void needs every field, and a check that's been issued" {
  (entry, reason) = each(
    (void(4, "2026-05-05"), "there's no check 4"),
    (void(0, "2026-05-05"), "there's no check 0"),
    (void(Int.min_value(), "2026-05-05"), "there's no check -9223372036854775808"),
    (`{"type":"void","check":1}`, "date"),
    (`{"type":"void","date":"2026-05-05"}`, "check"),
  )
  expect after_demo([entry]) fails error and "{error}".contains(reason)
}

test "someone with no order can be short, and is listed in bounces" {
  books = after_demo([
    defendant("fay", "Fay Fox"),
    payment("R4", "2026-05-04", "fay", "80.00"),
    check_run("2026-05-05"),
    bounce("R4", "2026-05-11"),
    payment("R5", "2026-05-18", "fay", "30.00"),
  ])
  expect rows(books, :bounces) == "R4,2026-05-11,fay,Fay Fox,80.00,80.00,50.00"
}
