// Examples of the policy `apply`, from the journal's lines to the report.
import ./entries { case, check_run, defendant, loss, order, payment, policy, victim }
import ./journals { replay, rows }
import ./ledger { Ledger }

const people: List<Text> = [
  victim("ann", "Ann Alvarez"),
  victim("bo", "Bo Brandt"),
  victim("mutual", "Prairie Mutual", "insurer"),
  defendant("dan", "Dan Dole"),
  defendant("eve", "Eve Eng"),
  case("C1", "2026-01-05"),
]

fn after_people(lines: [Text]) -> Ledger { replay(people + lines) }

test "a waiting refund pays a new order, in turn" {
  books = after_people([
    loss("door", "ann", "100.00"),
    order("C1", "dan", "door"),
    payment("R1", "2026-03-02", "dan", "105.00"),
    case("C2", "2026-03-10"),
    loss("claim", "mutual", "900.00"),
    loss("bike", "bo", "3.00"),
    order("C2", "dan", "claim"),
    order("C2", "dan", "bike"),
    policy(refunds: "apply"),
    check_run("2026-03-31"),
  ])
  expect rows(books, :trail) == """
    R1,2026-03-02,dan,restitution,door,ann,Ann Alvarez,100.00,1
    R1,2026-03-02,dan,restitution,claim,mutual,Prairie Mutual,2.00,held
    R1,2026-03-02,dan,restitution,bike,bo,Bo Brandt,3.00,2
    """
}

test "a refund that's mailed is never touched" {
  books = after_people([
    loss("door", "ann", "100.00"),
    order("C1", "dan", "door"),
    payment("R1", "2026-03-02", "dan", "105.00"),
    case("C2", "2026-03-10"),
    loss("claim", "mutual", "900.00"),
    loss("bike", "bo", "3.00"),
    order("C2", "dan", "claim"),
    order("C2", "dan", "bike"),
    check_run("2026-03-31"),
    policy(refunds: "apply"),
    check_run("2026-04-30"),
  ])
  expect rows(books, :trail) == """
    R1,2026-03-02,dan,restitution,door,ann,Ann Alvarez,100.00,1
    R1,2026-03-02,dan,refund,,dan,Dan Dole,5.00,2
    """
}

test "refunds are applied in the trail's order, and their new lines come last" {
  books = after_people([
    policy(refunds: "apply"),
    policy(cases: "together"),
    payment("R1", "2026-03-02", "eve", "60.00"),
    payment("R2", "2026-03-03", "dan", "70.00"),
    payment("R3", "2026-03-04", "eve", "5.00"),
    loss("door", "ann", "100.00"),
    order("C1", "dan", "door"),
    order("C1", "eve", "door", limit: "40.00"),
    check_run("2026-03-31"),
  ])
  expect rows(books, :trail) == """
    R3,2026-03-04,eve,refund,,eve,Eve Eng,5.00,1
    R1,2026-03-02,eve,restitution,door,ann,Ann Alvarez,40.00,2
    R1,2026-03-02,eve,refund,,eve,Eve Eng,20.00,1
    R2,2026-03-03,dan,restitution,door,ann,Ann Alvarez,60.00,2
    R2,2026-03-03,dan,refund,,dan,Dan Dole,10.00,3
    """
}

test "a policy leaves what it doesn't name as it was" {
  books = after_people([
    policy(cases: "together"),
    policy(refunds: "apply"),
    case("C2", "2026-02-01"),
    payment("R1", "2026-03-02", "dan", "30.00"),
    loss("door", "ann", "100.00"),
    loss("bike", "bo", "200.00"),
    order("C1", "dan", "door"),
    order("C2", "dan", "bike"),
    check_run("2026-03-31", minimum: "15.00"),
  ])
  expect rows(books, :obligations) == """
    dan,C1,door,ann,100.00,10.00,90.00,0.00
    dan,C2,bike,bo,200.00,20.00,180.00,0.00
    """
}
