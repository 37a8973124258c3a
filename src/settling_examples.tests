// Examples of which lines settling takes, from the journal's lines to the report.
import ./entries { amend, bounce, case, check_run, defendant, loss, order, payment, victim, void }
import ./journals { post_all, replay, rows }
import ./ledger { Ledger }

// Dan is ordered to repay each loss, given as its id, its victim and its amount, in one case.
fn after_orders(losses: [(Str, Str, Int)], lines: [Text]) -> Ledger {
  var books = replay([
    victim("ann", "Ann"),
    victim("bo", "Bo"),
    victim("mutual", "Mutual", "insurer"),
    defendant("dan", "Dan"),
    case("C1", "2026-01-05"),
  ])
  for (id, victim_id, amount) in losses {
    post_all(edit books, [loss(id, victim_id, "{amount}"), order("C1", "dan", id)])
  }

  post_all(edit books, lines)
  books
}

test "a lost check is reissued for all but its bounced part, and its payer stays short" {
  books = after_orders(
    [("door", "ann", 1000), ("bike", "bo", 1000)],
    [
      payment("R1", "2026-03-02", "dan", "400.00"),
      payment("R2", "2026-03-16", "dan", "2.00"),
      check_run("2026-03-31"),
      bounce("R2", "2026-04-03"),
      void(1, "2026-04-10"),
      check_run("2026-04-30"),
    ],
  )
  expect rows(books, :trail) == """
    R1,2026-03-02,dan,restitution,door,ann,Ann,200.00,3
    R1,2026-03-02,dan,restitution,bike,bo,Bo,200.00,2
    R2,2026-03-16,dan,restitution,door,ann,Ann,1.00,bounced
    R2,2026-03-16,dan,restitution,bike,bo,Bo,1.00,2
    """
  expect rows(books, :summary) == "400.00,401.00,0.00,0.00,1.00"
}

test "a bounce leaves what's held from an earlier payment" {
  books = after_orders(
    [("door", "ann", 9900), ("bike", "bo", 100)],
    [
      payment("R1", "2026-03-02", "dan", "500.00"),
      check_run("2026-03-31"),
      payment("R2", "2026-04-02", "dan", "500.00"),
      bounce("R2", "2026-04-09"),
    ],
  )
  expect rows(books, :held) == "restitution,bo,Bo,5.00"
}

test "a bounce divides what's held from a later payment again" {
  books = after_orders(
    [("door", "ann", 9900), ("bike", "bo", 100)],
    [
      payment("R1", "2026-03-02", "dan", "300.00"),
      payment("R2", "2026-03-16", "dan", "100.00"),
      check_run("2026-03-31"),
      payment("R3", "2026-04-02", "dan", "199.00"),
      bounce("R2", "2026-04-09"),
    ],
  )
  expect rows(books, :trail) == """
    R1,2026-03-02,dan,restitution,door,ann,Ann,297.00,1
    R1,2026-03-02,dan,restitution,bike,bo,Bo,3.00,held
    R2,2026-03-16,dan,restitution,door,ann,Ann,99.00,1
    R2,2026-03-16,dan,restitution,bike,bo,Bo,1.00,bounced
    R3,2026-04-02,dan,repayment,,,,99.00,
    R3,2026-04-02,dan,restitution,door,ann,Ann,98.99,held
    R3,2026-04-02,dan,restitution,bike,bo,Bo,1.01,held
    """
}

test "what's held for an insurer is taken back when a void reopens an individual's loss" {
  books = after_orders(
    [("door", "ann", 100), ("claim", "mutual", 500)],
    [
      payment("R1", "2026-03-02", "dan", "100.00"),
      payment("R2", "2026-03-16", "dan", "30.00"),
      check_run("2026-03-31"),
      bounce("R1", "2026-04-03"),
      void(2, "2026-04-06"),
      void(1, "2026-04-06"),
    ],
  )
  expect rows(books, :trail) == """
    R1,2026-03-02,dan,restitution,door,ann,Ann,100.00,bounced
    R2,2026-03-16,dan,restitution,door,ann,Ann,30.00,held
    """
}

test "a debt counts as owed once a later payment's lines are taken from it" {
  books = after_orders(
    [("door", "ann", 100), ("claim", "mutual", 500)],
    [
      payment("R1", "2026-03-02", "dan", "105.00"),
      payment("R2", "2026-03-16", "dan", "2.00"),
      amend("door", "150"),
      payment("R3", "2026-04-02", "dan", "50.00"),
      bounce("R2", "2026-04-09"),
    ],
  )
  expect rows(books, :trail) == """
    R1,2026-03-02,dan,restitution,door,ann,Ann,100.00,held
    R2,2026-03-16,dan,restitution,claim,mutual,Mutual,2.00,bounced
    R1,2026-03-02,dan,restitution,door,ann,Ann,5.00,held
    R3,2026-04-02,dan,restitution,door,ann,Ann,45.00,held
    R3,2026-04-02,dan,restitution,claim,mutual,Mutual,5.00,held
    """
}

test "a void settles each payer once, so an earlier one's insurer may still be mailed" {
  books = replay([
    victim("ann", "Ann"),
    victim("bo", "Bo"),
    victim("mutual", "Mutual", "insurer"),
    defendant("dan", "Dan"),
    defendant("eve", "Eve"),
    case("C1", "2026-01-05"),
    loss("door", "ann", "10.00"),
    loss("window", "ann", "50.00"),
    loss("bike", "bo", "50.00"),
    loss("claim", "mutual", "500.00"),
    order("C1", "dan", "door"),
    order("C1", "eve", "window"),
    order("C1", "dan", "bike", priority: 2),
    order("C1", "eve", "bike", priority: 2),
    order("C1", "dan", "claim"),
    payment("R1", "2026-03-02", "dan", "10.00"),
    payment("R2", "2026-03-02", "eve", "50.00"),
    payment("R3", "2026-03-09", "eve", "50.00"),
    payment("R4", "2026-03-16", "dan", "30.00"),
    check_run("2026-03-31"),
    bounce("R1", "2026-04-03"),
    bounce("R2", "2026-04-03"),
    void(2, "2026-04-06"),
    void(3, "2026-04-06"),
    void(1, "2026-04-06"),
    check_run("2026-04-30"),
  ])
  expect rows(books, :trail) == """
    R1,2026-03-02,dan,restitution,door,ann,Ann,10.00,bounced
    R2,2026-03-02,eve,restitution,window,ann,Ann,50.00,bounced
    R4,2026-03-16,dan,restitution,door,ann,Ann,10.00,4
    R4,2026-03-16,dan,restitution,claim,mutual,Mutual,20.00,5
    R3,2026-03-09,eve,restitution,window,ann,Ann,50.00,4
    """
}

test "a void check is reissued after many payments were divided again" {
  books = replay([
    victim("ann", "Ann"),
    victim("bo", "Bo"),
    defendant("dan", "Dan"),
    case("C1", "2026-01-05"),
    loss("door", "ann", "300.00"),
    loss("bike", "bo", "100.00"),
    order("C1", "dan", "door"),
    order("C1", "dan", "bike"),
    payment("R1", "2026-03-02", "dan", "40.00"),
    check_run("2026-03-31"),
    payment("R2", "2026-04-02", "dan", "8.00"),
    payment("R3", "2026-04-03", "dan", "8.00"),
    payment("R4", "2026-04-04", "dan", "8.00"),
    payment("R5", "2026-04-05", "dan", "8.00"),
    payment("R6", "2026-04-06", "dan", "8.00"),
    payment("R7", "2026-04-07", "dan", "8.00"),
    payment("R8", "2026-04-08", "dan", "8.00"),
    payment("R9", "2026-04-09", "dan", "8.00"),
    bounce("R2", "2026-04-20"),
    bounce("R3", "2026-04-20"),
    bounce("R4", "2026-04-20"),
    bounce("R5", "2026-04-20"),
    bounce("R6", "2026-04-20"),
    bounce("R7", "2026-04-20"),
    void(1, "2026-04-27"),
    check_run("2026-04-30"),
  ])
  expect rows(books, :trail) == """
    R1,2026-03-02,dan,restitution,door,ann,Ann,30.00,3
    R1,2026-03-02,dan,restitution,bike,bo,Bo,10.00,2
    R2,2026-04-02,dan,restitution,door,ann,Ann,6.00,bounced
    R2,2026-04-02,dan,restitution,bike,bo,Bo,2.00,bounced
    R3,2026-04-03,dan,restitution,door,ann,Ann,6.00,bounced
    R3,2026-04-03,dan,restitution,bike,bo,Bo,2.00,bounced
    R4,2026-04-04,dan,restitution,door,ann,Ann,6.00,bounced
    R4,2026-04-04,dan,restitution,bike,bo,Bo,2.00,bounced
    R5,2026-04-05,dan,restitution,door,ann,Ann,6.00,bounced
    R5,2026-04-05,dan,restitution,bike,bo,Bo,2.00,bounced
    R6,2026-04-06,dan,restitution,door,ann,Ann,6.00,bounced
    R6,2026-04-06,dan,restitution,bike,bo,Bo,2.00,bounced
    R7,2026-04-07,dan,restitution,door,ann,Ann,6.00,bounced
    R7,2026-04-07,dan,restitution,bike,bo,Bo,2.00,bounced
    R8,2026-04-08,dan,restitution,door,ann,Ann,6.00,3
    R8,2026-04-08,dan,restitution,bike,bo,Bo,2.00,held
    R9,2026-04-09,dan,restitution,door,ann,Ann,6.00,3
    R9,2026-04-09,dan,restitution,bike,bo,Bo,2.00,held
    """
}
