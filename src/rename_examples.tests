// Examples of renames, from the journal's lines to the report. Each follows the demo.
import ./entries { bounce, check_run, confirm, loss, order, payment, rename, victim, void }
import ./journals { after_demo, rows }
import ./records { Refusal }
import ./reports

const confirm_first = confirm(1, "2026-03-31", "restitution", "ann", "Ann Alvarez", "500.00")

test "a void check keeps its name, and is reissued to the latest one" {
  books = after_demo([
    confirm_first,
    rename("victim", "ann", "Ann Brant"),
    rename("victim", "ann", "Ann Brandt"),
    void(1, "2026-05-04"),
    check_run("2026-05-29"),
    confirm_first,
  ])
  expect rows(books, :checks) == """
    1,2026-03-31,restitution,ann,Ann Alvarez,500.00,2026-05-04
    2,2026-03-31,refund,eve,Eve Eng,25.00,
    3,2026-04-30,restitution,bo,Bo Brandt,120.00,
    4,2026-05-29,restitution,ann,Ann Brandt,500.00,
    """
}

test "a check is confirmed under the name that it was issued to" {
  renamed = rename("victim", "ann", "Ann Brandt")
  expect reports.render(after_demo([renamed]), :unconfirmed).starts_with(confirm_first)
  expect after_demo([renamed, confirm_first.replace("Alvarez", "Brandt")]) fails Refusal(
    :different_check(_)
  )
}

test "the trail has a check's name on its lines, and the latest on the others" {
  books = after_demo([
    victim("eve", "Eve Eng"),
    rename("defendant", "eve", "Eve Ito"),
    rename("victim", "eve", "Eve Other"),
    rename("victim", "bo", "Bo Berg"),
    rename("victim", "mutual", "Plains Mutual"),
    payment("R4", "2026-05-11", "eve", "5.00"),
  ])
  expect rows(books, :trail) == """
    R1,2026-03-02,eve,restitution,deductible,ann,Ann Alvarez,200.00,1
    R1,2026-03-02,eve,refund,,eve,Eve Eng,25.00,2
    R2,2026-03-16,dan,restitution,deductible,ann,Ann Alvarez,300.00,1
    R2,2026-03-16,dan,restitution,bicycle,bo,Bo Brandt,4.00,3
    R3,2026-04-15,dan,restitution,claim,mutual,Plains Mutual,6.50,held
    R3,2026-04-15,dan,restitution,bicycle,bo,Bo Brandt,116.00,3
    R4,2026-05-11,eve,refund,,eve,Eve Ito,5.00,held
    """
}

test "held and bounces have the new name" {
  books = after_demo([
    bounce("R1", "2026-05-04"),
    rename("defendant", "eve", "Eve Ito"),
    rename("victim", "mutual", "Plains Mutual"),
  ])
  expect rows(books, :bounces) == "R1,2026-05-04,eve,Eve Ito,225.00,225.00,225.00"
  expect rows(books, :held) == "restitution,mutual,Plains Mutual,6.50"
}

test "a rename to the same name changes nothing" {
  entry = each(rename("victim", "ann", "Ann Alvarez"), rename("defendant", "dan", "Dan Dole"))
  expect after_demo([entry]) == after_demo([])
}

test "a victim and a defendant with one id are renamed and paid apart" {
  books = after_demo([
    victim("eve", "Eve Eng"),
    loss("phone", "eve", "15.00"),
    loss("coat", "eve", "5.00"),
    order("CR-26-102", "dan", "phone"),
    order("CR-26-102", "dan", "coat"),
    payment("R4", "2026-05-04", "eve", "7.00"),
    payment("R5", "2026-05-11", "dan", "20.00"),
    rename("victim", "eve", "Eve Ito"),
    `{"type":"rename","victim":null,"defendant":"eve","name":"Eve Oda"}`,
    check_run("2026-05-29"),
  ])
  expect rows(books, :checks) == """
    1,2026-03-31,restitution,ann,Ann Alvarez,500.00,
    2,2026-03-31,refund,eve,Eve Eng,25.00,
    3,2026-04-30,restitution,bo,Bo Brandt,120.00,
    4,2026-05-29,refund,eve,Eve Oda,7.00,
    5,2026-05-29,restitution,eve,Eve Ito,20.00,
    """
}
