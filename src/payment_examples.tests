// Examples of how orders divide a payment, from the journal's lines to the report.
import ./entries { case, defendant, loss, order, payment, victim }
import ./journals { after_demo, replay, rows }

test "individuals come first, by priority, and cases of one date share alike" {
  books = replay([
    victim("mutual", "Mutual", "insurer"),
    victim("shop", "Shop", "business"),
    victim("ann", "Ann"),
    victim("bo", "Bo"),
    victim("cy", "Cy"),
    defendant("dan", "Dan"),
    case("C1", "2025-06-10"),
    case("C2", "2025-06-10"),
    case("C0", "2020-01-06"),
    loss("claim", "mutual", "500.00"),
    loss("till", "shop", "20.00"),
    loss("door", "ann", "30.00"),
    loss("bike", "bo", "30.00"),
    loss("coat", "cy", "10.00"),
    order("C0", "dan", "claim"),
    order("C0", "dan", "till"),
    order("C2", "dan", "bike"),
    order("C1", "dan", "door"),
    order("C1", "dan", "coat", priority: 2),
    payment("R1", "2026-03-02", "dan", "10.01"),
    payment("R2", "2026-03-16", "dan", "54.99"),
    payment("R3", "2026-04-15", "dan", "30.00"),
  ])
  expect rows(books, :trail) == """
    R1,2026-03-02,dan,restitution,bike,bo,Bo,5.01,held
    R1,2026-03-02,dan,restitution,door,ann,Ann,5.00,held
    R2,2026-03-16,dan,restitution,bike,bo,Bo,24.99,held
    R2,2026-03-16,dan,restitution,door,ann,Ann,25.00,held
    R2,2026-03-16,dan,restitution,coat,cy,Cy,5.00,held
    R3,2026-04-15,dan,restitution,claim,mutual,Mutual,5.00,held
    R3,2026-04-15,dan,restitution,till,shop,Shop,20.00,held
    R3,2026-04-15,dan,restitution,coat,cy,Cy,5.00,held
    """
}

test "a limit may be above the loss, and a limit of null is the whole loss" {
  books = after_demo([
    loss("helmet", "bo", "40.00"),
    order("CR-26-102", "eve", "helmet", limit: "90.00"),
    `{"type":"order","case":"CR-26-102","defendant":"dan","loss":"helmet","limit":null}`,
    payment("R4", "2026-05-04", "eve", "25.00"),
  ])
  expect rows(books, :obligations) == """
    dan,CR-25-014,deductible,ann,500.00,300.00,0.00,0.00
    dan,CR-25-014,claim,mutual,1500.00,6.50,1493.50,0.00
    dan,CR-26-102,bicycle,bo,120.00,120.00,0.00,0.00
    dan,CR-26-102,helmet,bo,40.00,0.00,15.00,0.00
    eve,CR-25-014,deductible,ann,200.00,200.00,0.00,0.00
    eve,CR-26-102,helmet,bo,90.00,25.00,15.00,0.00
    """
}
