// Examples of the policy `apply`, from the journal's lines to the report.
import ./journal
import ./ledger { Ledger }
import ./reports { Report }

const people = """
  \{"type":"victim","id":"ann","name":"Ann Alvarez","kind":"individual"}
  \{"type":"victim","id":"bo","name":"Bo Brandt","kind":"individual"}
  \{"type":"victim","id":"mutual","name":"Prairie Mutual","kind":"insurer"}
  \{"type":"defendant","id":"dan","name":"Dan Dole"}
  \{"type":"defendant","id":"eve","name":"Eve Eng"}
  \{"type":"case","id":"C1","date":"2026-01-05"}
  """

// Replays the people and then the entries, and returns a report without its heading.
fn rows(report: Report, entries: Str) -> Text {
  var books = Ledger.new()
  for line in "{people}\n{entries}".lines() { journal.post(edit books, journal.parse(line)) }
  reports.render(books, report).lines()[1..].join("\n")
}

test "a waiting refund pays a new order, in turn" {
  entries = """
    \{"type":"loss","id":"door","victim":"ann","amount":100.00}
    \{"type":"order","case":"C1","defendant":"dan","loss":"door"}
    \{"type":"payment","id":"R1","date":"2026-03-02","payer":"dan","amount":105.00}
    \{"type":"case","id":"C2","date":"2026-03-10"}
    \{"type":"loss","id":"claim","victim":"mutual","amount":900.00}
    \{"type":"loss","id":"bike","victim":"bo","amount":3.00}
    \{"type":"order","case":"C2","defendant":"dan","loss":"claim"}
    \{"type":"order","case":"C2","defendant":"dan","loss":"bike"}
    \{"type":"policy","refunds":"apply"}
    \{"type":"check_run","date":"2026-03-31","minimum":10.00}
    """
  expect rows(:trail, entries) == """
    R1,2026-03-02,dan,restitution,door,ann,Ann Alvarez,100.00,1
    R1,2026-03-02,dan,restitution,claim,mutual,Prairie Mutual,2.00,held
    R1,2026-03-02,dan,restitution,bike,bo,Bo Brandt,3.00,2
    """
}

test "a refund that's mailed is never touched" {
  entries = """
    \{"type":"loss","id":"door","victim":"ann","amount":100.00}
    \{"type":"order","case":"C1","defendant":"dan","loss":"door"}
    \{"type":"payment","id":"R1","date":"2026-03-02","payer":"dan","amount":105.00}
    \{"type":"case","id":"C2","date":"2026-03-10"}
    \{"type":"loss","id":"claim","victim":"mutual","amount":900.00}
    \{"type":"loss","id":"bike","victim":"bo","amount":3.00}
    \{"type":"order","case":"C2","defendant":"dan","loss":"claim"}
    \{"type":"order","case":"C2","defendant":"dan","loss":"bike"}
    \{"type":"check_run","date":"2026-03-31","minimum":10.00}
    \{"type":"policy","refunds":"apply"}
    \{"type":"check_run","date":"2026-04-30","minimum":10.00}
    """
  expect rows(:trail, entries) == """
    R1,2026-03-02,dan,restitution,door,ann,Ann Alvarez,100.00,1
    R1,2026-03-02,dan,refund,,dan,Dan Dole,5.00,2
    """
}

test "refunds are applied in the trail's order, and their new lines come last" {
  entries = """
    \{"type":"policy","refunds":"apply"}
    \{"type":"policy","cases":"together"}
    \{"type":"payment","id":"R1","date":"2026-03-02","payer":"eve","amount":60.00}
    \{"type":"payment","id":"R2","date":"2026-03-03","payer":"dan","amount":70.00}
    \{"type":"payment","id":"R3","date":"2026-03-04","payer":"eve","amount":5.00}
    \{"type":"loss","id":"door","victim":"ann","amount":100.00}
    \{"type":"order","case":"C1","defendant":"dan","loss":"door"}
    \{"type":"order","case":"C1","defendant":"eve","loss":"door","limit":40.00}
    \{"type":"check_run","date":"2026-03-31","minimum":10.00}
    """
  expect rows(:trail, entries) == """
    R3,2026-03-04,eve,refund,,eve,Eve Eng,5.00,1
    R1,2026-03-02,eve,restitution,door,ann,Ann Alvarez,40.00,2
    R1,2026-03-02,eve,refund,,eve,Eve Eng,20.00,1
    R2,2026-03-03,dan,restitution,door,ann,Ann Alvarez,60.00,2
    R2,2026-03-03,dan,refund,,dan,Dan Dole,10.00,3
    """
}

test "a policy leaves what it doesn't name as it was" {
  entries = """
    \{"type":"policy","cases":"together"}
    \{"type":"policy","refunds":"apply"}
    \{"type":"case","id":"C2","date":"2026-02-01"}
    \{"type":"payment","id":"R1","date":"2026-03-02","payer":"dan","amount":30.00}
    \{"type":"loss","id":"door","victim":"ann","amount":100.00}
    \{"type":"loss","id":"bike","victim":"bo","amount":200.00}
    \{"type":"order","case":"C1","defendant":"dan","loss":"door"}
    \{"type":"order","case":"C2","defendant":"dan","loss":"bike"}
    \{"type":"check_run","date":"2026-03-31","minimum":15.00}
    """
  expect rows(:obligations, entries) == """
    dan,C1,door,ann,100.00,10.00,90.00,0.00
    dan,C2,bike,bo,200.00,20.00,180.00,0.00
    """
}
