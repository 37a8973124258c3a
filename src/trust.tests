import ./lines { Status }
import ./records { VictimId }

const today = time.Date { year: 2026, month: 3, day: 1 }

fn Trust.hold(edit self, payee: Payee, amount: Amount) {
  @deposit(Share { payment: "R", payer: "dan", loss: none, payee, amount })
}

// Each payee is named by their id.
fn Trust.due(self, minimum: Usd) -> List<Payout> {
  @longest_held((_, amount) => amount >= minimum)
    .map(((payee, amount)) => Payout { payee, name: payee.id(), amount })
}

fn listed(checks: [Check]) -> Text {
  checks.map(check => "#{check.number} {check.name} {check.amount}").join(", ")
}

fn Trust.mail_from(edit self, minimum: Usd) -> Text { listed(@issue_checks(today, @due(minimum))) }

test "small shares gather into one check, which is mailed once" {
  var trust = Trust.new()
  trust.hold(:victim("Ann"), 4)
  expect trust.mail_from(10) == ""
  trust.hold(:victim("Ann"), 6)
  expect trust.mail_from(10) == "#1 Ann 10.00"
  expect trust.mail_from(0) == ""

  trust.hold(:victim("Ann"), 3)
  expect trust.mail_from(0) == "#2 Ann 3.00"
  expect trust.lines.map(line => line.status) == [Status.mailed(1), :mailed(1), :mailed(2)]
}

test "checks are numbered as they're mailed, the longest held first" {
  var trust = Trust.new()
  trust.hold(:victim("Ann"), 20)
  trust.hold(:victim("Bo"), 1)
  trust.hold(:victim("Cy"), 30)
  trust.hold(:victim("Di"), 2)
  expect trust.mail_from(10) == "#1 Ann 20.00, #2 Cy 30.00"
  expect trust.mail_from(1) == "#3 Bo 1.00, #4 Di 2.00"
  expect listed(trust.checks) == "#1 Ann 20.00, #2 Cy 30.00, #3 Bo 1.00, #4 Di 2.00"
}

test "checks are listed by number, though a later one's money was held first" {
  var trust = Trust.new()
  trust.hold(:victim("Ann"), 1)
  trust.hold(:victim("Bo"), 20)
  expect trust.mail_from(10) == "#1 Bo 20.00"

  earlier = time.Date { year: 2020, month: 1, day: 1 }
  expect listed(trust.issue_checks(earlier, trust.due(0))) == "#2 Ann 1.00"
  expect trust.checks.map(check => (check.number, check.date)) == [(1, today), (2, earlier)]
}

test "a victim and a defendant with the same id are paid apart" {
  var trust = Trust.new()
  trust.hold(:victim("7"), 1)
  trust.hold(:defendant("7"), 2)
  expect trust.mail_from(0) == "#1 7 1.00, #2 7 2.00"
  expect trust.checks.map(check => check.payee) == [Payee.victim("7"), :defendant("7")]
}

test "withdrawing the recent shares leaves the account as the last check run left it" (
  earlier: List<(u8, u8)>,
  recent: List<(u8, u8)>,
) {
  var trust = Trust.new()
  for (who, dollars) in earlier {
    trust.hold(:victim(VictimId("V{who % 8}")), Usd(1 + Int(dollars)))
  }

  _ = trust.mail_from(200)
  var untouched = copy trust

  for (who, dollars) in recent {
    trust.hold(:victim(VictimId("V{who % 8}")), Usd(1 + Int(dollars)))
  }

  for at in earlier.size..trust.lines.size { trust.withdraw(at) }
  expect trust.lines.filter(line => line.status != :withdrawn) == untouched.lines

  // Those who are still held keep their places in line.
  expect trust.mail_from(0) == untouched.mail_from(0)
}

test "a payee's place in line goes by their first line that's still held" {
  var trust = Trust.new()
  trust.hold(:victim("Ann"), 1)
  trust.hold(:victim("Bo"), 2)
  trust.hold(:victim("Ann"), 3)
  trust.withdraw(0)
  expect trust.mail_from(0) == "#1 Bo 2.00, #2 Ann 3.00"
}

test "compacting forgets the withdrawn lines, and finds all the others again" {
  var trust = Trust.new()
  for _ in 0..5 { trust.hold(:victim("Cy"), 1) }
  trust.hold(:victim("Bo"), 2)
  trust.hold(:victim("Ann"), 20)
  trust.hold(:victim("Cy"), 3)
  expect trust.mail_from(10) == "#1 Ann 20.00"

  for at in 0..5 { trust.withdraw(at) }
  trust.compact()
  expect trust.lines.map(line => line.status) == [Status.open, :mailed(1), :open]

  _ = trust.void(1, today)
  expect trust.mail_from(0) == "#2 Bo 2.00, #3 Ann 20.00, #4 Cy 3.00"
}
