import ./records { VictimId }

const today = time.Date { year: 2026, month: 3, day: 1 }

fn Trust.hold(edit self, payee: Payee, name: Name, amount: Amount) {
  @deposit(Share { payment: "R", payer: "dan", loss: none, payee, amount }, name)
}

fn listed(checks: [Check]) -> Text {
  checks.map(check => "#{check.number} {check.name} {check.amount}").join(", ")
}

fn Trust.mail_from(edit self, minimum: Usd) -> Text {
  listed(@issue_checks(today, (_, amount) => amount >= minimum))
}

test "small shares gather into one check, which is mailed once" {
  var trust = Trust.new()
  trust.hold(:victim("ann"), "Ann", 4)
  expect trust.mail_from(10) == ""
  trust.hold(:victim("ann"), "Ann", 6)
  expect trust.mail_from(10) == "#1 Ann 10.00"
  expect trust.mail_from(0) == ""

  trust.hold(:victim("ann"), "Ann", 3)
  expect trust.mail_from(0) == "#2 Ann 3.00"
  expect trust.deposits.map(deposit => deposit.payout) == [0, 0, 1]
}

test "checks are numbered as they're mailed, the longest held first" {
  var trust = Trust.new()
  trust.hold(:victim("ann"), "Ann", 20)
  trust.hold(:victim("bo"), "Bo", 1)
  trust.hold(:victim("cy"), "Cy", 30)
  trust.hold(:victim("di"), "Di", 2)
  expect trust.mail_from(10) == "#1 Ann 20.00, #2 Cy 30.00"
  expect trust.mail_from(1) == "#3 Bo 1.00, #4 Di 2.00"
  expect listed(trust.checks()) == "#1 Ann 20.00, #2 Cy 30.00, #3 Bo 1.00, #4 Di 2.00"
}

test "checks are listed by number, though a later one's money was held first" {
  var trust = Trust.new()
  trust.hold(:victim("ann"), "Ann", 1)
  trust.hold(:victim("bo"), "Bo", 20)
  expect trust.mail_from(10) == "#1 Bo 20.00"

  earlier = time.Date { year: 2020, month: 1, day: 1 }
  expect listed(trust.issue_checks(earlier, (_, _) => true)) == "#2 Ann 1.00"
  expect trust.checks().map(check => (check.number, check.date)) == [(1, today), (2, earlier)]
}

test "a victim and a defendant with the same id are paid apart" {
  var trust = Trust.new()
  trust.hold(:victim("7"), "Ann", 1)
  trust.hold(:defendant("7"), "Dan", 2)
  expect trust.mail_from(0) == "#1 Ann 1.00, #2 Dan 2.00"
}

test "withdrawing the recent shares leaves the account as the last check run left it" (
  earlier: List<(u8, u8)>,
  recent: List<(u8, u8)>,
) {
  var trust = Trust.new()
  for (who, dollars) in earlier {
    trust.hold(:victim(VictimId("V{who % 8}")), "V", Usd(1 + Int(dollars)))
  }

  _ = trust.mail_from(200)
  var untouched = copy trust

  for (who, dollars) in recent {
    trust.hold(:victim(VictimId("V{who % 8}")), "V", Usd(1 + Int(dollars)))
  }

  shares = trust.deposits[earlier.size..].map(deposit => deposit.share)
  expect trust.withdraw_recent() == shares
  expect trust == untouched

  // Those who are still held keep their places in line.
  expect trust.issue_checks(today, (_, _) => true) == untouched.issue_checks(today, (_, _) => true)
}
