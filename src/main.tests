// These tests run the real main on a simulated machine.
import server/scenarios { CommandResult, run_command }
import ./entries {
  case, check_run, confirm, defendant, entry, loss, order, payment, policy, victim, void,
}
import ./journals { demo }

fn with_tool(scene: fn()) {
  scenarios.run(main, autostart: false, files: [("burglary", demo.utf8_lossy())], scene)
}

fn prints(rows: Str) -> CommandResult { CommandResult { stdout: "{rows}\n" } }

// Runs a report on the demo's journal, with more lines after it.
fn run_after(report: Str, lines: [Text]) -> CommandResult {
  run_command(report, input: concat([demo, lines.join("\n")]))
}

test "the demo's reports" with scenarios {
  with_tool(() => {
    expect run_command("checks burglary") == prints("""
      check,date,purpose,payee,name,amount,voided
      1,2026-03-31,restitution,ann,Ann Alvarez,500.00,
      2,2026-03-31,refund,eve,Eve Eng,25.00,
      3,2026-04-30,restitution,bo,Bo Brandt,120.00,
      """)
    expect run_command("held burglary") == prints("""
      purpose,payee,name,amount
      restitution,mutual,"Prairie Mutual, Inc.",6.50
      """)
    expect run_command("obligations burglary") == prints("""
      defendant,case,loss,victim,limit,paid,remaining,short
      dan,CR-25-014,deductible,ann,500.00,300.00,0.00,0.00
      dan,CR-25-014,claim,mutual,1500.00,6.50,1493.50,0.00
      dan,CR-26-102,bicycle,bo,120.00,120.00,0.00,0.00
      eve,CR-25-014,deductible,ann,200.00,200.00,0.00,0.00
      """)
    expect run_command("losses burglary") == prints("""
      loss,victim,amount,collected,remaining
      deductible,ann,500.00,500.00,0.00
      claim,mutual,2000.00,6.50,1993.50
      bicycle,bo,120.00,120.00,0.00
      """)
    expect run_command("trail burglary") == prints("""
      payment,date,payer,purpose,loss,payee,name,amount,check
      R1,2026-03-02,eve,restitution,deductible,ann,Ann Alvarez,200.00,1
      R1,2026-03-02,eve,refund,,eve,Eve Eng,25.00,2
      R2,2026-03-16,dan,restitution,deductible,ann,Ann Alvarez,300.00,1
      R2,2026-03-16,dan,restitution,bicycle,bo,Bo Brandt,4.00,3
      R3,2026-04-15,dan,restitution,claim,mutual,"Prairie Mutual, Inc.",6.50,held
      R3,2026-04-15,dan,restitution,bicycle,bo,Bo Brandt,116.00,3
      """)
    expect run_command("summary burglary")
      == prints("received,paid_out,returned,held,short\n651.50,620.00,25.00,6.50,0.00")
    expect run_command("bounces burglary") == prints("payment,date,payer,name,amount,mailed,short")
  })
}

const confirmations: List<Text> = [
  confirm(1, "2026-03-31", "restitution", "ann", "Ann Alvarez", "500.00"),
  confirm(2, "2026-03-31", "refund", "eve", "Eve Eng", "25.00"),
  confirm(3, "2026-04-30", "restitution", "bo", "Bo Brandt", "120.00"),
]

test "an edit that changes a confirmed check is refused" with scenarios {
  edited = concat([demo.replace("304.00", "340.00"), confirmations.join("\n")])
  with_tool(() => {
    expect run_command("checks", input: edited) == CommandResult {
      exit_code: 1,
      stderr: "restitution: line 25: check 3 isn't as confirmed: the journal now gives "
        + "restitution of 40.00 to Bo Brandt (bo), dated 2026-03-31\n",
    }
  })
}

test "an edit that pays someone else the same amount is refused" with scenarios {
  lines: List<Text> = [
    victim("ann", "Ann Alvarez"),
    victim("bo", "Bo Brandt"),
    defendant("dan", "Dan Dole"),
    defendant("eve", "Eve Eng"),
    case("C1", "2026-01-05"),
    loss("door", "ann", "100.00"),
    loss("bike", "bo", "100.00"),
    order("C1", "dan", "door"),
    order("C1", "eve", "bike"),
    payment("R1", "2026-03-02", "eve", "50.00"),
    check_run("2026-03-31"),
    confirmations[0].replace("500.00", "50.00"),
  ]
  with_tool(() => {
    expect run_command("summary", input: lines.join("\n")) == CommandResult {
      exit_code: 1,
      stderr: "restitution: line 12: check 1 isn't as confirmed: the journal now gives "
        + "restitution of 50.00 to Bo Brandt (bo), dated 2026-03-31\n",
    }
  })
}

test "a confirmation has to match in every field" with scenarios {
  (was, now) = each(
    ("04-30", "04-29"),
    ("restitution", "refund"),
    (`"bo"`, `"Bo"`),
    ("Bo Brandt", "Bo Brandt "),
    ("120.00", "120.01"),
  )
  with_tool(() => {
    expect run_after("checks", [confirmations[2].replace(was, now)]) == CommandResult {
      exit_code: 1,
      stderr: "restitution: line 23: check 3 isn't as confirmed: the journal now gives "
        + "restitution of 120.00 to Bo Brandt (bo), dated 2026-04-30\n",
    }
  })
}

test "a check that hasn't been issued can't be confirmed" with scenarios {
  number = each(4, 0, -1, Int.min_value(), Int.max_value())
  with_tool(() => {
    expect run_after("checks", [confirmations[2].replace(":3,", ":{number},")])
      == CommandResult { exit_code: 1, stderr: "restitution: line 23: there's no check {number}\n" }
  })
}

test "a confirmation moves no money, and may be repeated" with scenarios {
  report = each("checks", "held", "obligations", "losses", "trail", "summary")
  with_tool(() => {
    expect run_after(report, [confirmations[2], confirmations[0], confirmations[2]])
      == run_after(report, [])
  })
}

test "a check can be confirmed before or after it's voided, but not voided twice" with scenarios {
  third_void = void(3, "2026-05-20")
  with_tool(() => {
    expect run_after("checks", [
      confirmations[2],
      payment("R4", "2026-05-02", "dan", "10.00"),
      third_void,
      confirmations[2],
      check_run("2026-05-31"),
    ])
      == prints("""
        check,date,purpose,payee,name,amount,voided
        1,2026-03-31,restitution,ann,Ann Alvarez,500.00,
        2,2026-03-31,refund,eve,Eve Eng,25.00,
        3,2026-04-30,restitution,bo,Bo Brandt,120.00,2026-05-20
        4,2026-05-31,restitution,bo,Bo Brandt,120.00,
        5,2026-05-31,restitution,mutual,"Prairie Mutual, Inc.",16.50,
        """)
    expect run_after("held", [third_void, check_run("2026-05-31"), third_void])
      == CommandResult { exit_code: 1, stderr: "restitution: line 25: check 3 is already void\n" }
  })
}

test "each check is listed as unconfirmed until it's confirmed" with scenarios {
  with_tool(() => {
    expect run_command("unconfirmed burglary") == prints(confirmations.join("\n"))
    expect run_after("unconfirmed", [confirmations.join("\n")]) == CommandResult {}
    expect run_after("unconfirmed", [
      confirmations[1],
      confirmations[1],
      payment("R-3", "2026-05-15", "dan", "20.00"),
      check_run("2026-05-31"),
    ])
      == prints(
        "{confirmations[0]}\n{confirmations[2]}\n"
          + confirm(4, "2026-05-31", "restitution", "mutual", "Prairie Mutual, Inc.", "26.50")
      )
  })
}

test "a new policy applies only to later payments" with scenarios {
  with_tool(() => {
    losses = run_after("losses", [
      loss("glass", "mutual", "1400"),
      order("CR-26-102", "dan", "glass"),
      payment("R4", "2026-05-01", "dan", "93.50"),
      policy(cases: "together"),
      payment("R5", "2026-05-01", "dan", "50"),
    ]).stdout
    expect losses.contains("claim,mutual,2000.00,125.00,")
    expect losses.contains("glass,mutual,1400.00,25.00,")
  })
}

test "a spreadsheet won't run a name as a formula" with scenarios {
  with_tool(() => {
    held =
      run_after("held", [defendant("zed", "=1+1"), payment("R4", "2026-05-01", "zed", "1")]).stdout
    expect held.lines() == [
      "purpose,payee,name,amount",
      `restitution,mutual,"Prairie Mutual, Inc.",6.50`,
      `"refund","zed","'=1+1","1.00"`,
    ]
  })
}

test "a name or an id that can't be read on a report is refused" with scenarios {
  (id, name, field) = each(
    ("zed", `\u200e`, "name"),
    ("zed", `\u3164`, "name"),
    ("zed", `\u0000`, "name"),
    ("zed", `Zed\u001b[1A\u001b[2K`, "name"),
    ("zed", `Zed\n9,2026-04-30,refund,zed,Zed,999.00`, "name"),
    ("zed", `Zed\u202e`, "name"),
    ("", "Zed", "id"),
    (`zed\r`, "Zed", "id"),
  )
  with_tool(() => {
    line = entry("defendant", `"id":"` + id + `","name":"` + name + `"`)
    reason = "\"{field}\": needs a letter or a digit, and no control characters"
    expect run_after("checks", [line])
      == CommandResult { exit_code: 1, stderr: "restitution: line 23: {reason}\n" }
  })
}

test "an empty journal has nothing in it" with scenarios {
  with_tool(() => {
    expect run_command("summary", input: each("", " \r\n\r\n"))
      == prints("received,paid_out,returned,held,short\n0.00,0.00,0.00,0.00,0.00")
  })
}

test "a bad entry is reported by its line, and no report is printed" with scenarios {
  with_tool(() => {
    again = payment("R1", "2026-05-01", "dan", "5")
    expect run_after("checks", [again]) == CommandResult {
      exit_code: 1,
      stderr: "restitution: line 23: payment R1 is already recorded\n",
    }

    expect run_after("checks", [again.replace(":5", ":0")]) == CommandResult {
      exit_code: 1,
      stderr: "restitution: line 23: \"amount\": must be more than 0.00\n",
    }
  })
}

test "a retyped receipt is refused, with its earlier spelling" with scenarios {
  with_tool(() => {
    expect run_after("checks", [
      payment("r3 ", "2026-04-15", "dan", "122.50"),
      check_run("2026-05-31"),
    ])
      == CommandResult {
        exit_code: 1,
        stderr: "restitution: line 23: payment R3 is already recorded\n",
      }
  })
}

test "a bad amendment is reported by its line, and no report is printed" with scenarios {
  (fields, reason) = each(
    (`"loss":"window","amount":50.00`, "there's no loss window"),
    (`"loss":"Helmet","amount":50.00`, "there's no loss Helmet"),
    (`"loss":"helmet","amount":0.00`, `"amount": must be more than 0.00`),
    (
      `"loss":"claim","amount":6.49`,
      "loss claim can't be amended to less than the 6.50 that's already collected on it",
    ),
  )
  with_tool(() => {
    expect run_after("summary", [loss("helmet", "bo", "40.00"), entry("amend", fields)])
      == CommandResult { exit_code: 1, stderr: "restitution: line 24: {reason}\n" }
  })
}

test "a bad rename is reported by its line, and no report is printed" with scenarios {
  illegible = `"name": needs a letter or a digit, and no control characters`
  (fields, reason) = each(
    (`"victim":"ann","defendant":"dan","name":"Ann Brandt"`, "exactly one of victim and defendant"),
    (`"name":"Ann Brandt"`, "exactly one of victim and defendant"),
    (`"victim":null,"name":"Ann Brandt"`, "exactly one of victim and defendant"),
    (`"victim":"dan","name":"Dan Doyle"`, "there's no victim dan"),
    (`"victim":"Ann","name":"Ann Brandt"`, "there's no victim Ann"),
    (`"defendant":"ann","name":"Ann Brandt"`, "there's no defendant ann"),
    (`"victim":"ann"`, "name"),
    (`"victim":"ann","name":" "`, illegible),
    (`"defendant":"dan","name":"Dan\nDoyle"`, illegible),
    (`"victim":"ann","name":"Ann Brandt","kind":"insurer"`, "column 53 isn't allowed here"),
  )
  with_tool(() => {
    run = run_after("summary", [entry("rename", fields)])
    expect run.exit_code == 1 and run.stdout == ""
    expect run.stderr.strip_prefix("restitution: line 23: ") is some(said) and said.contains(reason)
  })
}

test "a misspelled field is reported by its own line" with scenarios {
  with_tool(() => {
    line = `{"type":"order","case":"CR-25-014","defendant":"eve","loss":"claim","limt":5}`
    expect run_after("checks", [line]) == CommandResult {
      exit_code: 1,
      stderr: "restitution: line 23: limt isn't allowed here. Did you mean limit?\n",
    }
  })
}

test "wherever an entry is damaged, the message names that line and no other" (position: u16)
    with scenarios {
  var input = copy demo
  index = Int(position) % input.size
  if input[index] == '\n' { return }
  input[index] = each('x', '"', '\r', '0')
  line_number = 1 + input[..index].count(byte => byte == '\n')

  // A changed id is only missed by a later entry, so the damaged one comes last.
  input.truncate(index + input[index..].find_or_end('\n'))
  with_tool(() => {
    run = run_command("checks", input: input)
    if run.exit_code == 0 { return }
    expect run.stderr.strip_prefix("restitution: line {line_number}: ") is some(reason)
      and not reason.contains("line ")
  })
}

test "a refusal names the record that's at fault" with scenarios {
  (line, reason) = each(
    (defendant("dan", "D"), "defendant dan is already recorded"),
    (case("CR-25-014", "2020-01-01"), "case CR-25-014 is already recorded"),
    (loss("claim", "bo", "1"), "loss claim is already recorded"),
    (loss("car", "x", "1"), "there's no victim x"),
    (order("CR-26-102", "dan", "claim"), "dan is already ordered to repay loss claim"),
    (order("x", "eve", "claim"), "there's no case x"),
    (order("CR-25-014", "x", "claim"), "there's no defendant x"),
    (order("CR-25-014", "eve", "x"), "there's no loss x"),
    (victim("bo", "B", "insurer"), "victim bo is already recorded"),
    (payment("R4", "2026-05-01", "ann", "5"), "there's no defendant ann"),
    (
      payment("R4", "2026-05-01", "dan", "92233720368547758.07"),
      "the payments would add up to more than 92233720368547758.07",
    ),
  )
  with_tool(() => {
    expect run_after("checks", [line])
      == CommandResult { exit_code: 1, stderr: "restitution: line 23: {reason}\n" }
  })
}

test "a missing file or a wrong command line exits with 2" with scenarios {
  with_tool(() => {
    expect run_command("checks x")
      == CommandResult { exit_code: 2, stderr: "restitution: \"x\": no such file or folder\n" }
    expect run_command("cheques burglary").exit_code == 2
  })
}

test "a damaged journal is read or refused, and never panics" (position: u16, new_byte: u8?) {
  var input = copy demo, books = Ledger.new()
  index = Int(position) % input.size
  if new_byte is some(byte) { input[index] = byte } else { input.truncate(index) }
  for line in input.split('\n') {
    journal.post(edit books, journal.parse(line)) catch _ {}
  }

  for report in Report.all {
    text = reports.render(books, report)
    expect if report == :unconfirmed and books.checks().is_empty() {
      text == ""
    } else {
      text.ends_with("\n")
    }
  }
}
