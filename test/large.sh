#!/bin/sh
# Replays a large county's journal through $PROGRAM, and audits the reports against what went in.
# An argument sets the number of cases.
set -eu
cases=${1:-5000}

# Each case has two codefendants, an individual and an insurer, and each defendant is in two cases.
# One swindler also owes every individual. They all pay each month for two years. Each amount is
# also written to facts.csv for the audit.
awk -v cases="$cases" '
  function text(name, value) { return ",\"" name "\":\"" value "\"" }
  function entry(type, fields) { print "{\"type\":\"" type "\"" fields "}" }
  function money(name, most, fact,    value) {
    value = sprintf("%.2f", 0.01 + rand() * most)
    print fact "," value > "facts.csv"
    return ",\"" name "\":" value
  }
  function victim(id, kind) { entry("victim", text("id", id) text("name", id) text("kind", kind)) }
  function loss(id, who) {
    entry("loss", text("id", id) text("victim", who) money("amount", 900, "loss," id))
  }
  function order(docket, who, id,    limit) {
    limit = money("limit", 700, "limit," who " " id)
    entry("order", text("case", docket) text("defendant", who) text("loss", id) limit)
  }
  function payment(id, date, who,    amount) {
    amount = money("amount", 50, "payment," id)
    entry("payment", text("id", id) text("date", date) text("payer", who) amount)
  }

  BEGIN {
    srand(1)
    victim("insurer", "insurer")
    for (i = 0; i <= cases; i++) entry("defendant", text("id", "D" i) text("name", "D" i))
    for (i = 0; i < cases; i++) {
      victim("V" i, "individual")
      entry("case", text("id", "C" i) text("date", (2000 + i % 25) "-01-15"))
      loss("own" i, "V" i); loss("insured" i, "insurer"); loss("swindled" i, "V" i)
      for (j = i; j <= i + 1; j++) {
        order("C" i, "D" j % cases, "own" i); order("C" i, "D" j % cases, "insured" i)
      }
      order("C0", "D" cases, "swindled" i)
    }

    for (month = 0; month < 24; month++) {
      date = sprintf("%d-%02d-15", 2025 + int(month / 12), 1 + month % 12)
      for (i = 0; i <= cases; i++) payment("R" month "-" i, date, "D" i)
      entry("check_run", text("date", date) ",\"minimum\":25")
    }
  }' > journal

for report in trail checks held; do "$PROGRAM" $report journal > $report.csv; done

awk -F, '
  function cents(amount) { sub(/\./, "", amount); return amount + 0 }
  function complain(what) { print what ": " $0; exit 1 }

  FILENAME != "facts.csv" && FNR == 1 { next }
  FILENAME == "trail.csv" {
    share = cents($8)
    traced["payment", $1] += share; traced["loss", $5] += share; traced["limit", $3 " " $5] += share
    unmatched[$9, $6] += share
  }
  FILENAME == "checks.csv" { unmatched[$1, $4] -= cents($6) }
  FILENAME == "held.csv" { unmatched["held", $2] -= cents($4) }
  FILENAME == "held.csv" && cents($4) >= 2500 { complain("held, though enough to mail") }
  FILENAME == "facts.csv" {
    if (traced[$1, $2] > cents($3)) complain("exceeded")
    if ($1 == "payment" && traced[$1, $2] < cents($3)) complain("not all traced")
  }

  END { for (key in unmatched) if (unmatched[key] != 0) complain("the trail differs at " key) }
' trail.csv checks.csv held.csv facts.csv
