#!/bin/sh
# Replays a large county's journal through $PROGRAM, and audits the reports against what went in.
# The arguments set the number of cases, the policy for refunds, the share of payments that bounce
# and of checks that are voided, and the share of losses that are amended each month.
set -eu
cases=${1:-5000}
refunds=${2:-mail}
setbacks=${3:-0}
amendments=${4:-0}

# Each case has two codefendants, an individual and an insurer, and each defendant is in two cases.
# One swindler also owes every individual. They all pay each month for two years. Each amount is
# also written to facts.csv for the audit. Under `apply`, each also pays twice before any order.
# If losses are amended, half of the orders have no limit.
awk -v cases="$cases" -v refunds="$refunds" -v setbacks="$setbacks" -v amendments="$amendments" '
  function text(name, value) { return ",\"" name "\":\"" value "\"" }
  function entry(type, fields) { print "{\"type\":\"" type "\"" fields "}" }
  function money(name, most, fact, least,    value) {
    value = facts[fact] = sprintf("%.2f", least + 0.01 + rand() * most)
    return ",\"" name "\":" value
  }
  function victim(id, kind) { entry("victim", text("id", id) text("name", id) text("kind", kind)) }
  function loss(id, who) {
    entry("loss", text("id", id) text("victim", who) money("amount", 900, "loss," id))
  }
  function order(docket, who, id,    limit) {
    if (amendments && rand() < 0.5) unlimited[who " " id] = id
    else limit = money("limit", 700, "limit," who " " id)
    entry("order", text("case", docket) text("defendant", who) text("loss", id) limit)
  }
  function payment(id, date, who,    amount) {
    amount = money("amount", 50, "payment," id)
    entry("payment", text("id", id) text("date", date) text("payer", who) amount)
  }
  function bounce_some(month, date,    i) {
    for (i = 0; i <= cases; i++) {
      if (rand() >= setbacks / 2 || bounced[month, i]++) continue
      entry("bounce", text("payment", "R" month "-" i) text("date", date))
      facts["bounce,R" month "-" i] = 0
    }
  }
  # The runs issue more than one check for every four cases, on average.
  function void_some(month, date) {
    while (considered < (month + 1) * cases / 4) {
      considered++
      if (rand() < setbacks) entry("void", ",\"check\":" considered text("date", date))
    }
  }
  # A loss only goes down in the first month, when nothing has been collected on it.
  function maybe_amend(month, id,    least) {
    if (rand() >= amendments) return
    least = month ? facts["loss," id] : 0
    entry("amend", text("loss", id) money("amount", 200, "loss," id, least))
  }
  function amend_some(month,    i) {
    for (i = 0; i < cases; i++) {
      maybe_amend(month, "own" i); maybe_amend(month, "insured" i); maybe_amend(month, "swindled" i)
    }
  }

  BEGIN {
    srand(1)
    victim("insurer", "insurer")
    for (i = 0; i <= cases; i++) entry("defendant", text("id", "D" i) text("name", "D" i))
    if (refunds == "apply") {
      entry("policy", text("refunds", refunds))
      for (i = 0; i < 2 * (cases + 1); i++) payment("early" i, "2024-12-15", "D" i % (cases + 1))
    }

    for (i = 0; i < cases; i++) {
      victim("V" i, "individual")
      entry("case", text("id", "C" i) text("date", (2000 + i % 25) "-01-15"))
      loss("own" i, "V" i); loss("insured" i, "insurer"); loss("swindled" i, "V" i)
      for (j = i; j <= i + 1; j++) {
        order("C" i, "D" j % cases, "own" i); order("C" i, "D" j % cases, "insured" i)
      }
      order("C0", "D" cases, "swindled" i)
    }

    for (month = 0; month < 24; month++) {
      date = sprintf("%d-%02d-15", 2025 + int(month / 12), 1 + month % 12)
      if (amendments) amend_some(month)
      for (i = 0; i <= cases; i++) payment("R" month "-" i, date, "D" i)
      if (setbacks) bounce_some(month, date)
      entry("check_run", text("date", date) ",\"minimum\":25")
      if (setbacks) { bounce_some(month, date); void_some(month, date) }
    }

    for (key in unlimited) facts["limit," key] = facts["loss," unlimited[key]]
    for (key in facts) print key "," facts[key] > "facts.csv"
  }' > journal

# The insurer's checks have the most lines, and the most payers to settle.
if [ "$setbacks" != 0 ]; then
  "$PROGRAM" checks journal | awk -F, '$4 == "insurer" && $7 == "" {
    print "{\"type\":\"void\",\"check\":" $1 ",\"date\":\"2027-01-15\"}"
  }' > voids
  cat voids >> journal
  echo '{"type":"check_run","date":"2027-01-31","minimum":25}' >> journal
fi

for report in trail checks held obligations losses summary bounces; do
  "$PROGRAM" $report journal > $report.csv
done

awk -F, '
  function cents(amount) { sub(/\./, "", amount); return amount + 0 }
  function complain(what) { print what ": " $0; exit 1 }

  FILENAME != "facts.csv" && FNR == 1 { next }
  FILENAME == "trail.csv" { share = cents($8); traced["payment", $1] += share }
  FILENAME == "trail.csv" && $9 != "bounced" && $4 != "repayment" {
    traced["loss", $5] += share; traced["limit", $3 " " $5] += share
    unmatched[$9, $6] += share
  }
  FILENAME == "checks.csv" && $7 == "" { unmatched[$1, $4] -= cents($6) }
  FILENAME == "held.csv" { unmatched["held", $2] -= cents($4) }
  FILENAME == "held.csv" && cents($4) >= 2500 { complain("held, though enough to mail") }
  FILENAME == "facts.csv" {
    if (traced[$1, $2] > cents($3)) complain("exceeded")
    if ($1 == "payment" && traced[$1, $2] < cents($3)) complain("not all traced")
  }

  END { for (key in unmatched) if (unmatched[key] != 0) complain("the trail differs at " key) }
' trail.csv checks.csv held.csv facts.csv

# The other reports have to follow from the same facts and the trail, with no row missing.
awk -F, -v setbacks="$setbacks" '
  function cents(amount) { sub(/\./, "", amount); return amount + 0 }
  function min(a, b) { return a < b ? a : b }
  function expect(holds, what) { if (!holds) { print "wrong " what ": " $0; failed = 1; exit 1 } }

  FILENAME != "facts.csv" && FNR == 1 { next }
  FILENAME == "facts.csv" { given[$1, $2] = cents($3); unlisted[$1]++; total[$1] += cents($3) }
  FILENAME == "trail.csv" && $9 == "bounced" { expect(("bounce", $1) in given, "bounced line"); next }
  FILENAME == "trail.csv" { collected[$5] += cents($8); paid[$3 " " $5] += cents($8) }
  FILENAME == "trail.csv" && $4 == "repayment" { repaid[$3] += cents($8); total["short"] -= cents($8) }
  FILENAME == "trail.csv" && ("bounce", $1) in given {
    expect($9 ~ /^[0-9]/, "line of a bounced payment")
    mailed[$1] += cents($8); total["short"] += cents($8)
  }
  FILENAME == "bounces.csv" {
    expect(cents($5) == given["payment", $1] && cents($6) == mailed[$1], "bounce")
    covered = min(cents($6), repaid[$3]); repaid[$3] -= covered
    expect(cents($7) == cents($6) - covered, "amount short")
    total["payment"] -= cents($5); short += cents($7); short_by[$3] += cents($7)
    unlisted["bounce"]--
  }
  FILENAME == "losses.csv" {
    expect(!($1 in left) && cents($3) == given["loss", $1], "loss")
    left[$1] = given["loss", $1] - collected[$1]
    expect(cents($4) == collected[$1] && cents($5) == left[$1], "balance")
    unlisted["loss"]--
  }
  FILENAME == "obligations.csv" {
    expect(cents($8) == short_by[$1], "amount that the payer is short")
    order = $1 " " $3
    expect(!listed[order]++ && cents($5) == given["limit", order], "order")
    expect(cents($6) == paid[order], "amount paid")
    expect(cents($7) == min(cents($5) - paid[order], left[$3]), "amount remaining")
    owed[$4] += cents($7); owing[$1] += cents($7)
    unlisted["limit"]--
  }
  FILENAME == "checks.csv" { expect($1 == FNR - 1, "check number") }
  FILENAME == "checks.csv" && $7 == "" { total[$3] += cents($6) }
  # A bounce can reopen a debt after a refund was mailed.
  FILENAME == "checks.csv" && $3 == "refund" && !setbacks { expect(!owing[$4], "payee for a refund") }
  FILENAME == "held.csv" { expect(owed[$2] > 0, "payee to hold for"); total["held"] += cents($4) }
  FILENAME == "summary.csv" {
    expect(cents($1) == total["payment"] && cents($2) == total["restitution"], "summary")
    expect(cents($3) == total["refund"] && cents($4) == total["held"], "summary")
    expect(cents($5) == total["short"] && cents($5) == short, "summary")
    expect(cents($1) + cents($5) == cents($2) + cents($3) + cents($4), "summary")
    summaries++
  }

  END {
    is_listed = !unlisted["loss"] && !unlisted["limit"] && !unlisted["bounce"] && summaries == 1
    expect(failed || is_listed, "row count")
  }
' facts.csv trail.csv bounces.csv losses.csv obligations.csv checks.csv held.csv summary.csv

# Each loss can come down to what's collected on it, which moves no money.
if [ "$amendments" != 0 ]; then
  awk -F, 'NR > 1 && $4 > 0 {
    print "{\"type\":\"amend\",\"loss\":\"" $1 "\",\"amount\":" $4 "}"
  }' losses.csv | cat journal - > lowered
  for report in trail checks held summary; do
    "$PROGRAM" $report lowered | cmp - $report.csv
  done
  "$PROGRAM" losses lowered > left
  awk -F, 'NR > 1 && $4 > 0 && $5 != 0 { print "not lowered: " $0; exit 1 }' left
fi

# Once every check is confirmed, deleting the first payment is noticed.
"$PROGRAM" unconfirmed journal > confirmations
[ "$(wc -l < confirmations)" -eq "$(grep -c ',$' checks.csv)" ]
cat journal confirmations | "$PROGRAM" unconfirmed > left
[ ! -s left ]
if grep -vF '"id":"R0-0"' journal | cat - confirmations | "$PROGRAM" summary 2> err; then exit 1; fi
grep -q "isn't as confirmed" err
