# The other reports follow from the facts and the trail, with no row missing. This follows audit.awk.
FILENAME == "facts.csv" { given[$1, $2] = cents($3); unlisted[$1]++; total[$1] += cents($3) }
FILENAME == "trail.csv" && $9 == "bounced" { expect(("bounce", $1) in given, "bounced line"); next }
FILENAME == "trail.csv" { collected[$5] += cents($8); paid[$3 " " $5] += cents($8) }
FILENAME == "trail.csv" && $4 == "repayment" { repaid[$3] += cents($8); total["short"] -= cents($8) }
FILENAME == "trail.csv" && ("bounce", $1) in given {
  expect($9 ~ /^[0-9]/, "line of a bounced payment")
  mailed[$1] += cents($8); total["short"] += cents($8)
}
FILENAME == "bounces.csv" {
  expect(cents($5) == given["payment", $1] && cents($6) == mailed[$1], "bounce")
  covered = min(cents($6), repaid[$3]); repaid[$3] -= covered
  expect(cents($7) == cents($6) - covered, "amount short")
  total["payment"] -= cents($5); short += cents($7); short_by[$3] += cents($7)
  unlisted["bounce"]--
}
FILENAME == "losses.csv" {
  expect(!($1 in left) && cents($3) == given["loss", $1], "loss")
  left[$1] = given["loss", $1] - collected[$1]
  expect(cents($4) == collected[$1] && cents($5) == left[$1], "balance")
  unlisted["loss"]--
}
FILENAME == "obligations.csv" {
  expect(cents($8) == short_by[$1], "amount that the payer is short")
  order = $1 " " $3
  expect(!listed[order]++ && cents($5) == given["limit", order], "order")
  expect(cents($6) == paid[order], "amount paid")
  expect(cents($7) == min(cents($5) - paid[order], left[$3]), "amount remaining")
  owed[$4] += cents($7); owing[$1] += cents($7)
  unlisted["limit"]--
}
FILENAME == "checks.csv" { expect($1 == FNR - 1, "check number") }
FILENAME == "checks.csv" && $7 == "" { total[$3] += cents($6) }
# A bounce can reopen a debt after a refund was mailed.
FILENAME == "checks.csv" && $3 == "refund" && !setbacks { expect(!owing[$4], "payee for a refund") }
FILENAME == "held.csv" { expect(owed[$2] > 0, "payee to hold for"); total["held"] += cents($4) }
FILENAME == "summary.csv" {
  expect(cents($1) == total["payment"] && cents($2) == total["restitution"], "summary")
  expect(cents($3) == total["refund"] && cents($4) == total["held"], "summary")
  expect(cents($5) == total["short"] && cents($5) == short, "summary")
  expect(cents($1) + cents($5) == cents($2) + cents($3) + cents($4), "summary")
  summaries++
}

END {
  is_listed = !unlisted["loss"] && !unlisted["limit"] && !unlisted["bounce"] && summaries == 1
  expect(failed || is_listed, "row count")
}
