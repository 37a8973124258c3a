# The trail has all of each payment, passes no loss or limit, and agrees with the checks and with
# what's held. This follows audit.awk, and reads facts.csv last.
FILENAME == "trail.csv" { share = cents($8); traced["payment", $1] += share }
FILENAME == "trail.csv" && $9 != "bounced" && $4 != "repayment" {
  traced["loss", $5] += share; traced["limit", $3 " " $5] += share
  unmatched[$9, $6] += share
}
FILENAME == "checks.csv" && $7 == "" { unmatched[$1, $4] -= cents($6) }
FILENAME == "held.csv" {
  unmatched["held", $2] -= cents($4)
  expect(cents($4) < 2500, "amount to hold, since it's enough to mail")
}
FILENAME == "facts.csv" {
  expect(traced[$1, $2] <= cents($3), "total in the trail, which exceeds")
  if ($1 == "payment") expect(traced[$1, $2] >= cents($3), "total in the trail, which falls short of")
}

END { for (key in unmatched) expect(failed || unmatched[key] == 0, "total in the trail for " key) }
