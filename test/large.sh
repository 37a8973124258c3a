#!/bin/sh
# Replays a large county's journal through $PROGRAM, and audits the reports against what went in.
# Each step is in large/.
set -eu
cases=${1:-5000}
refunds=${2:-mail}  # The policy for refunds.
setbacks=${3:-0}    # The share of payments that bounce, and of checks that are voided.
amendments=${4:-0}  # The share of losses that are amended each month.
steps=$(dirname "$0")/large

awk -v cases="$cases" -v refunds="$refunds" -v setbacks="$setbacks" -v amendments="$amendments" \
  -f "$steps/entries.awk" -f "$steps/county.awk" > journal

# Void the insurer's checks too, which have the most lines and the most payers to settle.
if [ "$setbacks" != 0 ]; then
  "$PROGRAM" checks journal | awk -F, "$(cat "$steps/entries.awk")"'
    $4 == "insurer" && $7 == "" { void($1, "2027-01-15") }
    END { check_run("2027-01-31", 25) }' > voids
  cat voids >> journal
fi

for report in trail checks held obligations losses summary bounces; do
  "$PROGRAM" $report journal > $report.csv
done

awk -F, -f "$steps/audit.awk" -f "$steps/audit_trail.awk" trail.csv checks.csv held.csv facts.csv
awk -F, -v setbacks="$setbacks" -f "$steps/audit.awk" -f "$steps/audit_reports.awk" \
  facts.csv trail.csv bounces.csv losses.csv obligations.csv checks.csv held.csv summary.csv

if [ "$amendments" != 0 ]; then sh "$steps/check_lowering.sh"; fi
sh "$steps/check_confirming.sh"
