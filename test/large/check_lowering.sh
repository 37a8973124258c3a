# Each loss can come down to what's collected on it, which moves no money. large.sh runs this beside
# its journal and reports.
set -eu

awk -F, "$(cat "$(dirname "$0")/entries.awk")"'
  NR > 1 && $4 > 0 { amend($1, $4) }' losses.csv > amendments
cat journal amendments > lowered
for report in trail checks held summary; do
  "$PROGRAM" $report lowered | cmp - $report.csv
done

"$PROGRAM" losses lowered > left
awk -F, 'NR > 1 && $4 > 0 && $5 != 0 { print "not lowered: " $0; exit 1 }' left
