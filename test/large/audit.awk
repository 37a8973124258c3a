# What the two audits share. Each reads facts.csv, which has no heading, and some of the reports.
function cents(amount) { sub(/\./, "", amount); return amount + 0 }
function min(a, b) { return a < b ? a : b }
function expect(holds, what) { if (!holds) { print "wrong " what ": " $0; failed = 1; exit 1 } }

FILENAME != "facts.csv" && FNR == 1 { next }
