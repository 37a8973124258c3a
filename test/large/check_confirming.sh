# Once every check is confirmed, deleting the first payment is noticed. large.sh runs this beside its
# journal and reports.
set -eu

"$PROGRAM" unconfirmed journal > confirmations
[ "$(wc -l < confirmations)" -eq "$(grep -c ',$' checks.csv)" ]
cat journal confirmations | "$PROGRAM" unconfirmed > left
[ ! -s left ]
if grep -vF '"id":"R0-0"' journal | cat - confirmations | "$PROGRAM" summary 2> err; then exit 1; fi
grep -q "isn't as confirmed" err
