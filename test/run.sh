#!/bin/sh
# Tests the output and exit codes of the built program, $PROGRAM. It runs in an empty folder.
set -eu

# Runs a command, saves what it prints in the files out and err, and checks its exit code.
expect_exit() {
  expected_code=$1
  shift
  code=0
  "$@" > out 2> err || code=$?
  if [ "$code" != "$expected_code" ]; then
    echo "$*: expected exit code $expected_code, but got $code: $(cat err)"
    exit 1
  fi
}

expect_text() {
  grep -qF -- "$2" "$1" || { echo "expected '$2' in $1, but got: $(cat "$1")"; exit 1; }
}

cat > journal <<'END'
{"type":"victim","id":"ann","name":"Ann","kind":"individual"}
{"type":"defendant","id":"dan","name":"Dan"}
{"type":"case","id":"C1","date":"2026-01-05"}
{"type":"loss","id":"door","victim":"ann","amount":40}
{"type":"order","case":"C1","defendant":"dan","loss":"door"}
{"type":"payment","id":"R1","date":"2026-02-01","payer":"dan","amount":45}
{"type":"check_run","date":"2026-02-28","minimum":10}
END
cat > expected <<'END'
check,date,purpose,payee,name,amount,voided
1,2026-02-28,restitution,ann,Ann,40.00,
2,2026-02-28,refund,dan,Dan,5.00,
END
expect_exit 0 "$PROGRAM" checks journal
diff expected out

# The clerk's routine, and then an edit that would have changed a mailed check.
cp journal confirmed
"$PROGRAM" unconfirmed confirmed >> confirmed
expect_exit 0 "$PROGRAM" unconfirmed confirmed
[ ! -s out ]
sed 's/"amount":45/"amount":54/' confirmed | expect_exit 1 "$PROGRAM" checks
expect_text err "line 9: check 2 isn't as confirmed: the journal now gives refund of 14.00 to Dan"

cat journal journal | expect_exit 1 "$PROGRAM" checks
expect_text err 'line 8: victim ann is already recorded'
[ ! -s out ]

expect_exit 2 "$PROGRAM" checks missing
expect_text err 'no such file or folder'

if [ -w /dev/full ]; then
  expect_exit 3 sh -c '"$PROGRAM" checks journal > /dev/full'
  expect_text err 'the report is incomplete'
fi

expect_exit 0 "$PROGRAM" --help
expect_text out obligations
