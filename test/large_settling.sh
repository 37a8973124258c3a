#!/bin/sh
# Replays bounces and voids for a payer with 10,000 victims. Each journal gets 10 seconds of CPU.
# Each should also take under 1 GB, which is measured by hand.
set -eu

# Prints Dan's orders, and then the entries that the awk statements in $1 give.
journal() {
  awk "$(cat "$(dirname "$0")/large/entries.awk")"'
    function pay(id, amount) { payment(id, today, "dan", amount) }
    function run() { check_run(today, 10) }
    function void_up_to(last,    i) { for (i = 1; i <= last; i++) void(i, today) }

    BEGIN {
      today = "2026-01-05"
      defendant("dan")
      court_case("C1", today)
      for (i = 0; i < 10000; i++) {
        victim("V" i, "individual"); loss("L" i, "V" i, 5000); order("C1", "dan", "L" i)
      }
      '"$1"'
    }'
}

expect_summary() {
  journal "$3" > "$1.jsonl"
  (ulimit -t 10; "$PROGRAM" summary "$1.jsonl" > out) || { echo "$1: failed, or too slow"; exit 1; }
  [ "$(tail -n 1 out)" = "$2" ] || { echo "$1: expected $2, but got $(cat out)"; exit 1; }
}

expect_summary some_voids 204800.00,190190.00,0.00,14610.00,0.00 '
  pay("R1", 200000); pay("R2", 200); run(); bounce("R2", today)
  for (i = 1; i <= 24; i++) { pay("S" i, 200); run() }
  void_up_to(500)'

# A void mustn't cost more when ten times as much is held.
expect_summary more_held 248000.00,190190.00,0.00,57810.00,0.00 '
  pay("R1", 200000); pay("R2", 200); run(); bounce("R2", today)
  for (i = 1; i <= 240; i++) pay("S" i, 200)
  void_up_to(500)'

expect_summary all_void 100000.00,0.00,0.00,100000.00,0.00 '
  pay("R1", 100000); pay("R2", 100000); run(); bounce("R2", today)
  void_up_to(10000)'

expect_summary bounces 44000.00,0.00,0.00,44000.00,0.00 '
  for (i = 1; i <= 240; i++) { pay("R" i, 200); if (i % 12 == 0) bounce("R" i, today) }'
