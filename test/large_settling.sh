#!/bin/sh
# Replays bounces and voids for a payer with 10,000 victims. Each journal gets 10 seconds of CPU.
# Each should also take under 1 GB, which is measured by hand.
set -eu

# Prints Dan's orders, and then the entries that the awk statements in $1 give.
journal() {
  awk '
    function text(name, value) { return ",\"" name "\":\"" value "\"" }
    function entry(type, fields) { print "{\"type\":\"" type "\"" fields "}" }
    function dated(type, fields) { entry(type, text("date", "2026-01-05") fields) }
    function pay(id, amount) { dated("payment", text("id", id) text("payer", "dan") ",\"amount\":" amount) }
    function run() { dated("check_run", ",\"minimum\":10") }
    function bounce(id) { dated("bounce", text("payment", id)) }
    function void_up_to(last,    i) { for (i = 1; i <= last; i++) dated("void", ",\"check\":" i) }

    BEGIN {
      entry("defendant", text("id", "dan") text("name", "Dan"))
      dated("case", text("id", "C1"))
      for (i = 0; i < 10000; i++) {
        entry("victim", text("id", "V" i) text("name", "V" i) text("kind", "individual"))
        entry("loss", text("id", "L" i) text("victim", "V" i) ",\"amount\":5000")
        order = text("case", "C1") text("defendant", "dan") text("loss", "L" i)
        entry("order", order)
      }
      '"$1"'
    }'
}

expect_summary() {
  journal "$3" > "$1.jsonl"
  (ulimit -t 10; "$PROGRAM" summary "$1.jsonl" > out) || { echo "$1: failed, or too slow"; exit 1; }
  [ "$(tail -n 1 out)" = "$2" ] || { echo "$1: expected $2, but got $(cat out)"; exit 1; }
}

expect_summary some_voids 204800.00,190190.00,0.00,14610.00,0.00 '
  pay("R1", 200000); pay("R2", 200); run(); bounce("R2")
  for (i = 1; i <= 24; i++) { pay("S" i, 200); run() }
  void_up_to(500)'

# A void mustn't cost more when ten times as much is held.
expect_summary more_held 248000.00,190190.00,0.00,57810.00,0.00 '
  pay("R1", 200000); pay("R2", 200); run(); bounce("R2")
  for (i = 1; i <= 240; i++) pay("S" i, 200)
  void_up_to(500)'

expect_summary all_void 100000.00,0.00,0.00,100000.00,0.00 '
  pay("R1", 100000); pay("R2", 100000); run(); bounce("R2")
  void_up_to(10000)'

expect_summary bounces 44000.00,0.00,0.00,44000.00,0.00 '
  for (i = 1; i <= 240; i++) { pay("R" i, 200); if (i % 12 == 0) bounce("R" i) }'
