#!/bin/sh
# Runs the commands in README.md's `sh` blocks, and expects them to print its `text` blocks.
set -eu
readme=$(dirname "$0")/../README.md

blocks() { awk -v fence="\`\`\`$1" '/^```/ { is_inside = $0 == fence; next } is_inside' "$readme"; }

mkdir -p tmp
ln -s "$PROGRAM" tmp/main
blocks sh > commands
blocks text > expected
sh -eu commands > printed
[ -s printed ]
diff expected printed

tmp/main unconfirmed tmp/journal.jsonl > left
[ ! -s left ]
