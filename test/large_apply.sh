#!/bin/sh
# The same audit as large.sh, where every payer has waiting refunds to apply.
exec sh "$(dirname "$0")/large.sh" 5000 apply
