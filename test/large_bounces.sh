#!/bin/sh
# The same audit as large.sh, where one payment in a hundred bounces and as many checks are voided.
exec sh "$(dirname "$0")/large.sh" 5000 apply 0.01
