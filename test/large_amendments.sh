#!/bin/sh
# The same audit as large_bounces.sh, where one loss in twenty is also amended each month.
exec sh "$(dirname "$0")/large.sh" 5000 apply 0.01 0.05
