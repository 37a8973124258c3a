#!/bin/sh
# Adds the library to a new project, as another programmer would, and runs the demo there.
set -eu
library=$(cd "$(dirname "$0")/.." && pwd)

stet new clerk tool empty
cd clerk
stet add "$library" county/restitution
sed 's|^import restitution|import county/restitution|' "$library/demo/joint_loss.stet" > src/main.stet
stet run src/main.stet > printed

diff - printed <<'END'
check 1: 100.00 to Ann
check 2: 30.00 to Eve
END
