#!/bin/sh
# Adds the library to a new project, as another programmer would, and uses it there.
set -eu
library=$(cd "$(dirname "$0")/.." && pwd)

stet new clerk tool empty
cd clerk
stet add "$library" county/restitution
cat > src/main.stet <<'END'
import county/restitution

fn main() { Console.print("{restitution.Ledger.new().summary().received}") }
END
[ "$(stet run src/main.stet)" = 0.00 ]
