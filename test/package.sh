#!/bin/sh
# Adds the library to a new project, as README.md says to, and runs its example there.
set -eu

library=$(cd "$(dirname "$0")/.." && pwd)

stet new desk tool empty
cd desk
stet add "$library" hotel/stay_quote
sed 's|^import stay_quote|import hotel/stay_quote|' "$library/examples/weekend.stet" > src/main.stet

test "$(stet run)" = "310.00 now, and 0.00 on arrival"
