#!/bin/sh
# Uses the library as another project would: adds it as a package, and runs README.md's example.
set -eu

project=$(cd "$(dirname "$0")/.." && pwd)

stet new app tool empty > /dev/null
cd app
stet add "$project/src" tax/ripple

sed -n '/^```stet$/,/^```$/p' "$project/README.md" | grep -v '^```' > src/main.stet
stet build --dev -o ../example
[ "$(../example)" = '2022: -800.00' ]
